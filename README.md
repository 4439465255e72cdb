# Formula Engine Capability Floor

An HTTP service that decides when a customer's spreadsheet installations can start using new
formulas, based on what everyone sharing their workbooks can calculate.
