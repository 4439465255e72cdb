#!/bin/sh
# Asks for the team's report with 10,000 customers, which takes several minutes and 6 GB of memory.
# Run it in an empty folder, with the built server's path in PROGRAM and a free port in PORT.
set -e
exec "$(dirname "$0")/../test/customers.py" 10000 500 2
