// The names that callers choose.

// An id that the vendor's own systems gave to a customer, a workspace or a workbook. It's compared
// exactly, and can go in a path as it is.
pub type Id = Text
  where is_id(it),
    "must be 1 to 100 letters, digits, dashes, dots or underscores, and not start with a dot"

// A label for people to read.
pub type Name = Text where not it.is_blank() and it.size <= 200, "must be 1 to 200 bytes"

// Why an administrator released a use or withdrew a rollout.
pub type Reason = Text where not it.is_blank() and it.size <= 500, "must be 1 to 500 bytes"

fn is_id(text: Str) -> Bool {
  1 <= text.size <= 100
    and text[0] != '.'
    and text.bytes.all(byte => byte is 'a'..='z' | 'A'..='Z' | '0'..='9' | '-' | '.' | '_')
}

expect is_id("Q3-budget_v2.xlsx") and is_id("a".repeat(100))
expect ["", "..", "a/b", "a b", "a".repeat(101)].all(text => not is_id(text))
