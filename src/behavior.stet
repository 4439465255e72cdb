// A behavior is one way of calculating a function. It's written as ROUND@2, which is the second
// revision of ROUND. Revisions give different answers, so none can stand in for another.

// Each has one spelling, so that two installations can't disagree about the same behavior.
pub type Behavior = Text
  where is_behavior(it), "must be a function's name in capitals and a revision, such as XLOOKUP@1"

fn function_of(behavior: Str) -> Str { behavior.cut('@').0 }

fn revision_of(behavior: Str) -> Int {
  behavior.cut('@').1?.to_int() else panic("a behavior is checked when it comes in")
}

pub fn is_newer(behavior: Str, than: Str) -> Bool {
  function_of(behavior) == function_of(than) and revision_of(behavior) > revision_of(than)
}

// The newest of these for each function, in the order given.
pub fn newest(behaviors: [Text]) -> List<Text> {
  var revisions = Map<Text, Int>()
  for behavior in behaviors {
    edit highest = revisions.get_or_insert(function_of(behavior), 0)
    highest = max(highest, revision_of(behavior))
  }

  behaviors.filter(behavior => revisions.get(function_of(behavior)) == revision_of(behavior))
}

fn is_behavior(text: Str) -> Bool {
  (name, rest) = text.cut('@')
  rest is some(digits) and is_function_name(name) and is_revision(digits)
}

fn is_function_name(name: Str) -> Bool {
  1 <= name.size <= 64
    and name[0] is 'A'..='Z'
    and name.bytes.all(byte => byte is 'A'..='Z' | '0'..='9' | '.' | '_')
}

fn is_revision(digits: Str) -> Bool {
  1 <= digits.size <= 6 and digits[0] != '0' and digits.bytes.all(byte => byte.is_digit())
}
