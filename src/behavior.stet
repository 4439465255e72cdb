// A behavior is one way of calculating a function. It's written as ROUND@2, which is the second
// revision of ROUND. Revisions give different answers, so none can stand in for another.

// Each has one spelling, so that two installations can't disagree about the same behavior.
pub type Behavior = Text
  where is_behavior(it), "must be a function's name in capitals and a revision, such as XLOOKUP@1"

fn function_of(behavior: Str) -> Str { behavior.cut('@').0 }

fn revision_of(behavior: Str) -> Int {
  claim result == revision_in(behavior)

  behavior.cut('@').1?.to_int() else panic("a behavior is checked when it comes in")
}

// Whether it's a later revision of the same function.
pub spec fn corrects(behavior: Str, older: Str) -> Bool {
  behavior.cut('@').0 == older.cut('@').0 and revision_in(behavior) > revision_in(older)
}

spec fn revision_in(behavior: Str) -> Int {
  digits = behavior.cut('@').1 else return 0
  parsed_int(digits) else 0
}

pub fn is_newer(behavior: Str, than: Str) -> Bool {
  claim result == corrects(behavior, than)

  function_of(behavior) == function_of(than) and revision_of(behavior) > revision_of(than)
}

// The newest of these for each function, in the order given.
pub fn newest(behaviors: [Text]) -> List<Text> {
  claim every behavior in result { behaviors.has(behavior) }
  claim every behavior in behaviors {
    result.has(behavior) == not any other in behaviors { corrects(other, behavior) }
  }

  revisions = highest_revisions(behaviors)
  behaviors.filter(behavior => revisions.get(function_of(behavior)) == revision_of(behavior))
}

// Whether `known` is the same function, and at least as new.
pub spec fn is_as_new(known: Str, behavior: Str) -> Bool {
  known.cut('@').0 == behavior.cut('@').0 and revision_in(known) >= revision_in(behavior)
}

// Whether these have a function that `had` doesn't, or a later revision than any of its.
pub fn is_upgrade(behaviors: [Text], had: [Text]) -> Bool {
  claim result == any behavior in behaviors {
    not any known in had { is_as_new(known, behavior) }
  }

  revisions = highest_revisions(had)
  not behaviors.all(behavior => {
    revisions.get(function_of(behavior)) is some(top) and revision_of(behavior) <= top
  })
}

// By function.
fn highest_revisions(behaviors: [Text]) -> Map<Text, Int> {
  claim every seen in behaviors {
    result.get(function_of(seen)) is some(top) and revision_in(seen) <= top
  }

  claim every function, top in result {
    any seen in behaviors { function_of(seen) == function and revision_in(seen) == top }
  }

  var revisions = Map<Text, Int>()
  for at, behavior in behaviors {
    invariant every seen in behaviors[..at] {
      revisions.get(function_of(seen)) is some(top) and revision_in(seen) <= top
    }

    invariant every function, top in revisions {
      any seen in behaviors[..at] { function_of(seen) == function and revision_in(seen) == top }
    }

    revision = revision_of(behavior)
    edit highest = revisions.get_or_insert(function_of(behavior), revision)
    highest = max(highest, revision)
  }

  revisions
}

fn is_behavior(text: Str) -> Bool {
  (name, rest) = text.cut('@')
  rest is some(digits) and is_function_name(name) and is_revision(digits)
}

fn is_function_name(name: Str) -> Bool {
  1 <= name.size <= 64
    and name[0] is 'A'..='Z'
    and name.bytes.all(byte => byte is 'A'..='Z' | '0'..='9' | '.' | '_')
}

fn is_revision(digits: Str) -> Bool {
  1 <= digits.size <= 6 and digits[0] != '0' and digits.bytes.all(byte => byte.is_digit())
}
