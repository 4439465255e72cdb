// Counts the installations that have one behavior and not another, for the team's report. There may
// be hundreds of thousands of cohorts, so it keeps a BitSet of cohorts for each behavior, and not
// one of behaviors for each build. A count then goes through them 64 at a time.
import bitset { BitSet }
import ./cohorts { Cohort, Positive }

pub type Fleet {
  pub readonly cohorts: List<Cohort>,

  // These hold positions in `cohorts`.
  having: Map<Text, BitSet>,  // for each published behavior, the cohorts that have it
  digits: List<BitSet>,       // for each binary digit, those whose number of installations has it
}
  claim lists_just(@having, @cohorts, @cohorts.size)

// Whether each behavior has just those of the first `count` cohorts that support it.
spec fn lists_just(having: Map<Text, BitSet>, cohorts: [Cohort], count: Int) -> Bool {
  every behavior: Text, at: Int {
    if having.get(behavior) is some(found) {
      found.has(at) == (0 <= at < min(count, cohorts.size) and cohorts[at].build.has(behavior))
    }
  }
}

pub fn Fleet.new(take cohorts: List<Cohort>, published: [Text]) -> Fleet {
  claim identical(result.cohorts, old cohorts)

  var having = Map<Text, BitSet>()
  for behavior in published {
    invariant lists_just(having, cohorts, 0)

    having[behavior] = BitSet()
  }

  for at, cohort in cohorts {
    invariant lists_just(having, cohorts, at)

    add_cohort(edit having, at, cohort)
  }

  digits = digits_of(cohorts)
  Fleet { cohorts, having, digits }
}

fn add_cohort(edit having: Map<Text, BitSet>, position: Size, cohort: Cohort) {
  claim every behavior: Text, at: Int {
    if having.get(behavior) is some(now) {
      (old having).get(behavior) is some(was)
        and now.has(at) == (was.has(at) or (at == position and cohort.build.has(behavior)))
    }
  }

  for next in cohort.build.value {
    invariant every behavior: Text, at: Int {
      if having.get(behavior) is some(now) {
        (old having).get(behavior) is some(was)
          and now.has(at)
            == (was.has(at)
              or (at == position and cohort.build.has(behavior) and not _rest.has(behavior)))
      }
    }

    if edit having.get(next) is some(found) { found.add(position) }
  }
}

fn digits_of(cohorts: [Cohort]) -> List<BitSet> {
  var digits = List<BitSet>()
  for at, cohort in cohorts {
    var rest: Int = cohort.installations, digit = 0
    while rest > 0 {
      if digit == digits.size { digits.push(BitSet()) }
      if rest % 2 == 1 { digits[digit].add(at) }
      (rest, digit) = (rest / 2, digit + 1)
    }
  }

  digits
}

pub spec fn can_replace(next: Str, behavior: Str, cohorts: [Cohort]) -> Bool {
  every cohort in cohorts {
    if cohort.build.has(behavior) { cohort.build.has(next) }
  }
}

// How many installations have `behavior` and not `next`. Both have to be published.
pub fn Fleet.count_waiting(self, next: Str, behavior: Str) -> Int {
  claim result >= 0 and (result == 0) == can_replace(next, behavior, @cohorts)

  older = @having.get(behavior) else panic("only a published behavior has a row")
  newer = @having.get(next) else panic("only a published behavior is a successor")
  if newer.has_all(older) { return 0 }

  var waiting = copy older, count = 0
  waiting.remove_all(newer)
  for digit, with_digit in @digits { count += waiting.count_shared(with_digit) << digit }
  Positive.of(count) else panic("every cohort has an installation")
}
