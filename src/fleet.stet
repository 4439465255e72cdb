// Every customer's builds, arranged for the team's report. There may be hundreds of thousands, so
// each takes one bit for each published behavior, and a count goes through them 64 at a time.
import bitset { BitSet }
import ./demand { Build, Positive, can_replace }

pub type Fleet {
  pub readonly builds: List<Build>,

  // These hold positions in `builds`.
  having: Map<Text, BitSet>,  // for each published behavior, the builds that have it
  digits: List<BitSet>,       // for each binary digit, those whose number of installations has it
}
  claim lists_just(@having, @builds, @builds.size)

// Whether each behavior has just those of the first `count` builds that support it.
spec fn lists_just(having: Map<Text, BitSet>, builds: [Build], count: Int) -> Bool {
  every behavior: Text, at: Int {
    if having.get(behavior) is some(found) {
      found.has(at) == (0 <= at < min(count, builds.size) and builds[at].profile.has(behavior))
    }
  }
}

pub fn Fleet.new(take builds: List<Build>, published: [Text]) -> Fleet {
  claim identical(result.builds, old builds)

  var having = Map<Text, BitSet>()
  for behavior in published {
    invariant lists_just(having, builds, 0)

    having[behavior] = BitSet()
  }

  for at, build in builds {
    invariant lists_just(having, builds, at)

    add_build(edit having, at, build)
  }

  digits = digits_of(builds)
  Fleet { builds, having, digits }
}

fn add_build(edit having: Map<Text, BitSet>, position: Size, build: Build) {
  claim every behavior: Text, at: Int {
    if having.get(behavior) is some(now) {
      (old having).get(behavior) is some(was)
        and now.has(at) == (was.has(at) or (at == position and build.profile.has(behavior)))
    }
  }

  for next in build.profile.value {
    invariant every behavior: Text, at: Int {
      if having.get(behavior) is some(now) {
        (old having).get(behavior) is some(was)
          and now.has(at)
            == (was.has(at)
              or (at == position and build.profile.has(behavior) and not _rest.has(behavior)))
      }
    }

    if edit having.get(next) is some(found) { found.add(position) }
  }
}

fn digits_of(builds: [Build]) -> List<BitSet> {
  var digits = List<BitSet>()
  for at, build in builds {
    var rest: Int = build.installations, digit = 0
    while rest > 0 {
      if digit == digits.size { digits.push(BitSet()) }
      if rest % 2 == 1 { digits[digit].add(at) }
      (rest, digit) = (rest / 2, digit + 1)
    }
  }

  digits
}

// How many installations have `behavior` and not `next`. Both have to be published.
pub fn Fleet.count_waiting(self, next: Str, behavior: Str) -> Int {
  claim result >= 0 and (result == 0) == can_replace(next, behavior, @builds)

  older = @having.get(behavior) else panic("only a published behavior has a row")
  newer = @having.get(next) else panic("only a published behavior is a successor")
  if newer.has_all(older) { return 0 }

  var waiting = copy older, count = 0
  waiting.remove_all(newer)
  for digit, with_digit in @digits { count += waiting.count_shared(with_digit) << digit }
  Positive.of(count) else panic("every build has an installation")
}
