// Whether an old behavior is still needed, on plain values.
import json { Json }
import ./fleet { Fleet }
import ./floor { Build }

pub type Positive = Int where it >= 1

// A build, and how many installations that aren't retired have it.
pub data Cohort { build: Build, installations: Positive }

pub spec fn agree_on(a: Build, b: Build, behaviors: [Text]) -> Bool {
  every behavior in behaviors { a.has(behavior) == b.has(behavior) }
}

// Makes one cohort of those that have the same published behaviors, with all their installations.
pub fn merge_alike(cohorts: [Cohort], published: [Text]) -> List<Cohort> {
  claim every cohort in cohorts {
    any merged in result { agree_on(merged.build, cohort.build, published) }
  }

  claim every merged in result {
    any cohort in cohorts { identical(cohort.build, merged.build) }
  }

  claim every i in 0..result.size {
    every j in 0..i { not agree_on(result[i].build, result[j].build, published) }
  }

  var merged = Map<List<u8>, Cohort>()
  for at, cohort in cohorts {
    invariant every key, found in merged {
      key == checklist(found.build, published)
        and any seen in cohorts { identical(seen.build, found.build) }
    }

    invariant every seen in cohorts[..at] { merged.has(checklist(seen.build, published)) }

    key = checklist(cohort.build, published)
    if edit merged.get(key) is some(found) {
      found.installations += cohort.installations
    } else {
      merged[key] = cohort
    }
  }

  prove every i in 0..merged.size {
    every j in 0..i {
      not agree_on(merged.values()[i].build, merged.values()[j].build, published)
    }
  } by {
    same_checklist(merged.values()[i].build, merged.values()[j].build, published)
  }

  merged.values()
}

// Which of the behaviors the build has. There's one for each cohort, so it's packed.
fn checklist(build: Build, behaviors: [Text]) -> List<u8> {
  List.filled_by(behaviors.size.ceil_div(8), at => eight_checks(build, behaviors, 8 * at))
}

fn eight_checks(build: Build, behaviors: [Text], first: Int) -> u8 {
  claim every bit in 0..8 {
    (((result >> bit) & 1) == 1) == has_at(build, behaviors, first + bit)
  }

  var byte: u8 = 0
  for bit in 0..8 {
    invariant every other in 0..8 {
      (((byte >> other) & 1) == 1) == (other < bit and has_at(build, behaviors, first + other))
    }

    if behaviors.get(first + bit) is some(behavior) and build.has(behavior) { byte |= u8(1) << bit }
  }

  byte
}

spec fn has_at(build: Build, behaviors: [Text], at: Int) -> Bool {
  0 <= at < behaviors.size and build.has(behaviors[at])
}

proof fn same_checklist(a: Build, b: Build, behaviors: [Text]) {
  claim agree_on(a, b, behaviors) == (checklist(a, behaviors) == checklist(b, behaviors))

  if checklist(a, behaviors) == checklist(b, behaviors) {
    prove every at in 0..behaviors.size { a.has(behaviors[at]) == b.has(behaviors[at]) } by {
      prove checklist(a, behaviors)[at / 8] == eight_checks(a, behaviors, 8 * (at / 8))
      prove checklist(b, behaviors)[at / 8] == eight_checks(b, behaviors, 8 * (at / 8))
      prove has_at(a, behaviors, 8 * (at / 8) + at % 8)
        == has_at(b, behaviors, 8 * (at / 8) + at % 8)
    }
  }
}

pub type Status = current | needed | no_longer_needed

// `successor` is the newer behavior that the fewest are waiting for, and `waiting` is how many
// installations have this one and not that.
pub data Demand {
  status: Status,
  workbooks: Int,
  rollouts: Int,
  successor: Text? = none,
  waiting: Int? = none,
}

pub Demand is Json

// It isn't enough that each installation has some newer behavior. Two with different ones could
// only agree on the old one, so they all have to have the same.
pub fn assess(behavior: Str, newer: [Text], workbooks: Int, rollouts: Int, fleet: Fleet) -> Demand {
  claim (result.status == :current) == newer.is_empty()
  claim (result.status == :no_longer_needed)
    == (workbooks == 0
      and rollouts == 0
      and any next in newer { can_replace(next, behavior, fleet.cohorts) })

  // Dropping it would leave nobody who shares it today without a behavior to share.
  claim if result.status == :no_longer_needed {
    result.successor is some(next)
      and newer.has(next)
      and can_replace(next, behavior, fleet.cohorts)
  }

  successor = newer.min_by(next => fleet.count_waiting(next, behavior))
    else return Demand { status: :current, workbooks, rollouts }

  waiting = fleet.count_waiting(successor, behavior)
  is_unneeded = workbooks == 0 and rollouts == 0 and waiting == 0
  status: Status = if is_unneeded { :no_longer_needed } else { :needed }
  Demand { status, workbooks, rollouts, successor, waiting }
}

pub spec fn can_replace(next: Str, behavior: Str, cohorts: [Cohort]) -> Bool {
  every cohort in cohorts {
    if cohort.build.has(behavior) { cohort.build.has(next) }
  }
}
