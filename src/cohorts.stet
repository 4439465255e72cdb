// Groups builds for the team's report, which tells them apart only by their published behaviors.
import ./floor { Build }

pub type Positive = Int where it >= 1

// A build, and how many installations that aren't retired have it.
pub data Cohort { build: Build, installations: Positive }

spec fn agree_on(a: Build, b: Build, behaviors: [Text]) -> Bool {
  every behavior in behaviors { a.has(behavior) == b.has(behavior) }
}

// Makes one cohort of those that have the same published behaviors, with all their installations.
pub fn merge_alike(cohorts: [Cohort], published: [Text]) -> List<Cohort> {
  claim every cohort in cohorts {
    any merged in result { agree_on(merged.build, cohort.build, published) }
  }

  claim every merged in result {
    any cohort in cohorts { identical(cohort.build, merged.build) }
  }

  claim every i in 0..result.size {
    every j in 0..i { not agree_on(result[i].build, result[j].build, published) }
  }

  var merged = Map<List<u8>, Cohort>()
  for at, cohort in cohorts {
    invariant every key, found in merged {
      key == checklist(found.build, published)
        and any seen in cohorts { identical(seen.build, found.build) }
    }

    invariant every seen in cohorts[..at] { merged.has(checklist(seen.build, published)) }

    key = checklist(cohort.build, published)
    if edit merged.get(key) is some(found) {
      found.installations += cohort.installations
    } else {
      merged[key] = cohort
    }
  }

  prove every i in 0..merged.size {
    every j in 0..i {
      not agree_on(merged.values()[i].build, merged.values()[j].build, published)
    }
  } by {
    same_checklist(merged.values()[i].build, merged.values()[j].build, published)
  }

  merged.values()
}

// Which of the behaviors the build has, as a Map's key. Other code uses the BitSet from
// `floor.positions_lacking`, but a BitSet can't be a key, and proofs know nothing of its `key()`.
// There's one for each cohort, so it has eight behaviors to a byte, and isn't a list of Bools.
fn checklist(build: Build, behaviors: [Text]) -> List<u8> {
  List.filled_by(behaviors.size.ceil_div(8), at => eight_checks(build, behaviors, 8 * at))
}

fn eight_checks(build: Build, behaviors: [Text], first: Int) -> u8 {
  claim every bit in 0..8 {
    (((result >> bit) & 1) == 1) == has_at(build, behaviors, first + bit)
  }

  var byte: u8 = 0
  for bit in 0..8 {
    invariant every other in 0..8 {
      (((byte >> other) & 1) == 1) == (other < bit and has_at(build, behaviors, first + other))
    }

    if behaviors.get(first + bit) is some(behavior) and build.has(behavior) { byte |= u8(1) << bit }
  }

  byte
}

spec fn has_at(build: Build, behaviors: [Text], at: Int) -> Bool {
  0 <= at < behaviors.size and build.has(behaviors[at])
}

proof fn same_checklist(a: Build, b: Build, behaviors: [Text]) {
  claim agree_on(a, b, behaviors) == (checklist(a, behaviors) == checklist(b, behaviors))

  if checklist(a, behaviors) == checklist(b, behaviors) {
    prove every at in 0..behaviors.size { a.has(behaviors[at]) == b.has(behaviors[at]) } by {
      prove checklist(a, behaviors)[at / 8] == eight_checks(a, behaviors, 8 * (at / 8))
      prove checklist(b, behaviors)[at / 8] == eight_checks(b, behaviors, 8 * (at / 8))
      prove has_at(a, behaviors, 8 * (at / 8) + at % 8)
        == has_at(b, behaviors, 8 * (at / 8) + at % 8)
    }
  }
}
