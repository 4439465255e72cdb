// Whether an old behavior is still needed, on plain values.
import json { Json }
import ./floor { Profile }

pub type Positive = Int where it >= 1

// A profile, and how many installations that aren't retired have it.
pub data Build { profile: Profile, installations: Positive }

pub spec fn agree_on(a: Profile, b: Profile, behaviors: [Text]) -> Bool {
  every behavior in behaviors { a.has(behavior) == b.has(behavior) }
}

// Makes one build of those that have the same published behaviors, with all their installations.
pub fn merge_alike(builds: [Build], published: [Text]) -> List<Build> {
  claim every build in builds {
    any merged in result { agree_on(merged.profile, build.profile, published) }
  }

  claim every merged in result {
    any build in builds { identical(build.profile, merged.profile) }
  }

  claim every i in 0..result.size {
    every j in 0..i {
      not agree_on(result[i].profile, result[j].profile, published)
    }
  }

  var merged = Map<List<Bool>, Build>()
  for at, build in builds {
    invariant every key, found in merged {
      key == checklist(found.profile, published)
        and any seen in builds { identical(seen.profile, found.profile) }
    }

    invariant every seen in builds[..at] { merged.has(checklist(seen.profile, published)) }

    key = checklist(build.profile, published)
    if edit merged.get(key) is some(found) {
      found.installations += build.installations
    } else {
      merged[key] = build
    }
  }

  prove every i in 0..merged.size {
    every j in 0..i {
      not agree_on(merged.values()[i].profile, merged.values()[j].profile, published)
    }
  } by {
    same_checklist(merged.values()[i].profile, merged.values()[j].profile, published)
  }

  merged.values()
}

fn checklist(profile: Profile, behaviors: [Text]) -> List<Bool> {
  behaviors.map(behavior => profile.has(behavior))
}

proof fn same_checklist(a: Profile, b: Profile, behaviors: [Text]) {
  claim if agree_on(a, b, behaviors) { checklist(a, behaviors) == checklist(b, behaviors) }
}

pub type Status = current | needed | no_longer_needed

// `successor` is the newer behavior that the fewest are waiting for, and `waiting` is how many
// installations have this one and not that.
pub data Demand {
  status: Status,
  workbooks: Int,
  rollouts: Int,
  successor: Text? = none,
  waiting: Int? = none,
}

pub Demand is Json

// It isn't enough that each installation has some newer behavior. Two with different ones could
// only agree on the old one, so they all have to have the same.
pub fn assess(
  behavior: Str,
  newer: [Text],
  workbooks: Int,
  rollouts: Int,
  builds: [Build],
) -> Demand {
  claim (result.status == :current) == newer.is_empty()
  claim (result.status == :no_longer_needed)
    == (workbooks == 0
      and rollouts == 0
      and any next in newer { can_replace(next, behavior, builds) })

  // Dropping it would leave nobody who shares it today without a behavior to share.
  claim if result.status == :no_longer_needed {
    result.successor is some(next) and newer.has(next) and can_replace(next, behavior, builds)
  }

  successor = newer.min_by(next => count_waiting(next, behavior, builds))
    else return Demand { status: :current, workbooks, rollouts }

  waiting = count_waiting(successor, behavior, builds)
  is_unneeded = workbooks == 0 and rollouts == 0 and waiting == 0
  status: Status = if is_unneeded { :no_longer_needed } else { :needed }
  Demand { status, workbooks, rollouts, successor, waiting }
}

pub spec fn can_replace(next: Str, behavior: Str, builds: [Build]) -> Bool {
  every build in builds {
    if build.profile.has(behavior) { build.profile.has(next) }
  }
}

fn count_waiting(next: Str, behavior: Str, builds: [Build]) -> Int {
  claim result >= 0 and (result == 0) == can_replace(next, behavior, builds)

  var count = 0
  for build in builds {
    if build.profile.has(behavior) and not build.profile.has(next) { count += build.installations }
  }

  count
}
