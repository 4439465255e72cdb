// Reads every customer's builds for the team's report, and counts the installations with each.
import ./cohorts { Cohort, Positive, merge_alike }
import ./floor { Build }
import ./state { State }

// What an installation supports, or none if it's retired or has never checked in.
pub spec fn build_in_service(state: State, customer: Str, id: Str) -> Build? {
  installation = try state.installations.row((customer, id))
  build = try state.builds.row((customer, try installation.build_id))
  if installation.is_retired { none } else { build }
}

// Whether they have the same published behaviors.
spec fn are_alike(state: State, a: Build, b: Build) -> Bool {
  every behavior: Text {
    if state.catalog.row(behavior) is not none { a.has(behavior) == b.has(behavior) }
  }
}

// Whether there's one like each installation that isn't retired, and no other.
pub spec fn are_in_service(cohorts: [Cohort], state: State) -> Bool {
  overlooks_nobody = every customer: Text, id: Text {
    if build_in_service(state, customer, id) is some(build) {
      any cohort in cohorts { are_alike(state, cohort.build, build) }
    }
  }

  overlooks_nobody and every cohort in cohorts {
    any customer: Text, id: Text {
      identical(build_in_service(state, customer, id), some(cohort.build))
    }
  }
}

pub fn cohorts_in_service(state: State, published: [Text]) -> List<Cohort> {
  proved require state.is_catalog(published)
  claim are_in_service(result, state)

  // Each row of a report goes through them all, so more customers on a build mustn't add to them.
  claim every i in 0..result.size {
    every j in 0..i { not are_alike(state, result[i].build, result[j].build) }
  }

  merge_alike(customers_cohorts(state), published)
}

fn customers_cohorts(state: State) -> List<Cohort> {
  claim are_in_service(result, state)

  rows = state.builds.all().to_list()
  var cohorts = List<Cohort>()
  for at, (key, build) in rows {
    invariant every row in rows[..at] {
      if is_in_service(state, row.0) {
        any cohort in cohorts { identical(cohort.build, row.1) }
      }
    }

    if Positive.of(count_in_service(state, key)) is some(installations) {
      cohorts.push(Cohort { build, installations })
    }
  }

  cohorts
}

spec fn is_in_service(state: State, build_key: (Text, Text)) -> Bool {
  any id: Text {
    state.installations.row((build_key.0, id)) is some(installation)
      and not installation.is_retired
      and installation.build_id == build_key.1
  }
}

fn count_in_service(state: State, build_key: (Text, Text)) -> Int {
  claim (result > 0) == is_in_service(state, build_key)

  state.installations.count_by(it => it.unretired, build_key)
}
