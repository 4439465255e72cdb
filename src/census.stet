// Gathers what demand.stet needs to know from every customer's rows.
import ./behavior { corrects, is_newer }
import ./demand { Cohort, Demand, Positive }
import ./fleet { Fleet }
import ./floor { Build }
import ./state { State, UseKey }

// Whether any customer's workbook uses it.
spec fn is_used(state: State, behavior: Str) -> Bool {
  any key: UseKey { key.2 == behavior and state.uses.row(key) is not none }
}

// Whether any customer's open rollout names it.
spec fn is_rolled_out(state: State, behavior: Str) -> Bool {
  any key: (Text, Text) {
    state.rollouts.row(key) is some(rollout)
      and rollout.status is not :withdrawn(_)
      and rollout.behaviors.has(behavior)
  }
}

// What an installation supports, or none if it's retired or has never checked in.
spec fn build_in_service(state: State, customer: Str, id: Str) -> Build? {
  installation = try state.installations.row((customer, id))
  build = try state.builds.row((customer, try installation.build_id))
  if installation.is_retired { none } else { build }
}

// Whether `next` is a published correction that every installation with `behavior` also has.
spec fn is_agreed_on(state: State, next: Str, behavior: Str) -> Bool {
  state.catalog.row(next) is not none
    and corrects(next, behavior)
    and every customer: Text, id: Text {
      if build_in_service(state, customer, id) is some(build) and build.has(behavior) {
        build.has(next)
      }
    }
}

pub spec fn is_right(found: Demand, state: State, behavior: Str) -> Bool {
  opaque
  is_corrected = any next: Text {
    state.catalog.row(next) is not none and corrects(next, behavior)
  }

  is_unneeded = not is_used(state, behavior)
    and not is_rolled_out(state, behavior)
    and any next: Text { is_agreed_on(state, next, behavior) }
  (found.status == :current) == not is_corrected
    and (found.status == :no_longer_needed) == is_unneeded
    and (not is_unneeded or (found.successor is some(next) and is_agreed_on(state, next, behavior)))
}

pub fn demand_for(state: State, behavior: Str, published: [Text], fleet: Fleet) -> Demand {
  claim if state.is_catalog(published)
      and published.has(behavior)
      and are_in_service(fleet.cohorts, state) {
    is_right(result, state, behavior)
  }

  newer = published.filter(other => is_newer(other, behavior))
  prove every next: Text {
    newer.has(next) == (published.has(next) and corrects(next, behavior))
  }

  workbooks = state.uses.count_by(it => it.behavior, behavior)
  prove (workbooks == 0) == not is_used(state, behavior)
  rollouts = state.rollouts.count_by(it => it.behavior, behavior)
  prove (rollouts == 0) == not is_rolled_out(state, behavior)
  prove if state.is_catalog(published)
      and published.has(behavior)
      and are_in_service(fleet.cohorts, state) {
    every next: Text {
      is_agreed_on(state, next, behavior)
        == (newer.has(next) and demand.can_replace(next, behavior, fleet.cohorts))
    }
  }

  demand.assess(behavior, newer, workbooks, rollouts, fleet)
}

// Whether they have the same published behaviors.
spec fn are_alike(state: State, a: Build, b: Build) -> Bool {
  every behavior: Text {
    if state.catalog.row(behavior) is not none { a.has(behavior) == b.has(behavior) }
  }
}

// Whether there's one like each installation that isn't retired, and no other.
pub spec fn are_in_service(cohorts: [Cohort], state: State) -> Bool {
  overlooks_nobody = every customer: Text, id: Text {
    if build_in_service(state, customer, id) is some(build) {
      any cohort in cohorts { are_alike(state, cohort.build, build) }
    }
  }

  overlooks_nobody and every cohort in cohorts {
    any customer: Text, id: Text {
      identical(build_in_service(state, customer, id), some(cohort.build))
    }
  }
}

pub fn cohorts_in_service(state: State, published: [Text]) -> List<Cohort> {
  proved require state.is_catalog(published)
  claim are_in_service(result, state)

  // Each row of a report goes through them all, so more customers on a build mustn't add to them.
  claim every i in 0..result.size {
    every j in 0..i { not are_alike(state, result[i].build, result[j].build) }
  }

  demand.merge_alike(customers_cohorts(state), published)
}

fn customers_cohorts(state: State) -> List<Cohort> {
  claim are_in_service(result, state)

  rows = state.builds.all().to_list()
  var cohorts = List<Cohort>()
  for at, (key, build) in rows {
    invariant every row in rows[..at] {
      if is_in_service(state, row.0) {
        any cohort in cohorts { identical(cohort.build, row.1) }
      }
    }

    if Positive.of(count_in_service(state, key)) is some(installations) {
      cohorts.push(Cohort { build, installations })
    }
  }

  cohorts
}

spec fn is_in_service(state: State, build_key: (Text, Text)) -> Bool {
  any id: Text {
    state.installations.row((build_key.0, id)) is some(installation)
      and not installation.is_retired
      and installation.build_id == build_key.1
  }
}

fn count_in_service(state: State, build_key: (Text, Text)) -> Int {
  claim (result > 0) == is_in_service(state, build_key)

  state.installations.count_by(it => it.unretired, build_key)
}
