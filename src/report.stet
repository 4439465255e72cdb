// The formula team's report of which behaviors are still needed. A page is made in three steps:
//
// 1. census.stet reads every customer's builds, and cohorts.stet merges those that are alike.
// 2. fleet.stet arranges the cohorts, to count quickly who is waiting for a correction.
// 3. For each row, `demand_for` counts the workbooks and rollouts, and demand.stet decides.
import format
import json { Json }
import system
import server/http { Request }
import server/verbs { Verbs }
import ./access { Team }
import ./behavior { corrects, is_newer }
import ./census { are_in_service, build_in_service, cohorts_in_service }
import ./demand { Demand }
import ./fleet { Fleet, can_replace }
import ./paging { Listing, Paging, listing }
import ./state { State, UseKey, database }

pub fn add_routes(edit router: http.Router<Text>) {
  // The report needs less for each build than the store does, but no quota limits the customers.
  router.with(http.Options { memory: system.no_limit }, group => {
    group.read("GET /behaviors", list_behaviors)
  })
}

data WithStatus is http.Query { status: demand.Status? }

data BehaviorView is Json { behavior: Text, published_at: Moment, demand: format.Flat<Demand> }

// This counts across all customers, and names none.
fn list_behaviors(
  _: Team,
  request: Request,
  filter: WithStatus,
  wanted: Paging,
) -> Listing<BehaviorView> {
  database.read(request, state => report(state, filter.status, wanted))
}

fn report(state: State, status: demand.Status?, wanted: Paging) -> Listing<BehaviorView> {
  claim every item in result.items { is_right(item.demand.value, state, item.behavior) }

  published = state.published()
  fleet = Fleet(cohorts_in_service(state, published), published)
  listing(state.catalog.all().page(wanted.from, wanted.limit, (behavior, published_at) => {
    view(state, behavior, published_at, published, fleet, status)
  }))
}

// Returns none if only another status is wanted.
fn view(
  state: State,
  behavior: Str,
  published_at: Moment,
  published: [Text],
  fleet: Fleet,
  status: demand.Status?,
) -> BehaviorView? {
  found = demand_for(state, behavior, published, fleet)
  if status is some(only) and only != found.status { return none }
  BehaviorView { behavior, published_at, demand: format.Flat(found) }
}

// Whether any customer's workbook uses it.
spec fn is_used(state: State, behavior: Str) -> Bool {
  any key: UseKey { key.2 == behavior and state.uses.row(key) is not none }
}

// Whether any customer's open rollout names it.
spec fn is_rolled_out(state: State, behavior: Str) -> Bool {
  any key: (Text, Text) {
    state.rollouts.row(key) is some(rollout)
      and rollout.status is not :withdrawn(_)
      and rollout.behaviors.has(behavior)
  }
}

// Whether `next` is a published correction that every installation with `behavior` also has.
spec fn is_agreed_on(state: State, next: Str, behavior: Str) -> Bool {
  state.catalog.row(next) is not none
    and corrects(next, behavior)
    and every customer: Text, id: Text {
      if build_in_service(state, customer, id) is some(build) and build.has(behavior) {
        build.has(next)
      }
    }
}

spec fn is_right(found: Demand, state: State, behavior: Str) -> Bool {
  opaque
  is_corrected = any next: Text {
    state.catalog.row(next) is not none and corrects(next, behavior)
  }

  is_unneeded = not is_used(state, behavior)
    and not is_rolled_out(state, behavior)
    and any next: Text { is_agreed_on(state, next, behavior) }
  (found.status == :current) == not is_corrected
    and (found.status == :no_longer_needed) == is_unneeded
    and (not is_unneeded or (found.successor is some(next) and is_agreed_on(state, next, behavior)))
}

fn demand_for(state: State, behavior: Str, published: [Text], fleet: Fleet) -> Demand {
  claim if state.is_catalog(published)
      and published.has(behavior)
      and are_in_service(fleet.cohorts, state) {
    is_right(result, state, behavior)
  }

  newer = published.filter(other => is_newer(other, behavior))
  prove every next: Text {
    newer.has(next) == (published.has(next) and corrects(next, behavior))
  }

  workbooks = state.uses.count_by(it => it.behavior, behavior)
  prove (workbooks == 0) == not is_used(state, behavior)
  rollouts = state.rollouts.count_by(it => it.behavior, behavior)
  prove (rollouts == 0) == not is_rolled_out(state, behavior)
  prove if state.is_catalog(published)
      and published.has(behavior)
      and are_in_service(fleet.cohorts, state) {
    every next: Text {
      is_agreed_on(state, next, behavior)
        == (newer.has(next) and can_replace(next, behavior, fleet.cohorts))
    }
  }

  demand.assess(behavior, newer, workbooks, rollouts, fleet)
}
