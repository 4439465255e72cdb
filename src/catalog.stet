// The formula team's routes for the behaviors that it has shipped.
import error
import format
import json { Json }
import system
import server/http { Request, Response }
import server/verbs { Verbs }
import ./access { Team }
import ./behavior { Behavior }
import ./census { cohorts_in_service, demand_for, is_right }
import ./demand { Demand }
import ./fleet { Fleet }
import ./paging { Listing, Paging, listing }
import ./state { State, database }

pub const max_behaviors = 2_000

pub type Behaviors = List<Behavior> where it.size <= max_behaviors

pub fn add_routes(edit router: http.Router<Text>) {
  router.write("POST /behaviors", add_behaviors)

  // The report needs less for each build than the store does, but no quota limits the customers.
  router.with(http.Options { memory: system.no_limit }, group => {
    group.read("GET /behaviors", list_behaviors)
  })
}

data Catalog is Json { behaviors: Behaviors }

fn add_behaviors(team: Team, request: Request, new: Catalog) -> Response {
  database.write(request, team, (state, tx) => {
    for behavior in new.behaviors {
      if not state.catalog.has(behavior) { state.catalog.insert(behavior, tx.now) }
    }

    if state.catalog.size() > max_behaviors {
      fail error.conflict("at most {max_behaviors} behaviors can be published", code: "quota")
    }

    http.empty(204)
  })
}

data Wanted is http.Query { status: demand.Status? }

data BehaviorView is Json { behavior: Text, published_at: Moment, demand: format.Flat<Demand> }

// This counts across all customers, and names none.
fn list_behaviors(
  _: Team,
  request: Request,
  filter: Wanted,
  wanted: Paging,
) -> Listing<BehaviorView> {
  database.read(request, state => report(state, filter.status, wanted))
}

fn report(state: State, status: demand.Status?, wanted: Paging) -> Listing<BehaviorView> {
  claim every item in result.items { is_right(item.demand.value, state, item.behavior) }

  published = state.published()
  fleet = Fleet(cohorts_in_service(state, published), published)
  listing(state.catalog.all().page(wanted.from, wanted.limit, (behavior, published_at) => {
    view(state, behavior, published_at, published, fleet, status)
  }))
}

// Returns none if only another status is wanted.
fn view(
  state: State,
  behavior: Str,
  published_at: Moment,
  published: [Text],
  fleet: Fleet,
  status: demand.Status?,
) -> BehaviorView? {
  found = demand_for(state, behavior, published, fleet)
  if status is some(only) and only != found.status { return none }
  BehaviorView { behavior, published_at, demand: format.Flat(found) }
}
