// A rollout's stragglers, as an administrator is shown them.
import format
import json { Json }
import ./paging { Listing, Paging, listing }
import ./state { Installation, Rollout, State }
import ./stragglers { Shortfall, are_behind, builds_behind, edits_covered, is_straggler, shortfall }

pub data Straggler {
  id: Text,
  name: Text,
  last_check_in: Moment?,
  shortfall: format.Flat<Shortfall>,
}

pub Straggler is json.Json

spec fn Straggler.is_right(
  self,
  state: state.State,
  customer: Str,
  rollout: state.Rollout,
) -> Bool {
  opaque
  @shortfall.value.is_right(state, customer, rollout, @id)
    and state.installations.row((customer, @id)) is some(row)
    and (row.name, row.last_check_in) == (@name, @last_check_in)
}

pub fn page(
  state: state.State,
  customer: Str,
  rollout: state.Rollout,
  wanted: paging.Paging,
) -> paging.Listing<Straggler> {
  claim every item in result.items { item.is_right(state, customer, rollout) }

  behind = builds_behind(state, customer, rollout)
  rows = state.installations.all().under(customer)
  paging.listing(rows.page(wanted.from, wanted.limit, ((_, id), row) => {
    row_for(state, customer, rollout, id, row, behind)
  }))
}

fn row_for(
  state: state.State,
  customer: Str,
  rollout: state.Rollout,
  id: Str,
  row: state.Installation,
  behind: Set<Text>,
) -> Straggler? {
  claim if identical(state.installations.row((customer, id)), some(row))
      and are_behind(behind, state, customer, rollout) {
    if result is some(item) {
      item.id == id and item.is_right(state, customer, rollout)
    } else {
      not is_straggler(state, customer, rollout, id)
    }
  }

  // A page may pass over every installation, so rule out the others cheaply.
  if not behind.has(try row.build_id) or not edits_covered(row, rollout) { return none }
  found = try shortfall(state, customer, rollout, id)
  Straggler { id, name: row.name, last_check_in: row.last_check_in, shortfall: format.Flat(found) }
}
