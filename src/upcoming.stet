// Warns a straggler, in its check-in's answer, of the rollouts that are still only announced.
import format
import json { Json }
import ./state { State }
import ./stragglers { Shortfall, is_straggler, shortfall }

// A straggler's warning of a rollout, whose id and name these are.
pub data Upcoming { id: Text, name: Text, shortfall: format.Flat<Shortfall> }
pub Upcoming is json.Json

pub spec fn is_all_upcoming(
  warnings: [Upcoming],
  state: state.State,
  customer: Str,
  id: Str,
) -> Bool {
  each_is_right = every warning in warnings {
    state.rollouts.row((customer, warning.id)) is some(rollout)
      and rollout.status is :announced
      and rollout.name == warning.name
      and warning.shortfall.value.is_right(state, customer, rollout, id)
  }

  each_is_right and every rollout_id: Text {
    if state.rollouts.row((customer, rollout_id)) is some(rollout)
        and rollout.status is :announced
        and is_straggler(state, customer, rollout, id) {
      any warning in warnings { warning.id == rollout_id }
    }
  }
}

pub fn upcoming_for(state: state.State, customer: Str, id: Str) -> List<Upcoming> {
  claim is_all_upcoming(result, state, customer, id)

  state.open_rollouts(customer).filter_map(((rollout_id, rollout)) => {
    if rollout.status is not :announced { return none }
    found = try shortfall(state, customer, rollout, id)
    some(Upcoming { id: rollout_id, name: rollout.name, shortfall: format.Flat(found) })
  })
}
