// Whether an old behavior is still needed, on plain values.
import json { Json }
import ./fleet { Fleet, can_replace }

pub type Status = current | needed | no_longer_needed

// `successor` is the newer behavior that the fewest are waiting for, and `waiting` is how many
// installations have this one and not that.
pub data Demand {
  status: Status,
  workbooks: Int,
  rollouts: Int,
  successor: Text? = none,
  waiting: Int? = none,
}

pub Demand is Json

// It isn't enough that each installation has some newer behavior. Two with different ones could
// only agree on the old one, so they all have to have the same.
pub fn assess(behavior: Str, newer: [Text], workbooks: Int, rollouts: Int, fleet: Fleet) -> Demand {
  claim (result.status == :current) == newer.is_empty()
  claim (result.status == :no_longer_needed)
    == (workbooks == 0
      and rollouts == 0
      and any next in newer { can_replace(next, behavior, fleet.cohorts) })

  // Dropping it would leave nobody who shares it today without a behavior to share.
  claim if result.status == :no_longer_needed {
    result.successor is some(next)
      and newer.has(next)
      and can_replace(next, behavior, fleet.cohorts)
  }

  successor = newer.min_by(next => fleet.count_waiting(next, behavior))
    else return Demand { status: :current, workbooks, rollouts }

  waiting = fleet.count_waiting(successor, behavior)
  is_unneeded = workbooks == 0 and rollouts == 0 and waiting == 0
  status: Status = if is_unneeded { :no_longer_needed } else { :needed }
  Demand { status, workbooks, rollouts, successor, waiting }
}
