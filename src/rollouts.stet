// An administrator's routes for rolling behaviors out to the editors of some workspaces.
import error
import format
import json { Json }
import server/http { Request, Response, SignedIn }
import server/verbs { Verbs }
import ./access
import ./behavior { Behavior }
import ./ids
import ./lockouts
import ./names { Id, Name, Reason }
import ./paging { Listing, Paging, listing }
import ./quotas { Quotas }
import ./standing { is_unaffected, same_floor_affects_nobody }
import ./state { Rollout, State, Withdrawal, database }
import ./straggler_list { Straggler }
import ./stragglers
import ./workspaces { active_build, is_required }

pub fn add_routes(edit router: http.Router<Text>) {
  router.write("POST /rollouts", announce_rollout)
  router.read("GET /rollouts", list_rollouts)
  router.read("GET /rollouts/:id", show_rollout)
  router.read("GET /rollouts/:id/stragglers", list_stragglers)
  router.write("POST /rollouts/:id/withdraw", withdraw_rollout)

  // A change usually gets 1 s. At every limit at once, counting the stragglers can take that long.
  router.with(http.Options { cpu: 3s }, group => {
    group.write("POST /rollouts/:id/enforce", enforce_rollout)
    group.write("PUT /rollouts/:id/workspaces", change_workspaces)
  })
}

data RolloutView is Json {
  id: Text,
  status: Text,
  name: Text,
  behaviors: List<Text>,
  workspaces: List<Text>?,
  withdrawal: Withdrawal?,
}

fn view(id: Str, rollout: Rollout) -> RolloutView {
  RolloutView {
    id,
    status: rollout.status.name,
    name: rollout.name,
    behaviors: rollout.behaviors,
    workspaces: rollout.workspaces.map(covered => covered.keys().sorted()),
    withdrawal: if rollout.status is :withdrawn(withdrawal) { withdrawal } else { none },
  }
}

type RolloutBehaviors = List<Behavior> where 1 <= it.size <= 100, "must have 1 to 100 behaviors"
type RolloutWorkspaces = List<Id> where 1 <= it.size <= 1_000, "must have 1 to 1,000 workspaces"

fn coverage_of(listed: RolloutWorkspaces?) -> Frozen<Set<Text>>? {
  listed.map(covered => Frozen.of(Set.of(covered.map(it => "{it}"))))
}

data NewRollout is Json { name: Name, behaviors: RolloutBehaviors, workspaces: RolloutWorkspaces? }

fn NewRollout.announced(self) -> Rollout {
  Rollout {
    name: @name,
    behaviors: Set.of(@behaviors.map(it => "{it}")).keys().sorted(),
    workspaces: coverage_of(@workspaces),
    status: :announced,
  }
}

fn announce_rollout(caller: SignedIn<Text>, request: Request, new: NewRollout) -> Response {
  database.write(request, caller, (state, tx) => {
    customer = access.customer_of(state, tx.user_id, :administrator)
    last = state.rollouts.all().under(customer).reversed().limit(1).keys()
    (id, rollout) = (ids.after(last.first()?.1, tx.now), new.announced())
    add(edit state, customer, id, rollout, quotas.given())
    http.json_of(201, view(id, rollout))
  })
}

fn add(edit state: State, customer: Str, id: Str, rollout: Rollout, limits: Quotas) {
  proved require rollout.status is :announced

  // Announcing changes nothing that anyone may write.
  claim every owner: Text, workspace: Text {
    is_unaffected(old state, state, owner, workspace)
  } by {
    same_floor_affects_nobody(old state, state, owner, workspace)
  }

  if not rollout.behaviors.all(behavior => state.catalog.has(behavior)) {
    fail error.conflict("not all of those behaviors are published", code: "not_published")
  }

  if state.rollouts.count_under(customer) >= limits.rollouts {
    fail error.conflict("a customer has at most {limits.rollouts} rollouts in all", code: "quota")
  }

  if state.rollouts.count_by(it => it.open, customer) >= limits.open_rollouts {
    fail error.conflict(
      "a customer has at most {limits.open_rollouts} open rollouts",
      code: "quota",
    )
  }

  state.rollouts.insert((customer, id), rollout)
}

type MaxStragglers = Int where 0 <= it <= 100_000

data Enforcement is Json { max_stragglers: MaxStragglers }

data TooMany is Json {
  error: Text = "too_many_stragglers",
  message: Text = "the rollout has more stragglers than that",
  straggler_count: Int,
}

// The count and the new status are one change, so no straggler can join between them.
fn enforce_rollout(
  caller: SignedIn<Text>,
  request: Request,
  id: Str,
  terms: Enforcement,
) -> Response {
  database.write(request, caller, (state, tx) => {
    customer = access.customer_of(state, tx.user_id, :administrator)
    mark_enforced(edit state, customer, id, terms.max_stragglers) catch TooMany(refusal) {
      return http.json(409, json.encode(refusal))
    }

    http.json_of(200, view(id, state.rollout(customer, id)))
  })
}

fn mark_enforced(edit state: State, customer: Str, id: Str, max_stragglers: Int) {
  claim succeeds
    == ((old state).rollouts.row((customer, id)) is some(was)
      and was.status is :announced
      and stragglers.all_of(old state, customer, was).size <= max_stragglers)
  claim if succeeds {
    state.rollouts.row((customer, id)) is some(now)
      and now.status is :enforced
      and now.max_stragglers == max_stragglers
  } else {
    identical(state, old state)
  }

  // Whoever loses editing, anywhere, is one of the stragglers that were counted.
  claim every owner: Text, workspace: Text, editor_id: Text {
    if active_build(old state, owner, workspace, editor_id) is not none
        and active_build(state, owner, workspace, editor_id) is none {
      owner == customer
        and (old state).rollouts.row((customer, id)) is some(was)
        and stragglers.is_straggler(old state, customer, was, editor_id)
    }
  }

  // Nothing changes in a workspace that it doesn't cover.
  claim every owner: Text, workspace: Text {
    if (old state).rollouts.row((customer, id)) is some(was)
        and (owner != customer or not was.covers(workspace)) {
      is_unaffected(old state, state, owner, workspace)
    }
  } by {
    same_floor_affects_nobody(old state, state, owner, workspace)
  }

  rollout = state.rollout(customer, id)
  if rollout.status is not :announced {
    fail error.conflict("only an announced rollout can be enforced", code: "wrong_status")
  }

  straggler_count = stragglers.all_of(state, customer, rollout).size
  if straggler_count > max_stragglers { fail TooMany { straggler_count } }
  state.rollouts.put((customer, id), Rollout { ..rollout, status: :enforced, max_stragglers })
}

data NewWorkspaces is Json { workspaces: RolloutWorkspaces? }

fn change_workspaces(
  caller: SignedIn<Text>,
  request: Request,
  id: Str,
  new: NewWorkspaces,
) -> Response {
  database.write(request, caller, (state, tx) => {
    customer = access.customer_of(state, tx.user_id, :administrator)
    set_coverage(edit state, customer, id, coverage_of(new.workspaces)) catch TooMany(refusal) {
      return http.json(409, json.encode(refusal))
    }

    http.json_of(200, view(id, state.rollout(customer, id)))
  })
}

spec fn may_become(state: State, customer: Str, was: Rollout, changed: Rollout) -> Bool {
  is_harmless = not any workspace: Text, id: Text {
    lockouts.has_editing_to_lose(state, customer, changed, workspace, id)
  }

  match was.status {
    :announced => true
    :enforced => changed.workspaces == was.workspaces
      or (changed.covers_all_of(was)
        and (is_harmless or stragglers.all_of(state, customer, changed).size <= was.max_stragglers))
    :withdrawn(_) => false
  }
}

fn set_coverage(edit state: State, customer: Str, id: Str, covered: Frozen<Set<Text>>?) {
  claim succeeds
    == ((old state).rollouts.row((customer, id)) is some(was)
      and may_become(old state, customer, was, Rollout { ..was, workspaces: covered }))
  claim if succeeds {
    (old state).rollouts.row((customer, id)) is some(was)
      and state.rollouts.row((customer, id)) == Rollout { ..was, workspaces: covered }
  } else {
    identical(state, old state)
  }

  claim state.rollouts.differs_only_at((old state).rollouts, (customer, id))
  claim identical(state, State { ..old state, rollouts: state.rollouts })

  // If it's only announced, nothing changes that anyone may write.
  claim every owner: Text, workspace: Text {
    if (old state).rollouts.row((customer, id))?.status == :announced {
      is_unaffected(old state, state, owner, workspace)
    }
  } by {
    same_floor_affects_nobody(old state, state, owner, workspace)
  }

  // No floor is lowered.
  claim every owner: Text, workspace: Text, behavior: Text {
    if is_required(old state, owner, workspace, behavior) {
      is_required(state, owner, workspace, behavior)
    }
  }

  // Whoever loses editing, anywhere, is one of no more stragglers than were allowed.
  claim every owner: Text, workspace: Text, editor_id: Text {
    if active_build(old state, owner, workspace, editor_id) is not none
        and active_build(state, owner, workspace, editor_id) is none {
      owner == customer
        and state.rollouts.row((customer, id)) is some(now)
        and stragglers.is_straggler(old state, customer, now, editor_id)
        and stragglers.all_of(old state, customer, now).size <= now.max_stragglers
    }
  }

  rollout = state.rollout(customer, id)
  if rollout.status is :withdrawn(_) {
    fail error.conflict("a withdrawn rollout can't be changed", code: "wrong_status")
  }

  if covered == rollout.workspaces { return }
  changed = Rollout { ..rollout, workspaces: covered }
  if rollout.status is :enforced { check_widening(state, customer, rollout, changed) }
  state.rollouts.put((customer, id), changed)
}

// A new list mustn't be a way around a withdrawal's record, or around the limit on stragglers.
fn check_widening(state: State, customer: Str, enforced: Rollout, changed: Rollout) {
  if not changed.covers_all_of(enforced) {
    fail error.conflict(
      "an enforced rollout can't drop a workspace, so enforce a narrower one and withdraw this",
      code: "would_lower_floor",
    )
  }

  straggler_count = stragglers.all_of(state, customer, changed).size
  if straggler_count > enforced.max_stragglers
      and lockouts.would_anyone_lose_editing(state, customer, changed) {
    message =
      "that makes more stragglers than the {enforced.max_stragglers} that this rollout allows"
    fail TooMany { message, straggler_count }
  }
}

data NewWithdrawal is Json { reason: Reason }

fn withdraw_rollout(
  caller: SignedIn<Text>,
  request: Request,
  id: Str,
  new: NewWithdrawal,
) -> Response {
  database.write(request, caller, (state, tx) => {
    customer = access.customer_of(state, tx.user_id, :administrator)
    by_name = state.accounts.get(tx.user_id)?.name else panic("the caller has an account")
    withdrawal = Withdrawal { by: tx.user_id, by_name, at: tx.now, reason: new.reason }
    mark_withdrawn(edit state, customer, id, withdrawal)
    http.json_of(200, view(id, state.rollout(customer, id)))
  })
}

fn mark_withdrawn(edit state: State, customer: Str, id: Str, withdrawal: Withdrawal) {
  claim succeeds
    == ((old state).rollouts.row((customer, id)) is some(was) and was.status is not :withdrawn(_))
  claim if succeeds {
    state.rollouts.row((customer, id))?.status == :withdrawn(withdrawal)
  }

  // It never lowers what a workbook or another enforced rollout requires.
  claim every owner: Text, workspace: Text, behavior: Text {
    if is_required(old state, owner, workspace, behavior)
        and not is_required(state, owner, workspace, behavior) {
      (every workbook: Text {
        (old state).uses.row((owner, workspace, behavior, workbook)) is none
      })
        and every other: Text {
          if (old state).rollouts.row((owner, other)) is some(kept)
              and (owner != customer or other != id) {
            not (kept.status is :enforced
              and kept.covers(workspace)
              and kept.behaviors.has(behavior))
          }
        }
    }
  }

  rollout = state.rollout(customer, id)
  if rollout.status is :withdrawn(_) {
    fail error.conflict("the rollout is already withdrawn", code: "wrong_status")
  }

  state.rollouts.put((customer, id), Rollout { ..rollout, status: :withdrawn(withdrawal) })
}

fn list_rollouts(caller: SignedIn<Text>, request: Request, wanted: Paging) -> Listing<RolloutView> {
  database.read(request, state => page_of_rollouts(state, caller.id, wanted))
}

fn page_of_rollouts(state: State, caller_id: Str, wanted: Paging) -> Listing<RolloutView> {
  claim if succeeds {
    state.customer_of(caller_id, :administrator) is some(customer) and every item in result.items {
      state.rollouts.row((customer, item.id)) is some(row) and identical(item, view(item.id, row))
    }
  }

  customer = access.customer_of(state, caller_id, :administrator)
  rows = state.rollouts.all().under(customer)
  listing(rows.page(wanted.from, wanted.limit, ((_, id), row) => some(view(id, row))))
}

data Progress is Json { rollout: format.Flat<RolloutView>, straggler_count: Int }

fn show_rollout(caller: SignedIn<Text>, request: Request, id: Str) -> Progress {
  database.read(request, state => {
    customer = access.customer_of(state, caller.id, :administrator)
    rollout = state.rollout(customer, id)
    straggler_count = stragglers.all_of(state, customer, rollout).size
    Progress { rollout: format.Flat(view(id, rollout)), straggler_count }
  })
}

fn list_stragglers(
  caller: SignedIn<Text>,
  request: Request,
  id: Str,
  wanted: Paging,
) -> Listing<Straggler> {
  database.read(request, state => {
    customer = access.customer_of(state, caller.id, :administrator)
    straggler_list.page(state, customer, state.rollout(customer, id), wanted)
  })
}
