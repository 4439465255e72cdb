// These tests break each rule in `State.rules` on purpose. The routes never do, so nothing else
// would notice if a rule were weakened or removed.

const sum = "SUM@1"
const round = "ROUND@1"

const used: UseKey = ("acme", "budget", sum, "q1")
const first_use = Use { id: "2", by: "laptop", at: Moment.epoch() }

fn account(customer: Str, kind: Kind, name: Str) -> Account {
  Account { customer, kind, name, key_hash: name }
}

fn released_by(by: Str) -> Release {
  Release { by, by_name: by, at: Moment.epoch(), reason: "deleted" }
}

fn joined(name: Str, build_id: Str, workspace: Text, role: Role) -> Installation {
  Installation { name, build_id, workspaces: Map.of_pairs([(workspace, role)]) }
}

fn sample() -> State {
  var state = State {}
  state.catalog.insert(sum, Moment.epoch())
  state.accounts.insert("ann", account("acme", :administrator, "ann"))
  state.accounts.insert("gus", account("globex", :administrator, "gus"))
  state.accounts.insert("laptop", account("acme", :installation, "laptop"))
  state.accounts.insert("phone", account("acme", :installation, "phone"))
  state.installations.insert(("acme", "laptop"), joined("laptop", "p", "budget", :editor))
  state.builds.insert(("acme", "p"), Frozen.of(Set.of<Text>([sum])))
  state.uses.insert(used, first_use)
  state.releases.insert(("acme", "budget", sum, "q1", "1"), released_by("ann"))
  state
}

// Returns whether the rules let this caller make this edit to the sample.
fn is_allowed(caller: Str, make_edit: fn(edit State)) -> Bool {
  is_allowed_from(sample(), caller, make_edit)
}

fn is_allowed_from(before: State, caller: Str, make_edit: fn(edit State)) -> Bool {
  role = if caller == "team:fran" { team_role } else { 0 }
  var after = copy before, tx = saved_state.fake_tx(caller, Moment.epoch(), role)
  make_edit(edit after)
  saved_state.run_rules(before, after, edit tx)
  tx.broken_rule is none
}

test "only the team publishes, and nobody unpublishes" {
  expect is_allowed("team:fran", state => state.catalog.insert(round, Moment.epoch()))
  expect not is_allowed("ann", state => state.catalog.insert(round, Moment.epoch()))
  expect not is_allowed("team:fran", state => state.catalog.remove(sum))
}

test "only the team appoints and dismisses administrators, and nobody moves one" {
  bo = account("acme", :administrator, "bo")
  expect is_allowed("team:fran", state => state.accounts.insert("bo", bo))
  expect not is_allowed("ann", state => state.accounts.insert("bo", bo))
  expect not is_allowed("ann", state => state.accounts.remove("ann"))

  moved = account("globex", :administrator, "ann")
  expect not is_allowed("team:fran", state => state.accounts.put("ann", moved))
}

test "only its customer's administrators revoke an installation's key" {
  caller = each("ann", "gus", "laptop", "team:fran")
  expect is_allowed(caller, state => state.accounts.remove("phone")) == (caller == "ann")
}

test "an installation is changed only by itself and its customer's administrators" {
  caller = each("ann", "laptop", "gus", "phone", "team:fran")
  is_changed = is_allowed(caller, state => {
    _ = state.installations.update(("acme", "laptop"), row => { row.workspaces["sales"] = :editor })
  })

  expect is_changed == (caller is "ann" | "laptop")
}

test "an installation's highest sequence never falls" {
  var before = sample()
  _ = before.installations.update(("acme", "laptop"), row => { row.highest_sequence = 8 })
  next = each(7, 8, 9)
  is_changed = is_allowed_from(before, each("ann", "laptop"), state => {
    _ = state.installations.update(("acme", "laptop"), row => { row.highest_sequence = next })
  })

  expect is_changed == (next >= 8)
}

test "a build stays as it is while an installation has it" {
  empty = Frozen.of(Set<Text>())
  expect is_allowed("phone", state => state.builds.insert(("acme", "q"), empty))
  expect not is_allowed("gus", state => state.builds.insert(("acme", "q"), empty))
  expect not is_allowed("laptop", state => state.builds.put(("acme", "p"), empty))
  expect not is_allowed("laptop", state => state.builds.remove(("acme", "p")))

  dangling = Installation { name: "laptop", build_id: "q" }
  expect not is_allowed("laptop", state => state.installations.put(("acme", "laptop"), dangling))

  retired = Installation { name: "laptop", build_id: "p", is_retired: true, retired_with: "q" }
  expect not is_allowed("laptop", state => state.installations.put(("acme", "laptop"), retired))
}

test "no customer has more than 600 builds" {
  added = each(599, 600)
  is_added = is_allowed("phone", state => {
    for i in 0..added { state.builds.insert(("acme", "{i}"), Frozen.of(Set<Text>())) }
  })

  expect is_added == (added == 599)
}

test "a use is of a published behavior, by the customer's own installation" {
  expect is_allowed("laptop", state => state.uses.insert(("acme", "budget", sum, "q2"), first_use))
  expect not is_allowed(
    "laptop",
    state => state.uses.insert(("acme", "budget", round, "q2"), first_use),
  )
  expect not is_allowed(
    "laptop",
    state => state.uses.insert(("globex", "budget", sum, "q2"), first_use),
  )
}

test "a use names the installation that recorded it" {
  forged = Use { ..first_use, by: "phone" }
  expect not is_allowed("laptop", state => state.uses.insert(("acme", "budget", sum, "q2"), forged))
}

// Budget's floor is SUM@1. The laptop has that and ROUND@1, and the phone is as given.
fn with_phone(take phone: Installation) -> State {
  var state = sample()
  state.catalog.insert(round, Moment.epoch())
  state.builds.insert(("acme", "both"), Frozen.of(Set.of<Text>([sum, round])))
  state.builds.insert(("acme", "round"), Frozen.of(Set.of<Text>([round])))
  state.installations.put(("acme", "laptop"), joined("laptop", "both", "budget", :editor))
  state.installations.insert(("acme", "phone"), phone)
  state
}

fn may_use_round(caller: Str, take phone: Installation) -> Bool {
  is_allowed_from(with_phone(phone), caller, state => {
    state.uses.insert(("acme", "budget", round, "q1"), Use { ..first_use, by: caller })
  })
}

test "a use is refused if an active editor can't calculate it, and not for anyone else's sake" {
  dated = joined("phone", "p", "budget", :editor)
  expect not may_use_round("laptop", dated)
  expect may_use_round("laptop", Installation { ..dated, is_retired: true })
  expect may_use_round("laptop", joined("phone", "p", "budget", :viewer))
  expect may_use_round("laptop", joined("phone", "p", "sales", :editor))
}

test "only an active editor of the workspace records a use" {
  modern = joined("phone", "both", "budget", :editor)
  expect may_use_round("phone", modern)
  expect not may_use_round("phone", Installation { ..modern, is_retired: true })
  expect not may_use_round("phone", joined("phone", "both", "budget", :viewer))
  expect not may_use_round("phone", joined("phone", "both", "sales", :editor))
  expect not may_use_round("phone", joined("phone", "round", "budget", :editor))
  expect not may_use_round("phone", Installation { name: "phone" })
}

test "a use never ends without a release" {
  expect not is_allowed(each("ann", "laptop", "team:fran"), state => state.uses.remove(used))
}

test "a release is by the customer's administrator, in their own name" {
  (caller, named) = (each("ann", "gus", "laptop"), each("ann", "gus", "laptop"))
  is_released = is_allowed(caller, state => {
    state.uses.remove(used)
    state.releases.insert(("acme", "budget", sum, "q1", "2"), released_by(named))
  })

  expect is_released == (caller == "ann" and named == "ann")
}

test "a release has its maker's name, and a reason" {
  honest = released_by("ann")
  release = each(Release { ..honest, by_name: "gus" }, Release { ..honest, reason: " " })
  expect not is_allowed("ann", state => {
    state.uses.remove(used)
    state.releases.insert(("acme", "budget", sum, "q1", "2"), release)
  })
}

test "a release is never erased" {
  expect not is_allowed("ann", state => state.releases.remove(("acme", "budget", sum, "q1", "1")))
}

test "only the team changes a quota" {
  caller = each("team:fran", "ann", "laptop")
  expect is_allowed(caller, state => state.quotas.put("acme", 1)) == (caller == "team:fran")
}

test "no use is added past the quota, where a released one counts" {
  quota = each(1, 2, 3)
  var before = sample()
  before.quotas.put("acme", quota)
  is_added = is_allowed_from(before, "laptop", state => {
    state.uses.insert(("acme", "budget", sum, "q2"), first_use)
  })

  expect is_added == (quota == 3)
}

const rolled: (Text, Text) = ("acme", "r")

fn sums(status: RolloutStatus) -> Rollout {
  Rollout { name: "Sums", behaviors: [sum], workspaces: none, status }
}

fn sample_with(rollout: Rollout) -> State {
  var state = sample()
  state.rollouts.insert(rolled, rollout)
  state
}

test "a rollout is announced by its customer's administrator, for published behaviors" {
  (caller, behavior) = (each("ann", "gus", "laptop", "team:fran"), each(sum, round))
  new = Rollout { ..sums(:announced), behaviors: [behavior] }
  expect is_allowed(caller, state => state.rollouts.insert(rolled, new))
    == (caller == "ann" and behavior == sum)
}

test "a rollout is never erased or reworded" {
  first = sums(each(RolloutStatus.announced, :enforced, :withdrawn(anns_withdrawal)))
  expect not is_allowed_from(sample_with(first), "ann", state => state.rollouts.remove(rolled))

  edited = each(Rollout { ..first, name: "Other" }, Rollout { ..first, behaviors: [] })
  expect not is_allowed_from(sample_with(first), "ann", state => state.rollouts.put(rolled, edited))
}

const anns_withdrawal = Withdrawal {
  by: "ann",
  by_name: "ann",
  at: Moment.epoch(),
  reason: "early",
}

fn may_replace(caller: Str, from: Rollout, to: Rollout) -> Bool {
  is_allowed_from(sample_with(from), caller, state => state.rollouts.put(rolled, to))
}

fn may_move(caller: Str, from: RolloutStatus, to: RolloutStatus) -> Bool {
  may_replace(caller, sums(from), sums(to))
}

test "a withdrawal is by the customer's administrator, in their own name, with a reason" {
  from = each(RolloutStatus.announced, :enforced)
  expect may_move("ann", from, :withdrawn(anns_withdrawal))
  expect not may_move("gus", from, :withdrawn(Withdrawal {
    ..anns_withdrawal,
    by: "gus",
    by_name: "gus",
  }))

  forged = each(
    Withdrawal { ..anns_withdrawal, by: "gus" },
    Withdrawal { ..anns_withdrawal, by_name: "gus" },
    Withdrawal { ..anns_withdrawal, reason: " " },
  )
  expect not may_move("ann", from, :withdrawn(forged))
}

test "a withdrawal is never undone or reworded" {
  reworded = Withdrawal { ..anns_withdrawal, reason: "late" }
  to = each(RolloutStatus.announced, :enforced, :withdrawn(reworded))
  expect not may_move("ann", :withdrawn(anns_withdrawal), to)
}

test "a rollout is enforced only after it's announced, and never goes back" {
  expect may_move("ann", :announced, :enforced)
  expect not may_move(each("gus", "laptop", "team:fran"), :announced, :enforced)
  expect not may_move("ann", :enforced, :announced)
  expect not is_allowed("ann", state => state.rollouts.insert(rolled, sums(:enforced)))
}

fn sums_in(covered: [Text], status: RolloutStatus) -> Rollout {
  Rollout { ..sums(status), workspaces: Frozen.of(Set.of(covered)) }
}

test "its administrators change an announced rollout's workspaces, and nobody a withdrawn one's" {
  caller = each("ann", "gus", "laptop", "team:fran")
  expect may_replace(caller, sums(:announced), sums_in(["sales"], :announced)) == (caller == "ann")

  withdrawn = RolloutStatus.withdrawn(anns_withdrawal)
  from = each(withdrawn, :announced, :enforced)
  expect not may_replace(caller, sums(from), sums_in(["sales"], withdrawn))
  expect not may_replace(caller, sums_in(["sales"], from), sums(withdrawn))
}

test "the number of stragglers that was allowed is set by enforcing, and never changes" {
  enforced = Rollout { ..sums(:enforced), max_stragglers: 1 }
  expect may_replace("ann", sums(:announced), enforced)
  expect not may_replace("ann", sums(:announced), Rollout { ..enforced, status: :announced })

  status = each(RolloutStatus.enforced, :withdrawn(anns_withdrawal))
  expect not may_replace("ann", enforced, Rollout { ..enforced, status, max_stragglers: 2 })
}

test "an enforced rollout may gain workspaces, and never drops one" {
  budget = sums_in(["budget"], :enforced)
  wider = each(sums_in(["budget", "sales"], :enforced), sums(:enforced))
  expect may_replace("ann", budget, wider) and not may_replace("ann", wider, budget)
  expect not may_replace("ann", budget, sums_in(["labs", "sales"], :enforced))
  expect not may_replace("ann", sums_in(["budget"], :announced), wider)
}
