// These tests break each rule in `State.rules` on purpose. The routes never do, so nothing else
// would notice if a rule were weakened or removed.

const sum = "SUM@1"
const round = "ROUND@1"

fn account(customer: Str, kind: Kind, name: Str) -> Account {
  Account { customer, kind, name, key_hash: name }
}

fn sample() -> State {
  var state = State {}
  state.catalog.insert(sum, Moment.epoch())
  state.accounts.insert("ann", account("acme", :administrator, "ann"))
  state.accounts.insert("gus", account("globex", :administrator, "gus"))
  state.accounts.insert("laptop", account("acme", :installation, "laptop"))
  state.installations.insert(("acme", "laptop"), Installation { name: "laptop" })
  state
}

// Returns whether the rules let this caller make this edit to the sample.
fn is_allowed(caller: Str, make_edit: fn(edit State)) -> Bool {
  before = sample()
  role = if caller == "team:fran" { team_role } else { 0 }
  var after = copy before, tx = saved_state.fake_tx(caller, Moment.epoch(), role)
  make_edit(edit after)
  saved_state.run_rules(before, after, edit tx)
  tx.broken_rule is none
}

test "only the team publishes, and nobody unpublishes" {
  expect is_allowed("team:fran", state => state.catalog.insert(round, Moment.epoch()))
  expect not is_allowed("ann", state => state.catalog.insert(round, Moment.epoch()))
  expect not is_allowed("team:fran", state => state.catalog.remove(sum))
}

test "only the team appoints and dismisses administrators, and nobody moves one" {
  bo = account("acme", :administrator, "bo")
  expect is_allowed("team:fran", state => state.accounts.insert("bo", bo))
  expect not is_allowed("ann", state => state.accounts.insert("bo", bo))
  expect not is_allowed("ann", state => state.accounts.remove("ann"))

  moved = account("globex", :administrator, "ann")
  expect not is_allowed("team:fran", state => state.accounts.put("ann", moved))
}

test "only its customer's administrators remove an installation" {
  caller = each("ann", "gus", "laptop", "team:fran")
  expect is_allowed(caller, state => state.installations.remove(("acme", "laptop")))
    == (caller == "ann")
}
