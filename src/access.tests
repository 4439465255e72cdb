// Plays a scene with and without something that one customer does, and compares every byte that
// another customer is sent: rows, counts, refusals, ids and cursors.
import server/scenarios { Reply, TestClient, hour, move_clock }
import server/two_worlds
import ./helpers {
  Machine, administrator, announce, enforce, enrolled, publish, reinstate, release, retire,
  set_quota, set_workspaces, with_quotas, withdraw,
}
import ./quotas { Quotas }

with scenarios

// Each customer has room for just one more of everything, so a shared quota would show.
fn with_tight_quotas(scene: fn()) {
  with_quotas(Quotas { installations: 4, builds: 3, open_rollouts: 3, rollouts: 3 }, scene)
}

data Customer { name: Text, admin: TestClient, modern: Machine, dated: Machine, rollout: Text }

fn Customer.lists(self) -> List<Text> {
  [
    "/installations",
    "/uses",
    "/releases",
    "/workspaces/budget/holdouts",
    "/rollouts",
    "/rollouts/{@rollout}/stragglers",
  ]
}

// Customers get the same workspaces, workbooks and builds, and two pages in each list.
fn set_up(name: Str) -> Customer {
  admin = administrator(name)
  _ = set_quota(name, 5)
  (modern, dated) = (enrolled(admin, "{name}-modern"), enrolled(admin, "{name}-dated"))
  _ = modern.check_in("LET@1 ROUND@1 SUM@1", edits: "budget sales")
  for machine in [dated, enrolled(admin, "{name}-twin")] {
    _ = machine.check_in("ROUND@1 SUM@1", edits: "budget")
  }

  for workbook in ["q1", "q2"] { _ = modern.use("budget", workbook, "ROUND@1 SUM@1") }
  for workbook in ["q1", "q2"] { _ = release(admin, "budget", workbook, "ROUND@1") }
  _ = announce(admin, "LET@1", "budget")
  Customer { name, admin, modern, dated, rollout: announce(admin, "LET@1").text_at("id") }
}

type Secret =
  | enrollment
  | new_build
  | new_workspace
  | use
  | release
  | retirement
  | removal
  | new_quota
  | announcement
  | new_coverage
  | enforcement
  | withdrawal

fn Customer.make(self, secret: Secret) -> Reply {
  match secret {
    :enrollment => @admin.post("/installations", `{"name":"secret"}`)
    :new_build => @dated.check_in("SUM@1", edits: "budget")
    :new_workspace => @modern.check_in("LET@1 ROUND@1 SUM@1", edits: "budget sales merger")
    :use => @modern.use("sales", "q1", "LET@1")
    :release => release(@admin, "budget", "q1", "SUM@1")
    :retirement => retire(@admin, @dated)
    :removal => @admin.delete(@dated.path())
    :new_quota => set_quota(@name, 1)
    :announcement => announce(@admin, "LET@1", "budget")
    :new_coverage => set_workspaces(@admin, @rollout, "budget merger")
    :enforcement => enforce(@admin, @rollout, 2)
    :withdrawal => withdraw(@admin, @rollout)
  }
}

// Returns the last one's reply.
fn Customer.make_all(self, secrets: [Secret]) -> Reply {
  replies = secrets.map(secret => @make(secret))
  expect replies.all(reply => reply.status() < 300)
  replies.last() else panic("there's a secret")
}

fn next_of(page: Reply) -> Text? {
  if page.json_at("next") == "null" { none } else { page.text_at("next") }
}

// Reads a list one row at a time.
fn read_from(client: TestClient, list: Str, cursor: Str) {
  var from: Text? = cursor
  while from is some(at) { from = next_of(client.get("{list}?limit=1&from={at}")) }
}

// Rows are sorted by customer, so the tests put the owner on each side of the outsider. A walk that
// went by a prefix would take "acme" for the start of "acme2".
fn compare_worlds(owner_name: Str, outsider_name: Str, secrets: [Secret], except: [Str]) {
  two_worlds.run(with_tight_quotas, worlds => {
    _ = publish("LET@1 ROUND@1 SUM@1")
    (owner, outsider) = (set_up(owner_name), set_up(outsider_name))
    stolen = owner.lists().map(list => owner.admin.get("{list}?limit=1").text_at("next"))

    // Ids that had to keep rising would now be a plain count of everyone's writes.
    move_clock(-hour)
    _ = worlds.secretly(
      owner: owner.admin,
      outsiders: [outsider.admin, outsider.modern.client],
      () => owner.make_all(secrets),
    )

    for i, list in outsider.lists() {
      for cursor in ["", stolen[i][..]] { read_from(outsider.admin, list, cursor) }
    }

    // These need inputs that agree, which the writes that `two_worlds` makes up don't have.
    expect reinstate(outsider.admin, owner.dated).status() == 404
    expect outsider.modern.use("budget", "q3", "LET@1").status() == 409
    _ = outsider.make_all(Secret.all)
    expect release(outsider.admin, "sales", "q1", "LET@1").status() == 204
    read_from(outsider.admin, "/releases", "")
    worlds.also_get(["/uses?workspace=sales", "/releases?workspace=budget"])
  }, except)
}

const writes: List<Text> = [
  "POST /behaviors",
  "POST /customers/:customer/administrators",
  "DELETE /customers/:customer/administrators/:id",
  "PUT /customers/:customer/quota",
  "POST /installations",
  "DELETE /installations/:id",
  "POST /installations/:id/retire",
  "POST /installations/:id/reinstate",
  "POST /check-in",
  "POST /workspaces/:workspace/workbooks/:workbook/uses",
  "POST /workspaces/:workspace/workbooks/:workbook/releases",
  "POST /rollouts",
  "PUT /rollouts/:id/workspaces",
  "POST /rollouts/:id/enforce",
  "POST /rollouts/:id/withdraw",
]

// Made-up writes take two more runs for each route, so they're left to the next test.
test "a customer can't tell that another has done any one thing" {
  set_time_limit(5m)
  compare_worlds("acme2", "acme", [each(Secret.all)], except: writes)
}

test "no write tells a customer what another has done" {
  set_time_limit(5m)
  secrets: List<Secret> = [
    :enrollment,
    :new_build,
    :use,
    :retirement,
    :announcement,
    :new_coverage,
    :enforcement,
  ]
  compare_worlds("acme", "acme2", secrets, except: [])
}
