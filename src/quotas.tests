import tasks
import server/scenarios { Reply, TestClient, power_loss, start, stored_rows, wait }
import ./helpers {
  Listed, Machine, acme_with, administrator, all_four, all_pages, announce, enforce, enrolled,
  is_conflict, is_over_quota, is_stale, old_two, publish, reinstate, release, required_in, retire,
  set_quota, set_workspaces, team, with_quotas, with_rollout, with_rollout_in, with_server,
  withdraw, words_at,
}

with scenarios

// These are the numbers that NOTES.md promises. The tests below reach 500 and 600 builds and 20
// open rollouts. It takes slow/limits.sh to reach 100,000 installations, and slow/rollouts.sh to
// reach 10,000 rollouts.
expect Quotas {} == Quotas {
  installations: 100_000,
  builds: 500,
  builds_for_rollbacks: 600,
  open_rollouts: 20,
  rollouts: 10_000,
}

test "each customer has its own quota of installations, and only removing one makes room" {
  with_quotas(Quotas { installations: 2 }, () => {
    (ann, gus) = (administrator("acme"), administrator("globex"))
    (laptop, _) = (enrolled(ann, "laptop"), enrolled(ann, "desktop"))
    spare = `{"name":"spare"}`
    expect is_over_quota(ann.post("/installations", spare))
    expect gus.post("/installations", spare).status() == 201

    _ = retire(ann, laptop)
    expect is_over_quota(ann.post("/installations", spare))
    _ = ann.delete(laptop.path())
    expect ann.post("/installations", spare).status() == 201
  })
}

test "of several who enroll at once, only one gets the last place" {
  with_quotas(Quotas { installations: 1 }, () => {
    ann = administrator("acme")
    replies = simulate(only: [], () => {
      tasks.map([1, 2, 3], _ => ann.post("/installations", `{"name":"laptop"}`))
    })

    expect replies.map(reply => reply.status()).sorted() == [201, 409, 409]
  })
}

test "each customer has its own quota of builds, and one that's given up makes room" {
  with_quotas(Quotas { builds: 2 }, () => {
    ann = administrator("acme")
    (laptop, desktop, phone) = (enrolled(ann, "a"), enrolled(ann, "b"), enrolled(ann, "c"))
    expect laptop.check_in("LET@1").status() == 200
    expect desktop.check_in("SUM@1").status() == 200
    expect is_over_quota(phone.check_in("ROUND@1"))
    expect enrolled(administrator("globex"), "d").check_in("ROUND@1").status() == 200

    expect phone.check_in("SUM@1").status() == 200
    expect laptop.check_in("ROUND@1").status() == 200
  })
}

test "a refused check-in leaves the last one as it was" {
  with_quotas(Quotas { builds: 2 }, () => {
    _ = publish("LET@1 ROUND@1 SUM@1")
    ann = administrator("acme")
    (modern, dated, twin) = (enrolled(ann, "modern"), enrolled(ann, "dated"), enrolled(ann, "twin"))
    _ = modern.check_in("LET@1 SUM@1", edits: "budget")
    for machine in [dated, twin] { _ = machine.check_in("SUM@1", edits: "budget", sequence: 8) }
    _ = retire(ann, twin)
    before = stored_rows()
    wait(60s)

    // If one were saved, it would leave the workspace, change its build, and end any retirement.
    machine = if each(false, true) { twin } else { dated }
    expect is_over_quota(machine.check_in("LET@1 ROUND@1 SUM@1", edits: "sales"))
    expect is_over_quota(machine.check_in("LET@1 ROUND@1 SUM@1", edits: "sales", sequence: 9))
    expect is_stale(machine.check_in("LET@1 SUM@1", edits: "sales", sequence: 8), 8)
    expect machine.check_in("LET@1 SUM@1 round@1", edits: "sales").status() == 400
    expect machine.check_in("LET@1 SUM@1", edits: "sales a/b").status() == 400
    expect stored_rows() == before

    shown = ann.get("/workspaces/budget")
    expect words_at(shown, "held_back") == "LET@1" and shown.int_at("holdout_count") == 1
    expect machine.check_in("LET@1 SUM@1", edits: "sales", sequence: 9).status() == 200
  })
}

// The scene gets the administrator of a customer with 500 builds, two editors of budget with
// `all_four`, and the one installation that also has ADDIN1@1.
fn with_500_builds(scene: fn(TestClient, Machine, Machine, Machine)) {
  with_server(() => {
    (ann, a, b) = acme_with(all_four)
    for machine in [a, b] { _ = machine.check_in(all_four, edits: "budget") }
    others = List.filled_by(499, i => enrolled(ann, "pc{i}"))
    for i, machine in others {
      expect machine.check_in("{all_four} ADDIN{i + 1}@1").status() == 200
    }

    scene(ann, a, b, others[0])
  })
}

test "at 500 builds a rollback is accepted and counts, and nothing else adds a build" {
  set_time_limit(120s)
  with_500_builds((ann, a, b, other) => {
    rollback = a.check_in(old_two, edits: "budget")
    expect rollback.status() == 200 and words_at(rollback, "workspaces.budget.writable") == old_two
    refusal = b.use("budget", "q1", "XLOOKUP@1")
    expect is_conflict(refusal, "not_writable")
    report = team().get("/behaviors")
    expect report.text_at("items.0.behavior") == "ROUND@1"
    expect report.text_at("items.0.status") == "needed" and report.int_at("items.0.waiting") == 1

    power_loss()
    start([])
    expect b.check_in(all_four, edits: "budget").status() == 200
    expect other.check_in("{all_four} ADDIN500@1", edits: "budget").status() == 200

    new = enrolled(ann, "new")
    expect is_over_quota(new.check_in("SUM@1", edits: "budget"))
    expect new.check_in(old_two, edits: "budget").status() == 200
    expect is_over_quota(new.check_in("{old_two} ADDIN501@1", edits: "budget"))
  })
}

const lacks_nothing = `{"read_only":true,"lacks":[],"writable":[]}`
const lacks_xlookup = `{"read_only":true,"lacks":["XLOOKUP@1"],"writable":[]}`

test "a check-in that's refused at 500 builds is told what it lacks" {
  set_time_limit(120s)
  with_500_builds((ann, a, b, _) => {
    expect b.use("budget", "q1", "XLOOKUP@1").status() == 204
    rollback = a.check_in(old_two, edits: "budget")
    expect rollback.status() == 200 and rollback.json_at("workspaces.budget.read_only") == "true"
    expect rollback.text_at("workspaces.budget.reason") == "lacks_behaviors"
    expect words_at(rollback, "workspaces.budget.lacks") == "XLOOKUP@1"

    new = enrolled(ann, "new")
    refusal = new.check_in("SUM@1", edits: "budget", views: "sales", sequence: 5)
    expect is_over_quota(refusal) and refusal.json_at("workspaces.sales") == lacks_nothing
    expect refusal.json_at("workspaces.budget") == lacks_xlookup
    listed = all_pages<Listed>(ann, "/installations?", 200)
    expect listed.any(it => it.id == new.id and it.workspaces?.text() == `{}`)
    expect new.check_in(all_four, edits: "budget", sequence: 5).status() == 200
  })
}

test "leaving out an add-in is a rollback only once the add-in is published" {
  set_time_limit(120s)
  with_500_builds((ann, _, _, _) => {
    new = enrolled(ann, "new")
    expect new.check_in("{all_four} ADDIN1@1").status() == 200
    expect is_over_quota(new.check_in("{all_four} ADDIN500@1"))
    _ = publish("ADDIN1@1")
    expect new.check_in("{all_four} ADDIN500@1").status() == 200
  })
}

test "the build that an installation was retired with counts until it's reinstated" {
  set_time_limit(120s)
  with_500_builds((ann, _, _, other) => {
    _ = retire(ann, other)
    expect is_over_quota(other.check_in("{all_four} ADDIN500@1"))
    _ = reinstate(ann, other)
    expect other.check_in("{all_four} ADDIN500@1").status() == 200
  })
}

test "a refused check-in lacks what's enforced, and isn't warned of what's only announced" {
  set_time_limit(120s)
  with_500_builds((ann, _, _, _) => {
    expect enforce(ann, announce(ann, "XLOOKUP@1", "budget").text_at("id"), 0).status() == 200
    expect announce(ann, "ROUND@2").status() == 201

    refusal = enrolled(ann, "new").check_in("SUM@1", edits: "budget sales")
    expect is_over_quota(refusal) and not refusal.contains("upcoming")
    expect refusal.json_at("workspaces.budget") == lacks_xlookup
    expect refusal.json_at("workspaces.sales") == lacks_nothing
  })
}

test "rollbacks add builds up to 600" {
  set_time_limit(120s)
  with_500_builds((ann, _, _, _) => {
    machines = List.filled_by(101, i => enrolled(ann, "new{i}"))
    for machine in machines {
      expect machine.check_in(all_four, edits: "budget").status() == 200
    }

    for i, machine in machines[..100] {
      expect machine.check_in("SUM@1 OWN{i + 1}@1", edits: "budget").status() == 200
    }

    refusal = machines[100].check_in("SUM@1 OWN101@1", edits: "budget")
    expect is_over_quota(refusal) and refusal.json_at("workspaces.budget") == lacks_nothing
    expect machines[100].check_in("SUM@1 OWN1@1", edits: "budget").status() == 200
  })
}

test "each customer has its own quota of uses, which stops neither a repeat nor a release" {
  with_server(() => {
    _ = publish("LET@1 SUM@1")
    for customer in ["acme", "globex"] { _ = set_quota(customer, 2) }
    ann = administrator("acme")
    (laptop, stranger) = (enrolled(ann, "laptop"), enrolled(administrator("globex"), "stranger"))
    for machine in [laptop, stranger] { _ = machine.check_in("LET@1 SUM@1", edits: "budget sales") }

    expect laptop.use("budget", "q1", "SUM@1").status() == 204
    expect is_over_quota(laptop.use("sales", "q1", "LET@1 SUM@1"))
    expect required_in(ann, "sales") == ""
    expect laptop.use("sales", "q1", "LET@1 LET@1").status() == 204
    expect laptop.use("sales", "q1", "LET@1").status() == 204
    expect stranger.use("budget", "q1", "LET@1 SUM@1").status() == 204

    expect release(ann, "budget", "q1", "SUM@1").status() == 204
    expect is_over_quota(laptop.use("budget", "q1", "SUM@1"))
  })
}

test "the team can give a customer more room for uses, or less than it has spent" {
  with_server(() => {
    (ann, _, modern) = acme_with(all_four)
    expect ann.get("/quota").body == `{"uses":1000000,"spent":0}`
    expect set_quota("acme", 2).status() == 200
    _ = modern.check_in(all_four, edits: "budget")
    expect modern.use("budget", "q1", "SUM@1 ROUND@1").status() == 204
    expect is_over_quota(modern.use("budget", "q1", "XLOOKUP@1"))
    expect release(ann, "budget", "q1", "ROUND@1").status() == 204
    refusal = modern.use("budget", "q1", "XLOOKUP@1")
    expect is_over_quota(refusal) and refusal.text_at("message").contains("vendor can raise")

    expect set_quota("acme", 3).body == `{"uses":3,"spent":2}`
    power_loss()
    start([])
    expect modern.use("budget", "q1", "XLOOKUP@1").status() == 204
    expect administrator("globex").get("/quota").body == `{"uses":1000000,"spent":0}`

    expect set_quota("acme", 1).body == `{"uses":1,"spent":3}`
    expect modern.use("budget", "q1", "SUM@1").status() == 204
    expect is_over_quota(modern.use("budget", "q2", "SUM@1"))
    expect release(ann, "budget", "q1", "XLOOKUP@1").status() == 204
    expect ann.get("/quota").body == `{"uses":1,"spent":3}`
  })
}

test "only the team sets a quota, from 1 to 10,000,000, and no installation sees it" {
  with_server(() => {
    (ann, _, modern) = acme_with("SUM@1")
    for uses in [0, 10_000_001] { expect set_quota("acme", uses).status() == 400 }
    expect set_quota("acme", 10_000_000).status() == 200
    for client in [ann, modern.client] {
      expect client.put("/customers/acme/quota", `{"uses":5}`).status() == 403
      expect client.get("/customers/acme/quota").status() == 403
    }

    expect modern.client.get("/quota").status() == 403
    expect team().get("/customers/acme/quota").body == `{"uses":10000000,"spent":0}`
  })
}

test "of several who record a use at once, only one gets the last place" {
  with_server(() => {
    (ann, _, modern) = acme_with("SUM@1")
    _ = set_quota("acme", 1)
    _ = modern.check_in("SUM@1", edits: "budget")
    replies = simulate(only: [], () => {
      tasks.map([1, 2, 3], quarter => modern.use("budget", "q{quarter}", "SUM@1"))
    })

    expect replies.map(reply => reply.status()).sorted() == [204, 409, 409]
    expect ann.get("/quota").body == `{"uses":1,"spent":1}`
  })
}

test "of several rollouts announced at once, only one gets a customer's last place" {
  with_quotas(each(Quotas { open_rollouts: 1 }, Quotas { rollouts: 1 }), () => {
    (ann, _, _) = acme_with("SUM@1")
    replies = simulate(only: [], () => tasks.map([1, 2, 3], _ => announce(ann, "SUM@1")))
    expect replies.count(reply => reply.status() == 201) == 1
    expect replies.count(reply => is_over_quota(reply)) == 2
    expect announce(administrator("globex"), "SUM@1").status() == 201
  })
}

test "a customer has 20 open rollouts, and withdrawing one makes room" {
  with_rollout((ann, _, _, first) => {
    for _ in 0..19 { expect announce(ann, "SUM@1").status() == 201 }
    expect is_over_quota(announce(ann, "SUM@1"))
    expect is_conflict(announce(ann, "LET@1"), "not_published")
    _ = withdraw(ann, first)
    expect announce(ann, "SUM@1").status() == 201
  })
}

test "withdrawn rollouts count towards a customer's total" {
  with_quotas(Quotas { rollouts: 2 }, () => {
    (ann, _, _) = acme_with("SUM@1")
    for _ in 0..2 {
      expect withdraw(ann, announce(ann, "SUM@1").text_at("id")).status() == 200
    }

    expect is_over_quota(announce(ann, "SUM@1"))
  })
}

test "with 20 rollouts open, one's workspaces can change, which moves and spends nothing" {
  with_rollout_in("bugdet", (ann, _, _, first) => {
    others = List.filled_by(19, _ => announce(ann, "SUM@1", "sales").body)
    changed = set_workspaces(ann, first, "budget")
    expect changed.status() == 200
    expect ann.get("/rollouts").json_at("items") == "[{changed.body},{others.join(",")}]"

    report = team().get("/behaviors")
    expect report.text_at("items.3.behavior") == "XLOOKUP@1"
    expect report.int_at("items.3.rollouts") == 1 and ann.get("/quota").int_at("spent") == 0
  })
}

test "a customer with all the rollouts that it may ever have can still change one's workspaces" {
  with_quotas(Quotas { rollouts: 1 }, () => {
    (ann, _, _) = acme_with("SUM@1")
    expect set_workspaces(ann, announce(ann, "SUM@1").text_at("id"), "budget").status() == 200
  })
}
