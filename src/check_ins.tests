import tasks
import server/scenarios { Reply, power_loss, start, stored_rows }
import ./helpers {
  acme_with, administrator, all_four, enrolled, is_conflict, is_stale, publish, reinstate, retire,
  with_server, words_at,
}

with scenarios

test "a check-in replaces the last one" {
  with_server(() => {
    ann = administrator("acme")
    laptop = enrolled(ann, "laptop")
    expect ann.get("/installations").json_at("items.0.last_check_in") == "null"

    _ = laptop.check_in("SUM@1", edits: "budget", views: "sales")
    _ = laptop.check_in("SUM@1", edits: "sales")
    listed = ann.get("/installations")
    expect listed.json_at("items.0.workspaces") == `{"sales":"editor"}`
    expect listed.is_time_near("items.0.last_check_in", 0s)
  })
}

test "a malformed check-in is refused" {
  with_server(() => {
    ann = administrator("acme")
    laptop = enrolled(ann, "laptop")
    for body in [
      `{"supports":["SUM@1"]}`,
      `{"supports":["sum@1"],"workspaces":{}}`,
      `{"supports":[],"workspaces":{"a/b":"editor"}}`,
      `{"supports":[],"workspaces":{"budget":"owner"}}`,
      `{"supports":[],"workspaces":{"budget":"editor","budget":"viewer"}}`,
      `{"supports":[],"workspaces":{},"sequence":1.5}`,
      `{"supports":[],"workspaces":{},"sequence":"1"}`,
    ] {
      expect laptop.client.post("/check-in", body).status() == 400
    }

    expect ann.post("/check-in", `{"supports":[],"workspaces":{}}`).status() == 403
  })
}

fn stored_builds() -> Int { stored_rows("profiles").size }

test "a build is shared, and is kept only while an installation has it" {
  with_server(() => {
    ann = administrator("acme")
    (laptop, desktop) = (enrolled(ann, "laptop"), enrolled(ann, "desktop"))
    _ = laptop.check_in("SUM@1 LET@1")
    _ = desktop.check_in("LET@1 SUM@1 SUM@1")
    expect stored_builds() == 1

    _ = laptop.check_in("SUM@1")
    _ = laptop.check_in("LET@1")
    expect stored_builds() == 2
    _ = ann.delete(desktop.path())
    expect stored_builds() == 1
  })
}

test "the build that an installation was retired with is kept just until it's back or gone" {
  with_server(() => {
    ann = administrator("acme")
    laptop = enrolled(ann, "laptop")
    _ = publish("SUM@2")
    _ = laptop.check_in("LET@1 SUM@1")
    _ = retire(ann, laptop)
    for supports in ["LET@1 SUM@1", "SUM@1", "LET@1"] { _ = laptop.check_in(supports) }
    expect stored_builds() == 2

    (reply, left) = match each(0..3) {
      0 => (laptop.check_in("SUM@2", edits: "budget"), 1)
      1 => (reinstate(ann, laptop), 1)
      else => (ann.delete(laptop.path()), 0)
    }

    expect reply.status() < 300 and stored_builds() == left
  })
}

test "each workspace enables what all of its own editors support" {
  with_server(() => {
    _ = publish("LET@1 SUM@1")
    ann = administrator("acme")
    (modern, dated) = (enrolled(ann, "modern"), enrolled(ann, "dated"))
    _ = enrolled(administrator("globex"), "stranger").check_in("", edits: "budget sales")

    viewing = dated.check_in("SUM@1", edits: "budget", views: "sales")
    expect viewing.text_at("workspaces.sales.reason") == "viewer"

    reply = modern.check_in("LET@1 SUM@1", edits: "budget sales")
    expect reply.json_at("workspaces.budget.read_only") == "false"
    expect words_at(reply, "workspaces.budget.writable") == "SUM@1"
    expect words_at(reply, "workspaces.sales.writable") == "LET@1 SUM@1"

    upgraded = dated.check_in("LET@1 SUM@1", edits: "budget")
    expect words_at(upgraded, "workspaces.budget.writable") == "LET@1 SUM@1"
  })
}

test "a repeated check-in gets a fresh answer" {
  with_server(() => {
    var laptop = enrolled(administrator("acme"), "laptop")
    laptop.client = laptop.client.with_header("idempotency-key", "k")
    expect words_at(laptop.check_in("LET@1", edits: "budget"), "workspaces.budget.writable") == ""
    _ = publish("LET@1")
    expect words_at(laptop.check_in("LET@1", edits: "budget"), "workspaces.budget.writable")
      == "LET@1"
  })
}

test "a late check-in doesn't hide a rollback, even after a restart" {
  with_server(() => {
    (_, dated, modern) = acme_with(all_four)
    _ = modern.check_in("SUM@1 XLOOKUP@1", edits: "budget")
    expect dated.check_in("SUM@1", edits: "budget", sequence: 8).status() == 200
    expect is_stale(dated.check_in("SUM@1 XLOOKUP@1", edits: "budget", sequence: 7), 8)

    power_loss()
    start([])
    expect is_stale(dated.check_in("SUM@1 XLOOKUP@1", edits: "budget", sequence: 8), 8)
    refusal = modern.use("budget", "q1", "XLOOKUP@1")
    expect is_conflict(refusal, "not_writable")

    expect dated.check_in("SUM@1 XLOOKUP@1", edits: "budget", sequence: 9).status() == 200
    expect modern.use("budget", "q1", "XLOOKUP@1").status() == 204
  })
}

test "a check-in without a number is taken, and each installation keeps its own highest" {
  with_server(() => {
    (_, dated, modern) = acme_with(all_four)
    expect dated.check_in("SUM@1", edits: "budget", sequence: 8).status() == 200
    unnumbered = dated.check_in("SUM@1 ROUND@1", edits: "budget")
    expect words_at(unnumbered, "workspaces.budget.writable") == "ROUND@1 SUM@1"
    with_null = `{"supports":[],"workspaces":{},"sequence":null}`
    expect dated.client.post("/check-in", with_null).status() == 200
    expect is_stale(dated.check_in("SUM@1", edits: "budget", sequence: 8), 8)
    expect dated.check_in("SUM@1", edits: "budget", sequence: 0).status() == 400
    expect modern.check_in("SUM@1", edits: "budget", sequence: 1).status() == 200

    largest = 9_007_199_254_740_991
    expect modern.check_in("SUM@1", sequence: largest + 1).status() == 400
    expect modern.check_in("SUM@1", sequence: largest).status() == 200
    expect is_stale(modern.check_in("SUM@1", sequence: largest), largest)
  })
}

test "of several check-ins that race, the one with the highest number stands" {
  with_server(() => {
    (ann, dated, _) = acme_with("ROUND@1 ROUND@2 ROUND@3")
    replies = simulate(only: [], () => {
      tasks.map([3, 1, 3, 2], n => dated.check_in("ROUND@{n}", edits: "budget", sequence: n))
    })

    expect [replies[0].status(), replies[2].status()].sorted() == [200, 409]
    expect words_at(ann.get("/workspaces/budget"), "enabled") == "ROUND@3"
  })
}

test "whatever fails, a check-in's number is kept exactly if the check-in is" {
  with_server(() => {
    (ann, dated, _) = acme_with("SUM@1 XLOOKUP@1")
    rollback = simulate(() => dated.check_in("SUM@1", edits: "budget", sequence: 8))
    is_kept = words_at(ann.get("/workspaces/budget"), "enabled") == "SUM@1"
    expect is_kept or rollback.end is not :status(200)
    expect is_stale(dated.check_in("SUM@1 XLOOKUP@1", edits: "budget", sequence: 7), 8) == is_kept
  })
}
