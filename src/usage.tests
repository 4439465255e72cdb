import tasks
import server/scenarios { power_loss, start }
import ./helpers {
  Machine, acme_with, administrator, all_four, enrolled, is_conflict, old_two, publish, release,
  with_server, words_at,
}

with scenarios

test "once a workbook uses a behavior, an installation without it is read-only until it upgrades" {
  with_server(() => {
    _ = publish("LET@1 ROUND@1 ROUND@2 SUM@1")
    ann = administrator("acme")
    (modern, dated) = (enrolled(ann, "modern"), enrolled(ann, "dated"))
    _ = modern.check_in("LET@1 ROUND@2 SUM@1", edits: "budget")
    expect modern.use("budget", "q1", "LET@1 ROUND@2 SUM@1").status() == 204

    // The floor outlasts its last editor, and the server.
    _ = modern.check_in("LET@1 ROUND@2 SUM@1")
    power_loss()
    start([])

    reply = dated.check_in("ROUND@1 SUM@1", edits: "budget sales")
    expect reply.json_at("workspaces.budget.read_only") == "true"
    expect reply.text_at("workspaces.budget.reason") == "lacks_behaviors"
    expect words_at(reply, "workspaces.budget.lacks") == "LET@1 ROUND@2"
    expect words_at(reply, "workspaces.budget.writable") == ""
    expect words_at(reply, "workspaces.sales.writable") == "ROUND@1 SUM@1"
    expect words_at(dated.use("budget", "q1", "SUM@1"), "lacks") == "LET@1 ROUND@2"
    expect dated.use("budget", "q1", "").status() == 409

    _ = dated.check_in("LET@1 ROUND@2 SUM@1", edits: "budget")
    expect dated.use("budget", "q1", "SUM@1").status() == 204
  })
}

test "a use is refused whole if an older editor has joined since the check-in" {
  with_server(() => {
    _ = publish("LET@1 SUM@1")
    ann = administrator("acme")
    (modern, dated) = (enrolled(ann, "modern"), enrolled(ann, "dated"))
    _ = modern.check_in("LET@1 SUM@1", edits: "budget")
    _ = dated.check_in("SUM@1", edits: "budget")

    reply = modern.use("budget", "q1", "SUM@1 LET@1")
    expect is_conflict(reply, "not_writable")
    expect words_at(reply, "refused") == "LET@1"
    expect ann.get("/uses").int_at("items.size") == 0
  })
}

test "a repeated use is judged afresh, even with the same idempotency key" {
  with_server(() => {
    (ann, dated, modern) = acme_with(all_four)
    _ = modern.check_in(all_four, edits: "budget")
    keyed = Machine { ..modern, client: modern.client.with_header("idempotency-key", "k") }
    expect keyed.use("budget", "q1", "XLOOKUP@1").status() == 204
    expect release(ann, "budget", "q1", "XLOOKUP@1").status() == 204
    _ = dated.check_in(old_two, edits: "budget")

    repeat = keyed.use("budget", "q1", "XLOOKUP@1")
    expect is_conflict(repeat, "not_writable")
    expect words_at(repeat, "refused") == "XLOOKUP@1"
    expect ann.get("/quota").int_at("spent") == 1
  })
}

test "only an editor of the workspace uses a behavior, and only a published one" {
  with_server(() => {
    _ = publish("SUM@1")
    laptop = enrolled(administrator("acme"), "laptop")
    _ = laptop.check_in("BETA@1 SUM@1", edits: "budget", views: "sales")
    expect is_conflict(laptop.use("payroll", "q1", "SUM@1"), "not_joined")
    expect laptop.use("sales", "q1", "SUM@1").text_at("reason") == "viewer"
    expect words_at(laptop.use("budget", "q1", "BETA@1"), "refused") == "BETA@1"
  })
}

test "an administrator sees which workbooks use what" {
  with_server(() => {
    _ = publish("SUM@1")
    ann = administrator("acme")
    laptop = enrolled(ann, "laptop")
    _ = laptop.check_in("SUM@1", edits: "budget sales")
    for workspace in ["budget", "sales", "sales"] { _ = laptop.use(workspace, "q1", "SUM@1") }
    expect ann.get("/uses").int_at("items.size") == 2

    listed = ann.get("/uses?workspace=sales")
    expect listed.int_at("items.size") == 1 and listed.text_at("items.0.by") == laptop.id
  })
}

test "when a first use races an older editor's arrival, exactly one of them wins" {
  with_server(() => {
    _ = publish("LET@1 SUM@1")
    ann = administrator("acme")
    (modern, dated) = (enrolled(ann, "modern"), enrolled(ann, "dated"))
    _ = modern.check_in("LET@1 SUM@1", edits: "budget")

    (used, joined) = simulate(
      only: [],
      () => tasks.all(
        () => modern.use("budget", "q1", "LET@1"),
        () => dated.check_in("SUM@1", edits: "budget"),
      ),
    )

    is_locked_out = joined.json_at("workspaces.budget.read_only") == "true"
    expect used.status() == if is_locked_out { 204 } else { 409 }
  })
}

test "whatever fails, a use that was acknowledged is kept, and none is kept in part" {
  with_server(() => {
    _ = publish("LET@1 SUM@1")
    ann = administrator("acme")
    (modern, dated) = (enrolled(ann, "modern"), enrolled(ann, "dated"))
    _ = modern.check_in("LET@1 SUM@1", edits: "budget")
    used = simulate(() => modern.use("budget", "q1", "LET@1 SUM@1"))

    lacks = words_at(dated.check_in("", edits: "budget"), "workspaces.budget.lacks")
    expect lacks == "LET@1 SUM@1" or (lacks == "" and used.end is not :status(204))
  })
}
