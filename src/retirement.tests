import server/scenarios { Reply, day, move_clock }
import ./helpers {
  acme_with, administrator, all_four, enrolled, publish, reinstate, retire, with_server, words_at,
}

with scenarios

fn is_retired(answer: Reply) -> Bool { answer.contains(`"reason":"retired"`) }

test "a straggler holds functions back until it's retired, and returns read-only" {
  with_server(() => {
    _ = publish("LET@1 SUM@1")
    ann = administrator("acme")
    (modern, dated) = (enrolled(ann, "modern"), enrolled(ann, "dated"))
    _ = dated.check_in("SUM@1", edits: "budget")
    _ = modern.check_in("LET@1 SUM@1", edits: "budget")
    move_clock(day * 1_000)
    expect modern.use("budget", "q1", "LET@1").status() == 409

    expect retire(modern.client, dated).status() == 403
    expect retire(ann, dated).json_at("retired") == "true"
    expect modern.use("budget", "q1", "LET@1").status() == 204

    returned = dated.check_in("SUM@1", edits: "budget")
    expect returned.json_at("workspaces.budget.read_only") == "true"
    expect words_at(returned, "workspaces.budget.lacks") == "LET@1"

    // Reinstating it doesn't lower the floor.
    expect reinstate(ann, dated).json_at("retired") == "false"
    reinstated = dated.check_in("SUM@1", edits: "budget")
    expect reinstated.text_at("workspaces.budget.reason") == "lacks_behaviors"
  })
}

test "checking in ends retirement only after an upgrade" {
  with_server(() => {
    _ = publish("LET@1 ROUND@1 SUM@1")
    ann = administrator("acme")
    dated = enrolled(ann, "dated")
    _ = dated.check_in("ROUND@1 SUM@1", edits: "budget")
    _ = retire(ann, dated)

    for supports in ["ROUND@1 SUM@1", "SUM@1"] {
      expect dated.check_in(supports, edits: "budget").text_at("workspaces.budget.reason")
        == "retired"
    }

    expect dated.use("budget", "q1", "SUM@1").text_at("reason") == "retired"
    upgraded = dated.check_in("LET@1 SUM@1", edits: "budget")
    expect words_at(upgraded, "workspaces.budget.writable") == "LET@1 SUM@1"
  })
}

test "a straggler doesn't end its own retirement by going back and forth, or by a rollback" {
  with_server(() => {
    _ = publish("LET@1 ROUND@1 ROUND@2 SUM@1")
    ann = administrator("acme")
    (modern, dated) = (enrolled(ann, "modern"), enrolled(ann, "dated"))
    _ = modern.check_in("LET@1 ROUND@2 SUM@1", edits: "budget")
    _ = dated.check_in("ROUND@2 SUM@1", edits: "budget")
    _ = retire(ann, dated)

    _ = dated.check_in(each("SUM@1", "ROUND@1 SUM@1"), edits: "budget")
    expect retire(ann, dated).status() == 200  // Repeating it changes nothing.
    _ = dated.check_in("ROUND@2 SUM@1", edits: "budget")
    expect modern.use("budget", "q1", "LET@1").status() == 204

    expect dated.check_in("ROUND@1 SUM@1", edits: "budget").text_at("workspaces.budget.reason")
      == "retired"
  })
}

test "an installation that's retired before its first check-in stays retired through it" {
  with_server(() => {
    _ = publish("LET@1 SUM@1")
    ann = administrator("acme")
    spare = enrolled(ann, "spare")
    _ = retire(ann, spare)
    expect spare.check_in("SUM@1", edits: "budget").json_at("workspaces.budget.read_only") == "true"
    expect spare.check_in("LET@1", edits: "budget").json_at("workspaces.budget.read_only")
      == "false"
  })
}

test "a small update doesn't undo a retirement, and so doesn't stop the others' saves" {
  with_server(() => {
    (ann, dated, modern) = acme_with(all_four)
    _ = dated.check_in("SUM@1", edits: "budget")
    _ = modern.check_in(all_four, edits: "budget")
    _ = retire(ann, dated)

    _ = dated.check_in(each("MYADDIN@1 SUM@1", "ROUND@1 SUM@1"), edits: "budget")
    expect modern.use("budget", "q1", "XLOOKUP@1").status() == 204
  })
}

test "a retired installation is told what it would disable, and is back once that's nothing" {
  with_server(() => {
    (ann, dated, modern) = acme_with(all_four)
    _ = dated.check_in("SUM@1", edits: "budget")
    _ = modern.check_in(all_four, edits: "budget")
    _ = retire(ann, dated)

    partly = dated.check_in("SUM@1 ROUND@1", edits: "budget")
    expect is_retired(partly) and words_at(partly, "workspaces.budget.lacks") == ""
    expect words_at(partly, "workspaces.budget.would_disable") == "ROUND@2 XLOOKUP@1"
    expect modern.use("budget", "q1", "XLOOKUP@1").status() == 204

    viewing = dated.check_in("SUM@1 ROUND@2 XLOOKUP@1", views: "budget")
    expect is_retired(viewing) and not viewing.contains("would_disable")

    back = dated.check_in("SUM@1 ROUND@2 XLOOKUP@1", edits: "budget")
    expect back.json_at("workspaces.budget.read_only") == "false"
    expect words_at(back, "workspaces.budget.writable") == "ROUND@2 SUM@1 XLOOKUP@1"
    expect not back.contains("would_disable")
  })
}

test "an add-in is an upgrade only once it's published, and at the next check-in" {
  with_server(() => {
    (ann, dated, modern) = acme_with(all_four)
    for machine in [dated, modern] { _ = machine.check_in("SUM@1", edits: "budget") }
    _ = retire(ann, dated)

    early = dated.check_in("SUM@1 MYADDIN@1", edits: "budget")
    expect is_retired(early) and early.json_at("workspaces.budget.would_disable") == "[]"

    _ = publish("MYADDIN@1")
    listed = ann.get("/installations")
    expect listed.text_at("items.0.id") == dated.id and listed.json_at("items.0.retired") == "true"

    back = dated.check_in("SUM@1 MYADDIN@1", edits: "budget")
    expect not is_retired(back) and words_at(back, "workspaces.budget.writable") == "SUM@1"
  })
}
