import server/scenarios { Reply }
import ./helpers { acme_with, all_four, publish, retire, with_server, words_at }

with scenarios

fn is_retired(answer: Reply) -> Bool { answer.contains(`"reason":"retired"`) }

test "a small update doesn't undo a retirement, and so doesn't stop the others' saves" {
  with_server(() => {
    (ann, dated, modern) = acme_with(all_four)
    _ = dated.check_in("SUM@1", edits: "budget")
    _ = modern.check_in(all_four, edits: "budget")
    _ = retire(ann, dated)

    _ = dated.check_in(each("MYADDIN@1 SUM@1", "ROUND@1 SUM@1"), edits: "budget")
    expect modern.use("budget", "q1", "XLOOKUP@1").status() == 204
  })
}

test "a retired installation is told what it would disable, and is back once that's nothing" {
  with_server(() => {
    (ann, dated, modern) = acme_with(all_four)
    _ = dated.check_in("SUM@1", edits: "budget")
    _ = modern.check_in(all_four, edits: "budget")
    _ = retire(ann, dated)

    partly = dated.check_in("SUM@1 ROUND@1", edits: "budget")
    expect is_retired(partly) and words_at(partly, "workspaces.budget.lacks") == ""
    expect words_at(partly, "workspaces.budget.would_disable") == "ROUND@2 XLOOKUP@1"
    expect modern.use("budget", "q1", "XLOOKUP@1").status() == 204

    viewing = dated.check_in("SUM@1 ROUND@2 XLOOKUP@1", views: "budget")
    expect is_retired(viewing) and not viewing.contains("would_disable")

    back = dated.check_in("SUM@1 ROUND@2 XLOOKUP@1", edits: "budget")
    expect back.json_at("workspaces.budget.read_only") == "false"
    expect words_at(back, "workspaces.budget.writable") == "ROUND@2 SUM@1 XLOOKUP@1"
    expect not back.contains("would_disable")
  })
}

test "an add-in is an upgrade only once it's published, and at the next check-in" {
  with_server(() => {
    (ann, dated, modern) = acme_with(all_four)
    for machine in [dated, modern] { _ = machine.check_in("SUM@1", edits: "budget") }
    _ = retire(ann, dated)

    early = dated.check_in("SUM@1 MYADDIN@1", edits: "budget")
    expect is_retired(early) and early.json_at("workspaces.budget.would_disable") == "[]"

    _ = publish("MYADDIN@1")
    listed = ann.get("/installations")
    expect listed.text_at("items.0.id") == dated.id and listed.json_at("items.0.retired") == "true"

    back = dated.check_in("SUM@1 MYADDIN@1", edits: "budget")
    expect not is_retired(back) and words_at(back, "workspaces.budget.writable") == "SUM@1"
  })
}
