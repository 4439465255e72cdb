import server/scenarios
import ./helpers { all_four, announce, old_two, retire, with_rollout, withdraw, words_at }

with scenarios

test "a straggler's check-in warns it of an announced rollout, and it may write as before" {
  with_rollout((_, dated, modern, id) => {
    warned = dated.check_in(old_two, edits: "budget sales")
    for name in ["budget", "sales"] {
      expect words_at(warned, "workspaces.{name}.writable") == old_two
    }

    expect warned.int_at("upcoming.size") == 1
    expect warned.text_at("upcoming.0.id") == id and warned.text_at("upcoming.0.name") == "Lookups"
    expect words_at(warned, "upcoming.0.lacks") == "XLOOKUP@1"
    expect words_at(warned, "upcoming.0.workspaces") == "budget"

    expect not modern.check_in(all_four, edits: "budget sales").contains("upcoming")
    expect not dated.check_in(old_two, edits: "sales", views: "budget").contains("upcoming")
  })
}

test "warnings come oldest first, and stop with a withdrawal or a retirement" {
  with_rollout((ann, dated, _, first) => {
    second = announce(ann, "XLOOKUP@1").text_at("id")
    both = dated.check_in(old_two, edits: "sales budget")
    expect both.text_at("upcoming.0.id") == first and both.text_at("upcoming.1.id") == second
    expect words_at(both, "upcoming.1.workspaces") == "budget sales"

    _ = withdraw(ann, first)
    one = dated.check_in(old_two, edits: "budget")
    expect one.int_at("upcoming.size") == 1 and one.text_at("upcoming.0.id") == second

    _ = retire(ann, dated)
    expect not dated.check_in(old_two, edits: "budget").contains("upcoming")
  })
}
