import server/scenarios
import ./helpers {
  Listed, all_four, all_pages, announce, enrolled, old_two, retire, straggler_count, with_rollout,
  withdraw, words_at,
}

with scenarios

test "a straggler asks to edit a covered workspace, and lacks some of an open rollout" {
  with_rollout((ann, dated, _, id) => {
    listed = ann.get("/rollouts/{id}/stragglers")
    expect straggler_count(ann, id) == 1 and listed.int_at("items.size") == 1
    expect listed.text_at("items.0.id") == dated.id and listed.text_at("items.0.name") == "Old"
    expect listed.text_at("items.0.last_check_in")
      == ann.get("/installations").text_at("items.0.last_check_in")
    expect words_at(listed, "items.0.lacks") == "XLOOKUP@1"
    expect words_at(listed, "items.0.workspaces") == "budget"

    _ = match each(0..5) {
      0 => dated.check_in(old_two, edits: "sales", views: "budget")
      1 => dated.check_in("XLOOKUP@1", edits: "budget")
      2 => retire(ann, dated)
      3 => ann.delete(dated.path())
      else => withdraw(ann, id)
    }

    expect straggler_count(ann, id) == 0
    expect ann.get("/rollouts/{id}/stragglers").int_at("items.size") == 0
  })
}

test "a straggler is listed once for all its workspaces, even where it's already read-only" {
  with_rollout((ann, dated, modern, _) => {
    _ = dated.check_in(old_two)
    for name in ["budget", "sales"] { expect modern.use(name, "q1", "ROUND@2").status() == 204 }
    _ = dated.check_in(old_two, edits: "sales budget", views: "payroll")

    id = announce(ann, "XLOOKUP@1 SUM@1 ROUND@2").text_at("id")
    listed = ann.get("/rollouts/{id}/stragglers")
    expect straggler_count(ann, id) == 1 and listed.int_at("items.size") == 1
    expect words_at(listed, "items.0.lacks") == "ROUND@2 XLOOKUP@1"
    expect words_at(listed, "items.0.workspaces") == "budget sales"
  })
}

test "stragglers are listed in the order they were added, whatever their builds" {
  with_rollout((ann, _, _, id) => {
    _ = enrolled(ann, "silent")
    for (name, build) in [("d", "SUM@1"), ("c", old_two), ("b", all_four), ("a", "SUM@1")] {
      _ = enrolled(ann, name).check_in(build, edits: "budget")
    }

    listed = all_pages<Listed>(ann, "/rollouts/{id}/stragglers?", limit: each(1, 3))
    expect listed.map(it => copy it.name).join(" ") == "Old d c a"
    expect straggler_count(ann, id) == 4
  })
}
