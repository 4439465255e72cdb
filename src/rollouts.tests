import tasks
import server/scenarios { Reply, TestClient, hour, move_clock, power_loss, start, stored_rows }
import ./helpers {
  Listed, acme_with, administrator, all_four, all_pages, announce, enforce, enrolled, falls_short,
  has_too_many, is_conflict, old_two, reinstate, release, required_in, retire, set_workspaces,
  straggler_count, team, with_rollout, with_rollout_in, with_server, withdraw, words_at,
}

with scenarios

fn numbered(prefix: Str, count: Size) -> Text {
  List.filled_by(count, i => "{prefix}{i + 1}").join(" ")
}

test "a rollout's lists are in byte order with no repeats, and it may leave its workspaces out" {
  with_rollout((ann, _, _, _) => {
    some_of = announce(ann, "SUM@1 ROUND@2 SUM@1", "sales budget Zoo sales")
    expect some_of.status() == 201 and some_of.text_at("status") == "announced"
    expect some_of.text_at("name") == "Lookups"
    expect words_at(some_of, "behaviors") == "ROUND@2 SUM@1"
    expect words_at(some_of, "workspaces") == "Zoo budget sales"

    null = ann.post("/rollouts", `{"name":"All","behaviors":["SUM@1"],"workspaces":null}`)
    for reply in [announce(ann, "XLOOKUP@1"), null] {
      expect reply.status() == 201 and not reply.contains("workspaces")
    }
  })
}

test "a rollout takes a name, 1 to 100 published behaviors, and 1 to 1,000 workspaces" {
  with_rollout((ann, _, _, _) => {
    expect announce(ann, "").status() == 400
    expect announce(ann, numbered("SUM@", 101)).status() == 400
    expect announce(ann, "SUM@1", "").status() == 400
    expect announce(ann, "SUM@1", numbered("w", 1_001)).status() == 400
    expect announce(ann, "SUM@1", name: " ").status() == 400
    for behaviors in ["SUM@1 LET@1", numbered("SUM@", 100)[..]] {
      refusal = announce(ann, behaviors)
      expect is_conflict(refusal, "not_published")
    }

    expect ann.get("/rollouts").int_at("items.size") == 1
    expect announce(ann, "SUM@1", numbered("w", 1_000)).int_at("workspaces.size") == 1_000
  })
}

test "rollouts are listed oldest first, even if the clock goes back" {
  with_rollout((ann, _, _, first) => {
    var announced: List<Text> = [first]
    for _ in 0..4 {
      move_clock(-hour)
      announced.push(announce(ann, "SUM@1").text_at("id"))
    }

    expect all_pages<Listed>(ann, "/rollouts?").map(it => copy it.id) == announced
  })
}

test "a rollout is only for its customer's administrators" {
  with_rollout((ann, _, modern, id) => {
    gus = administrator("globex")
    expect ann.get("/rollouts/{id}").text_at("name") == "Lookups"
    expect gus.get("/rollouts").int_at("items.size") == 0
    for client in [modern.client, team()] {
      expect client.get("/rollouts").status() == 403
      expect announce(client, "SUM@1").status() == 403
    }

    for (client, status) in [(gus, 404), (modern.client, 403), (team(), 403)] {
      expect client.get("/rollouts/{id}").status() == status
      expect client.get("/rollouts/{id}/stragglers").status() == status
      expect enforce(client, id, 1).status() == status
      expect withdraw(client, id).status() == status
    }
  })
}

test "a withdrawal takes a reason, is final, and outlasts its administrator" {
  with_rollout((ann, _, _, id) => {
    administrators = "/customers/acme/administrators"
    ann_id = team().get(administrators).text_at("items.0.id")
    expect withdraw(ann, id, " ").status() == 400
    expect not ann.get("/rollouts/{id}").contains("withdrawal")

    withdrawn = withdraw(ann, id, "Too soon")
    expect withdrawn.status() == 200 and withdrawn.text_at("status") == "withdrawn"
    expect withdrawn.text_at("withdrawal.by") == ann_id
    expect withdrawn.text_at("withdrawal.by_name") == "acme-administrator"
    expect withdrawn.text_at("withdrawal.at").starts_with("2027-03-01T09:")
    expect withdrawn.text_at("withdrawal.reason") == "Too soon"

    again = withdraw(ann, id, "Too late")
    expect is_conflict(again, "wrong_status")

    expect team().delete("{administrators}/{ann_id}").status() == 204
    power_loss()
    start([])
    expect administrator("acme").get("/rollouts").json_at("items.0") == withdrawn.body
  })
}

test "a rollout is enforced once, and only with no more stragglers than were allowed" {
  with_rollout((ann, _, _, id) => {
    expect ann.post("/rollouts/{id}/enforce", `{}`).status() == 400
    for limit in [-1, 100_001] { expect enforce(ann, id, limit).status() == 400 }

    refusal = enforce(ann, id, 0)
    expect has_too_many(refusal, 1)
    expect ann.get("/rollouts/{id}").text_at("status") == "announced"
      and required_in(ann, "budget") == ""

    enforced = enforce(ann, id, each(1, 100_000))
    expect enforced.status() == 200 and enforced.text_at("status") == "enforced"

    again = enforce(ann, id, 0)
    expect is_conflict(again, "wrong_status")
    _ = withdraw(ann, id)
    expect is_conflict(enforce(ann, id, 1), "wrong_status")
  })
}

test "an enforced rollout is part of the floor in just its workspaces, and isn't a use" {
  with_rollout((ann, dated, _, id) => {
    _ = enforce(ann, id, 1)
    power_loss()
    start([])

    budget = ann.get("/workspaces/budget")
    expect words_at(budget, "requires") == "XLOOKUP@1" and words_at(budget, "enabled") == all_four
    expect budget.int_at("holdout_count") == 0

    answer = dated.check_in(old_two, edits: "budget sales")
    expect falls_short(answer, "budget", "XLOOKUP@1") and not answer.contains("upcoming")
    expect words_at(answer, "workspaces.sales.writable") == old_two
    expect answer.int_at("workspaces.sales.holdout_count") == 1
    expect answer.text_at("workspaces.sales.holdouts.0.id") == dated.id
    expect straggler_count(ann, id) == 1
    expect ann.get("/uses").int_at("items.size") == 0 and ann.get("/quota").int_at("spent") == 0
  })
}

test "a straggler edits again when it upgrades, and not once it rolls back or is reinstated" {
  with_rollout((ann, dated, modern, id) => {
    _ = enforce(ann, id, 1)
    upgraded = dated.check_in("{old_two} XLOOKUP@1", edits: "budget sales")
    expect words_at(upgraded, "workspaces.budget.writable") == "ROUND@1 SUM@1 XLOOKUP@1"
    expect straggler_count(ann, id) == 0
    expect falls_short(dated.check_in(old_two, edits: "budget sales"), "budget", "XLOOKUP@1")

    _ = retire(ann, dated)
    expect straggler_count(ann, id) == 0
    _ = reinstate(ann, dated)
    expect straggler_count(ann, id) == 1
    expect dated.use("budget", "q1", "SUM@1").text_at("reason") == "lacks_behaviors"
    expect modern.use("budget", "q1", "XLOOKUP@1").status() == 204
    expect is_conflict(modern.use("sales", "q1", "XLOOKUP@1"), "not_writable")
  })
}

test "a release lifts no rollout, and a withdrawal lifts no use and no other rollout" {
  with_rollout((ann, dated, modern, first) => {
    second = announce(ann, "ROUND@2 XLOOKUP@1", "budget").text_at("id")
    for id in [first, second] { expect enforce(ann, id, 1).status() == 200 }
    expect modern.use("budget", "q1", "ROUND@2 XLOOKUP@1").status() == 204
    expect release(ann, "budget", "q1", "XLOOKUP@1").status() == 204

    _ = withdraw(ann, second, "Too soon")
    expect straggler_count(ann, second) == 0 and required_in(ann, "budget") == "ROUND@2 XLOOKUP@1"
    _ = withdraw(ann, first, "Not wanted")
    expect required_in(ann, "budget") == "ROUND@2"
    expect falls_short(dated.check_in(old_two, edits: "budget sales"), "budget", "ROUND@2")
    _ = release(ann, "budget", "q1", "ROUND@2")
    expect words_at(dated.check_in(old_two, edits: "budget sales"), "workspaces.budget.writable")
      == old_two
    expect is_conflict(withdraw(ann, first), "wrong_status")

    power_loss()
    start([])
    listed = ann.get("/rollouts")
    expect listed.text_at("items.0.id") == first and listed.text_at("items.1.id") == second
    expect listed.text_at("items.0.withdrawal.reason") == "Not wanted"
    expect listed.text_at("items.1.withdrawal.reason") == "Too soon"
  })
}

test "a rollout without workspaces covers its customer's future ones, and no other customer's" {
  with_rollout((ann, _, _, _) => {
    id = announce(ann, "XLOOKUP@1").text_at("id")
    expect enforce(ann, id, 1).status() == 200
    expect falls_short(
      enrolled(ann, "third").check_in("SUM@1", edits: "fresh"),
      "fresh",
      "XLOOKUP@1",
    )
    expect words_at(ann.get("/workspaces/fresh"), "enabled") == ""
    expect straggler_count(ann, id) == 2

    other = enrolled(administrator("globex"), "other").check_in("SUM@1", edits: "budget")
    expect words_at(other, "workspaces.budget.writable") == "SUM@1"
      and not other.contains("upcoming")
  })
}

test "a retired installation isn't a straggler, and comes back by the usual rule" {
  with_rollout((ann, dated, _, id) => {
    _ = retire(ann, dated)
    expect enforce(ann, id, 0).status() == 200

    partly = dated.check_in("{old_two} ROUND@2", edits: "budget sales")
    back = dated.check_in(all_four, edits: "budget sales")
    for (name, lacks) in [("budget", "XLOOKUP@1"), ("sales", "")] {
      expect partly.text_at("workspaces.{name}.reason") == "retired"
      expect words_at(partly, "workspaces.{name}.would_disable") == "XLOOKUP@1"
      expect words_at(partly, "workspaces.{name}.lacks") == lacks
      expect words_at(back, "workspaces.{name}.writable") == all_four
    }
  })
}

test "a return from retirement can't disable what enforcing a rollout enabled" {
  with_rollout((ann, _, _, id) => {
    third = enrolled(ann, "third")
    _ = third.check_in("SUM@1")
    _ = retire(ann, third)
    _ = enforce(ann, id, 1)

    answer = third.check_in("{old_two} XLOOKUP@1", edits: "budget")
    expect words_at(answer, "workspaces.budget.would_disable") == "ROUND@2"
  })
}

test "when enforcing races a straggler's arrival, no more lose editing than were allowed" {
  with_rollout((ann, _, _, id) => {
    late = enrolled(ann, "late")
    (enforced, joined) = simulate(only: [], () => {
      tasks.all(() => enforce(ann, id, 1), () => late.check_in("SUM@1", edits: "budget"))
    })

    expect enforced.status() == if falls_short(joined, "budget", "XLOOKUP@1") { 200 } else { 409 }
  })
}

test "when enforcing races two withdrawals, one of those stands, and nothing is required" {
  with_rollout((ann, _, _, id) => {
    (_, withdrawals) = simulate(only: [], () => {
      tasks.all(
        () => enforce(ann, id, 1),
        () => tasks.map([1, 2], n => withdraw(ann, id, "reason {n}")),
      )
    })

    expect withdrawals.map(reply => reply.status()).sorted() == [200, 409]
    kept = ann.get("/rollouts").json_at("items.0")
    expect withdrawals.any(reply => reply.body == kept) and required_in(ann, "budget") == ""
  })
}

test "whatever fails, an acknowledged status is kept, and the floor goes with it" {
  with_rollout((ann, _, _, id) => {
    (enforced, withdrawn) = simulate(() => (enforce(ann, id, 1), withdraw(ann, id)))
    status = ann.get("/rollouts/{id}").text_at("status")
    if enforced.end is :status(200) { expect status != "announced" }
    if withdrawn.end is :status(200) { expect status == "withdrawn" }
    expect required_in(ann, "budget") == if status == "enforced" { "XLOOKUP@1" } else { "" }
  })
}

test "a corrected rollout keeps its id, and warns the new workspaces' editors after a restart" {
  with_rollout_in("bugdet", (ann, dated, _, id) => {
    expect straggler_count(ann, id) == 0
    changed = set_workspaces(ann, id, "sales budget sales")
    expect changed.status() == 200 and words_at(changed, "workspaces") == "budget sales"
    expect changed.text_at("id") == id and changed.text_at("status") == "announced"
    expect changed.text_at("name") == "Lookups" and words_at(changed, "behaviors") == "XLOOKUP@1"

    power_loss()
    start([])
    expect ann.get("/rollouts").json_at("items.0") == changed.body
    listed = ann.get("/rollouts/{id}/stragglers")
    expect straggler_count(ann, id) == 1 and listed.int_at("items.size") == 1
    expect listed.text_at("items.0.id") == dated.id
    expect words_at(listed, "items.0.lacks") == "XLOOKUP@1"
    expect words_at(listed, "items.0.workspaces") == "budget sales"

    warned = dated.check_in(old_two, edits: "budget sales")
    expect warned.text_at("upcoming.0.id") == id
    expect words_at(warned, "upcoming.0.workspaces") == "budget sales"
    for name in ["budget", "sales"] {
      expect words_at(warned, "workspaces.{name}.writable") == old_two
    }
  })
}

test "a workspace that an announced rollout has dropped gets no warning, and no floor" {
  with_rollout_in("bugdet", (ann, dated, _, id) => {
    for covered in ["budget sales", "sales"] { _ = set_workspaces(ann, id, covered) }
    warned = dated.check_in(old_two, edits: "budget sales")
    expect warned.text_at("upcoming.0.id") == id
    expect words_at(warned, "upcoming.0.workspaces") == "sales"

    _ = set_workspaces(ann, id, "labs")
    expect not dated.check_in(old_two, edits: "budget sales").contains("upcoming")
    expect straggler_count(ann, id) == 0 and enforce(ann, id, 0).status() == 200
    expect required_in(ann, "labs") == "XLOOKUP@1"
    for name in ["budget", "bugdet", "sales"] { expect required_in(ann, name) == "" }
  })
}

test "an announced rollout can go to all workspaces, and back to a list" {
  with_rollout_in("bugdet", (ann, dated, _, id) => {
    everywhere = ann.put("/rollouts/{id}/workspaces", each(`{}`, `{"workspaces":null}`))
    expect everywhere.status() == 200 and not everywhere.contains("workspaces")
    listed = ann.get("/rollouts/{id}/stragglers")
    expect listed.int_at("items.size") == 1 and listed.text_at("items.0.id") == dated.id
    expect words_at(listed, "items.0.workspaces") == "budget sales"

    _ = set_workspaces(ann, id, "budget")
    expect has_too_many(enforce(ann, id, 0), 1) and enforce(ann, id, 1).status() == 200
    answer = dated.check_in(old_two, edits: "budget sales")
    expect falls_short(answer, "budget", "XLOOKUP@1")
    expect words_at(answer, "workspaces.sales.writable") == old_two
  })
}

test "sending the workspaces that a rollout already has changes nothing" {
  with_rollout_in("budget sales", (ann, _, _, id) => {
    if each(false, true) { expect enforce(ann, id, 1).status() == 200 }
    _ = enrolled(ann, "late").check_in(old_two, edits: "budget")
    (shown, rows) = (ann.get("/rollouts").json_at("items.0"), stored_rows("rollouts"))
    expect rows.size == 1

    again = set_workspaces(ann, id, "sales budget sales")
    expect again.status() == 200 and again.body == shown and stored_rows("rollouts") == rows
  })
}

test "new workspaces take a valid list, the customer's administrator, and an open rollout" {
  with_rollout_in("bugdet", (ann, _, modern, id) => {
    for invalid in ["", ".x", numbered("w", 1_001)[..], "w ".repeat(1_001)[..]] {
      expect set_workspaces(ann, id, invalid).status() == 400
    }

    for (client, status) in [(modern.client, 403), (team(), 403), (administrator("globex"), 404)] {
      expect set_workspaces(client, id, "budget").status() == status
    }

    expect words_at(ann.get("/rollouts/{id}"), "workspaces") == "bugdet"
    withdrawn = withdraw(ann, id)
    for covered in ["budget", "bugdet"] {
      expect is_conflict(set_workspaces(ann, id, covered), "wrong_status")
    }

    expect ann.get("/rollouts").json_at("items.0") == withdrawn.body
    expect withdrawn.contains("withdrawal") and words_at(withdrawn, "workspaces") == "bugdet"
  })
}

test "a workspace that's added to an enforced rollout has its floor, until it's withdrawn" {
  with_rollout_in("bugdet", (ann, dated, modern, id) => {
    _ = modern.check_in(all_four, edits: "budget sales labs")
    _ = set_workspaces(ann, id, "budget")
    _ = enforce(ann, id, 1)
    widened = set_workspaces(ann, id, "budget labs")
    expect widened.status() == 200 and widened.text_at("status") == "enforced"
    again = set_workspaces(ann, id, "budget labs")
    expect again.status() == 200 and again.body == widened.body

    power_loss()
    start([])
    expect required_in(ann, "labs") == "XLOOKUP@1"
    ready = modern.check_in(all_four, edits: "budget sales labs")
    expect words_at(ready, "workspaces.labs.writable") == all_four
    behind = dated.check_in(old_two, edits: "budget sales labs")
    expect falls_short(behind, "labs", "XLOOKUP@1")
    expect words_at(behind, "workspaces.sales.writable") == old_two

    _ = withdraw(ann, id)
    for name in ["budget", "labs"] { expect required_in(ann, name) == "" }
  })
}

test "an enforced rollout drops no workspace, even an empty one or one that a workbook holds up" {
  with_rollout_in("budget labs sales", (ann, _, modern, id) => {
    enforced = enforce(ann, id, 1)
    expect modern.use("sales", "q1", "XLOOKUP@1").status() == 204
    for covered in ["labs sales", "budget sales", "budget labs", "fresh labs payroll sales"] {
      expect is_conflict(set_workspaces(ann, id, covered), "would_lower_floor")
    }

    expect ann.get("/rollouts").json_at("items.0") == enforced.body
    expect set_workspaces(ann, id, none).status() == 200
    expect is_conflict(set_workspaces(ann, id, "budget labs sales"), "would_lower_floor")
    for name in ["budget", "fresh"] { expect required_in(ann, name) == "XLOOKUP@1" }
  })
}

test "adding workspaces is held to the number that was allowed, where a straggler counts once" {
  with_rollout((ann, dated, _, id) => {
    _ = enrolled(ann, "third").check_in(old_two, edits: "sales")
    allowed = each(1, 2)
    enforced = enforce(ann, id, allowed)
    power_loss()
    start([])

    widened = set_workspaces(ann, id, each(some("budget sales"), none))
    answer = dated.check_in(old_two, edits: "budget sales")
    if allowed == 2 {
      expect widened.status() == 200 and falls_short(answer, "sales", "XLOOKUP@1")
    } else {
      expect has_too_many(widened, 2) and ann.get("/rollouts").json_at("items.0") == enforced.body
      expect words_at(answer, "workspaces.sales.writable") == old_two
    }
  })
}

test "a straggler that upgrades makes room to add a workspace, whose editors get no warning" {
  with_server(() => {
    (ann, a, b) = acme_with(all_four)
    _ = a.check_in(old_two, edits: "budget")
    _ = b.check_in(old_two, edits: "sales")
    id = announce(ann, "XLOOKUP@1", "budget").text_at("id")
    expect enforce(ann, id, 1).status() == 200
    expect has_too_many(set_workspaces(ann, id, "budget sales"), 2)

    _ = a.check_in(all_four, edits: "budget")
    unwarned = b.check_in(old_two, edits: "sales")
    expect unwarned.json_at("workspaces.sales.read_only") == "false"
    expect not unwarned.contains("upcoming")

    expect set_workspaces(ann, id, "budget sales").status() == 200
    expect falls_short(b.check_in(old_two, edits: "sales"), "sales", "XLOOKUP@1")
  })
}

test "a straggler that arrived after a rollout was enforced loses no editing past the limit" {
  with_rollout_in("labs", (ann, dated, _, id) => {
    _ = enforce(ann, id, 0)
    _ = dated.check_in(old_two, edits: "labs sales")
    expect straggler_count(ann, id) == 1 and has_too_many(set_workspaces(ann, id, "labs sales"), 1)
  })
}

test "a workspace in which nobody would lose editing can be added, however many are behind" {
  with_rollout_in("labs", (ann, dated, modern, id) => {
    _ = enforce(ann, id, 0)
    _ = dated.check_in(old_two)
    _ = match each(0..3) {
      0 => modern.use("sales", "q1", "ROUND@2")
      1 => enforce(ann, announce(ann, "ROUND@2", "sales").text_at("id"), 0)
      else => enforce(ann, announce(ann, "ROUND@2").text_at("id"), 0)
    }

    _ = dated.check_in(old_two, edits: "labs sales payroll", views: "budget")
    expect set_workspaces(ann, id, "budget labs sales").status() == 200
    expect straggler_count(ann, id) == 1
  })
}

test "when new workspaces race enforcing, just one of them is taken, and nobody loses editing" {
  with_rollout_in("labs", (ann, _, _, id) => {
    (enforced, changed) = simulate(only: [], () => {
      tasks.all(() => enforce(ann, id, 0), () => set_workspaces(ann, id, "budget labs"))
    })

    expect [enforced.status(), changed.status()].sorted() == [200, 409]
    expect required_in(ann, "budget") == ""
  })
}

test "when adding a workspace races a straggler's arrival, no more lose editing than were allowed" {
  with_rollout((ann, _, _, id) => {
    _ = enforce(ann, id, 1)
    late = enrolled(ann, "late")
    (widened, joined) = simulate(only: [], () => {
      tasks.all(
        () => set_workspaces(ann, id, "budget labs"),
        () => late.check_in("SUM@1", edits: "labs"),
      )
    })

    expect widened.status() == if falls_short(joined, "labs", "XLOOKUP@1") { 200 } else { 409 }
  })
}

test "when new workspaces race a withdrawal, the rollout stays as it was withdrawn" {
  with_rollout((ann, _, _, id) => {
    (changed, withdrawn) = simulate(only: [], () => {
      tasks.all(() => set_workspaces(ann, id, "sales"), () => withdraw(ann, id))
    })

    expect ann.get("/rollouts").json_at("items.0") == withdrawn.body
    expect changed.status() == if words_at(withdrawn, "workspaces") == "sales" { 200 } else { 409 }
  })
}

test "whatever fails, acknowledged workspaces are kept, and the floors go with them" {
  with_rollout((ann, _, _, id) => {
    _ = enforce(ann, id, 1)
    widened = simulate(() => set_workspaces(ann, id, "budget labs"))
    covered = words_at(ann.get("/rollouts/{id}"), "workspaces")
    if widened.end is :status(200) { expect covered == "budget labs" }
    expect required_in(ann, "budget") == "XLOOKUP@1"
    expect required_in(ann, "labs") == if covered == "budget" { "" } else { "XLOOKUP@1" }
  })
}
