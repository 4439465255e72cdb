import server/scenarios { day, move_clock }
import ./helpers { administrator, enrolled, publish, with_server, words_at }

with scenarios

test "an installation's key works until it's removed, and not on an administrator's routes" {
  with_server(() => {
    (ann, bo) = (administrator("acme"), administrator("globex"))
    laptop = enrolled(ann, "laptop")
    expect ann.get("/installations").text_at("items.0.name") == "laptop"
    expect bo.get("/installations").int_at("items.size") == 0
    expect laptop.client.get("/installations").status() == 403

    expect bo.delete(laptop.path()).status() == 404
    expect ann.delete(laptop.path()).status() == 204
    expect laptop.client.get("/installations").status() == 401
  })
}

test "installations are listed a page at a time" {
  with_server(() => {
    ann = administrator("acme")
    for name in ["a", "b", "c"] { _ = enrolled(ann, name) }
    first = ann.get("/installations?limit=2")
    second = ann.get("/installations?limit=2&from={first.text_at("next")}")
    expect first.int_at("items.size") == 2
    expect second.text_at("items.0.name") == "c" and second.json_at("next") == "null"
  })
}

test "a straggler holds functions back until it's retired, and returns read-only" {
  with_server(() => {
    _ = publish("LET@1 SUM@1")
    ann = administrator("acme")
    (modern, dated) = (enrolled(ann, "modern"), enrolled(ann, "dated"))
    _ = dated.check_in("SUM@1", edits: "budget")
    _ = modern.check_in("LET@1 SUM@1", edits: "budget")
    move_clock(day * 1_000)
    expect modern.use("budget", "q1", "LET@1").status() == 409

    expect helpers.retire(modern.client, dated).status() == 403
    expect helpers.retire(ann, dated).json_at("retired") == "true"
    expect modern.use("budget", "q1", "LET@1").status() == 204

    returned = dated.check_in("SUM@1", edits: "budget")
    expect returned.json_at("workspaces.budget.read_only") == "true"
    expect words_at(returned, "workspaces.budget.lacks") == "LET@1"

    // Reinstating it doesn't lower the floor.
    expect helpers.reinstate(ann, dated).json_at("retired") == "false"
    reinstated = dated.check_in("SUM@1", edits: "budget")
    expect reinstated.text_at("workspaces.budget.reason") == "lacks_behaviors"
  })
}

test "checking in ends retirement only after an upgrade" {
  with_server(() => {
    _ = publish("LET@1 ROUND@1 SUM@1")
    ann = administrator("acme")
    dated = enrolled(ann, "dated")
    _ = dated.check_in("ROUND@1 SUM@1", edits: "budget")
    _ = helpers.retire(ann, dated)

    for supports in ["ROUND@1 SUM@1", "SUM@1"] {
      expect dated.check_in(supports, edits: "budget").text_at("workspaces.budget.reason")
        == "retired"
    }

    expect dated.use("budget", "q1", "SUM@1").text_at("reason") == "retired"
    upgraded = dated.check_in("LET@1 SUM@1", edits: "budget")
    expect words_at(upgraded, "workspaces.budget.writable") == "LET@1 SUM@1"
  })
}

test "a straggler doesn't end its own retirement by going back and forth, or by a rollback" {
  with_server(() => {
    _ = publish("LET@1 ROUND@1 ROUND@2 SUM@1")
    ann = administrator("acme")
    (modern, dated) = (enrolled(ann, "modern"), enrolled(ann, "dated"))
    _ = modern.check_in("LET@1 ROUND@2 SUM@1", edits: "budget")
    _ = dated.check_in("ROUND@2 SUM@1", edits: "budget")
    _ = helpers.retire(ann, dated)

    _ = dated.check_in(each("SUM@1", "ROUND@1 SUM@1"), edits: "budget")
    expect helpers.retire(ann, dated).status() == 200  // Repeating it changes nothing.
    _ = dated.check_in("ROUND@2 SUM@1", edits: "budget")
    expect modern.use("budget", "q1", "LET@1").status() == 204

    expect dated.check_in("ROUND@1 SUM@1", edits: "budget").text_at("workspaces.budget.reason")
      == "retired"
  })
}

test "an installation that's retired before its first check-in stays retired through it" {
  with_server(() => {
    _ = publish("LET@1 SUM@1")
    ann = administrator("acme")
    spare = enrolled(ann, "spare")
    _ = helpers.retire(ann, spare)
    expect spare.check_in("SUM@1", edits: "budget").json_at("workspaces.budget.read_only") == "true"
    expect spare.check_in("LET@1", edits: "budget").json_at("workspaces.budget.read_only")
      == "false"
  })
}

test "installations that are enrolled within one millisecond are listed in that order" {
  with_server(() => {
    ann = administrator("acme")
    machines = List.filled_by(20, i => {
      began = Clock.monotonic()
      machine = enrolled(ann, "pc{i}")
      move_clock(began - Clock.monotonic())  // This holds the server's clock still.
      machine
    })

    listed = ann.get("/installations")
    for i, machine in machines { expect listed.text_at("items.{i}.id") == machine.id }
  })
}
