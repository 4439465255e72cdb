import json { Json }
import random
import server/scenarios
import ./helpers {
  Listed, acme_with, administrator, all_four, all_pages, enrolled, old_two, publish, reinstate,
  retire, with_server, words_at,
}

with scenarios

test "the holdouts are the active editors who lack something, and nobody else" {
  with_server(() => {
    _ = publish("LET@1 ROUND@1 ROUND@2 SUM@1")
    ann = administrator("acme")
    (modern, dated) = (enrolled(ann, "modern"), enrolled(ann, "dated"))
    _ = modern.check_in("LET@1 ROUND@2 SUM@1", edits: "budget")
    _ = modern.use("budget", "q1", "SUM@1")
    _ = dated.check_in("ROUND@1 SUM@1", edits: "budget")
    _ = enrolled(ann, "viewer").check_in("SUM@1", views: "budget")
    _ = enrolled(ann, "below the floor").check_in("", edits: "budget")
    _ = enrolled(ann, "elsewhere").check_in("ROUND@1 SUM@1", edits: "sales")

    reply = modern.check_in("LET@1 ROUND@2 SUM@1", edits: "budget")
    expect words_at(reply, "workspaces.budget.held_back") == "LET@1 ROUND@2"
    expect reply.int_at("workspaces.budget.holdout_count") == 1
    expect reply.text_at("workspaces.budget.holdouts.0.name") == "dated"

    shown = ann.get("/workspaces/budget")
    expect words_at(shown, "requires") == "SUM@1" and words_at(shown, "enabled") == "SUM@1"

    listed = modern.client.get("/workspaces/budget/holdouts")
    expect listed.int_at("items.size") == 1 and listed.text_at("items.0.id") == dated.id
    expect words_at(listed, "items.0.lacks") == "LET@1 ROUND@2"
  })
}

test "a summary names ten holdouts, and the list has them all" {
  with_server(() => {
    _ = publish("LET@1 SUM@1")
    ann = administrator("acme")
    for i in 0..12 {
      _ = enrolled(ann, "pc{i}").check_in(if i < 6 { "SUM@1" } else { "LET@1" }, edits: "budget")
    }

    shown = ann.get("/workspaces/budget")
    expect shown.int_at("holdout_count") == 12 and shown.int_at("holdouts.size") == 10

    next = ann.get("/workspaces/budget/holdouts?limit=8").text_at("next")
    expect ann.get("/workspaces/budget/holdouts?limit=8&from={next}").int_at("items.size") == 4
  })
}

fn names_at(reply: scenarios.Reply, path: Str) -> Text {
  json.decode<List<Listed>>(reply.json_at(path)).map(it => copy it.name).join(" ")
}

test "a summary names the first ten holdouts, in the order that they were enrolled" {
  with_server(() => {
    _ = publish(all_four)
    ann = administrator("acme")
    for (name, build) in [("A", "SUM@1"), ("B", old_two), ("C", "SUM@1")] {
      _ = enrolled(ann, name).check_in(build, edits: "w")
    }

    modern = enrolled(ann, "N")
    expect names_at(modern.check_in(all_four, edits: "w"), "workspaces.w.holdouts") == "A B C"
    expect names_at(ann.get("/workspaces/w"), "holdouts") == "A B C"

    machines = List.filled_by(12, i => enrolled(ann, "H{i + 1}"))
    for i, machine in reverse machines {
      _ = machine.check_in(if i % 2 == 0 { "SUM@1" } else { old_two }, edits: "v")
    }

    reply = modern.check_in(all_four, edits: "v")
    expect reply.int_at("workspaces.v.holdout_count") == 12
    expect names_at(reply, "workspaces.v.holdouts") == "H1 H2 H3 H4 H5 H6 H7 H8 H9 H10"
  })
}

test "an installation sees only the workspaces that it uses" {
  with_server(() => {
    laptop = enrolled(administrator("acme"), "laptop")
    _ = laptop.check_in("", views: "sales")
    expect laptop.client.get("/workspaces/sales").status() == 200
    expect laptop.client.get("/workspaces/budget").status() == 404
    expect laptop.client.get("/workspaces/budget/holdouts").status() == 404
  })
}

test "two customers' workspaces with the same name have nothing to do with each other" {
  with_server(() => {
    _ = publish("LET@1 SUM@1")
    (ann, gus) = (administrator("acme"), administrator("globex"))
    modern = enrolled(ann, "modern")
    _ = modern.check_in("LET@1 SUM@1", edits: "budget")
    _ = enrolled(ann, "dated").check_in("SUM@1", edits: "budget")
    _ = modern.use("budget", "q1", "SUM@1")
    expect ann.get("/workspaces/budget/holdouts").int_at("items.size") == 1

    expect gus.get("/workspaces/budget").body
      == `{"requires":[],"enabled":[],"held_back":[],"holdout_count":0,"holdouts":[]}`
    expect gus.get("/workspaces/budget/holdouts").int_at("items.size") == 0
    expect gus.get("/uses?workspace=budget").int_at("items.size") == 0
  })
}

test "a holdout that's partly upgraded between two pages is still listed" {
  with_server(() => {
    _ = publish("LET@1 ROUND@1 SUM@1")
    ann = administrator("acme")
    _ = enrolled(ann, "modern").check_in("LET@1 ROUND@1 SUM@1", edits: "budget")
    (first, second, third) = (enrolled(ann, "a"), enrolled(ann, "b"), enrolled(ann, "c"))
    _ = third.check_in("ROUND@1 SUM@1", edits: "budget")
    for machine in [first, second] { _ = machine.check_in("SUM@1", edits: "budget") }

    page = ann.get("/workspaces/budget/holdouts?limit=2")
    _ = second.check_in("ROUND@1 SUM@1", edits: "budget")
    rest = ann.get("/workspaces/budget/holdouts?from={page.text_at("next")}")
    expect [first, second, third].all(it => page.contains(it.id) != rest.contains(it.id))
  })
}

// Each of these lacks XLOOKUP@1, so an installation is a holdout whichever it has.
table OldBuild | supports: Str {
  bare         | ""
  basic        | "SUM@1"
  better       | "LET@1 SUM@1"
}

type Five = Int where 0 <= it < 5

test "whatever is reported between pages, whoever stays in a list is on just one of them" (
  first: [OldBuild; 5],
  changes: [(Five, OldBuild); 4],
) {
  with_server(() => {
    _ = publish("LET@1 SUM@1 XLOOKUP@1")
    ann = administrator("acme")
    machines = List.filled_by(5, i => enrolled(ann, "pc{i}"))
    for i, machine in machines { _ = machine.check_in(first[i].supports, edits: "budget") }
    _ = enrolled(ann, "modern").check_in("LET@1 SUM@1 XLOOKUP@1", edits: "budget")

    list = each("/installations", "/workspaces/budget/holdouts")
    var listed = List<Listed>(), page = ann.get("{list}?limit=1")
    loop {
      listed.append(json.decode<List<Listed>>(page.json_at("items")))
      if page.json_at("next") == "null" { break }
      if changes.get(listed.size - 1) is some((who, build)) {
        _ = machines[who].check_in(build.supports, edits: "budget")
      }

      page = ann.get("{list}?limit=1&from={page.text_at("next")}")
    }

    expect machines.all(machine => listed.count(row => row.id == machine.id) == 1)
  })
}

test "a holdout in five workspaces is listed in each" {
  with_server(() => {
    (ann, dated, modern) = acme_with(all_four)
    workspaces = "w1 w2 w3 w4 w5"
    _ = dated.check_in("SUM@1", edits: workspaces)
    _ = modern.check_in("SUM@1 XLOOKUP@1", edits: workspaces)
    for name in workspaces.words() {
      expect ann.get("/workspaces/{name}").int_at("holdout_count") == 1
      listed = ann.get("/workspaces/{name}/holdouts")
      expect listed.int_at("items.size") == 1 and listed.text_at("items.0.id") == dated.id
      expect words_at(listed, "items.0.lacks") == "XLOOKUP@1"
    }
  })
}

data Expected is Json { id: Text, lacks: List<Text> }

// Mostly small, and sometimes the most that's allowed.
fn size_up_to(edit rng: random.Rng, most: Int) -> Int {
  match rng.below(4) {
    0 => most
    1 => 1 + rng.below(most)
    else => 1 + rng.below(min(most, 8))
  }
}

// The model has four installations and two workspaces, so it misses whatever takes more.
test "the list has every holdout, however many workspaces, builds and pages there are" {
  set_time_limit(120s)
  var rng = random.new(each(1, 2))
  with_server(() => {
    behaviors = List.filled_by(30, i => "F{i.zero_pad(2)}@1")
    workspaces = List.filled_by(100, i => "w{i}")
    (ann, _, modern) = acme_with(behaviors.join(" "))
    _ = modern.check_in(behaviors.join(" "), edits: workspaces.join(" "))

    // Since one editor has everything, any other who lacks something is a holdout.
    var expected = List.filled(workspaces.size, List<Expected>())
    for i in 0..300 {
      machine = enrolled(ann, "n".repeat(size_up_to(edit rng, 200)))
      (count, odds) = (size_up_to(edit rng, workspaces.size), size_up_to(edit rng, 30))
      lacks = behaviors.filter(_ => rng.below(30) < odds)
      viewed = rng.below(count * 10)
      edited = List.filled_by(count, at => at).filter(at => at != viewed)
      reply = machine.check_in(
        behaviors.filter(behavior => not lacks.has(behavior)).join(" "),
        edits: edited.map(at => "w{at}").join(" "),
        views: if viewed < count { "w{viewed}" } else { "" },
        sequence: if i % 2 == 0 { some(i + 1) } else { none },
      )
      expect reply.status() == 200

      if i % 10 < 2 { _ = retire(ann, machine) }
      if i % 10 == 1 { _ = reinstate(ann, machine) }
      if i % 10 == 0 or lacks.is_empty() { continue }
      for at in edited { expected[at].push(Expected { id: machine.id, lacks }) }
    }

    expect expected[0].size > 200  // which is more than the largest page
    for at, name in workspaces {
      limit = if at == 0 { 200 } else { size_up_to(edit rng, 200) }
      expect all_pages<Expected>(ann, "/workspaces/{name}/holdouts?", limit) == expected[at]
      shown = ann.get("/workspaces/{name}")
      expect shown.int_at("holdout_count") == expected[at].size
      expect json.decode<List<Listed>>(shown.json_at("holdouts")).map(it => copy it.id)
        == expected[at].first_items(10).map(it => copy it.id)
    }
  })
}
