import server/scenarios { hour, move_clock, power_loss, start }
import ./helpers { administrator, all_pages, announce, team, with_rollout, withdraw, words_at }

with scenarios

fn numbered(prefix: Str, count: Size) -> Text {
  List.filled_by(count, i => "{prefix}{i + 1}").join(" ")
}

test "a rollout's lists are in byte order with no repeats, and it may leave its workspaces out" {
  with_rollout((ann, _, _, _) => {
    some_of = announce(ann, "SUM@1 ROUND@2 SUM@1", "sales budget Zoo sales")
    expect some_of.status() == 201 and some_of.text_at("status") == "announced"
    expect some_of.text_at("name") == "Lookups"
    expect words_at(some_of, "behaviors") == "ROUND@2 SUM@1"
    expect words_at(some_of, "workspaces") == "Zoo budget sales"

    null = ann.post("/rollouts", `{"name":"All","behaviors":["SUM@1"],"workspaces":null}`)
    for reply in [announce(ann, "XLOOKUP@1"), null] {
      expect reply.status() == 201 and not reply.contains("workspaces")
    }
  })
}

test "a rollout takes a name, 1 to 100 published behaviors, and 1 to 1,000 workspaces" {
  with_rollout((ann, _, _, _) => {
    expect announce(ann, "").status() == 400
    expect announce(ann, numbered("SUM@", 101)).status() == 400
    expect announce(ann, "SUM@1", "").status() == 400
    expect announce(ann, "SUM@1", numbered("w", 1_001)).status() == 400
    expect announce(ann, "SUM@1", name: " ").status() == 400
    for behaviors in ["SUM@1 LET@1", numbered("SUM@", 100)[..]] {
      refusal = announce(ann, behaviors)
      expect refusal.status() == 409 and refusal.text_at("error") == "not_published"
    }

    expect ann.get("/rollouts").int_at("items.size") == 1
    expect announce(ann, "SUM@1", numbered("w", 1_000)).int_at("workspaces.size") == 1_000
  })
}

data Listed is Json { id: Text }

test "rollouts are listed oldest first, even if the clock goes back" {
  with_rollout((ann, _, _, first) => {
    var announced: List<Text> = [first]
    for _ in 0..4 {
      move_clock(-hour)
      announced.push(announce(ann, "SUM@1").text_at("id"))
    }

    expect all_pages<Listed>(ann, "/rollouts?").map(it => copy it.id) == announced
  })
}

test "a rollout is only for its customer's administrators" {
  with_rollout((ann, _, modern, id) => {
    gus = administrator("globex")
    expect ann.get("/rollouts/{id}").text_at("name") == "Lookups"
    expect gus.get("/rollouts").int_at("items.size") == 0
    for client in [modern.client, team()] {
      expect client.get("/rollouts").status() == 403
      expect announce(client, "SUM@1").status() == 403
    }

    for (client, status) in [(gus, 404), (modern.client, 403), (team(), 403)] {
      expect client.get("/rollouts/{id}").status() == status
      expect client.get("/rollouts/{id}/stragglers").status() == status
      expect withdraw(client, id).status() == status
    }
  })
}

test "a withdrawal takes a reason, is final, and outlasts its administrator" {
  with_rollout((ann, _, _, id) => {
    administrators = "/customers/acme/administrators"
    ann_id = team().get(administrators).text_at("items.0.id")
    expect withdraw(ann, id, " ").status() == 400
    expect not ann.get("/rollouts/{id}").contains("withdrawal")

    withdrawn = withdraw(ann, id, "Too soon")
    expect withdrawn.status() == 200 and withdrawn.text_at("status") == "withdrawn"
    expect withdrawn.text_at("withdrawal.by") == ann_id
    expect withdrawn.text_at("withdrawal.by_name") == "acme-administrator"
    expect withdrawn.text_at("withdrawal.at").starts_with("2027-03-01T09:")
    expect withdrawn.text_at("withdrawal.reason") == "Too soon"

    again = withdraw(ann, id, "Too late")
    expect again.status() == 409 and again.text_at("error") == "wrong_status"

    expect team().delete("{administrators}/{ann_id}").status() == 204
    power_loss()
    start([])
    expect administrator("acme").get("/rollouts").json_at("items.0") == withdrawn.body
  })
}
