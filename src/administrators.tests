import server/scenarios { anonymous, as_user, move_clock }
import ./helpers { administrator, all_four, enrolled, publish, team, with_server }

with scenarios

test "an administrator's key works until they're dismissed, and not on the team's routes" {
  with_server(() => {
    path = "/customers/acme/administrators"
    ann = administrator("acme")
    _ = administrator("globex")
    expect ann.get(path).status() == 403
    expect ann.post("/behaviors", `{"behaviors":["SUM@1"]}`).status() == 403
    expect anonymous().get(path).status() == 401

    listed = team().get(path)
    expect listed.int_at("items.size") == 1 and listed.json_at("next") == "null"
    id = listed.text_at("items.0.id")
    expect team().delete("/customers/globex/administrators/{id}").status() == 404
    expect team().delete("{path}/{id}").status() == 204
    expect ann.get(path).status() == 401
  })
}

test "an installation keeps its key when the administrator who enrolled it is dismissed" {
  with_server(() => {
    _ = publish(all_four)
    path = "/customers/acme/administrators"
    ann = administrator("acme")
    appointed = team().post(path, `{"name":"Eve"}`)
    eve = as_user("eve").with_login(appointed, "key")
    laptop = enrolled(eve, "laptop")

    expect team().delete("{path}/{appointed.text_at("id")}").status() == 204
    expect eve.get("/installations").status() == 401
    expect laptop.check_in(all_four).status() == 200

    expect ann.delete(laptop.path()).status() == 204
    expect laptop.check_in(all_four).status() == 401
  })
}

type Tick = Int where -50 <= it <= 50

test "whatever the clock does, administrators and installations are listed as they were added" (
  ticks: [Tick; 6],
) {
  with_server(() => {
    ann = administrator("acme")
    (client, path) = if each(false, true) {
      (ann, "/installations")
    } else {
      (team(), "/customers/globex/administrators")
    }

    added = ticks.map(tick => {
      move_clock(1ms * tick)
      client.post(path, `{"name":"new"}`).text_at("id")
    })

    listed = client.get(path)
    for i, id in added { expect listed.text_at("items.{i}.id") == id }
  })
}
