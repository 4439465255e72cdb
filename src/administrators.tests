import server/scenarios { anonymous }
import ./helpers { administrator, team, with_server }

with scenarios

test "an administrator's key works until they're dismissed, and not on the team's routes" {
  with_server(() => {
    path = "/customers/acme/administrators"
    ann = administrator("acme")
    _ = administrator("globex")
    expect ann.get(path).status() == 403
    expect ann.post("/behaviors", `{"behaviors":["SUM@1"]}`).status() == 403
    expect anonymous().get(path).status() == 401

    listed = team().get(path)
    expect listed.int_at("items.size") == 1 and listed.json_at("next") == "null"
    id = listed.text_at("items.0.id")
    expect team().delete("/customers/globex/administrators/{id}").status() == 404
    expect team().delete("{path}/{id}").status() == 204
    expect ann.get(path).status() == 401
  })
}
