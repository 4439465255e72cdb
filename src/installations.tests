import server/scenarios { day, move_clock }
import ./helpers { administrator, enrolled, with_server }

with scenarios

test "an installation's key works until it's removed, and not on an administrator's routes" {
  with_server(() => {
    (ann, bo) = (administrator("acme"), administrator("globex"))
    laptop = enrolled(ann, "laptop")
    expect ann.get("/installations").text_at("items.0.name") == "laptop"
    expect bo.get("/installations").int_at("items.size") == 0
    expect laptop.client.get("/installations").status() == 403

    expect bo.delete(laptop.path()).status() == 404
    expect ann.delete(laptop.path()).status() == 204
    expect laptop.client.get("/installations").status() == 401
  })
}

test "installations are listed a page at a time" {
  with_server(() => {
    ann = administrator("acme")
    for name in ["a", "b", "c"] { _ = enrolled(ann, name) }
    first = ann.get("/installations?limit=2")
    second = ann.get("/installations?limit=2&from={first.text_at("next")}")
    expect first.int_at("items.size") == 2
    expect second.text_at("items.0.name") == "c" and second.json_at("next") == "null"
  })
}

test "installations that are enrolled within one millisecond are listed in that order" {
  with_server(() => {
    ann = administrator("acme")
    machines = List.filled_by(20, i => {
      began = Clock.monotonic()
      machine = enrolled(ann, "pc{i}")
      move_clock(began - Clock.monotonic())  // This holds the server's clock still.
      machine
    })

    listed = ann.get("/installations")
    for i, machine in machines { expect listed.text_at("items.{i}.id") == machine.id }
  })
}
