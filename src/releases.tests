import server/scenarios
import ./helpers {
  administrator, enrolled, is_conflict, publish, release, required_in, with_server,
}

with scenarios

test "a requirement ends when its last workbook is released, and each release is on record" {
  with_server(() => {
    _ = publish("ROUND@1 ROUND@2")
    ann = administrator("acme")
    laptop = enrolled(ann, "laptop")
    _ = laptop.check_in("ROUND@1 ROUND@2", edits: "budget")
    for workbook in ["q1", "q2"] { _ = laptop.use("budget", workbook, "ROUND@1") }

    // Neither using the correction nor losing every editor lowers the floor.
    _ = laptop.use("budget", "q1", "ROUND@2")
    _ = ann.delete(laptop.path())
    expect release(ann, "budget", "q1", "ROUND@1 ROUND@1").status() == 204
    expect required_in(ann, "budget") == "ROUND@1 ROUND@2"
    expect release(ann, "budget", "q2", "ROUND@1").status() == 204
    expect required_in(ann, "budget") == "ROUND@2"

    listed = ann.get("/releases?workspace=budget")
    expect listed.int_at("items.size") == 2
    expect listed.text_at("items.0.by_name") == "acme-administrator"
    expect listed.text_at("items.0.reason") == "rewritten"
    expect ann.get("/releases?workspace=sales").int_at("items.size") == 0
  })
}

test "a release takes the customer's administrator, a reason and behaviors that are in use" {
  with_server(() => {
    _ = publish("LET@1 SUM@1")
    ann = administrator("acme")
    laptop = enrolled(ann, "laptop")
    _ = laptop.check_in("LET@1 SUM@1", edits: "budget")
    _ = laptop.use("budget", "q1", "SUM@1")

    path = "/workspaces/budget/workbooks/q1/releases"
    expect ann.post(path, `{"behaviors":["SUM@1"],"reason":" "}`).status() == 400
    expect release(laptop.client, "budget", "q1", "SUM@1").status() == 403
    expect release(administrator("globex"), "budget", "q1", "SUM@1").status() == 409
    expect is_conflict(release(ann, "budget", "q1", "SUM@1 LET@1"), "not_used")
    expect required_in(ann, "budget") == "SUM@1"
    expect ann.get("/releases").int_at("items.size") == 0
  })
}
