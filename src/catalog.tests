import server/scenarios { anonymous, stored_rows }
import ./helpers { is_over_quota, publish, with_server }

with scenarios

test "the team publishes behaviors, and repeating one is harmless" {
  with_server(() => {
    expect publish("SUM@1 ROUND@1").status() == 204
    expect publish("ROUND@1 ROUND@2 ROUND@2").status() == 204
    expect publish("LET@1 round@3").status() == 400
    expect anonymous().post("/behaviors", `{"behaviors":["LET@1"]}`).status() == 401
    expect stored_rows("catalog").size == 3
  })
}

test "a batch that overfills the catalog is refused whole" {
  with_server(() => {
    expect publish(List.filled_by(1_999, i => "F{i}@1").join(" ")).status() == 204
    expect is_over_quota(publish("A@1 B@1"))
    expect publish("C@1").status() == 204
  })
}
