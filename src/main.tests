// Tests of the whole server, which find each route by themselves.
import json
import server/access_test { Customer }
import server/request_search
import server/scenarios { as_user }
import ./helpers {
  administrator, announce, enrolled, publish, release, set_quota, set_workspaces, team, with_server,
}

with scenarios

fn with_catalog(scene: fn()) {
  with_server(() => {
    _ = publish("LET@1 ROUND@1 ROUND@2")
    scene()
  })
}

fn set_up_customer(name: Str) -> Customer {
  admin = administrator(name)
  modern = enrolled(admin, "{name}-modern")
  dated = enrolled(admin, "{name}-dated")
  administrators = "/customers/{name}/administrators"
  appointed = team().post(administrators, json.object().put("name", "{name}-spare").finish())
  spare = as_user("{name}-spare").with_login(appointed, "key")

  // Every customer has a workspace of this name, so a key that left the customer out would mix
  // them.
  (workspace, workbook) = ("budget", "{name}-q1")
  _ = modern.check_in("LET@1 ROUND@1 ROUND@2", edits: workspace)
  _ = dated.check_in("ROUND@1 ROUND@2", edits: workspace)
  _ = modern.use(workspace, workbook, "ROUND@1 ROUND@2")
  _ = release(admin, workspace, workbook, "ROUND@1")
  _ = set_quota(name, 1_000)
  rollout = announce(admin, "LET@1", workspace, "{name}-rollout").text_at("id")
  _ = set_workspaces(admin, rollout, "{workspace} {name}-labs")
  _ = admin.get("/rollouts/{rollout}/stragglers")
  _ = admin.get("/workspaces/{workspace}")
  _ = admin.get("/workspaces/{workspace}/holdouts")

  installations_routes = "/* except /check-in /workspaces/* /healthz"
  releases_route = "POST /workspaces/:workspace/workbooks/:workbook/releases"
  Customer {
    people: [admin, modern.client],
    staff: [team()],
    staff_only: ["/behaviors", "/customers/*"],
    refused: [(modern.client, installations_routes), (modern.client, releases_route)],
    leavers: [
      (spare, team().new_request("DELETE", "{administrators}/{appointed.text_at("id")}", "")),
    ],
  }
}

test "each route keeps customers and roles apart" {
  set_time_limit(5m)
  access_test.run(with_catalog, set_up_customer)
}

test "no sequence of requests breaks a rule" (seed: request_search.Seed) {
  request_search.run(with_catalog, seed, set_up_customer)
}
