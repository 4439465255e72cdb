// What the tests share. Most are scenes, which run the real server on a simulated network, disk and
// clock.
import json { Json }
import server/scenarios { Reply, TestClient, as_user }
import ./cohorts { Cohort, Positive }
import ./floor { Build }
import ./main
import ./quotas { Quotas }

const team_token = "the-formula-teams-test-token"

pub fn with_server(scene: fn()) {
  scenarios.run(main.main, settings: ["TEAM_TOKENS=fran:{team_token}"], scene)
}

fn serve(quotas: Quotas) -> u8 {
  main.serve(quotas)
  0
}

pub fn with_quotas(quotas: Quotas, scene: fn()) {
  scenarios.run(() => serve(quotas), settings: ["TEAM_TOKENS=fran:{team_token}"], scene)
}

pub fn team() -> TestClient {
  as_user("fran").with_header("authorization", "Bearer {team_token}")
}

// Scenes write a list as one string, such as "SUM@1 ROUND@2".
pub fn list(words: Str) -> List<Text> { words.words().map(word => "{word}") }

pub fn build_of(words: Str) -> Build { Frozen.of(Set.of(list(words))) }

pub fn cohort(words: Str, installations: Positive) -> Cohort {
  Cohort { build: build_of(words), installations }
}

pub fn publish(behaviors: Str) -> Reply {
  team().post("/behaviors", json.object().put("behaviors", list(behaviors)).finish())
}

pub fn administrator(customer: Str) -> TestClient {
  name = "{customer}-administrator"
  body = json.object().put("name", name).finish()
  as_user(name).with_login(team().post("/customers/{customer}/administrators", body), "key")
}

pub data Machine { id: Text, client: TestClient }

pub fn enrolled(admin: TestClient, name: Str) -> Machine {
  reply = admin.post("/installations", json.object().put("name", name).finish())
  Machine { id: reply.text_at("id"), client: as_user(name).with_login(reply, "key") }
}

pub fn Machine.path(self) -> Text { "/installations/{@id}" }

pub fn retire(admin: TestClient, machine: Machine) -> Reply {
  admin.post("{machine.path()}/retire", "")
}

pub fn reinstate(admin: TestClient, machine: Machine) -> Reply {
  admin.post("{machine.path()}/reinstate", "")
}

pub fn Machine.check_in(
  self,
  supports: Str,
  edits: Str = "",
  views: Str = "",
  sequence: Int? = none,
) -> Reply {
  var workspaces = json.object()
  for workspace in edits.words() { workspaces = workspaces.put(workspace, "editor") }
  for workspace in views.words() { workspaces = workspaces.put(workspace, "viewer") }
  var body = json.object().put("supports", list(supports)).object("workspaces", workspaces)
  if sequence is some(number) { body = body.put("sequence", number) }
  @client.post("/check-in", body.finish())
}

// The list of texts at this path in a reply, written as one string.
pub fn words_at(reply: Reply, path: Str) -> Text {
  json.decode<List<Text>>(reply.json_at(path)).join(" ")
}

// An installation, a holdout, a straggler or a rollout. Their `workspaces` differ in shape.
pub data Listed { id: Text, name: Text, workspaces: json.RawJson? }
pub Listed is Json

// Reads a whole list. `path` ends with ? or &.
pub fn all_pages<T: Json + Owned>(client: TestClient, path: Str, limit: Int = 2) -> List<T> {
  var items = List<T>(), from = ""
  loop {
    page = client.get("{path}limit={limit}&from={from}")
    items.append(json.decode<List<T>>(page.json_at("items")))
    if page.json_at("next") == "null" { return items }
    from = page.text_at("next")
  }
}

pub fn Machine.use(self, workspace: Str, workbook: Str, behaviors: Str) -> Reply {
  body = json.object().put("behaviors", list(behaviors)).finish()
  @client.post("/workspaces/{workspace}/workbooks/{workbook}/uses", body)
}

pub fn release(admin: TestClient, workspace: Str, workbook: Str, behaviors: Str) -> Reply {
  body = json.object().put("behaviors", list(behaviors)).put("reason", "rewritten").finish()
  admin.post("/workspaces/{workspace}/workbooks/{workbook}/releases", body)
}

pub fn announce(
  admin: TestClient,
  behaviors: Str,
  workspaces: Str? = none,
  name: Str = "Lookups",
) -> Reply {
  var body = json.object().put("name", name).put("behaviors", list(behaviors))
  if workspaces is some(words) { body = body.put("workspaces", list(words)) }
  admin.post("/rollouts", body.finish())
}

pub fn set_workspaces(admin: TestClient, id: Str, workspaces: Str?) -> Reply {
  var body = json.object()
  if workspaces is some(words) { body = body.put("workspaces", list(words)) }
  admin.put("/rollouts/{id}/workspaces", body.finish())
}

pub fn straggler_count(admin: TestClient, id: Str) -> Int {
  admin.get("/rollouts/{id}").int_at("straggler_count")
}

pub fn enforce(admin: TestClient, id: Str, max_stragglers: Int) -> Reply {
  admin.post("/rollouts/{id}/enforce", json.object().put("max_stragglers", max_stragglers).finish())
}

pub fn withdraw(admin: TestClient, id: Str, reason: Str = "Too soon") -> Reply {
  admin.post("/rollouts/{id}/withdraw", json.object().put("reason", reason).finish())
}

pub fn set_quota(customer: Str, uses: Int) -> Reply {
  team().put("/customers/{customer}/quota", json.object().put("uses", uses).finish())
}

pub fn required_in(admin: TestClient, workspace: Str) -> Text {
  words_at(admin.get("/workspaces/{workspace}"), "requires")
}

// Whether a check-in's answer makes it read-only there, for lacking just these.
pub fn falls_short(answer: Reply, workspace: Str, lacks: Str) -> Bool {
  answer.json_at("workspaces.{workspace}.read_only") == "true"
    and answer.text_at("workspaces.{workspace}.reason") == "lacks_behaviors"
    and words_at(answer, "workspaces.{workspace}.lacks") == lacks
}

pub fn is_conflict(reply: Reply, code: Str) -> Bool {
  reply.status() == 409 and reply.text_at("error") == code
}

pub fn has_too_many(reply: Reply, count: Int) -> Bool {
  is_conflict(reply, "too_many_stragglers") and reply.int_at("straggler_count") == count
}

pub fn is_over_quota(reply: Reply) -> Bool { is_conflict(reply, "quota") }

pub fn is_stale(reply: Reply, highest: Int) -> Bool {
  is_conflict(reply, "stale") and reply.int_at("sequence") == highest
}

// Publishes these, and returns acme's administrator and two installations that haven't checked in.
pub fn acme_with(behaviors: Str) -> (TestClient, Machine, Machine) {
  _ = publish(behaviors)
  admin = administrator("acme")
  (admin, enrolled(admin, "Old"), enrolled(admin, "New"))
}

pub const old_two = "ROUND@1 SUM@1"
pub const all_four = "ROUND@1 ROUND@2 SUM@1 XLOOKUP@1"

// The scene gets acme's administrator, editors of budget and sales with `old_two` and `all_four`,
// and the id of a rollout of XLOOKUP@1 in budget, which has been announced.
pub fn with_rollout(scene: fn(TestClient, Machine, Machine, Text)) {
  with_rollout_in("budget", scene)
}

pub fn with_rollout_in(workspaces: Str, scene: fn(TestClient, Machine, Machine, Text)) {
  with_server(() => {
    (ann, dated, modern) = acme_with(all_four)
    _ = dated.check_in(old_two, edits: "budget sales")
    _ = modern.check_in(all_four, edits: "budget sales")
    scene(ann, dated, modern, announce(ann, "XLOOKUP@1", workspaces).text_at("id"))
  })
}
