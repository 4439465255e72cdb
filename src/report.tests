import random
import tasks
import server/scenarios
import ./helpers {
  administrator, all_four, announce, enforce, enrolled, publish, reinstate, release, retire, team,
  with_rollout, with_server, withdraw,
}
import ./state { Installation }

with scenarios

test "an old behavior is needed until no customer's workbooks or installations depend on it" {
  with_server(() => {
    _ = publish("ROUND@1 ROUND@2")
    (ann, gus) = (administrator("acme"), administrator("globex"))
    (modern, dated) = (enrolled(ann, "modern"), enrolled(gus, "dated"))
    _ = modern.check_in("ROUND@1 ROUND@2", edits: "budget")
    _ = modern.use("budget", "q1", "ROUND@1")
    _ = dated.check_in("ROUND@1")

    listed = team().get("/behaviors")
    expect listed.text_at("items.0.status") == "needed"
    expect listed.int_at("items.0.workbooks") == 1 and listed.int_at("items.0.waiting") == 1
    expect listed.text_at("items.1.status") == "current"

    unneeded = "/behaviors?status=no_longer_needed"
    _ = retire(gus, dated)
    expect team().get(unneeded).int_at("items.size") == 0
    _ = release(ann, "budget", "q1", "ROUND@1")
    expect team().get(unneeded).text_at("items.0.behavior") == "ROUND@1"
    _ = reinstate(gus, dated)
    expect team().get(unneeded).int_at("items.size") == 0
    expect ann.get("/behaviors").status() == 403
  })
}

test "an old behavior is needed while any customer's open rollout names it" {
  with_rollout((ann, dated, _, _) => {
    _ = dated.check_in(all_four, edits: "budget sales")
    first = team().get("/behaviors")
    expect first.text_at("items.0.behavior") == "ROUND@1"
    expect first.text_at("items.0.status") == "no_longer_needed"
    expect first.int_at("items.0.rollouts") == 0
    expect first.text_at("items.3.status") == "current" and first.int_at("items.3.rollouts") == 1

    at_acme = announce(ann, "ROUND@1", "sales").text_at("id")
    named = team().get("/behaviors")
    expect named.text_at("items.0.status") == "needed" and named.int_at("items.0.rollouts") == 1
    expect named.int_at("items.0.workbooks") == 0 and named.int_at("items.0.waiting") == 0

    gus = administrator("globex")
    at_globex = announce(gus, "ROUND@1 ROUND@1").text_at("id")
    expect enforce(gus, at_globex, 0).status() == 200
    expect team().get("/behaviors?status=needed").int_at("items.0.rollouts") == 2

    _ = withdraw(ann, at_acme)
    _ = withdraw(gus, at_globex)
    expect team().get("/behaviors").body == first.body
  })
}

// Returns the state, and what each installation supports. A few builds have many installations, and
// some come again at another customer.
fn varied_fleet(edit rng: random.Rng, behaviors: [Text], builds: Int) -> (State, List<List<Text>>) {
  var state = State {}, fleet = List<List<Text>>()
  for behavior in behaviors { state.catalog.insert(behavior, Moment.epoch()) }
  for n in 0..builds {
    supports = if n % 10 == 9 {
      copy fleet[rng.below(fleet.size)]
    } else {
      List.filled_by(rng.below(60), _ => copy behaviors[rng.below(1 + rng.below(behaviors.size))])
    }

    state.builds.insert(("{n}", "p"), Frozen.of(Set.of(supports)))
    for i in 0..if n % 100 == 0 { 1 + rng.below(70) } else { 1 } {
      state.installations.insert(("{n}", "{i}"), Installation { name: "pc", build_id: "p" })
      fleet.push(supports)
    }
  }

  (state, fleet)
}

test "whatever the catalog and the builds, a page is ready in time, with 1 KB for each build" {
  set_time_limit(120s)
  (revisions, builds) = (each(4, 100, 2_000), 10_000)
  var rng = random.new(revisions)
  behaviors = List.filled_by(2_000, i => "F{i / revisions}@{1 + i % revisions}")
  (state, fleet) = varied_fleet(edit rng, behaviors, builds)

  limits = tasks.Limits { cpu: :total(20s), memory: builds * 1_000 }
  for status in demand.Status.all {
    page = tasks.isolated(limits, () => report(state, status, Paging { limit: 200 }))
    for item in page.items {
      found = item.demand.value
      expect found.status == status
      next = found.successor else continue
      expect found.waiting == fleet.count(it => it.has(item.behavior) and not it.has(next))
    }
  }
}
