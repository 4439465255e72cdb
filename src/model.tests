// Compares the server with a slow, plain model of the rules, which calls none of its code.
import json { Json }
import random
import server/scenarios { Reply, TestClient, kill, start }
import ./helpers {
  Machine, administrator, all_pages, announce, enforce, enrolled, has_too_many, is_conflict,
  is_over_quota, is_stale, publish, reinstate, release, retire, set_quota, set_workspaces,
  straggler_count, team, with_quotas, with_server, withdraw, words_at,
}
import ./quotas { Quotas }

with scenarios

table Feature | text: Str | function: Str | revision: Int {
  let_1       | "LET@1"   | "LET"         | 1
  round_1     | "ROUND@1" | "ROUND"       | 1
  round_2     | "ROUND@2" | "ROUND"       | 2
  round_3     | "ROUND@3" | "ROUND"       | 3
}

type Customer = acme | globex
type Who = a | b | c | d
type Place = budget | sales
type Book = q1 | q2
type Seat = editing | viewing | absent
type Small = Int where 1 <= it <= 6

data CheckIn { supports: [Bool; 4], seats: [Seat; 2] }

const silent = CheckIn { supports: [false; 4], seats: [:absent; 2] }

type Few = Int where 0 <= it <= 3

// Either list may have a repeat. Without places, it covers them all.
data Plan { features: [Feature; 2], places: [Place; 2]? }

type Stage = announced | enforced | withdrawn

data Rollout { id: Text, name: Text, plan: Plan, stage: Stage = :announced, allowed: Int = 0 }

type Action =
  | check_in(Who, CheckIn)
  | numbered_check_in(Who, CheckIn, Small)
  | use(Who, Place, Book, Feature)
  | use_all(Who, Place, Book)  // everything that the installation may write
  | release_oldest
  | retire(Who)
  | reinstate(Who)
  | replace(Who)  // removes it, and enrolls another
  | set_quota(Small)
  | announce(Plan)
  | enforce(age: Few, max_stragglers: Few)  // The newest rollout's age is 0.
  | withdraw(age: Few)
  | set_places(age: Few, places: [Place; 2]?)

type Step = act(Customer, Action) | publish(Feature) | crash
type Steps = List<Step> where it.size <= 16

// One customer. Nothing but the catalog can affect it.
data Model {
  published: List<Feature> = [],
  enrolled: List<Who> = [:a, :b, :c, :d],  // oldest first
  check_ins: [CheckIn; 4] = [silent; 4],
  retired: [Bool; 4] = [false; 4],
  accepted: List<(Who, Int)> = [],  // the number of every check-in that was taken

  // Each one's last check-in while it was in service, or its first if it never has been.
  served_with: [CheckIn?; 4] = [none; 4],
  used: List<(Place, Book, Feature)> = [],
  quota: Int = 1_000_000,
  spent: Int = 0,  // how many uses have ever begun
  rollouts: List<Rollout> = [],
  max_builds: Int = 500,
  max_builds_for_rollbacks: Int = 600,
}

fn texts(features: [Feature]) -> List<Text> { features.map(feature => "{feature.text}") }
fn written(features: [Feature]) -> Text { texts(features).join(" ") }

fn Feature.corrects(self, other: Feature) -> Bool {
  @function == other.function and @revision > other.revision
}

fn Model.has(self, who: Who, feature: Feature) -> Bool {
  @check_ins[Int(who)].supports[Int(feature)]
}

fn Model.seat(self, who: Who, place: Place) -> Seat { @check_ins[Int(who)].seats[Int(place)] }

fn Model.is_upgrade(self, who: Who, supports: [Feature]) -> Bool {
  before = @served_with[Int(who)] else return false
  had = Feature.all.filter(feature => before.supports[Int(feature)])
  supports.any(feature => {
    @published.has(feature) and not had.any(known => known == feature or known.corrects(feature))
  })
}

fn Model.build_count(self) -> Int {
  var builds = List<[Bool; 4]>()
  for who in Who.all {
    served_with = @served_with[Int(who)] else continue
    for sent in [served_with, @check_ins[Int(who)]] { _ = builds.push_unique(sent.supports) }
  }

  builds.size
}

fn Rollout.features(self) -> List<Feature> { Feature.all.filter(it => @plan.features.has(it)) }

fn Rollout.places(self) -> List<Place> {
  Place.all.filter(place => @plan.places is not some(named) or named.has(place))
}

fn Model.required(self, place: Place) -> List<Feature> {
  enforced = @rollouts.filter(it => it.stage == :enforced and it.places().has(place))
  Feature.all.filter(feature => {
    @used.any(use => use.0 == place and use.2 == feature)
      or enforced.any(rollout => rollout.features().has(feature))
  })
}

fn Model.editors(self, place: Place) -> List<Who> {
  @enrolled.filter(who => {
    @seat(who, place) == :editing
      and not @retired[Int(who)]
      and @required(place).all(feature => @has(who, feature))
  })
}

fn Model.enabled(self, place: Place) -> List<Feature> {
  editors = @editors(place)
  @published.filter(feature => not editors.is_empty() and editors.all(it => @has(it, feature)))
}

fn Model.writable(self, who: Who, place: Place) -> List<Feature> {
  if @editors(place).has(who) { @enabled(place) } else { [] }
}

fn Model.would_disable(self, who: Who, place: Place) -> List<Feature>? {
  if not @retired[Int(who)] or @seat(who, place) != :editing { return none }
  enabled = @enabled(place)
  @lacking(who, enabled.filter(feature => not enabled.any(other => other.corrects(feature))))
}

fn Model.held_back(self, place: Place) -> List<Feature> {
  editors = @editors(place)
  offered = @published.filter(feature => editors.any(editor => @has(editor, feature)))
  offered.filter(feature => {
    not offered.any(other => other.corrects(feature))
      and editors.any(editor => not @has(editor, feature))
  })
}

fn Model.lacking(self, who: Who, features: [Feature]) -> List<Feature> {
  features.filter(feature => not @has(who, feature))
}

fn Model.holdouts(self, place: Place) -> List<Who> {
  @editors(place).filter(who => not @lacking(who, @held_back(place)).is_empty())
}

fn Model.reason(self, who: Who, place: Place) -> Text? {
  if @retired[Int(who)] { return "retired" }
  if @seat(who, place) == :viewing { return "viewer" }
  if @editors(place).has(who) { none } else { "lacks_behaviors" }
}

fn Model.waiting(self, feature: Feature, next: Feature) -> Int {
  Who.all.count(who => not @retired[Int(who)] and @has(who, feature) and not @has(who, next))
}

// What the server sends. These aren't its own types, so a field that it renamed would be noticed.
data Told is Json { read_only: Bool, reason: Text?, lacks: List<Text>, writable: List<Text> }
data Warning is Json { would_disable: List<Text>? }
data Named is Json { id: Text, name: Text }
data Summary is Json { held_back: List<Text>, holdout_count: Int, holdouts: List<Named> }
data Holdout is Json { id: Text, name: Text, lacks: List<Text> }

// A straggler in a rollout's list, or a rollout in a straggler's `upcoming`.
data Behind is Json { id: Text, name: Text, lacks: List<Text>, workspaces: List<Text> }

data ListedRollout is Json {
  id: Text,
  status: Text,
  behaviors: List<Text>,
  workspaces: List<Text>?,
}

data Quota is Json { uses: Int, spent: Int }

data Demand is Json {
  behavior: Text,
  status: Text,
  workbooks: Int,
  rollouts: Int,
  successor: Text?,
  waiting: Int?,
}

fn Model.told(self, who: Who, place: Place) -> Told {
  Told {
    read_only: not @editors(place).has(who),
    reason: @reason(who, place),
    lacks: texts(@lacking(who, @required(place))),
    writable: texts(@writable(who, place)),
  }
}

fn names(places: [Place]) -> List<Text> { places.map(place => "{place}") }

// Returns none unless it's one of the rollout's stragglers.
fn Model.behind(self, who: Who, rollout: Rollout) -> Behind? {
  lacks = @lacking(who, rollout.features())
  edited = rollout.places().filter(place => @seat(who, place) == :editing)
  if rollout.stage == :withdrawn or @retired[Int(who)] or lacks.is_empty() or edited.is_empty() {
    return none
  }

  Behind { id: rollout.id, name: rollout.name, lacks: texts(lacks), workspaces: names(edited) }
}

fn demand(models: [Model], published: [Feature], feature: Feature) -> Demand {
  workbooks = models.sum(model => model.used.count(use => use.2 == feature))
  rollouts = models.sum(model => {
    model.rollouts.count(it => it.stage != :withdrawn and it.features().has(feature))
  })

  choices = published
    .filter(next => next.corrects(feature))
    .map(next => (next, models.sum(model => model.waiting(feature, next))))
  (next, waiting) = choices.min_by(choice => choice.1) else return Demand {
    behavior: feature.text,
    status: "current",
    workbooks,
    rollouts,
    successor: none,
    waiting: none,
  }

  status = if workbooks + rollouts + waiting == 0 { "no_longer_needed" } else { "needed" }
  Demand { behavior: feature.text, status, workbooks, rollouts, successor: next.text, waiting }
}

fn places_with(sent: CheckIn, seat: Seat) -> Text {
  Place.all.filter(place => sent.seats[Int(place)] == seat).map(place => "{place}").join(" ")
}

// A customer's clients, and its model. Each method takes a step in both, or compares the two.
type Pair {
  customer: Customer,
  admin: TestClient,
  machines: List<Machine>,
  model: Model = Model {},
}

fn Pair.new(customer: Customer) -> Pair {
  admin = administrator(customer.name)
  Pair { customer, admin, machines: Who.all.map(who => enrolled(admin, who.name)) }
}

fn Pair.check_in(edit self, who: Who, sent: CheckIn, sequence: Int? = none) {
  supports = Feature.all.filter(feature => sent.supports[Int(feature)])
  reply = @machines[Int(who)].check_in(
    written(supports),
    edits: places_with(sent, :editing),
    views: places_with(sent, :viewing),
    sequence,
  )

  before = copy @model
  if sequence is some(number) {
    as_high = @model.accepted.filter(it => it.0 == who and it.1 >= number).map(it => it.1)
    if as_high.max() is some(highest) {
      expect is_stale(reply, highest)
      return
    }

    @model.accepted.push((who, number))
  }

  @model.check_ins[Int(who)] = sent
  losses = Place.all.filter_map(place => @model.would_disable(who, place))
  if @model.is_upgrade(who, supports)
      and not losses.is_empty()
      and losses.all(it => it.is_empty()) {
    @model.retired[Int(who)] = false
  }

  if not @model.retired[Int(who)] or @model.served_with[Int(who)] is none {
    @model.served_with[Int(who)] = sent
  }

  is_rollback = @model.published.any(it => before.has(who, it) and not supports.has(it))
  most = if is_rollback { @model.max_builds_for_rollbacks } else { @model.max_builds }
  if @model.build_count() > before.build_count() and @model.build_count() > most {
    @model = before
    expect is_over_quota(reply)
    named = Place.all.filter(place => sent.seats[Int(place)] != :absent)
    expect json.decode<Map<Text, Told>>(reply.json_at("workspaces")) == Map.of(named, place => {
      lacks = texts(@model.required(place).filter(feature => not supports.has(feature)))
      ("{place}", Told { read_only: true, reason: none, lacks, writable: [] })
    })

    return
  }

  upcoming =
    @model.rollouts.filter(it => it.stage == :announced).filter_map(it => @model.behind(who, it))
  if upcoming.is_empty() {
    expect not reply.contains("upcoming")
  } else {
    expect json.decode<List<Behind>>(reply.json_at("upcoming")) == upcoming
  }

  standings = json.decode<Map<Text, json.RawJson>>(reply.json_at("workspaces"))
  expect standings.size == sent.seats.count(seat => seat != :absent)
  for place in Place.all {
    if @model.seat(who, place) == :absent { continue }
    standing = reply.json_at("workspaces.{place}")
    expect json.decode<Told>(standing) == @model.told(who, place)
    expect json.decode<Warning>(standing).would_disable
      == @model.would_disable(who, place).map(features => texts(features))
    @compare_summary(place, standing)
  }
}

fn Pair.use(edit self, who: Who, place: Place, book: Book, features: [Feature]) {
  reply = @machines[Int(who)].use(place.name, book.name, written(features))
  refused = features.filter(feature => not @model.writable(who, place).has(feature))
  if @model.seat(who, place) == :absent {
    expect is_conflict(reply, "not_joined")
  } else if @model.editors(place).has(who) and refused.is_empty() {
    added = features.filter(feature => not @model.used.has((place, book, feature)))
    if added.is_empty() or @model.spent + added.size <= @model.quota {
      expect reply.status() == 204
      for feature in added { @model.used.push((place, book, feature)) }
      @model.spent += added.size
    } else {
      expect is_over_quota(reply)
    }
  } else {
    expect is_conflict(reply, "not_writable")
    expect words_at(reply, "refused") == written(refused)
    expect json.decode<Told>(reply.body) == @model.told(who, place)
    expect not reply.contains("would_disable")
  }
}

fn Pair.set_retired(edit self, who: Who, is_retired: Bool) {
  @model.retired[Int(who)] = is_retired
  if not is_retired and @model.served_with[Int(who)] is not none {
    @model.served_with[Int(who)] = @model.check_ins[Int(who)]
  }

  verb = if is_retired { "retire" } else { "reinstate" }
  expect @admin.post("{@machines[Int(who)].path()}/{verb}", "").status() == 200
}

fn Pair.replace(edit self, who: Who) {
  removed = replace(edit @machines[Int(who)], enrolled(@admin, who.name))
  expect @admin.delete(removed.path()).status() == 204
  expect removed.check_in("", edits: "budget").status() == 401
  @model.check_ins[Int(who)] = silent
  @model.retired[Int(who)] = false
  @model.served_with[Int(who)] = none
  @model.accepted.retain(it => it.0 != who)
  @model.enrolled = @model.enrolled.filter(it => it != who) + [who]
}

fn Pair.set_quota(edit self, uses: Int) {
  @model.quota = uses
  @compare_quota(set_quota(@customer.name, uses))
  @compare_quota(team().get("/customers/{@customer}/quota"))
}

fn Pair.announce(edit self, plan: Plan) {
  name = "rollout {@model.rollouts.size}"
  places = plan.places.map(it => names(it).join(" "))
  reply = announce(@admin, written(plan.features), places, name)
  if plan.features.all(feature => @model.published.has(feature)) {
    @model.rollouts.push(Rollout { id: reply.text_at("id"), name, plan })
  } else {
    expect is_conflict(reply, "not_published")
  }
}

fn Pair.enforce(edit self, age: Int, max_stragglers: Int) {
  at = @model.rollouts.size - 1 - age
  rollout = @model.rollouts.get(at) else return
  count = Who.all.count(who => @model.behind(who, rollout) is not none)
  reply = enforce(@admin, rollout.id, max_stragglers)
  if rollout.stage != :announced {
    expect is_conflict(reply, "wrong_status")
  } else if count > max_stragglers {
    expect has_too_many(reply, count)
  } else {
    expect reply.status() == 200
    @model.rollouts[at].stage = :enforced
    @model.rollouts[at].allowed = max_stragglers
  }
}

fn Pair.withdraw(edit self, age: Int) {
  at = @model.rollouts.size - 1 - age
  rollout = @model.rollouts.get(at) else return
  expect withdraw(@admin, rollout.id).status()
    == if rollout.stage == :withdrawn { 409 } else { 200 }
  @model.rollouts[at].stage = :withdrawn
}

fn Pair.set_places(edit self, age: Int, places: [Place; 2]?) {
  at = @model.rollouts.size - 1 - age
  was = @model.rollouts.get(at) else return
  var next = @model
  next.rollouts[at].plan.places = places
  changed = next.rollouts[at]

  drops_some = (was.plan.places is none and places is not none)
    or was.places().any(place => not changed.places().has(place))
  locks_out = Place.all.any(place => next.editors(place) != @model.editors(place))
  count = Who.all.count(who => next.behind(who, changed) is not none)

  reply = set_workspaces(@admin, was.id, places.map(it => names(it).join(" ")))
  if was.stage == :withdrawn {
    expect is_conflict(reply, "wrong_status")
  } else if was.stage == :enforced and drops_some {
    expect is_conflict(reply, "would_lower_floor")
  } else if locks_out and count > was.allowed {
    expect has_too_many(reply, count)
  } else {
    expect reply.status() == 200
    @model = next
  }
}

fn Pair.act(edit self, action: Action) {
  match action {
    :check_in(who, sent) => @check_in(who, sent)
    :numbered_check_in(who, sent, number) => @check_in(who, sent, number)
    :use(who, place, book, feature) => @use(who, place, book, [feature])
    :use_all(who, place, book) => @use(who, place, book, @model.writable(who, place))
    :release_oldest => if not @model.used.is_empty() {
      (place, book, feature) = @model.used.remove(0)
      expect release(@admin, place.name, book.name, feature.text).status() == 204
    }
    :retire(who) => @set_retired(who, true)
    :reinstate(who) => @set_retired(who, false)
    :replace(who) => @replace(who)
    :set_quota(uses) => @set_quota(uses)
    :announce(plan) => @announce(plan)
    :enforce(age, max_stragglers) => @enforce(age, max_stragglers)
    :withdraw(age) => @withdraw(age)
    :set_places(age, places) => @set_places(age, places)
  }
}

fn Pair.compare_quota(self, reply: Reply) {
  expect json.decode<Quota>(reply.body) == Quota { uses: @model.quota, spent: @model.spent }
}

fn Pair.compare_summary(self, place: Place, sent: Str) {
  summary = json.decode<Summary>(sent)
  holdouts = @model.holdouts(place)
  expect summary.held_back == texts(@model.held_back(place))
  expect summary.holdout_count == holdouts.size
  expect summary.holdouts
    == holdouts.map(who => Named { id: @machines[Int(who)].id, name: who.name })
}

fn Pair.compare_workspace(self, place: Place) {
  shown = @admin.get("/workspaces/{place}")
  expect words_at(shown, "requires") == written(@model.required(place))
  expect words_at(shown, "enabled") == written(@model.enabled(place))
  @compare_summary(place, shown.body)

  listed = all_pages<Holdout>(@admin, "/workspaces/{place}/holdouts?")
  expect listed == @model.holdouts(place).map(who => Holdout {
    id: @machines[Int(who)].id,
    name: who.name,
    lacks: texts(@model.lacking(who, @model.held_back(place))),
  })
}

fn Pair.compare_rollouts(self) {
  expect all_pages<ListedRollout>(@admin, "/rollouts?")
    == @model.rollouts.map(rollout => ListedRollout {
      id: rollout.id,
      status: rollout.stage.name,
      behaviors: texts(rollout.features()),
      workspaces: rollout.plan.places.map(_ => names(rollout.places())),
    })

  for rollout in @model.rollouts {
    stragglers = @model.enrolled.filter_map(who => {
      @model.behind(who, rollout)
        .map(it => Behind { ..it, id: @machines[Int(who)].id, name: who.name })
    })

    listed = all_pages<Behind>(@admin, "/rollouts/{rollout.id}/stragglers?")
    expect listed == stragglers
    expect straggler_count(@admin, rollout.id) == stragglers.size
  }
}

type World { pairs: List<Pair>, published: List<Feature> = [] }

fn World.new() -> World {
  World { pairs: Customer.all.map(customer => Pair(customer)) }
}

fn World.publish(edit self, features: [Feature]) {
  expect publish(written(features)).status() == 204
  @published = Feature.all.filter(feature => features.has(feature) or @published.has(feature))
  for edit pair in @pairs { pair.model.published = @published }
}

fn World.take_step(edit self, step: Step) {
  match step {
    :act(customer, action) => @pairs[Int(customer)].act(action)
    :publish(feature) => @publish([feature])
    :crash => {
      kill()
      start([])
    }
  }

  for pair in @pairs {
    for place in Place.all { pair.compare_workspace(place) }
    pair.compare_quota(pair.admin.get("/quota"))
    pair.compare_rollouts()
  }

  models = @pairs.map(pair => copy pair.model)
  demands = @published.map(feature => demand(models, @published, feature))
  expect all_pages<Demand>(team(), "/behaviors?") == demands
  expect all_pages<Demand>(team(), "/behaviors?status=no_longer_needed&")
    == demands.filter(it => it.status == "no_longer_needed")
}

test "the server agrees with a plain model" (
  late: [Bool; 4],
  first: [[CheckIn; 4]; 2],
  steps: Steps,
) {
  set_time_limit(120s)
  with_server(() => {
    var world = World()
    world.publish(Feature.all.filter(feature => not late[Int(feature)]))
    for i, edit pair in world.pairs {
      for who in Who.all { pair.check_in(who, first[i][Int(who)]) }
    }

    for step in steps { world.take_step(step) }
    world.publish(Feature.all)
    for edit pair in world.pairs {
      for who in Who.all { pair.check_in(who, pair.model.check_ins[Int(who)]) }
    }
  })
}

fn pick<T: Copy>(edit rng: random.Rng, choices: [T]) -> T { choices[rng.below(choices.size)] }

// Most installations edit, and have most behaviors, so that floors get raised.
fn likely_check_in(edit rng: random.Rng) -> CheckIn {
  var sent = silent
  for edit supports in sent.supports { supports = rng.below(4) > 0 }
  for edit seat in sent.seats {
    seat = pick(edit rng, [Seat.editing, :editing, :viewing, :absent])
  }

  sent
}

fn likely_step(edit rng: random.Rng) -> Step {
  (who, feature) = (pick(edit rng, Who.all), pick(edit rng, Feature.all))
  (place, book) = (pick(edit rng, Place.all), pick(edit rng, Book.all))
  sent = likely_check_in(edit rng)
  action: Action = match rng.below(20) {
    0..=6 => :check_in(who, sent)
    7..=9 => :use(who, place, book, feature)
    10 => :use_all(who, place, book)
    11..=13 => :release_oldest
    14 | 15 => :retire(who)
    16 => :reinstate(who)
    17 => :replace(who)
    18 => return :publish(feature)
    else => return :crash
  }

  :act(pick(edit rng, Customer.all), action)
}

// A short list of steps seldom raises a floor, lowers it and brings a straggler back.
test "the server agrees with the model through a long history" {
  set_time_limit(120s)
  var rng = random.new(each(1..=12))
  with_server(() => {
    var world = World()
    world.publish([:round_1])
    for _ in 0..150 { world.take_step(likely_step(edit rng)) }
  })
}

test "whatever a retired installation reports, only an upgrade brings it back" (
  first: CheckIn?,
  later: [CheckIn; 5],
) {
  set_time_limit(120s)
  with_server(() => {
    var world = World()
    world.publish(Feature.all)
    if first is some(sent) { world.take_step(:act(:acme, :check_in(:a, sent))) }
    for sent in later {
      world.take_step(:act(:acme, :retire(:a)))
      world.take_step(:act(:acme, :check_in(:a, sent)))
    }
  })
}

// It's retired with little, so most of its check-ins are upgrades, and the others decide.
test "among other editors, a retired installation is back just when it would disable nothing" {
  set_time_limit(120s)
  var rng = random.new(each(1..=6))
  with_server(() => {
    var world = World()
    late = pick(edit rng, Feature.all)
    world.publish(Feature.all.filter(feature => feature != late))
    for _ in 0..15 {
      (other, place) = (pick(edit rng, [Who.b, :c, :d]), pick(edit rng, Place.all))
      var dated = silent
      dated.supports[rng.below(4)] = true
      actions: List<Action> = [
        :check_in(other, likely_check_in(edit rng)),
        if rng.below(2) == 0 {
          :use(other, place, :q1, pick(edit rng, Feature.all))
        } else {
          :release_oldest
        },
        :reinstate(:a),
        :check_in(:a, dated),
        :retire(:a),
        :check_in(:a, likely_check_in(edit rng)),
        :check_in(:a, likely_check_in(edit rng)),
      ]

      for action in actions { world.pairs[0].act(action) }
    }
  })
}

// Quotas are small and everything is writable, so most lists meet one.
test "however quotas are set, just the lists that would add a use past one are refused" {
  set_time_limit(120s)
  var rng = random.new(each(1..=6))
  with_server(() => {
    var world = World()
    world.publish(Feature.all)
    for edit pair in world.pairs {
      pair.check_in(:a, CheckIn { supports: [true; 4], seats: [:editing; 2] })
    }

    for _ in 0..40 {
      (place, book) = (pick(edit rng, Place.all), pick(edit rng, Book.all))
      action: Action = match rng.below(8) {
        0..=2 => :use(:a, place, book, pick(edit rng, Feature.all))
        3 => :use_all(:a, place, book)
        4 | 5 => :release_oldest
        else => :set_quota(1 + rng.below(6))
      }

      world.take_step(
        if rng.below(10) == 0 { :crash } else { :act(pick(edit rng, Customer.all), action) }
      )
    }
  })
}

// Four installations soon have two builds, and with a retirement they can pass three.
test "at the quota of builds, just the right check-ins are refused, and told what they lack" {
  set_time_limit(120s)
  var rng = random.new(each(1..=8))
  with_quotas(Quotas { builds: 2, builds_for_rollbacks: 3 }, () => {
    var world = World()
    for edit pair in world.pairs {
      pair.model = Model { max_builds: 2, max_builds_for_rollbacks: 3 }
    }

    world.publish([:let_1, :round_2])
    for _ in 0..80 {
      (who, sent) = (pick(edit rng, Who.all), likely_check_in(edit rng))
      world.take_step(:act(:acme, :numbered_check_in(who, sent, 1 + rng.below(6))))
      world.take_step(likely_step(edit rng))
    }
  })
}

fn rollout_action(edit rng: random.Rng) -> Action {
  features = [pick(edit rng, Feature.all), pick(edit rng, Feature.all)]
  places = [pick(edit rng, Place.all), pick(edit rng, Place.all)]
  match rng.below(10) {
    0 | 1 => :announce(Plan { features, places })
    2 => :announce(Plan { features, places: none })
    3..=7 => :enforce(rng.below(2), rng.below(4))
    else => :withdraw(rng.below(4))
  }
}

test "the server agrees with the model while rollouts come and go" {
  set_time_limit(120s)
  var rng = random.new(each(1..=8))
  with_server(() => {
    var world = World()
    late = pick(edit rng, Feature.all)
    world.publish(Feature.all.filter(feature => feature != late))
    for edit pair in world.pairs {
      for who in Who.all { pair.check_in(who, likely_check_in(edit rng)) }
    }

    for _ in 0..50 {
      world.take_step(:act(pick(edit rng, Customer.all), rollout_action(edit rng)))
      world.take_step(likely_step(edit rng))
    }
  })
}

// Each rollout is enforced in one workspace with few to spare, so that adding the other is close.
test "the server agrees with the model while rollouts' workspaces change" {
  set_time_limit(120s)
  var rng = random.new(each(1..=8))
  with_server(() => {
    var world = World()
    world.publish(Feature.all)
    for who in Who.all { world.pairs[0].check_in(who, likely_check_in(edit rng)) }

    for _ in 0..10 {
      (feature, place) = (pick(edit rng, Feature.all), pick(edit rng, Place.all))
      actions: List<Action> = [
        :announce(Plan { features: [feature; 2], places: none }),
        :set_places(0, [place; 2]),
        :enforce(0, rng.below(2)),
        :check_in(pick(edit rng, Who.all), likely_check_in(edit rng)),
        if rng.below(2) == 0 {
          :use_all(pick(edit rng, Who.all), place, :q1)
        } else {
          :release_oldest
        },
        :set_places(0, if rng.below(3) == 0 { none } else { [:budget, :sales] }),
        :withdraw(rng.below(2)),
        :set_places(rng.below(4), [pick(edit rng, Place.all); 2]),
      ]

      for action in actions { world.take_step(:act(:acme, action)) }
      world.take_step(likely_step(edit rng))
    }
  })
}

type Interruption = nothing | unnumbered(CheckIn) | retirement | reinstatement | crash

test "in whatever order check-ins arrive, and whatever comes between, a late one changes nothing" (
  arrivals: [(CheckIn, Small, Interruption); 5],
) {
  set_time_limit(120s)
  with_server(() => {
    var world = World()
    world.publish(Feature.all)
    for (sent, number, interruption) in arrivals {
      world.take_step(:act(:acme, :numbered_check_in(:a, sent, number)))
      world.take_step(match interruption {
        :nothing => continue
        :unnumbered(other) => :act(:acme, :check_in(:a, other))
        :retirement => :act(:acme, :retire(:a))
        :reinstatement => :act(:acme, :reinstate(:a))
        :crash => :crash
      })
    }
  })
}
