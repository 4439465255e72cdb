// Compares the server with a slow, plain model of the rules, which calls none of its code.
import server/scenarios { Reply, kill, start }
import ./helpers { administrator, enrolled, publish, release, team, with_server, words_at }

with scenarios

table Feature | text: Str | function: Str | revision: Int {
  let_1       | "LET@1"   | "LET"         | 1
  round_1     | "ROUND@1" | "ROUND"       | 1
  round_2     | "ROUND@2" | "ROUND"       | 2
  round_3     | "ROUND@3" | "ROUND"       | 3
}

type Who = a | b | c
type Place = budget | sales
type Book = q1 | q2
type Seat = editing | viewing | absent

data Report { supports: [Bool; 4], seats: [Seat; 2] }

type Step =
  | check_in(Who, Report)
  | use(Who, Place, Book, Feature)
  | use_all(Who, Place, Book)  // everything that the installation may write
  | release_oldest
  | retire(Who)
  | reinstate(Who)
  | crash

type Steps = List<Step> where it.size <= 16

data Model {
  reports: [Report; 3],
  retired: [Bool; 3] = [false; 3],
  used: List<(Place, Book, Feature)> = [],
}

fn written(features: [Feature]) -> Text { features.map(feature => "{feature.text}").join(" ") }

fn Feature.corrects(self, other: Feature) -> Bool {
  @function == other.function and @revision > other.revision
}

fn Model.has(self, who: Who, feature: Feature) -> Bool { @reports[Int(who)].supports[Int(feature)] }
fn Model.seat(self, who: Who, place: Place) -> Seat { @reports[Int(who)].seats[Int(place)] }

fn Model.required(self, place: Place) -> List<Feature> {
  Feature.all.filter(feature => @used.any(use => use.0 == place and use.2 == feature))
}

fn Model.editors(self, place: Place) -> List<Who> {
  Who.all.filter(who => {
    @seat(who, place) == :editing
      and not @retired[Int(who)]
      and @required(place).all(feature => @has(who, feature))
  })
}

fn Model.writable(self, who: Who, place: Place) -> List<Feature> {
  editors = @editors(place)
  Feature.all.filter(feature => editors.has(who) and editors.all(editor => @has(editor, feature)))
}

fn Model.held_back(self, place: Place) -> List<Feature> {
  editors = @editors(place)
  offered = Feature.all.filter(feature => editors.any(editor => @has(editor, feature)))
  offered.filter(feature => {
    not offered.any(other => other.corrects(feature))
      and editors.any(editor => not @has(editor, feature))
  })
}

fn Model.is_unneeded(self, feature: Feature) -> Bool {
  users = Who.all.filter(who => not @retired[Int(who)] and @has(who, feature))
  not @used.any(use => use.2 == feature)
    and Feature.all.any(next => next.corrects(feature) and users.all(who => @has(who, next)))
}

// Returns whether the use is allowed.
fn Model.use(edit self, who: Who, place: Place, book: Book, features: [Feature]) -> Bool {
  writable = @writable(who, place)
  if not @editors(place).has(who) or not features.all(it => writable.has(it)) { return false }
  for feature in features { _ = @used.push_unique((place, book, feature)) }
  true
}

fn send(machine: helpers.Machine, report: Report) -> Reply {
  machine.check_in(
    written(Feature.all.filter(feature => report.supports[Int(feature)])),
    edits: places_with(report, :editing),
    views: places_with(report, :viewing),
  )
}

fn places_with(report: Report, seat: Seat) -> Text {
  Place.all.filter(place => report.seats[Int(place)] == seat).map(place => "{place}").join(" ")
}

fn expect_answer(model: Model, who: Who, reply: Reply) {
  for place in Place.all {
    if model.seat(who, place) == :absent { continue }
    at = "workspaces.{place}"
    editors = model.editors(place)
    expect reply.json_at("{at}.read_only") == "{not editors.has(who)}"
    expect words_at(reply, "{at}.writable") == written(model.writable(who, place))
    expect words_at(reply, "{at}.lacks")
      == written(model.required(place).filter(it => not model.has(who, it)))

    held_back = model.held_back(place)
    holdouts = editors.filter(editor => held_back.any(it => not model.has(editor, it)))
    named = List.filled_by(
      reply.int_at("{at}.holdouts.size"),
      i => reply.text_at("{at}.holdouts.{i}.name"),
    )
    expect words_at(reply, "{at}.held_back") == written(held_back)
    expect named.sorted() == holdouts.map(holdout => "{holdout}")
    expect reply.int_at("{at}.holdout_count") == holdouts.size
  }
}

test "the server agrees with a plain model" (first: [Report; 3], steps: Steps) {
  set_time_limit(120s)
  with_server(() => {
    _ = publish(written(Feature.all))
    ann = administrator("acme")
    machines = Who.all.map(who => enrolled(ann, who.name))
    for i, machine in machines { _ = send(machine, first[i]) }

    var model = Model { reports: first }
    for step in steps {
      match step {
        :check_in(who, report) => {
          if Feature.all.any(it => report.supports[Int(it)] and not model.has(who, it)) {
            model.retired[Int(who)] = false
          }

          model.reports[Int(who)] = report
          expect_answer(model, who, send(machines[Int(who)], report))
        }
        :use(who, place, book, feature) => {
          status = machines[Int(who)].use(place.name, book.name, feature.text).status()
          expect status == if model.use(who, place, book, [feature]) { 204 } else { 409 }
        }
        :use_all(who, place, book) => {
          features = model.writable(who, place)
          status = machines[Int(who)].use(place.name, book.name, written(features)).status()
          expect status == if model.use(who, place, book, features) { 204 } else { 409 }
        }
        :release_oldest => if not model.used.is_empty() {
          (place, book, feature) = model.used.remove(0)
          expect release(ann, place.name, book.name, feature.text).status() == 204
        }
        :retire(who) => {
          model.retired[Int(who)] = true
          expect ann.post("{machines[Int(who)].path()}/retire", "").status() == 200
        }
        :reinstate(who) => {
          model.retired[Int(who)] = false
          expect ann.post("{machines[Int(who)].path()}/reinstate", "").status() == 200
        }
        :crash => {
          kill()
          start([])
        }
      }

      unneeded = team().get("/behaviors?status=no_longer_needed")
      for feature in Feature.all {
        expect unneeded.body.contains(`"behavior":"` + feature.text) == model.is_unneeded(feature)
      }
    }

    for who in Who.all {
      expect_answer(model, who, send(machines[Int(who)], model.reports[Int(who)]))
    }
  })
}
