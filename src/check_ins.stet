// An installation says what it supports and which workspaces it uses.
import error
import format
import json { Json }
import server/http { Request, Response, SignedIn }
import server/saved_state { Tx }
import server/verbs { Verbs }
import ./access
import ./catalog { Behaviors }
import ./floor { Instructions, Role }
import ./holdouts
import ./names { Id }
import ./builds
import ./quotas { Quotas }
import ./retirement
import ./standing
import ./state { Installation, State, database }
import ./upcoming { Upcoming, is_all_upcoming, upcoming_for }
import ./workspaces { is_required }

pub fn add_routes(edit router: http.Router<Text>) {
  // A change usually gets 1 s. At every limit at once, deciding on a retirement can take that long.
  router.with(http.Options { cpu: 3s }, group => group.write("POST /check-in", check_in))
}

type WorkspaceRoles = Map<Id, Role> where it.size <= 100, "must have at most 100 workspaces"

// The limit is the largest whole number that every JSON reader keeps exact.
type Sequence = Int where 1 <= it <= 9_007_199_254_740_991

// It replaces the last one, so an installation leaves a workspace by leaving it out.
data CheckIn is Json { supports: Behaviors, workspaces: WorkspaceRoles, sequence: Sequence? }

data Stale is Json {
  error: Text = "stale",
  message: Text = "a check-in with a sequence at least as high has been accepted",
  sequence: Int,
}

data TooManyBuilds { limit: Int }

spec fn CheckIn.supports_just(self, behaviors: Set<Text>) -> Bool {
  every behavior: Text {
    behaviors.has(behavior) == any sent in @supports { sent == behavior }
  }
}

fn CheckIn.behaviors(self) -> Set<Text> {
  claim @supports_just(result)

  var behaviors = Set<Text>()
  for behavior in @supports { behaviors.add(behavior) }
  behaviors
}

spec fn CheckIn.joins_just(self, roles: Map<Text, Role>) -> Bool {
  (every workspace, role in @workspaces { roles.get(workspace) == role })
    and every workspace, _ in roles {
      any sent, _ in @workspaces { sent == workspace }
    }
}

fn CheckIn.roles(self) -> Map<Text, Role> {
  claim @joins_just(result)

  var roles = Map<Text, Role>()
  for workspace, role in @workspaces { roles[workspace] = role }
  roles
}

data Standing is Json {
  instructions: format.Flat<Instructions>,
  would_disable: List<Text>?,  // only where a retired installation asks to edit
  summary: format.Flat<holdouts.Summary>,
}

spec fn Standing.is_right(self, state: State, customer: Str, workspace: Str, id: Str) -> Bool {
  opaque
  standing.is_told_right(@instructions.value, state, customer, workspace, id)
    and retirement.is_warned_right(@would_disable, state, customer, workspace, id)
    and @summary.value.is_right(state, customer, workspace)
}

data Answer is Json { workspaces: Map<Text, Standing>, upcoming: List<Upcoming>? }

// The answer is worked out after the change, so that other writers don't wait for it. It's never
// stored for a repeat, which could then be told to write something that's no longer enabled.
fn check_in(caller: SignedIn<Text>, request: Request, report: CheckIn) -> Response {
  database.change(caller, (state, tx) => {
    save(edit state, edit tx, report, quotas.given())
  }) catch failure {
    return match failure {
      Stale(refusal) => http.json(409, json.encode(refusal))
      TooManyBuilds(over) => respond(request, state => {
        http.json(409, json.encode(refuse(state, caller.id, report, over.limit)))
      })
      error.Error(other) => fail other
    }
  }

  respond(request, state => http.json_of(200, answer(state, caller.id)))
}

// When many are waiting, `database.read` cancels some, and their machines would stay read-only.
// This takes turns with the other requests too, but isn't canceled to make room for them.
fn respond(request: Request, reply: pure fn(State) -> Response fails error.Error) -> Response {
  state = database.state()
  request.run_time_sliced(() => reply(state.value) catch failure {
    http.coded_errors(request, failure)
  })
}

// Whether it leaves out a published behavior that the installation's last accepted one had.
spec fn CheckIn.is_rollback(self, state: State, customer: Str, was: Installation) -> Bool {
  opaque
  build_id = was.build_id else return false
  had = state.builds.row((customer, build_id)) else return false
  any behavior: Text {
    had.has(behavior)
      and state.catalog.row(behavior) is not none
      and not any sent in @supports { sent == behavior }
  }
}

fn drops_published(state: State, customer: Str, was: Installation, supports: Set<Text>) -> Bool {
  had = builds.get(state, customer, was.build_id else return false)
  had.any(behavior => not supports.has(behavior) and state.catalog.has(behavior))
}

fn save(edit state: State, edit tx: Tx, report: CheckIn, limits: Quotas) {
  claim if succeeds {
    (old state).customer_of(tx.user_id, :installation) is some(customer)
      and state.installations.row((customer, tx.user_id)) is some(saved)
      and saved.build_id is some(build_id)
      and state.builds.row((customer, build_id)) is some(build)
      and report.supports_just(build.value)
      and report.joins_just(saved.workspaces)
      and (old state).installations.row((customer, tx.user_id)) is some(was)
      and saved.is_retired
        == (was.is_retired
          and not retirement.earns_return(
            old state,
            customer,
            tx.user_id,
            report.behaviors(),
            report.roles(),
          ))
      and (not saved.is_retired or saved.retired_with == was.baseline())
      and saved.highest_sequence == (report.sequence else was.highest_sequence)
  }

  // A retired installation's check-in takes no function's newest enabled revision from anyone.
  claim if succeeds
      and (old state).customer_of(tx.user_id, :installation) is some(customer)
      and (old state).installations.row((customer, tx.user_id))?.is_retired == true
      and builds.are_kept(old state, customer) {
    retirement.takes_nothing_away(old state, state, customer)
  }

  // A numbered check-in never replaces one with a number as high, and no other is called stale.
  claim if (old state).customer_of(tx.user_id, :installation) is some(customer)
      and (old state).installations.row((customer, tx.user_id)) is some(was) {
    if report.sequence is some(number) and number <= was.highest_sequence {
      (fails Stale { sequence, .. } and sequence == was.highest_sequence)
        and identical(state, old state)
    } else {
      never fails Stale { .. }
    }
  }

  // Any other is accepted, unless it raises the number of builds and leaves too many for its kind.
  claim if (old state).customer_of(tx.user_id, :installation) is some(customer)
      and (old state).installations.row((customer, tx.user_id)) is some(was)
      and (report.sequence is not some(number) or number > was.highest_sequence) {
    succeeds
      == (state.builds.count_under(customer) <= (old state).builds.count_under(customer)
        or state.builds.count_under(customer)
          <= if report.is_rollback(old state, customer, was) {
            limits.builds_for_rollbacks
          } else {
            limits.builds
          })
  }

  customer = access.customer_of(state, tx.user_id, :installation)
  previous = state.installation(customer, tx.user_id)
  if report.sequence is some(number) and number <= previous.highest_sequence {
    fail Stale { sequence: previous.highest_sequence }
  }

  (supports, roles) = (report.behaviors(), report.roles())
  builds_before = state.builds.count_under(customer)
  is_rollback = drops_published(state, customer, previous, supports)
  is_retired =
    previous.is_retired and not retirement.ends(state, customer, tx.user_id, supports, roles)
  build_id = if previous.build_id is some(id)
      and builds.get(state, customer, id).value == supports {
    copy id
  } else {
    builds.find_or_add(edit state, tx.now, customer, supports)
  }

  state.installations.put((customer, tx.user_id), Installation {
    ..previous,
    build_id,
    workspaces: roles,
    last_check_in: tx.now,
    highest_sequence: report.sequence else previous.highest_sequence,
    is_retired,
    retired_with: if is_retired { previous.baseline() } else { none },
  })

  builds.remove_unused(edit state, customer, previous)
  prove if previous.is_retired and builds.are_kept(old state, customer) {
    retirement.takes_nothing_away(old state, state, customer)
  } by {
    prove retirement.leaves_the_rest(old state, state, customer, tx.user_id)
    retirement.return_is_harmless(old state, state, customer, tx.user_id, supports, report.roles())
  }

  // A rollback gets more room, since one that's refused goes on counting with its newer build.
  limit = if is_rollback { limits.builds_for_rollbacks } else { limits.builds }
  if state.builds.count_under(customer) > max(builds_before, limit) { fail TooManyBuilds { limit } }
}

data OverQuota is Json { error: Text = "quota", message: Text, workspaces: Map<Text, Instructions> }

// It goes by the build that was just sent, since the one on record isn't what the machine has.
fn refuse(state: State, id: Str, report: CheckIn, limit: Int) -> OverQuota {
  claim if succeeds {
    state.customer_of(id, :installation) is some(customer)
      and (every workspace: Text {
        result.workspaces.has(workspace) == report.roles().has(workspace)
      })
      and every workspace, told in result.workspaces {
        is_turned_away(told, state, customer, workspace, report.behaviors())
      }
  }

  customer = access.customer_of(state, id, :installation)
  supports = report.behaviors()
  var told = Map<Text, Instructions>()
  for workspace, _ in report.roles() {
    told[workspace] = turn_away(state, customer, workspace, supports)
  }

  message = "this would leave the customer with more than {limit} different builds"
  OverQuota { message, workspaces: told }
}

spec fn is_turned_away(
  told: Instructions,
  state: State,
  customer: Str,
  workspace: Str,
  supports: Set<Text>,
) -> Bool {
  opaque
  told.read_only and told.writable.is_empty() and every behavior: Text {
    told.lacks.has(behavior)
      == (is_required(state, customer, workspace, behavior) and not supports.has(behavior))
  }
}

fn turn_away(state: State, customer: Str, workspace: Str, supports: Set<Text>) -> Instructions {
  claim is_turned_away(result, state, customer, workspace, supports)

  lacks =
    workspaces.floor_of(state, customer, workspace).filter(behavior => not supports.has(behavior))
  Instructions { read_only: true, reason: none, lacks, writable: [] }
}

fn answer(state: State, id: Str) -> Answer {
  claim if succeeds {
    state.customer_of(id, :installation) is some(customer)
      and state.installations.row((customer, id)) is some(installation)
      and (every workspace: Text {
        result.workspaces.has(workspace) == installation.workspaces.has(workspace)
      })
      and every workspace, found in result.workspaces {
        found.is_right(state, customer, workspace, id)
      }
  }

  claim if succeeds and state.customer_of(id, :installation) is some(customer) {
    if result.upcoming is some(sent) {
      not sent.is_empty() and is_all_upcoming(sent, state, customer, id)
    } else {
      is_all_upcoming([], state, customer, id)
    }
  }

  customer = access.customer_of(state, id, :installation)
  installation = state.installation(customer, id)
  published = state.published()
  warnings = retirement.warnings(state, customer, id)
  var standings = Map<Text, Standing>()
  for workspace, _ in installation.workspaces {
    standings[workspace] =
      standing_in(state, customer, workspace, id, published, warnings.get(workspace))
  }

  upcoming = upcoming_for(state, customer, id)
  Answer { workspaces: standings, upcoming: if upcoming.is_empty() { none } else { upcoming } }
}

fn standing_in(
  state: State,
  customer: Str,
  workspace: Str,
  id: Str,
  published: [Text],
  take would_disable: List<Text>?,
) -> Standing {
  proved require state.is_catalog(published)
  proved require retirement.is_warned_right(would_disable, state, customer, workspace, id)
  claim result.is_right(state, customer, workspace, id)

  loaded = workspaces.load(state, customer, workspace)
  instructions = standing.instructions(state, customer, workspace, id, loaded, published)
    else panic("an installation has a build once it has checked in")

  summary = holdouts.summary(state, customer, workspace, loaded, published)
  Standing { instructions: format.Flat(instructions), would_disable, summary: format.Flat(summary) }
}
