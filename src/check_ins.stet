// An installation says what it supports and which workspaces it uses. This module decides whether
// to accept that, and saves it.
import error
import json { Json }
import server/http { Request, Response, SignedIn }
import server/saved_state { Tx }
import server/verbs { Verbs }
import ./access
import ./builds
import ./check_in_answers { answer, over_quota }
import ./check_in_body { CheckIn }
import ./quotas { Quotas }
import ./retirement
import ./state { Installation, State, database }

pub fn add_routes(edit router: http.Router<Text>) {
  // A change usually gets 1 s. At every limit at once, deciding on a retirement can take that long.
  router.with(http.Options { cpu: 3s }, group => group.write("POST /check-in", check_in))
}

// The answer is worked out after the change, so that other writers don't wait for it. It's never
// stored for a repeat, which could then be told to write something that's no longer enabled.
fn check_in(caller: SignedIn<Text>, request: Request, sent: CheckIn) -> Response {
  database.change(caller, (state, tx) => {
    save(edit state, edit tx, sent, quotas.given())
  }) catch failure {
    return match failure {
      Stale(refusal) => http.json(409, json.encode(refusal))
      TooManyBuilds(over) => respond(request, state => {
        http.json(409, json.encode(over_quota(state, caller.id, sent, over.limit)))
      })
      error.Error(other) => fail other
    }
  }

  respond(request, state => http.json_of(200, answer(state, caller.id)))
}

// When many are waiting, `database.read` cancels some, and their machines would stay read-only.
// This takes turns with the other requests too, but isn't canceled to make room for them.
fn respond(request: Request, reply: pure fn(State) -> Response fails error.Error) -> Response {
  state = database.state()
  request.run_time_sliced(() => reply(state.value) catch failure {
    http.coded_errors(request, failure)
  })
}

fn save(edit state: State, edit tx: Tx, sent: CheckIn, limits: Quotas) {
  // An accepted check-in's build and workspaces are saved as they were sent.
  claim if succeeds {
    (old state).customer_of(tx.user_id, :installation) is some(customer)
      and state.installations.row((customer, tx.user_id)) is some(saved)
      and saved.build_id is some(build_id)
      and state.builds.row((customer, build_id)) is some(build)
      and sent.supports_just(build.value)
      and sent.joins_just(saved.workspaces)
  }

  // Its number goes on record. Without one, the highest stays.
  claim if succeeds {
    (old state).customer_of(tx.user_id, :installation) is some(customer)
      and (old state).installations.row((customer, tx.user_id)) is some(was)
      and state.installations.row((customer, tx.user_id)) is some(saved)
      and saved.highest_sequence == (sent.sequence else was.highest_sequence)
  }

  // It ends a retirement exactly if it has earned that. Until then, the build to improve on stays.
  claim if succeeds {
    (old state).customer_of(tx.user_id, :installation) is some(customer)
      and (old state).installations.row((customer, tx.user_id)) is some(was)
      and state.installations.row((customer, tx.user_id)) is some(saved)
      and saved.is_retired
        == (was.is_retired
          and not retirement.earns_return(
            old state,
            customer,
            tx.user_id,
            sent.behaviors(),
            sent.roles(),
          ))
      and (not saved.is_retired or saved.retired_with == was.baseline())
  }

  // A retired installation's check-in takes no function's newest enabled revision from anyone.
  claim if succeeds
      and (old state).customer_of(tx.user_id, :installation) is some(customer)
      and (old state).installations.row((customer, tx.user_id))?.is_retired == true
      and builds.are_kept(old state, customer) {
    retirement.takes_nothing_away(old state, state, customer)
  }

  // A numbered check-in never replaces one with a number as high, and no other is called stale.
  claim if (old state).customer_of(tx.user_id, :installation) is some(customer)
      and (old state).installations.row((customer, tx.user_id)) is some(was) {
    if sent.sequence is some(number) and number <= was.highest_sequence {
      (fails Stale { sequence, .. } and sequence == was.highest_sequence)
        and identical(state, old state)
    } else {
      never fails Stale { .. }
    }
  }

  // Any other is accepted, unless it raises the number of builds and leaves too many for its kind.
  claim if (old state).customer_of(tx.user_id, :installation) is some(customer)
      and (old state).installations.row((customer, tx.user_id)) is some(was)
      and (sent.sequence is not some(number) or number > was.highest_sequence) {
    succeeds
      == (state.builds.count_under(customer) <= (old state).builds.count_under(customer)
        or state.builds.count_under(customer)
          <= if is_rollback(sent, old state, customer, was) {
            limits.builds_for_rollbacks
          } else {
            limits.builds
          })
  }

  customer = access.customer_of(state, tx.user_id, :installation)
  previous = state.installation(customer, tx.user_id)
  check_sequence(sent, previous)

  (supports, roles) = (sent.behaviors(), sent.roles())
  builds_before = state.builds.count_under(customer)
  limit = build_limit(state, customer, previous, supports, limits)
  is_retired =
    previous.is_retired and not retirement.ends(state, customer, tx.user_id, supports, roles)

  build_id = builds.id_for(edit state, tx.now, customer, previous, supports)
  state.installations.put((customer, tx.user_id), Installation {
    ..previous,
    build_id,
    workspaces: roles,
    last_check_in: tx.now,
    highest_sequence: sent.sequence else previous.highest_sequence,
    is_retired,
    retired_with: if is_retired { previous.baseline() } else { none },
  })

  builds.remove_unused(edit state, customer, previous)
  prove if previous.is_retired and builds.are_kept(old state, customer) {
    retirement.takes_nothing_away(old state, state, customer)
  } by {
    prove retirement.leaves_the_rest(old state, state, customer, tx.user_id)
    retirement.return_is_harmless(old state, state, customer, tx.user_id, supports, sent.roles())
  }

  // This comes last, since the build that it gave up may make room. A failure undoes the change.
  if state.builds.count_under(customer) > max(builds_before, limit) { fail TooManyBuilds { limit } }
}

data Stale is Json {
  error: Text = "stale",
  message: Text = "a check-in with a sequence at least as high has been accepted",
  sequence: Int,
}

fn check_sequence(sent: CheckIn, previous: Installation) {
  if sent.sequence is some(number) and number <= previous.highest_sequence {
    fail Stale { sequence: previous.highest_sequence }
  }
}

data TooManyBuilds { limit: Int }

// Whether it leaves out a published behavior that the installation's last accepted one had.
spec fn is_rollback(sent: CheckIn, state: State, customer: Str, was: Installation) -> Bool {
  opaque
  build_id = was.build_id else return false
  had = state.builds.row((customer, build_id)) else return false
  any behavior: Text {
    had.has(behavior)
      and state.catalog.row(behavior) is not none
      and not any listed in sent.supports { listed == behavior }
  }
}

// A rollback gets more room, since one that's refused goes on counting with its newer build.
fn build_limit(
  state: State,
  customer: Str,
  was: Installation,
  supports: Set<Text>,
  limits: Quotas,
) -> Int {
  claim every sent: CheckIn {
    if sent.supports_just(supports) {
      result
        == if is_rollback(sent, state, customer, was) {
          limits.builds_for_rollbacks
        } else {
          limits.builds
        }
    }
  }

  had = builds.get(state, customer, was.build_id else return limits.builds)
  if had.any(behavior => not supports.has(behavior) and state.catalog.has(behavior)) {
    limits.builds_for_rollbacks
  } else {
    limits.builds
  }
}
