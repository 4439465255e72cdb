// Installations that support the same behaviors share one stored build. That saves memory, and
// lets a workspace be worked out from a few builds and not from thousands of installations.
import ./floor { Build }
import ./ids
import ./state { Installation, State }

// Whether each of the customer's installations has its build, which `State.rules` sees to.
pub spec fn are_kept(state: State, customer: Str) -> Bool {
  every id: Text {
    if state.installations.row((customer, id))?.build_id is some(build_id) {
      state.builds.row((customer, build_id)) is not none
    }
  }
}

// `id` comes from one of the customer's installations.
pub fn get(state: State, customer: Str, id: Str) -> Build {
  state.builds.get((customer, id)) else panic("a build is kept while an installation has it")
}

// Returns the id of the customer's build with just these behaviors, which it adds if there's none.
// Most check-ins have the same build as before, so it tries the installation's own first.
pub fn id_for(
  edit state: State,
  now: Moment,
  customer: Str,
  previous: Installation,
  behaviors: Set<Text>,
) -> Text {
  if previous.build_id is some(id) and get(state, customer, id).value == behaviors { return id }
  find_or_add(edit state, now, customer, behaviors)
}

fn find_or_add(edit state: State, now: Moment, customer: Str, behaviors: Set<Text>) -> Text {
  claim state.builds.row((customer, result)) is some(build)
    and every behavior: Text { build.has(behavior) == behaviors.has(behavior) }

  claim every key: (Text, Text) {
    (old state).builds.row(key) is none
      or identical(state.builds.row(key), (old state).builds.row(key))
  }

  for row in state.builds.all().under(customer) {
    if row.value().value == behaviors { return row.key().1 }
  }

  id = ids.new(now)
  state.builds.insert((customer, id), Frozen.of(behaviors))
  id
}

// Call it with an installation's old row, once that has been replaced or removed.
pub fn remove_unused(edit state: State, customer: Str, previous: Installation) {
  claim every id: Text {
    if state.installations.row((customer, id))?.build_id is some(kept) {
      identical(state.builds.row((customer, kept)), (old state).builds.row((customer, kept)))
    }
  }

  remove_if_unused(edit state, customer, previous.build_id)
  remove_if_unused(edit state, customer, previous.retired_with)
}

fn remove_if_unused(edit state: State, customer: Str, build_id: Text?) {
  id = build_id else return
  if state.installations.count_by(it => it.build, (customer, id)) == 0 {
    state.builds.remove((customer, id))
  }
}
