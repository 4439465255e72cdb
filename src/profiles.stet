// Installations that support the same behaviors share one stored profile. That saves memory, and
// lets a workspace be worked out from a few builds and not from thousands of installations.
import ./floor { Profile }
import ./ids
import ./state { Installation, State }

// Whether each of the customer's installations has its profile, which `State.rules` sees to.
pub spec fn are_kept(state: State, customer: Str) -> Bool {
  every id: Text {
    if state.installations.row((customer, id))?.profile_id is some(profile_id) {
      state.profiles.row((customer, profile_id)) is not none
    }
  }
}

// `id` comes from one of the customer's installations.
pub fn get(state: State, customer: Str, id: Str) -> Profile {
  state.profiles.get((customer, id)) else panic("a profile is kept while an installation has it")
}

// Returns the id of the customer's profile with just these behaviors, which it adds if there's
// none.
pub fn find_or_add(edit state: State, now: Moment, customer: Str, behaviors: Set<Text>) -> Text {
  claim state.profiles.row((customer, result)) is some(profile)
    and every behavior: Text { profile.has(behavior) == behaviors.has(behavior) }

  claim every key: (Text, Text) {
    (old state).profiles.row(key) is none
      or identical(state.profiles.row(key), (old state).profiles.row(key))
  }

  for row in state.profiles.all().under(customer) {
    if row.value().value == behaviors { return row.key().1 }
  }

  id = ids.new(now)
  state.profiles.insert((customer, id), Frozen.of(behaviors))
  id
}

// Call it with an installation's old row, once that has been replaced or removed.
pub fn remove_unused(edit state: State, customer: Str, previous: Installation) {
  claim every id: Text {
    if state.installations.row((customer, id))?.profile_id is some(kept) {
      identical(state.profiles.row((customer, kept)), (old state).profiles.row((customer, kept)))
    }
  }

  remove_if_unused(edit state, customer, previous.profile_id)
  remove_if_unused(edit state, customer, previous.retired_with)
}

fn remove_if_unused(edit state: State, customer: Str, profile_id: Text?) {
  id = profile_id else return
  if state.installations.count_by(it => it.profile, (customer, id)) == 0 {
    state.profiles.remove((customer, id))
  }
}
