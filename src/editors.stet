// Counts and names those who ask to edit a workspace with one of some profiles.
import json { Json }
import ./state { Installation, State }
import ./workspaces { asks_to_edit, edits_with }

// A workspace may have thousands, so a summary names a few, and the list has them all.
const max_named = 10

pub data Named is Json { id: Text, name: Text }

pub spec fn edits_with_any(
  state: State,
  customer: Str,
  name: Str,
  id: Str,
  profile_ids: Set<Text>,
) -> Bool {
  state.installations.row((customer, id)) is some(editor)
    and asks_to_edit(editor, name)
    and editor.profile_id is some(profile_id)
    and profile_ids.has(profile_id)
}

pub fn count_editors(state: State, customer: Str, name: Str, profile_ids: Set<Text>) -> Int {
  // The store's counts stop at 2^50.
  claim if state.installations.entries().size <= 1 << 50 {
    result == state.installations.entries().count(
      row => row.0.0 == customer and edits_with_any(state, customer, name, row.0.1, profile_ids)
    )
  }

  ids = profile_ids.keys()
  var count = 0
  for at, id in ids {
    invariant if state.installations.entries().size <= 1 << 50 {
      count == editors_among(state, customer, name, ids[..at])
    }

    proof one_more_profile(state, customer, name, ids[..at], id)
    prove ids[..at + 1] == ids[..at] + [id]
    count += count_with_profile(state, customer, name, id)
  }

  count
}

spec fn is_among(
  row: ((Text, Text), Installation),
  customer: Str,
  name: Str,
  profile_ids: [Text],
) -> Bool {
  row.0.0 == customer
    and asks_to_edit(row.1, name)
    and row.1.profile_id is some(id)
    and profile_ids.has(id)
}

spec fn editors_among(state: State, customer: Str, name: Str, profile_ids: [Text]) -> Int {
  state.installations.entries().count(row => is_among(row, customer, name, profile_ids))
}

fn count_with_profile(state: State, customer: Str, name: Str, id: Str) -> Int {
  claim result == min(editors_among(state, customer, name, [id]), 1 << 50)

  count = state.installations.count_by(it => it.editing, (customer, name, id))

  // The index and the table have the same editors, each once, so neither has more than the other.
  spec indexed = state.installations.rows_with(it => it.editing, (customer, name, id)).keys()
  spec rows = state.installations.entries().filter(row => is_among(row, customer, name, [id]))
  prove state.installations.entries().all_distinct(row => row.0)
  proof pigeonhole(rows, row => row.0, indexed)
  prove every key in indexed {
    state.installations.row(key) is some(editor) and is_among((key, editor), customer, name, [id])
  }

  proof pigeonhole(indexed, key => key, rows.map(row => row.0))
  count
}

proof fn one_more_profile(state: State, customer: Str, name: Str, done: [Text], id: Text) {
  require not done.has(id)
  claim editors_among(state, customer, name, done + [id])
    == editors_among(state, customer, name, done) + editors_among(state, customer, name, [id])
}

pub spec fn are_by_id(editors: [Named]) -> Bool {
  every j in 0..editors.size {
    every i in 0..j { editors[i].id < editors[j].id }
  }
}

// Whether the list has this id, or else is filled with earlier ones.
pub spec fn has_or_ends_before(editors: [Named], room: Int, id: Str) -> Bool {
  (any named in editors { named.id == id })
    or (editors.size == room and every named in editors { named.id < id })
}

pub fn name_editors(state: State, customer: Str, name: Str, profile_ids: Set<Text>) -> List<Named> {
  claim every named in result {
    edits_with_any(state, customer, name, named.id, profile_ids)
      and state.installations.row((customer, named.id))?.name == named.name
  }

  claim result.size <= max_named and result.all_distinct(named => named.id)
  claim result.size == max_named or every id: Text {
    if edits_with_any(state, customer, name, id, profile_ids) {
      any named in result { named.id == id }
    }
  }

  var editors = List<Named>()
  for profile_id in profile_ids {
    invariant every named in editors {
      state.installations.row((customer, named.id))?.profile_id is some(done)
        and not _rest.has(done)
    }

    invariant editors.size == max_named or every id: Text, done: Text {
      if edits_with(state, customer, name, id, done)
          and profile_ids.has(done)
          and not _rest.has(done) {
        any named in editors { named.id == id }
      }
    }

    editors.append(first_editors(state, customer, name, profile_id, max_named - editors.size))
  }

  editors
}

fn first_editors(
  state: State,
  customer: Str,
  name: Str,
  profile_id: Str,
  limit: Size,
) -> List<Named> {
  claim result.size <= limit and result.all_distinct(named => named.id)
  claim every named in result {
    edits_with(state, customer, name, named.id, profile_id)
      and state.installations.row((customer, named.id))?.name == named.name
  }

  claim result.size == limit or every id: Text {
    if edits_with(state, customer, name, id, profile_id) {
      any named in result { named.id == id }
    }
  }

  rows = state.installations.all_with_key(it => it.editing, (customer, name, profile_id))
  rows.limit(limit).to_list().map((((_, id), editor)) => Named { id, name: editor.name })
}
