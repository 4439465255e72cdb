// Counts and names those who ask to edit a workspace with one of some builds.
import json { Json }
import ./state { Installation, State }
import ./workspaces { asks_to_edit, edits_with }

// A workspace may have thousands, so a summary names a few, and the list has them all.
const max_named = 10

pub data Named is Json { id: Text, name: Text }

pub spec fn edits_with_any(
  state: State,
  customer: Str,
  workspace: Str,
  id: Str,
  build_ids: Set<Text>,
) -> Bool {
  state.installations.row((customer, id)) is some(editor)
    and asks_to_edit(editor, workspace)
    and editor.build_id is some(build_id)
    and build_ids.has(build_id)
}

pub fn count_editors(state: State, customer: Str, workspace: Str, build_ids: Set<Text>) -> Int {
  // The store's counts stop at 2^50.
  claim if state.installations.entries().size <= 1 << 50 {
    result == state.installations.entries().count(
      row => row.0.0 == customer and edits_with_any(state, customer, workspace, row.0.1, build_ids)
    )
  }

  ids = build_ids.keys()
  var count = 0
  for at, id in ids {
    invariant if state.installations.entries().size <= 1 << 50 {
      count == editors_among(state, customer, workspace, ids[..at])
    }

    proof one_more_build(state, customer, workspace, ids[..at], id)
    prove ids[..at + 1] == ids[..at] + [id]
    count += count_with_build(state, customer, workspace, id)
  }

  count
}

spec fn is_among(
  row: ((Text, Text), Installation),
  customer: Str,
  workspace: Str,
  build_ids: [Text],
) -> Bool {
  row.0.0 == customer
    and asks_to_edit(row.1, workspace)
    and row.1.build_id is some(id)
    and build_ids.has(id)
}

spec fn editors_among(state: State, customer: Str, workspace: Str, build_ids: [Text]) -> Int {
  state.installations.entries().count(row => is_among(row, customer, workspace, build_ids))
}

fn count_with_build(state: State, customer: Str, workspace: Str, id: Str) -> Int {
  claim result == min(editors_among(state, customer, workspace, [id]), 1 << 50)

  count = state.installations.count_by(it => it.editing, (customer, workspace, id))

  // The index and the table have the same editors, each once, so neither has more than the other.
  spec indexed = state.installations.rows_with(it => it.editing, (customer, workspace, id)).keys()
  spec rows = state.installations.entries().filter(row => is_among(row, customer, workspace, [id]))
  prove state.installations.entries().all_distinct(row => row.0)
  proof pigeonhole(rows, row => row.0, indexed)
  prove every key in indexed {
    state.installations.row(key) is some(editor)
      and is_among((key, editor), customer, workspace, [id])
  }

  proof pigeonhole(indexed, key => key, rows.map(row => row.0))
  count
}

proof fn one_more_build(state: State, customer: Str, workspace: Str, done: [Text], id: Text) {
  require not done.has(id)
  claim editors_among(state, customer, workspace, done + [id])
    == editors_among(state, customer, workspace, done)
      + editors_among(state, customer, workspace, [id])
}

pub spec fn are_by_id(editors: [Named]) -> Bool {
  every j in 0..editors.size {
    every i in 0..j { editors[i].id < editors[j].id }
  }
}

// Whether the list has this id, or else is filled with earlier ones.
pub spec fn has_or_ends_before(editors: [Named], room: Int, id: Str) -> Bool {
  (any named in editors { named.id == id })
    or (editors.size == room and every named in editors { named.id < id })
}

pub fn name_editors(
  state: State,
  customer: Str,
  workspace: Str,
  build_ids: Set<Text>,
) -> List<Named> {
  claim every named in result {
    edits_with_any(state, customer, workspace, named.id, build_ids)
      and state.installations.row((customer, named.id))?.name == named.name
  }

  claim result.size <= max_named and are_by_id(result)
  claim every id: Text {
    if edits_with_any(state, customer, workspace, id, build_ids) {
      has_or_ends_before(result, max_named, id)
    }
  }

  ids = first_ids(state, customer, workspace, build_ids)
  ids.map(id => Named {
    id,
    name: state.installations.get((customer, id))?.name else panic("an editor is an installation"),
  })
}

spec fn are_rising(ids: [Text]) -> Bool {
  every j in 0..ids.size {
    every i in 0..j { ids[i] < ids[j] }
  }
}

// Whether it's listed, or there's no room for it.
spec fn is_placed(id: Str, ids: [Text]) -> Bool {
  ids.has(id) or (ids.size == max_named and ids[max_named - 1] < id)
}

fn first_ids(state: State, customer: Str, workspace: Str, build_ids: Set<Text>) -> List<Text> {
  claim result.size <= max_named and are_rising(result)
  claim every id in result { edits_with_any(state, customer, workspace, id, build_ids) }
  claim every id: Text {
    if edits_with_any(state, customer, workspace, id, build_ids) { is_placed(id, result) }
  }

  // Whoever is among the first of all is among the first with its own build.
  var ids = List<Text>()
  for build_id in build_ids {
    invariant every id: Text, done: Text {
      if edits_with(state, customer, workspace, id, done)
          and build_ids.has(done)
          and not _rest.has(done) {
        is_placed(id, ids)
      }
    }

    ids = first_of_both(ids, first_ids_with(state, customer, workspace, build_id))
  }

  ids
}

fn first_ids_with(state: State, customer: Str, workspace: Str, build_id: Str) -> List<Text> {
  claim result.size <= max_named and are_rising(result)
  claim every id in result { edits_with(state, customer, workspace, id, build_id) }
  claim every id: Text {
    if edits_with(state, customer, workspace, id, build_id) { is_placed(id, result) }
  }

  rows = state.installations.all_with_key(it => it.editing, (customer, workspace, build_id))
  keys = rows.limit(max_named).keys()
  prove every key in keys {
    key.0 == customer and edits_with(state, customer, workspace, key.1, build_id)
  }

  keys.map(((_, id)) => copy id)
}

fn first_of_both(a: [Text], b: [Text]) -> List<Text> {
  proved require are_rising(a) and are_rising(b)
  claim result.size <= max_named and are_rising(result)
  claim every id in result { a.has(id) or b.has(id) }
  claim every id: Text {
    if is_placed(id, a) or is_placed(id, b) { is_placed(id, result) }
  }

  var ids = List<Text>(), i = 0, j = 0
  while ids.size < max_named and (i < a.size or j < b.size) {
    invariant every at in 0..i { ids.has(a[at]) }
    invariant every at in 0..j { ids.has(b[at]) }
    invariant every id in ids { (i == a.size or id < a[i]) and (j == b.size or id < b[j]) }

    next = if j == b.size or (i < a.size and a[i] < b[j]) { a[i] } else { b[j] }
    if i < a.size and a[i] == next { i += 1 }
    if j < b.size and b[j] == next { j += 1 }
    ids.push(next)
  }

  ids
}
