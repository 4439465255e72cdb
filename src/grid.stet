// Works out what's enabled in many workspaces at once, quickly enough to do inside a change. With
// 100 workspaces and 500 builds, `workspaces.load` would take seconds, since it looks each behavior
// up in each build again for every workspace. Here that's done once, and the answers are kept in a
// grid, which has a row for each build and a bit for each published behavior.
import bitset { BitSet }
import ./floor { are_positions_lacking, positions_lacking }
import ./state { State }
import ./workspaces { active_build, edits_with, is_candidate, is_enabled, is_required, meets_floor }

data Row { build_id: Text, lacks: BitSet }

spec fn are_right(rows: [Row], state: State, customer: Str, published: [Text]) -> Bool {
  every row in rows {
    state.builds.row((customer, row.build_id)) is some(build)
      and are_positions_lacking(row.lacks, build, published)
  }
}

// Whether each of the workspace's active editors has a row.
spec fn cover(rows: [Row], state: State, customer: Str, workspace: Str) -> Bool {
  every id: Text {
    if active_build(state, customer, workspace, id) is not none {
      any row in rows { edits_with(state, customer, workspace, id, row.build_id) }
    }
  }
}

pub spec fn is_all_enabled(behaviors: [Text], state: State, customer: Str, workspace: Str) -> Bool {
  opaque
  every behavior: Text {
    behaviors.has(behavior) == is_enabled(state, customer, workspace, behavior)
  }
}

// Each list is in the catalog's order.
pub fn enabled_in_each(state: State, customer: Str, edited: [Text]) -> Map<Text, List<Text>> {
  claim every workspace: Text { result.has(workspace) == edited.has(workspace) }
  claim every workspace, enabled in result { is_all_enabled(enabled, state, customer, workspace) }

  published = state.published()
  rows = rows_for(state, customer, edited, published)
  var enabled = Map<Text, List<Text>>()
  for workspace in edited {
    enabled[workspace] = enabled_in(state, customer, workspace, published, rows)
  }

  enabled
}

fn rows_for(state: State, customer: Str, edited: [Text], published: [Text]) -> List<Row> {
  claim are_right(result, state, customer, published)
  claim every workspace in edited { cover(result, state, customer, workspace) }

  workspaces.builds_of(state, customer)
    .filter(((id, _)) => edited.any(workspace => is_candidate(state, customer, workspace, id)))
    .map(((id, build)) => Row { build_id: id, lacks: positions_lacking(build, published) })
}

fn enabled_in(
  state: State,
  customer: Str,
  workspace: Str,
  published: [Text],
  rows: [Row],
) -> List<Text> {
  proved require state.is_catalog(published) and are_right(rows, state, customer, published)
  proved require cover(rows, state, customer, workspace)
  claim is_all_enabled(result, state, customer, workspace)

  editors = active_rows(state, customer, workspace, published, rows)
  if editors.is_empty() { return [] }
  shared_by_all(editors, published)
}

fn active_rows(
  state: State,
  customer: Str,
  workspace: Str,
  published: [Text],
  rows: [Row],
) -> List<Row> {
  proved require state.is_catalog(published) and are_right(rows, state, customer, published)
  proved require cover(rows, state, customer, workspace)
  claim every row in result {
    any id: Text {
      active_build(state, customer, workspace, id) is some(build)
        and are_positions_lacking(row.lacks, build, published)
    }
  }

  claim every id: Text {
    if active_build(state, customer, workspace, id) is some(build) {
      any row in result { are_positions_lacking(row.lacks, build, published) }
    }
  }

  // Asking the store is the slow part, and what every build has can put none below the floor.
  floor = required_among(state, customer, workspace, published, lacked_by_any(rows))
  prove every row in rows {
    if state.builds.row((customer, row.build_id)) is some(build) {
      row.lacks.has_any(floor) == not meets_floor(state, customer, workspace, build)
    }
  }

  rows.filter(
    row => is_candidate(state, customer, workspace, row.build_id) and not row.lacks.has_any(floor)
  )
}

fn required_among(
  state: State,
  customer: Str,
  workspace: Str,
  published: [Text],
  positions: BitSet,
) -> BitSet {
  proved require state.is_catalog(published)
  claim every at: Int {
    result.has(at)
      == (positions.has(at)
        and 0 <= at < published.size
        and is_required(state, customer, workspace, published[at]))
  }

  enforced = workspaces.enforced_in(state, customer, workspace)
  var required = BitSet()
  for at, behavior in published {
    if not positions.has(at) { continue }
    if enforced.has(behavior) or state.uses.count_under((customer, workspace, behavior)) > 0 {
      required.add(at)
    }
  }

  required
}

fn lacked_by_any(rows: [Row]) -> BitSet {
  claim every at: Int {
    result.has(at) == any row in rows { row.lacks.has(at) }
  }

  var lacked = BitSet()
  for row in rows { lacked.add_all(row.lacks) }
  lacked
}

fn shared_by_all(rows: [Row], published: [Text]) -> List<Text> {
  claim every behavior: Text {
    result.has(behavior) == any at in 0..published.size {
      published[at] == behavior and every row in rows { not row.lacks.has(at) }
    }
  }

  lacked = lacked_by_any(rows)
  List
    .filled_by(published.size, at => at)
    .filter(at => not lacked.has(at))
    .map(at => copy published[at])
}
