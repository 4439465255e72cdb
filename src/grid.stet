// Works out what's enabled in many workspaces at once, quickly enough to do inside a change. With
// 100 workspaces and 500 builds, `workspaces.load` would take seconds, since it looks each behavior
// up in each build again for every workspace. Here that's done once, and the answers are kept in a
// grid, which has a row for each build and a column for each published behavior.
import ./floor { Build }
import ./state { State }
import ./workspaces { active_build, edits_with, is_candidate, is_enabled, meets_floor }

data Row { build_id: Text, columns: List<Bool> }

spec fn Row.shows(self, build: Build, published: [Text]) -> Bool {
  @columns.size == published.size
    and every at in 0..published.size { @columns[at] == build.has(published[at]) }
}

spec fn are_right(rows: [Row], state: State, customer: Str, published: [Text]) -> Bool {
  every row in rows {
    state.builds.row((customer, row.build_id)) is some(build) and row.shows(build, published)
  }
}

// Whether each of the workspace's active editors has a row.
spec fn cover(rows: [Row], state: State, customer: Str, workspace: Str) -> Bool {
  every id: Text {
    if active_build(state, customer, workspace, id) is not none {
      any row in rows { edits_with(state, customer, workspace, id, row.build_id) }
    }
  }
}

pub spec fn is_all_enabled(behaviors: [Text], state: State, customer: Str, workspace: Str) -> Bool {
  opaque
  every behavior: Text {
    behaviors.has(behavior) == is_enabled(state, customer, workspace, behavior)
  }
}

// Each list is in the catalog's order.
pub fn enabled_in_each(state: State, customer: Str, edited: [Text]) -> Map<Text, List<Text>> {
  claim every workspace: Text { result.has(workspace) == edited.has(workspace) }
  claim every workspace, enabled in result { is_all_enabled(enabled, state, customer, workspace) }

  published = state.published()
  rows = rows_for(state, customer, edited, published)
  var enabled = Map<Text, List<Text>>()
  for workspace in edited {
    enabled[workspace] = enabled_in(state, customer, workspace, published, rows)
  }

  enabled
}

fn rows_for(state: State, customer: Str, edited: [Text], published: [Text]) -> List<Row> {
  claim are_right(result, state, customer, published)
  claim every workspace in edited { cover(result, state, customer, workspace) }

  workspaces.builds_of(state, customer)
    .filter(((id, _)) => edited.any(workspace => is_candidate(state, customer, workspace, id)))
    .map(((id, build)) => Row { build_id: id, columns: published.map(it => build.has(it)) })
}

fn enabled_in(
  state: State,
  customer: Str,
  workspace: Str,
  published: [Text],
  rows: [Row],
) -> List<Text> {
  proved require state.is_catalog(published) and are_right(rows, state, customer, published)
  proved require cover(rows, state, customer, workspace)
  claim is_all_enabled(result, state, customer, workspace)

  editors = active_rows(state, customer, workspace, published, rows)
  if editors.is_empty() { return [] }
  shared_by_all(editors, published)
}

fn active_rows(
  state: State,
  customer: Str,
  workspace: Str,
  published: [Text],
  rows: [Row],
) -> List<Row> {
  proved require state.is_catalog(published) and are_right(rows, state, customer, published)
  proved require cover(rows, state, customer, workspace)
  claim every row in result {
    any id: Text {
      active_build(state, customer, workspace, id) is some(build) and row.shows(build, published)
    }
  }

  claim every id: Text {
    if active_build(state, customer, workspace, id) is some(build) {
      any row in result { row.shows(build, published) }
    }
  }

  // Asking the store is the slow part, and what every build has can put none below the floor.
  is_shared = shared_columns(rows, published.size)
  enforced = workspaces.enforced_in(state, customer, workspace)
  floor = List.filled_by(published.size, at => {
    not is_shared[at]
      and (enforced.has(published[at])
        or state.uses.count_under((customer, workspace, published[at])) > 0)
  })

  prove every row in rows {
    if state.builds.row((customer, row.build_id)) is some(build) {
      row.has_all(floor) == meets_floor(state, customer, workspace, build)
    }
  }

  rows.filter(row => is_candidate(state, customer, workspace, row.build_id) and row.has_all(floor))
}

fn Row.has_all(self, wanted: [Bool]) -> Bool {
  require @columns.size == wanted.size
  claim result == every at in 0..wanted.size { @columns[at] or not wanted[at] }

  for at, is_wanted in wanted {
    if is_wanted and not @columns[at] { return false }
  }

  true
}

// For each column, whether every row has it.
fn shared_columns(rows: [Row], width: Size) -> List<Bool> {
  proved require every row in rows { row.columns.size == width }
  claim result.size == width and every at in 0..width {
    result[at] == every row in rows { row.columns[at] }
  }

  // Going by row, and not by column, keeps each one in the processor's cache.
  var is_shared = List.filled(width, true)
  for row in rows {
    is_shared = List.filled_by(width, at => is_shared[at] and row.columns[at])
  }

  is_shared
}

fn shared_by_all(rows: [Row], published: [Text]) -> List<Text> {
  proved require every row in rows { row.columns.size == published.size }
  claim every behavior: Text {
    result.has(behavior) == any at in 0..published.size {
      published[at] == behavior and every row in rows { row.columns[at] }
    }
  }

  is_shared = shared_columns(rows, published.size)
  List.filled_by(published.size, at => at).filter(at => is_shared[at]).map(at => copy published[at])
}
