// What one stored installation may write in one workspace.
import ./floor { Instructions, Workspace, supports_all }
import ./state { State, UseKey }
import ./workspaces { active_build, is_enabled, is_loaded, is_required, meets_floor }

pub spec fn may_write(state: State, customer: Str, workspace: Str, id: Str, behavior: Str) -> Bool {
  active_build(state, customer, workspace, id) is not none
    and is_enabled(state, customer, workspace, behavior)
}

// Whether the workspace has the same active editors in both, and they may write the same.
pub spec fn is_unaffected(before: State, after: State, customer: Str, workspace: Str) -> Bool {
  opaque
  (every id: Text {
    identical(
      active_build(after, customer, workspace, id),
      active_build(before, customer, workspace, id),
    )
  })
    and every id: Text, behavior: Text {
      may_write(after, customer, workspace, id, behavior)
        == may_write(before, customer, workspace, id, behavior)
    }
}

pub proof fn same_floor_affects_nobody(before: State, after: State, customer: Str, workspace: Str) {
  require identical(after, State { ..before, rollouts: after.rollouts })
  require every behavior: Text {
    is_required(after, customer, workspace, behavior)
      == is_required(before, customer, workspace, behavior)
  }

  claim is_unaffected(before, after, customer, workspace)
}

pub spec fn is_told_right(
  told: Instructions,
  state: State,
  customer: Str,
  workspace: Str,
  id: Str,
) -> Bool {
  installation = state.installations.row((customer, id)) else return false
  build_id = installation.build_id else return false
  build = state.builds.row((customer, build_id)) else return false
  lacks_exactly = every behavior: Text {
    told.lacks.has(behavior)
      == (is_required(state, customer, workspace, behavior) and not build.has(behavior))
  }

  writes_exactly = every behavior: Text {
    told.writable.has(behavior) == may_write(state, customer, workspace, id, behavior)
  }

  told.read_only == (active_build(state, customer, workspace, id) is none)
    and lacks_exactly
    and writes_exactly
}

// Returns none unless the installation has checked in with the workspace.
pub fn instructions(
  state: State,
  customer: Str,
  workspace: Str,
  id: Str,
  loaded: Workspace,
  published: [Text],
) -> Instructions? {
  proved require is_loaded(loaded, state, customer, workspace) and state.is_catalog(published)
  claim if result is some(told) {
    is_told_right(told, state, customer, workspace, id)
  } else {
    active_build(state, customer, workspace, id) is none
  }

  installation = try state.installations.get((customer, id))
  role = try installation.workspaces.get(workspace)
  build = try state.builds.get((customer, try installation.build_id))
  prove supports_all(build, loaded.floor) == meets_floor(state, customer, workspace, build)
  loaded.instructions(published, build, role, installation.is_retired)
}

fn is_active(state: State, customer: Str, workspace: Str, id: Str, loaded: Workspace) -> Bool {
  proved require is_loaded(loaded, state, customer, workspace)
  claim result == (active_build(state, customer, workspace, id) is not none)

  installation = state.installations.get((customer, id)) else return false
  build = state.builds.get((customer, installation.build_id else return false)) else return false
  prove supports_all(build, loaded.floor) == meets_floor(state, customer, workspace, build)
  not installation.is_retired
    and installation.workspaces.get(workspace) == :editor
    and loaded.floor.all(behavior => build.has(behavior))
}

// This is quicker than `instructions`, since it looks at just these behaviors.
pub fn may_write_all(
  state: State,
  customer: Str,
  workspace: Str,
  id: Str,
  loaded: Workspace,
  behaviors: [Text],
) -> Bool {
  proved require is_loaded(loaded, state, customer, workspace)
  claim result
    == (active_build(state, customer, workspace, id) is not none
      and every behavior in behaviors { is_enabled(state, customer, workspace, behavior) })

  floor = Set.of(loaded.floor)
  new = behaviors.filter(behavior => not floor.has(behavior))
  is_active(state, customer, workspace, id, loaded)
    and new.all(behavior => state.catalog.has(behavior))
    and loaded.editors.all(editor => new.all(behavior => editor.has(behavior)))
}

// Whether the installation could write each use that's in `after` and not in `before`.
pub spec fn could_write_all(before: State, after: State, customer: Str, id: Str) -> Bool {
  every key: UseKey {
    if after.uses.row(key) is not none
        and not identical(after.uses.row(key), before.uses.row(key)) {
      key.0 == customer and may_write(before, customer, key.1, id, key.2)
    }
  }
}

pub spec fn locks_nobody_out(before: State, after: State) -> Bool {
  every customer: Text, workspace: Text, id: Text {
    if active_build(before, customer, workspace, id) is not none {
      active_build(after, customer, workspace, id) is not none
    }
  }
}

// Tests `could_write_all` for the store's rule. It leaves it to the other rules to see that the
// uses are published and the customer's own, and that an installation removes none.
pub fn adds_only_writable(before: State, after: State, customer: Str, id: Str) -> Bool {
  claim if could_write_all(before, after, customer, id) { result }

  if after.uses.all_changes(before.uses, (_, _, now) => now is none) { return true }
  joined = before.installations.get((customer, id))?.workspaces else Map()
  after.uses.all_changes(
    before.uses,
    ((_, workspace, _, _), _, now) => now is none or joined.has(workspace),
  )
    and joined.keys()
      .all(workspace => adds_only_writable_in(before, after, customer, workspace, id))
}

fn adds_only_writable_in(
  before: State,
  after: State,
  customer: Str,
  workspace: Str,
  id: Str,
) -> Bool {
  claim if could_write_all(before, after, customer, id) { result }

  // Working out a workspace is slow, so only do it for one that has gained a use.
  if after.uses.count_under((customer, workspace)) == before.uses.count_under((customer, workspace))
      or after.uses.all_changes(before.uses, (key, _, now) => now is none or key.1 != workspace) {
    return true
  }

  loaded = workspaces.load(before, customer, workspace)
  floor = Set.of(loaded.floor)
  is_active(before, customer, workspace, id, loaded)
    and after.uses.all_changes(before.uses, ((_, changed, behavior, _), _, now) => {
      now is none
        or changed != workspace
        or floor.has(behavior)
        or loaded.editors.all(editor => editor.has(behavior))
    })
}
