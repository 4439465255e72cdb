// What one stored installation may write in one workspace.
import ./floor { Instructions, Workspace, supports_all }
import ./state { State, UseKey }
import ./workspaces { active_build, is_enabled, is_loaded, is_required, meets_floor }

pub spec fn may_write(state: State, customer: Str, name: Str, id: Str, behavior: Str) -> Bool {
  active_build(state, customer, name, id) is not none
    and is_enabled(state, customer, name, behavior)
}

// Whether the workspace has the same active editors in both, and they may write the same.
pub spec fn is_unaffected(before: State, after: State, customer: Str, name: Str) -> Bool {
  opaque
  (every id: Text {
    identical(active_build(after, customer, name, id), active_build(before, customer, name, id))
  })
    and every id: Text, behavior: Text {
      may_write(after, customer, name, id, behavior)
        == may_write(before, customer, name, id, behavior)
    }
}

pub proof fn same_floor_affects_nobody(before: State, after: State, customer: Str, name: Str) {
  require identical(after, State { ..before, rollouts: after.rollouts })
  require every behavior: Text {
    is_required(after, customer, name, behavior) == is_required(before, customer, name, behavior)
  }

  claim is_unaffected(before, after, customer, name)
}

pub spec fn is_told_right(
  told: Instructions,
  state: State,
  customer: Str,
  name: Str,
  id: Str,
) -> Bool {
  installation = state.installations.row((customer, id)) else return false
  build_id = installation.build_id else return false
  build = state.builds.row((customer, build_id)) else return false
  lacks_exactly = every behavior: Text {
    told.lacks.has(behavior)
      == (is_required(state, customer, name, behavior) and not build.has(behavior))
  }

  writes_exactly = every behavior: Text {
    told.writable.has(behavior) == may_write(state, customer, name, id, behavior)
  }

  told.read_only == (active_build(state, customer, name, id) is none)
    and lacks_exactly
    and writes_exactly
}

// Returns none unless the installation has checked in with the workspace.
pub fn instructions(
  state: State,
  customer: Str,
  name: Str,
  id: Str,
  workspace: Workspace,
  published: [Text],
) -> Instructions? {
  proved require is_loaded(workspace, state, customer, name) and state.is_catalog(published)
  claim if result is some(told) {
    is_told_right(told, state, customer, name, id)
  } else {
    active_build(state, customer, name, id) is none
  }

  installation = try state.installations.get((customer, id))
  role = try installation.workspaces.get(name)
  build = try state.builds.get((customer, try installation.build_id))
  prove supports_all(build, workspace.floor) == meets_floor(state, customer, name, build)
  workspace.instructions(published, build, role, installation.is_retired)
}

fn is_active(state: State, customer: Str, name: Str, id: Str, workspace: Workspace) -> Bool {
  proved require is_loaded(workspace, state, customer, name)
  claim result == (active_build(state, customer, name, id) is not none)

  installation = state.installations.get((customer, id)) else return false
  build = state.builds.get((customer, installation.build_id else return false)) else return false
  prove supports_all(build, workspace.floor) == meets_floor(state, customer, name, build)
  not installation.is_retired
    and installation.workspaces.get(name) == :editor
    and workspace.floor.all(behavior => build.has(behavior))
}

// This is quicker than `instructions`, since it looks at just these behaviors.
pub fn may_write_all(
  state: State,
  customer: Str,
  name: Str,
  id: Str,
  workspace: Workspace,
  behaviors: [Text],
) -> Bool {
  proved require is_loaded(workspace, state, customer, name)
  claim result
    == (active_build(state, customer, name, id) is not none
      and every behavior in behaviors { is_enabled(state, customer, name, behavior) })

  floor = Set.of(workspace.floor)
  new = behaviors.filter(behavior => not floor.has(behavior))
  is_active(state, customer, name, id, workspace)
    and new.all(behavior => state.catalog.has(behavior))
    and workspace.editors.all(editor => new.all(behavior => editor.has(behavior)))
}

// Whether the installation could write each use that's in `after` and not in `before`.
pub spec fn could_write_all(before: State, after: State, customer: Str, id: Str) -> Bool {
  every key: UseKey {
    if after.uses.row(key) is not none
        and not identical(after.uses.row(key), before.uses.row(key)) {
      key.0 == customer and may_write(before, customer, key.1, id, key.2)
    }
  }
}

pub spec fn locks_nobody_out(before: State, after: State) -> Bool {
  every customer: Text, name: Text, id: Text {
    if active_build(before, customer, name, id) is not none {
      active_build(after, customer, name, id) is not none
    }
  }
}

// Tests `could_write_all` for the store's rule. It leaves it to the other rules to see that the
// uses are published and the customer's own, and that an installation removes none.
pub fn adds_only_writable(before: State, after: State, customer: Str, id: Str) -> Bool {
  claim if could_write_all(before, after, customer, id) { result }

  if after.uses.all_changes(before.uses, (_, _, now) => now is none) { return true }
  joined = before.installations.get((customer, id))?.workspaces else Map()
  after.uses.all_changes(before.uses, ((_, name, _, _), _, now) => now is none or joined.has(name))
    and joined.keys().all(name => adds_only_writable_in(before, after, customer, name, id))
}

fn adds_only_writable_in(before: State, after: State, customer: Str, name: Str, id: Str) -> Bool {
  claim if could_write_all(before, after, customer, id) { result }

  // Working out a workspace is slow, so only do it for one that has gained a use.
  if after.uses.count_under((customer, name)) == before.uses.count_under((customer, name))
      or after.uses.all_changes(before.uses, (key, _, now) => now is none or key.1 != name) {
    return true
  }

  workspace = workspaces.load(before, customer, name)
  floor = Set.of(workspace.floor)
  is_active(before, customer, name, id, workspace)
    and after.uses.all_changes(before.uses, ((_, changed, behavior, _), _, now) => {
      now is none
        or changed != name
        or floor.has(behavior)
        or workspace.editors.all(editor => editor.has(behavior))
    })
}
