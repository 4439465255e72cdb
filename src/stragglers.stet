// Who isn't ready for a rollout, and what each of them lacks.
import json { Json }
import ./floor { Build, lacking, supports_all }
import ./state { Installation, Rollout, State }
import ./workspaces { active_build, asks_to_edit, edits_with, is_enforced, meets_floor }

spec fn is_covered(installation: Installation, rollout: Rollout) -> Bool {
  opaque
  any workspace: Text {
    asks_to_edit(installation, workspace) and rollout.covers(workspace)
  }
}

// It counts even if it's already read-only in every workspace that the rollout covers.
pub spec fn is_straggler(state: State, customer: Str, rollout: Rollout, id: Str) -> Bool {
  installation = state.installations.row((customer, id)) else return false
  build_id = installation.build_id else return false
  build = state.builds.row((customer, build_id)) else return false
  rollout.status is not :withdrawn(_)
    and not supports_all(build, rollout.behaviors)
    and is_covered(installation, rollout)
}

pub spec fn are_behind(
  build_ids: Set<Text>,
  state: State,
  customer: Str,
  rollout: Rollout,
) -> Bool {
  opaque
  every id: Text {
    build_ids.has(id)
      == (rollout.status is not :withdrawn(_)
        and state.builds.row((customer, id)) is some(build)
        and not supports_all(build, rollout.behaviors))
  }
}

// The ids of the customer's builds that would make an editor a straggler.
pub fn builds_behind(state: State, customer: Str, rollout: Rollout) -> Set<Text> {
  claim are_behind(result, state, customer, rollout)

  if rollout.status is :withdrawn(_) { return Set() }
  Set.of(
    workspaces.builds_of(state, customer)
      .filter(((_, build)) => not lacking(build, rollout.behaviors).is_empty())
      .map(((id, _)) => copy id)
  )
}

pub fn edits_covered(installation: Installation, rollout: Rollout) -> Bool {
  claim result == is_covered(installation, rollout)

  not installation.is_retired
    and installation.workspaces.any(
      (workspace, role) => role == :editor and rollout.covers(workspace)
    )
}

// Their ids. This runs inside a change, so it visits only the installations whose build is behind.
pub fn all_of(state: State, customer: Str, rollout: Rollout) -> Set<Text> {
  claim every id: Text { result.has(id) == is_straggler(state, customer, rollout, id) }

  behind = builds_behind(state, customer, rollout)
  var ids = Set<Text>()
  for build_id in behind {
    invariant every id: Text {
      ids.has(id)
        == (is_straggler(state, customer, rollout, id)
          and state.installations.row((customer, id))?.build_id is some(done)
          and not _rest.has(done))
    }

    ids.add_all(covered_editors(state, customer, rollout, build_id))
  }

  ids
}

// The ids of those who ask to edit a covered workspace with this build.
fn covered_editors(state: State, customer: Str, rollout: Rollout, build_id: Str) -> Set<Text> {
  claim every id: Text {
    result.has(id)
      == (state.installations.row((customer, id)) is some(installation)
        and installation.build_id == build_id
        and is_covered(installation, rollout))
  }

  var ids = Set<Text>()
  for row in state.installations.all_with_key(it => it.unretired, (customer, build_id)) {
    invariant every id: Text {
      ids.has(id)
        == (state.installations.row((customer, id)) is some(installation)
          and installation.build_id == build_id
          and is_covered(installation, rollout)
          and _rest.rows_left().get((customer, id)) is none)
    }

    if edits_covered(row.value(), rollout) { ids.add(row.key().1) }
  }

  ids
}

// The rollout's behaviors that a straggler lacks, and the covered workspaces that it asks to edit.
pub data Shortfall { lacks: List<Text>, workspaces: List<Text> }
pub Shortfall is Json

pub spec fn Shortfall.is_right(
  self,
  state: State,
  customer: Str,
  rollout: Rollout,
  id: Str,
) -> Bool {
  installation = state.installations.row((customer, id)) else return false
  build_id = installation.build_id else return false
  build = state.builds.row((customer, build_id)) else return false
  lacks_exactly = every behavior: Text {
    @lacks.has(behavior) == (rollout.behaviors.has(behavior) and not build.has(behavior))
  }

  edits_exactly = every workspace: Text {
    @workspaces.has(workspace)
      == (asks_to_edit(installation, workspace) and rollout.covers(workspace))
  }

  is_straggler(state, customer, rollout, id) and lacks_exactly and edits_exactly
}

// Returns none unless the installation is a straggler.
pub fn shortfall(state: State, customer: Str, rollout: Rollout, id: Str) -> Shortfall? {
  claim if result is some(found) {
    found.is_right(state, customer, rollout, id)
  } else {
    not is_straggler(state, customer, rollout, id)
  }

  installation = try state.installations.get((customer, id))
  if installation.is_retired or rollout.status is :withdrawn(_) { return none }
  build = try state.builds.get((customer, try installation.build_id))
  lacks = lacking(build, rollout.behaviors)
  roles = installation.workspaces
  edited =
    roles.keys().filter(workspace => roles.get(workspace) == :editor and rollout.covers(workspace))
  if lacks.is_empty() or edited.is_empty() { return none }
  Shortfall { lacks, workspaces: edited.sorted() }
}
