// Who isn't ready for a rollout, and what each of them lacks.
import bitset { BitSet }
import json { Json }
import ./floor { Build, lacking, supports_all }
import ./state { Installation, Rollout, State }
import ./use_search { Findings, uses_any }
import ./workspaces { active_build, asks_to_edit, edits_with, is_enforced, meets_floor }

spec fn is_covered(installation: Installation, rollout: Rollout) -> Bool {
  opaque
  any workspace: Text {
    asks_to_edit(installation, workspace) and rollout.covers(workspace)
  }
}

// It counts even if it's already read-only in every workspace that the rollout covers.
pub spec fn is_straggler(state: State, customer: Str, rollout: Rollout, id: Str) -> Bool {
  installation = state.installations.row((customer, id)) else return false
  build_id = installation.build_id else return false
  build = state.builds.row((customer, build_id)) else return false
  rollout.status is not :withdrawn(_)
    and not supports_all(build, rollout.behaviors)
    and is_covered(installation, rollout)
}

pub spec fn are_behind(
  build_ids: Set<Text>,
  state: State,
  customer: Str,
  rollout: Rollout,
) -> Bool {
  opaque
  every id: Text {
    build_ids.has(id)
      == (rollout.status is not :withdrawn(_)
        and state.builds.row((customer, id)) is some(build)
        and not supports_all(build, rollout.behaviors))
  }
}

// The ids of the customer's builds that would make an editor a straggler.
pub fn builds_behind(state: State, customer: Str, rollout: Rollout) -> Set<Text> {
  claim are_behind(result, state, customer, rollout)

  if rollout.status is :withdrawn(_) { return Set() }
  Set.of(
    workspaces.builds_of(state, customer)
      .filter(((_, build)) => not lacking(build, rollout.behaviors).is_empty())
      .map(((id, _)) => copy id)
  )
}

pub fn edits_covered(installation: Installation, rollout: Rollout) -> Bool {
  claim result == is_covered(installation, rollout)

  not installation.is_retired
    and installation.workspaces.any(
      (workspace, role) => role == :editor and rollout.covers(workspace)
    )
}

// Their ids. This runs inside a change, so it visits only the installations whose build is behind.
pub fn all_of(state: State, customer: Str, rollout: Rollout) -> Set<Text> {
  claim every id: Text { result.has(id) == is_straggler(state, customer, rollout, id) }

  behind = builds_behind(state, customer, rollout)
  var ids = Set<Text>()
  for build_id in behind {
    invariant every id: Text {
      ids.has(id)
        == (is_straggler(state, customer, rollout, id)
          and state.installations.row((customer, id))?.build_id is some(done)
          and not _rest.has(done))
    }

    ids.add_all(covered_editors(state, customer, rollout, build_id))
  }

  ids
}

// The ids of those who ask to edit a covered workspace with this build.
fn covered_editors(state: State, customer: Str, rollout: Rollout, build_id: Str) -> Set<Text> {
  claim every id: Text {
    result.has(id)
      == (state.installations.row((customer, id)) is some(installation)
        and installation.build_id == build_id
        and is_covered(installation, rollout))
  }

  var ids = Set<Text>()
  for row in state.installations.all_with_key(it => it.unretired, (customer, build_id)) {
    invariant every id: Text {
      ids.has(id)
        == (state.installations.row((customer, id)) is some(installation)
          and installation.build_id == build_id
          and is_covered(installation, rollout)
          and _rest.rows_left().get((customer, id)) is none)
    }

    if edits_covered(row.value(), rollout) { ids.add(row.key().1) }
  }

  ids
}

// Whether it's an active editor of a covered workspace, and lacks some of the rollout.
pub spec fn has_editing_to_lose(
  state: State,
  customer: Str,
  rollout: Rollout,
  workspace: Str,
  id: Str,
) -> Bool {
  rollout.covers(workspace)
    and active_build(state, customer, workspace, id) is some(build)
    and not supports_all(build, rollout.behaviors)
}

// This runs inside a change, where it would be too slow to work out each workspace's floor.
pub fn any_is_active(state: State, customer: Str, rollout: Rollout) -> Bool {
  claim result == any workspace: Text, id: Text {
    has_editing_to_lose(state, customer, rollout, workspace, id)
  }

  var findings = Map<Text, Findings>()
  published = state.published()
  builds = workspaces.builds_of(state, customer)
  for at, (id, build) in builds {
    invariant use_search.are_right(findings, state, customer, published)
    invariant every (done, _) in builds[..at] {
      every workspace: Text, editor: Text {
        not (edits_with(state, customer, workspace, editor, done)
          and has_editing_to_lose(state, customer, rollout, workspace, editor))
      }
    }

    if lacking(build, rollout.behaviors).is_empty() { continue }
    if any_is_active_with(state, customer, rollout, id, build, published, edit findings) {
      return true
    }
  }

  false
}

fn any_is_active_with(
  state: State,
  customer: Str,
  rollout: Rollout,
  build_id: Str,
  build: Build,
  published: [Text],
  edit findings: Map<Text, Findings>,
) -> Bool {
  proved require state.is_catalog(published)
  proved require use_search.are_right(findings, state, customer, published)
  claim use_search.are_right(findings, state, customer, published)
  claim result == any workspace: Text, id: Text {
    edits_with(state, customer, workspace, id, build_id)
      and rollout.covers(workspace)
      and meets_floor(state, customer, workspace, build)
  }

  unmet = unmet_rollouts(state, customer, build)
  if unmet.any(other => other.workspaces is none) { return false }

  missing = positions_lacking(build, published)
  var read_only_in = Set<Text>()
  for row in state.installations.all_with_key(it => it.unretired, (customer, build_id)) {
    invariant use_search.are_right(findings, state, customer, published)
    invariant every workspace in read_only_in { not meets_floor(state, customer, workspace, build) }
    invariant every workspace: Text, id: Text {
      if edits_with(state, customer, workspace, id, build_id)
          and rollout.covers(workspace)
          and _rest.rows_left().get((customer, id)) is none {
        not meets_floor(state, customer, workspace, build)
      }
    }

    roles = row.value().workspaces
    spec editor = row.key().1
    prove row.key().0 == customer
    prove every workspace: Text {
      if roles.get(workspace) == :editor {
        edits_with(state, customer, workspace, editor, build_id)
      }
    }

    for workspace, role in roles {
      invariant use_search.are_right(findings, state, customer, published)
      invariant every seen in read_only_in { not meets_floor(state, customer, seen, build) }
      invariant every seen: Text {
        if roles.get(seen) == :editor and rollout.covers(seen) and not _rest.has(seen) {
          not meets_floor(state, customer, seen, build)
        }
      }

      if role != :editor or read_only_in.has(workspace) or not rollout.covers(workspace) {
        continue
      }

      falls_short = unmet.any(other => other.covers(workspace))
        or uses_any(state, customer, workspace, published, missing, edit findings)
      prove falls_short == not meets_floor(state, customer, workspace, build)
      prove edits_with(state, customer, workspace, editor, build_id)
      if not falls_short { return true }
      read_only_in.add(workspace)
    }
  }

  false
}

fn positions_lacking(build: Build, published: [Text]) -> BitSet {
  claim every at: Int {
    result.has(at) == (0 <= at < published.size and not build.has(published[at]))
  }

  var missing = BitSet()
  for at, behavior in published {
    if not build.has(behavior) { missing.add(at) }
  }

  missing
}

// The enforced rollouts that name a published behavior which the build lacks.
fn unmet_rollouts(state: State, customer: Str, build: Build) -> List<Rollout> {
  claim every workspace: Text {
    (any rollout in result { rollout.covers(workspace) }) == any behavior: Text {
      not build.has(behavior)
        and state.catalog.row(behavior) is not none
        and is_enforced(state, customer, workspace, behavior)
    }
  }

  state.open_rollouts(customer).map(((_, rollout)) => copy rollout).filter(rollout => {
    rollout.status is :enforced
      and rollout.behaviors.any(it => not build.has(it) and state.catalog.has(it))
  })
}

// The rollout's behaviors that a straggler lacks, and the covered workspaces that it asks to edit.
pub data Shortfall { lacks: List<Text>, workspaces: List<Text> }
pub Shortfall is Json

pub spec fn Shortfall.is_right(
  self,
  state: State,
  customer: Str,
  rollout: Rollout,
  id: Str,
) -> Bool {
  installation = state.installations.row((customer, id)) else return false
  build_id = installation.build_id else return false
  build = state.builds.row((customer, build_id)) else return false
  lacks_exactly = every behavior: Text {
    @lacks.has(behavior) == (rollout.behaviors.has(behavior) and not build.has(behavior))
  }

  edits_exactly = every workspace: Text {
    @workspaces.has(workspace)
      == (asks_to_edit(installation, workspace) and rollout.covers(workspace))
  }

  is_straggler(state, customer, rollout, id) and lacks_exactly and edits_exactly
}

// Returns none unless the installation is a straggler.
pub fn shortfall(state: State, customer: Str, rollout: Rollout, id: Str) -> Shortfall? {
  claim if result is some(found) {
    found.is_right(state, customer, rollout, id)
  } else {
    not is_straggler(state, customer, rollout, id)
  }

  installation = try state.installations.get((customer, id))
  if installation.is_retired or rollout.status is :withdrawn(_) { return none }
  build = try state.builds.get((customer, try installation.build_id))
  lacks = lacking(build, rollout.behaviors)
  roles = installation.workspaces
  edited =
    roles.keys().filter(workspace => roles.get(workspace) == :editor and rollout.covers(workspace))
  if lacks.is_empty() or edited.is_empty() { return none }
  Shortfall { lacks, workspaces: edited.sorted() }
}
