// Works a workspace out from the stored rows. Nothing about one is stored apart from those, so
// there's nothing to go stale, and a workspace that nobody has mentioned is just empty.
import ./behavior { corrects }
import ./floor { Build, Workspace, supports_all }
import ./state { Installation, Rollout, State }

// Whether an enforced rollout that covers the workspace names the behavior.
pub spec fn is_enforced(state: State, customer: Str, workspace: Str, behavior: Str) -> Bool {
  any id: Text {
    state.rollouts.row((customer, id)) is some(rollout)
      and rollout.status is :enforced
      and rollout.covers(workspace)
      and rollout.behaviors.has(behavior)
  }
}

// Whether a workbook in the workspace uses the behavior, or a rollout enforces it there.
pub spec fn is_required(state: State, customer: Str, workspace: Str, behavior: Str) -> Bool {
  state.catalog.row(behavior) is not none
    and (state.uses.count_in(:under((customer, workspace, behavior))) > 0
      or is_enforced(state, customer, workspace, behavior))
}

// One workbook is enough. `State.rules` sees to it that a use is of a published behavior.
pub proof fn a_use_is_required(
  state: State,
  customer: Str,
  workspace: Str,
  behavior: Str,
  workbook: Str,
) {
  require state.uses.row((customer, workspace, behavior, workbook)) is not none
  require state.catalog.row(behavior) is not none
  claim is_required(state, customer, workspace, behavior)
}

pub spec fn asks_to_edit(installation: Installation, workspace: Str) -> Bool {
  not installation.is_retired and installation.workspaces.get(workspace) == :editor
}

pub spec fn edits_with(
  state: State,
  customer: Str,
  workspace: Str,
  id: Str,
  build_id: Str,
) -> Bool {
  state.installations.row((customer, id)) is some(installation)
    and asks_to_edit(installation, workspace)
    and installation.build_id == build_id
}

pub spec fn meets_floor(state: State, customer: Str, workspace: Str, build: Build) -> Bool {
  every behavior: Text {
    if is_required(state, customer, workspace, behavior) { build.has(behavior) }
  }
}

// What an installation supports, or none unless it's an active editor of the workspace.
pub spec fn active_build(state: State, customer: Str, workspace: Str, id: Str) -> Build? {
  opaque
  installation = try state.installations.row((customer, id))
  build = try state.builds.row((customer, try installation.build_id))
  if asks_to_edit(installation, workspace) and meets_floor(state, customer, workspace, build) {
    build
  } else {
    none
  }
}

// This holds of any rows, however they came about. `State.rules` sees to it that a rollout's
// behaviors are published.
pub proof fn editors_meet_rollout(
  state: State,
  customer: Str,
  workspace: Str,
  rollout_id: Str,
  rollout: Rollout,
) {
  require identical(state.rollouts.row((customer, rollout_id)), some(rollout))
  require rollout.status is :enforced and rollout.covers(workspace)
  require every behavior in rollout.behaviors { state.catalog.row(behavior) is not none }
  claim every id: Text {
    if active_build(state, customer, workspace, id) is some(build) {
      supports_all(build, rollout.behaviors)
    }
  }
}

// Whether it's published, and some active editor supports it.
pub spec fn is_offered(state: State, customer: Str, workspace: Str, behavior: Str) -> Bool {
  state.catalog.row(behavior) is not none and any id: Text {
    active_build(state, customer, workspace, id) is some(build) and build.has(behavior)
  }
}

pub spec fn is_enabled(state: State, customer: Str, workspace: Str, behavior: Str) -> Bool {
  is_offered(state, customer, workspace, behavior) and every id: Text {
    if active_build(state, customer, workspace, id) is some(build) { build.has(behavior) }
  }
}

pub spec fn is_newest_enabled(state: State, customer: Str, workspace: Str, behavior: Str) -> Bool {
  is_enabled(state, customer, workspace, behavior) and not any other: Text {
    is_enabled(state, customer, workspace, other) and corrects(other, behavior)
  }
}

pub spec fn is_held_back(state: State, customer: Str, workspace: Str, behavior: Str) -> Bool {
  is_offered(state, customer, workspace, behavior)
    and not is_enabled(state, customer, workspace, behavior)
    and not any other: Text {
      is_offered(state, customer, workspace, other) and corrects(other, behavior)
    }
}

// Whether `loaded` has just the workspace's floor, and just its active editors' builds.
pub spec fn is_loaded(loaded: Workspace, state: State, customer: Str, workspace: Str) -> Bool {
  has_floor = every behavior: Text {
    loaded.floor.has(behavior) == is_required(state, customer, workspace, behavior)
  }

  overlooks_nobody = every id: Text {
    if active_build(state, customer, workspace, id) is some(build) {
      any editor in loaded.editors { identical(editor, build) }
    }
  }

  counts_nobody_else = every editor in loaded.editors {
    any id: Text {
      identical(active_build(state, customer, workspace, id), some(editor))
    }
  }

  has_floor and overlooks_nobody and counts_nobody_else
}

// A Workspace's answers are the ones that the stored rows call for.
pub proof fn agrees_with_rows(
  loaded: Workspace,
  state: State,
  customer: Str,
  workspace: Str,
  published: [Text],
) {
  require is_loaded(loaded, state, customer, workspace) and state.is_catalog(published)
  claim every behavior: Text {
    is_enabled(state, customer, workspace, behavior)
      == (published.has(behavior) and loaded.is_enabled(behavior))
  }

  claim every behavior: Text {
    is_held_back(state, customer, workspace, behavior)
      == (loaded.is_wanted(behavior, published) and not loaded.is_enabled(behavior))
  }

  prove every behavior: Text {
    is_offered(state, customer, workspace, behavior)
      == (published.has(behavior) and loaded.is_offered(behavior))
  }
}

pub fn load(state: State, customer: Str, workspace: Str) -> Workspace {
  claim is_loaded(result, state, customer, workspace)

  floor = floor_of(state, customer, workspace)
  builds = candidates(state, customer, workspace).map(((_, build)) => copy build)
  prove every build: Build {
    supports_all(build, floor) == meets_floor(state, customer, workspace, build)
  }

  prove every build in builds {
    if supports_all(build, floor) {
      any id: Text {
        identical(active_build(state, customer, workspace, id), some(build))
      }
    }
  }

  Workspace(floor, builds)
}

// Only a published behavior can be used or rolled out, and it stays published, so this misses none.
pub fn floor_of(state: State, customer: Str, workspace: Str) -> List<Text> {
  claim every behavior: Text {
    result.has(behavior) == is_required(state, customer, workspace, behavior)
  }

  enforced = enforced_in(state, customer, workspace)
  state.catalog.all().keys().filter(behavior => {
    enforced.has(behavior) or state.uses.count_under((customer, workspace, behavior)) > 0
  })
}

pub fn enforced_in(state: State, customer: Str, workspace: Str) -> Set<Text> {
  claim every behavior: Text {
    result.has(behavior) == is_enforced(state, customer, workspace, behavior)
  }

  rollouts = state.open_rollouts(customer)
  var enforced = Set<Text>()
  for at, (_, rollout) in rollouts {
    invariant every behavior: Text {
      enforced.has(behavior) == any (_, seen) in rollouts[..at] {
        seen.status is :enforced and seen.covers(workspace) and seen.behaviors.has(behavior)
      }
    }

    if rollout.status is :enforced and rollout.covers(workspace) {
      enforced.extend(rollout.behaviors)
    }
  }

  enforced
}

// The builds of those who ask to edit the workspace, each with its id.
pub fn candidates(state: State, customer: Str, workspace: Str) -> List<(Text, Build)> {
  claim every id: Text {
    if state.installations.row((customer, id)) is some(installation)
        and asks_to_edit(installation, workspace)
        and installation.build_id is some(build_id)
        and state.builds.row((customer, build_id)) is some(build) {
      any found in result { identical(found, (build_id, build)) }
    }
  }

  claim every (build_id, build) in result {
    identical(state.builds.row((customer, build_id)), some(build))
      and any id: Text { edits_with(state, customer, workspace, id, build_id) }
  }

  builds_of(state, customer).filter(((id, _)) => is_candidate(state, customer, workspace, id))
}

pub fn builds_of(state: State, customer: Str) -> List<(Text, Build)> {
  claim every (id, build) in result { identical(state.builds.row((customer, id)), some(build)) }

  claim every id: Text {
    if state.builds.row((customer, id)) is some(build) {
      any found in result { identical(found, (id, build)) }
    }
  }

  rows = state.builds.all().under(customer).to_list()
  prove every row in rows { row.0.0 == customer }
  rows.map((((_, id), build)) => (copy id, copy build))
}

pub fn is_candidate(state: State, customer: Str, workspace: Str, build_id: Str) -> Bool {
  claim result == any id: Text { edits_with(state, customer, workspace, id, build_id) }

  state.installations.count_by(it => it.editing, (customer, workspace, build_id)) > 0
}
