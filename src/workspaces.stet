// Works a workspace out from the stored rows. Nothing about one is stored apart from those, so
// there's nothing to go stale, and a workspace that nobody has mentioned is just empty.
import ./behavior { corrects }
import ./floor { Profile, Workspace, supports_all }
import ./state { Installation, Rollout, State }

// Whether an enforced rollout that covers the workspace names the behavior.
pub spec fn is_enforced(state: State, customer: Str, workspace: Str, behavior: Str) -> Bool {
  any id: Text {
    state.rollouts.row((customer, id)) is some(rollout)
      and rollout.status is :enforced
      and rollout.covers(workspace)
      and rollout.behaviors.has(behavior)
  }
}

// Whether a workbook in the workspace uses the behavior, or a rollout enforces it there.
pub spec fn is_required(state: State, customer: Str, workspace: Str, behavior: Str) -> Bool {
  state.catalog.row(behavior) is not none
    and (state.uses.count_in(:under((customer, workspace, behavior))) > 0
      or is_enforced(state, customer, workspace, behavior))
}

// One workbook is enough. `State.rules` sees to it that a use is of a published behavior.
pub proof fn a_use_is_required(
  state: State,
  customer: Str,
  workspace: Str,
  behavior: Str,
  workbook: Str,
) {
  require state.uses.row((customer, workspace, behavior, workbook)) is not none
  require state.catalog.row(behavior) is not none
  claim is_required(state, customer, workspace, behavior)
}

pub spec fn asks_to_edit(installation: Installation, workspace: Str) -> Bool {
  not installation.is_retired and installation.workspaces.get(workspace) == :editor
}

pub spec fn edits_with(
  state: State,
  customer: Str,
  workspace: Str,
  id: Str,
  profile_id: Str,
) -> Bool {
  state.installations.row((customer, id)) is some(installation)
    and asks_to_edit(installation, workspace)
    and installation.profile_id == profile_id
}

pub spec fn meets_floor(state: State, customer: Str, workspace: Str, profile: Profile) -> Bool {
  every behavior: Text {
    if is_required(state, customer, workspace, behavior) { profile.has(behavior) }
  }
}

// What an installation supports, or none unless it's an active editor of the workspace.
pub spec fn active_profile(state: State, customer: Str, workspace: Str, id: Str) -> Profile? {
  opaque
  installation = try state.installations.row((customer, id))
  profile = try state.profiles.row((customer, try installation.profile_id))
  if asks_to_edit(installation, workspace) and meets_floor(state, customer, workspace, profile) {
    profile
  } else {
    none
  }
}

// This holds of any rows, however they came about. `State.rules` sees to it that a rollout's
// behaviors are published.
pub proof fn editors_meet_rollout(
  state: State,
  customer: Str,
  workspace: Str,
  rollout_id: Str,
  rollout: Rollout,
) {
  require identical(state.rollouts.row((customer, rollout_id)), some(rollout))
  require rollout.status is :enforced and rollout.covers(workspace)
  require every behavior in rollout.behaviors { state.catalog.row(behavior) is not none }
  claim every id: Text {
    if active_profile(state, customer, workspace, id) is some(profile) {
      supports_all(profile, rollout.behaviors)
    }
  }
}

// Whether it's published, and some active editor supports it.
pub spec fn is_offered(state: State, customer: Str, workspace: Str, behavior: Str) -> Bool {
  state.catalog.row(behavior) is not none and any id: Text {
    active_profile(state, customer, workspace, id) is some(profile) and profile.has(behavior)
  }
}

pub spec fn is_enabled(state: State, customer: Str, workspace: Str, behavior: Str) -> Bool {
  is_offered(state, customer, workspace, behavior) and every id: Text {
    if active_profile(state, customer, workspace, id) is some(profile) { profile.has(behavior) }
  }
}

pub spec fn is_newest_enabled(state: State, customer: Str, workspace: Str, behavior: Str) -> Bool {
  is_enabled(state, customer, workspace, behavior) and not any other: Text {
    is_enabled(state, customer, workspace, other) and corrects(other, behavior)
  }
}

pub spec fn is_held_back(state: State, customer: Str, workspace: Str, behavior: Str) -> Bool {
  is_offered(state, customer, workspace, behavior)
    and not is_enabled(state, customer, workspace, behavior)
    and not any other: Text {
      is_offered(state, customer, workspace, other) and corrects(other, behavior)
    }
}

// Whether `loaded` has just the workspace's floor, and just its active editors' profiles.
pub spec fn is_loaded(loaded: Workspace, state: State, customer: Str, workspace: Str) -> Bool {
  has_floor = every behavior: Text {
    loaded.floor.has(behavior) == is_required(state, customer, workspace, behavior)
  }

  overlooks_nobody = every id: Text {
    if active_profile(state, customer, workspace, id) is some(profile) {
      any editor in loaded.editors { identical(editor, profile) }
    }
  }

  counts_nobody_else = every editor in loaded.editors {
    any id: Text {
      identical(active_profile(state, customer, workspace, id), some(editor))
    }
  }

  has_floor and overlooks_nobody and counts_nobody_else
}

// A Workspace's answers are the ones that the stored rows call for.
pub proof fn agrees_with_rows(
  loaded: Workspace,
  state: State,
  customer: Str,
  workspace: Str,
  published: [Text],
) {
  require is_loaded(loaded, state, customer, workspace) and state.is_catalog(published)
  claim every behavior: Text {
    is_enabled(state, customer, workspace, behavior)
      == (published.has(behavior) and loaded.is_enabled(behavior))
  }

  claim every behavior: Text {
    is_held_back(state, customer, workspace, behavior)
      == (loaded.is_wanted(behavior, published) and not loaded.is_enabled(behavior))
  }

  prove every behavior: Text {
    is_offered(state, customer, workspace, behavior)
      == (published.has(behavior) and loaded.is_offered(behavior))
  }
}

pub fn load(state: State, customer: Str, workspace: Str) -> Workspace {
  claim is_loaded(result, state, customer, workspace)

  floor = floor_of(state, customer, workspace)
  profiles = candidates(state, customer, workspace).map(((_, profile)) => copy profile)
  prove every profile: Profile {
    supports_all(profile, floor) == meets_floor(state, customer, workspace, profile)
  }

  prove every profile in profiles {
    if supports_all(profile, floor) {
      any id: Text {
        identical(active_profile(state, customer, workspace, id), some(profile))
      }
    }
  }

  Workspace(floor, profiles)
}

// Only a published behavior can be used or rolled out, and it stays published, so this misses none.
pub fn floor_of(state: State, customer: Str, workspace: Str) -> List<Text> {
  claim every behavior: Text {
    result.has(behavior) == is_required(state, customer, workspace, behavior)
  }

  enforced = enforced_in(state, customer, workspace)
  state.catalog.all().keys().filter(behavior => {
    enforced.has(behavior) or state.uses.count_under((customer, workspace, behavior)) > 0
  })
}

pub fn enforced_in(state: State, customer: Str, workspace: Str) -> Set<Text> {
  claim every behavior: Text {
    result.has(behavior) == is_enforced(state, customer, workspace, behavior)
  }

  rollouts = state.open_rollouts(customer)
  var enforced = Set<Text>()
  for at, (_, rollout) in rollouts {
    invariant every behavior: Text {
      enforced.has(behavior) == any (_, seen) in rollouts[..at] {
        seen.status is :enforced and seen.covers(workspace) and seen.behaviors.has(behavior)
      }
    }

    if rollout.status is :enforced and rollout.covers(workspace) {
      enforced.extend(rollout.behaviors)
    }
  }

  enforced
}

// The profiles of those who ask to edit the workspace, each with its id.
pub fn candidates(state: State, customer: Str, workspace: Str) -> List<(Text, Profile)> {
  claim every id: Text {
    if state.installations.row((customer, id)) is some(installation)
        and asks_to_edit(installation, workspace)
        and installation.profile_id is some(profile_id)
        and state.profiles.row((customer, profile_id)) is some(profile) {
      any found in result { identical(found, (profile_id, profile)) }
    }
  }

  claim every (profile_id, profile) in result {
    identical(state.profiles.row((customer, profile_id)), some(profile))
      and any id: Text { edits_with(state, customer, workspace, id, profile_id) }
  }

  profiles_of(state, customer).filter(((id, _)) => is_candidate(state, customer, workspace, id))
}

pub fn profiles_of(state: State, customer: Str) -> List<(Text, Profile)> {
  claim every (id, profile) in result {
    identical(state.profiles.row((customer, id)), some(profile))
  }

  claim every id: Text {
    if state.profiles.row((customer, id)) is some(profile) {
      any found in result { identical(found, (id, profile)) }
    }
  }

  rows = state.profiles.all().under(customer).to_list()
  prove every row in rows { row.0.0 == customer }
  rows.map((((_, id), profile)) => (copy id, copy profile))
}

pub fn is_candidate(state: State, customer: Str, workspace: Str, profile_id: Str) -> Bool {
  claim result == any id: Text { edits_with(state, customer, workspace, id, profile_id) }

  state.installations.count_by(it => it.editing, (customer, workspace, profile_id)) > 0
}
