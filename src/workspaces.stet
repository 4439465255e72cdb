// Works a workspace out from the stored rows. Nothing about one is stored apart from those, so
// there's nothing to go stale, and a workspace that nobody has mentioned is just empty.
import ./floor { Profile, Workspace }
import ./state { Installation, State }

// Whether a workbook in the workspace uses the behavior.
spec fn is_required(state: State, customer: Str, workspace: Str, behavior: Str) -> Bool {
  state.catalog.row(behavior) is not none
    and state.uses.count_in(:under((customer, workspace, behavior))) > 0
}

// One workbook is enough. `State.rules` sees to it that a use is of a published behavior.
pub proof fn a_use_is_required(
  state: State,
  customer: Str,
  workspace: Str,
  behavior: Str,
  workbook: Str,
) {
  require state.uses.row((customer, workspace, behavior, workbook)) is not none
  require state.catalog.row(behavior) is not none
  claim is_required(state, customer, workspace, behavior)
}

spec fn asks_to_edit(installation: Installation, workspace: Str) -> Bool {
  not installation.is_retired and installation.workspaces.get(workspace) == :editor
}

// What an installation supports, or none unless it's an active editor of the workspace.
pub spec fn active_profile(state: State, customer: Str, workspace: Str, id: Str) -> Profile? {
  installation = try state.installations.row((customer, id))
  profile = try state.profiles.row((customer, try installation.profile_id))
  meets_floor = every behavior: Text {
    if is_required(state, customer, workspace, behavior) { profile.has(behavior) }
  }

  if asks_to_edit(installation, workspace) and meets_floor { profile } else { none }
}

pub fn load(state: State, customer: Str, workspace: Str) -> Workspace {
  claim every behavior: Text {
    result.floor.has(behavior) == is_required(state, customer, workspace, behavior)
  }

  // No active editor is overlooked.
  claim every id: Text {
    if active_profile(state, customer, workspace, id) is some(profile) {
      result.editors.has(profile)
    }
  }

  profiles = candidates(state, customer, workspace).map(((_, profile)) => copy profile)
  Workspace(floor_of(state, customer, workspace), profiles)
}

// Only a published behavior can be used, and it stays published, so this misses none.
fn floor_of(state: State, customer: Str, workspace: Str) -> List<Text> {
  claim every behavior: Text {
    result.has(behavior) == is_required(state, customer, workspace, behavior)
  }

  state.catalog.all()
    .keys()
    .filter(behavior => state.uses.count_under((customer, workspace, behavior)) > 0)
}

// The profiles of those who ask to edit the workspace, each with its id.
pub fn candidates(state: State, customer: Str, workspace: Str) -> List<(Text, Profile)> {
  claim every id: Text {
    if state.installations.row((customer, id)) is some(installation)
        and asks_to_edit(installation, workspace)
        and installation.profile_id is some(profile_id)
        and state.profiles.row((customer, profile_id)) is some(profile) {
      result.has((profile_id, profile))
    }
  }

  state.profiles.all()
    .under(customer)
    .to_list()
    .map((((_, id), profile)) => (copy id, copy profile))
    .filter(((id, _)) => is_candidate(state, customer, workspace, id))
}

fn is_candidate(state: State, customer: Str, workspace: Str, profile_id: Str) -> Bool {
  claim every id: Text {
    if state.installations.row((customer, id)) is some(installation)
        and asks_to_edit(installation, workspace)
        and installation.profile_id == profile_id {
      result
    }
  }

  state.installations.count_by(it => it.editing, (customer, workspace, profile_id)) > 0
}
