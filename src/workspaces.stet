// Works a workspace out from the stored rows. Nothing about one is stored apart from those, so
// there's nothing to go stale, and a workspace that nobody has mentioned is just empty.
import ./floor { Profile, Workspace }
import ./state { State }

pub fn load(state: State, customer: Str, workspace: Str) -> Workspace {
  Workspace([], candidates(state, customer, workspace))
}

// The profiles of those who ask to edit the workspace.
fn candidates(state: State, customer: Str, workspace: Str) -> List<Profile> {
  state.profiles.all().under(customer).to_list().filter_map((((_, id), profile)) => {
    is_used = state.installations.count_by(it => it.editing, (customer, workspace, id)) > 0
    if is_used { some(copy profile) } else { none }
  })
}
