// Works a workspace out from the stored rows. Nothing about one is stored apart from those, so
// there's nothing to go stale, and a workspace that nobody has mentioned is just empty.
import ./floor { Profile, Workspace }
import ./state { State }

pub fn load(state: State, customer: Str, workspace: Str) -> Workspace {
  profiles = candidates(state, customer, workspace).map(((_, profile)) => copy profile)
  Workspace(floor_of(state, customer, workspace), profiles)
}

// Only a published behavior can be used, and it stays published, so this misses none.
fn floor_of(state: State, customer: Str, workspace: Str) -> List<Text> {
  state.catalog.all()
    .keys()
    .filter(behavior => state.uses.count_under((customer, workspace, behavior)) > 0)
}

// The profiles of those who ask to edit the workspace, each with its id.
pub fn candidates(state: State, customer: Str, workspace: Str) -> List<(Text, Profile)> {
  var found = List<(Text, Profile)>()
  for ((_, id), profile) in state.profiles.all().under(customer).to_list() {
    if state.installations.count_by(it => it.editing, (customer, workspace, id)) > 0 {
      found.push((id, profile))
    }
  }

  found
}
