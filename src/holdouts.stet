// Who is holding functions back in a workspace.
import format
import json { Json }
import server/http { Request, SignedIn }
import server/verbs { Verbs }
import ./access
import ./floor { Workspace, lacking }
import ./names { Id }
import ./paging { Listing, Paging, listing }
import ./profiles
import ./state { State, database }
import ./workspaces

pub fn add_routes(edit router: http.Router<Text>) {
  router.read("GET /workspaces/:workspace", show_workspace)
  router.read("GET /workspaces/:workspace/holdouts", list_holdouts)
}

// A workspace may have thousands, so a summary names a few, and the list has them all.
const max_named = 10

pub data Named is Json { id: Text, name: Text }

pub data Summary { held_back: List<Text>, holdout_count: Int, holdouts: List<Named> }
pub Summary is Json

pub fn summary(
  state: State,
  customer: Str,
  name: Str,
  workspace: Workspace,
  published: [Text],
) -> Summary {
  held_back = workspace.held_back(published)
  var holdout_count = 0, holdouts = List<Named>()
  for id in holdout_profiles(state, customer, name, workspace, held_back) {
    holdout_count += state.installations.count_by(it => it.editing, (customer, name, id))
    rows = state.installations.all_with_key(it => it.editing, (customer, name, id))
    for row in rows.limit(max_named - holdouts.size) {
      holdouts.push(Named { id: row.key().1, name: row.value().name })
    }
  }

  Summary { held_back, holdout_count, holdouts }
}

// The ids of the holdouts' profiles.
fn holdout_profiles(
  state: State,
  customer: Str,
  name: Str,
  workspace: Workspace,
  held_back: [Text],
) -> Set<Text> {
  var ids = Set<Text>()
  for (id, profile) in workspaces.candidates(state, customer, name) {
    if workspace.is_holdout(profile, held_back) { ids.add(id) }
  }

  ids
}

data WorkspaceView is Json {
  requires: List<Text>,
  enabled: List<Text>,
  summary: format.Flat<Summary>,
}

fn show_workspace(caller: SignedIn<Text>, request: Request, workspace: Id) -> WorkspaceView {
  database.read(request, state => {
    customer = access.customer_for_workspace(state, caller.id, workspace)
    loaded = workspaces.load(state, customer, workspace)
    published = state.published()
    WorkspaceView {
      requires: loaded.floor,
      enabled: loaded.enabled(published),
      summary: format.Flat(summary(state, customer, workspace, loaded, published)),
    }
  })
}

data Holdout is Json { id: Text, name: Text, last_check_in: Moment?, lacks: List<Text> }

fn list_holdouts(
  caller: SignedIn<Text>,
  request: Request,
  workspace: Id,
  wanted: Paging,
) -> Listing<Holdout> {
  database.read(request, state => {
    customer = access.customer_for_workspace(state, caller.id, workspace)
    loaded = workspaces.load(state, customer, workspace)
    held_back = loaded.held_back(state.published())
    profile_ids = holdout_profiles(state, customer, workspace, loaded, held_back)
    editors = state.installations.all_by(it => it.editing).under((customer, workspace))
    listing(editors.page(wanted.from, wanted.limit, ((_, id), editor) => {
      if not profile_ids.has(try editor.profile_id) { return none }
      lacks = lacking(profiles.profile_of(state, customer, editor), held_back)
      Holdout { id, name: editor.name, last_check_in: editor.last_check_in, lacks }
    }))
  })
}
