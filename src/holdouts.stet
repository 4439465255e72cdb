// Who is holding functions back in a workspace.
import format
import json { Json }
import server/http { Request, SignedIn }
import server/verbs { Verbs }
import ./access
import ./floor { Profile, Workspace, lacking, supports_all }
import ./names { Id }
import ./paging { Listing, Paging, listing }
import ./profiles
import ./state { Installation, State, database }
import ./workspaces { active_profile, asks_to_edit, edits_with, is_held_back, is_loaded }

pub fn add_routes(edit router: http.Router<Text>) {
  router.read("GET /workspaces/:workspace", show_workspace)
  router.read("GET /workspaces/:workspace/holdouts", list_holdouts)
}

// A workspace may have thousands, so a summary names a few, and the list has them all.
const max_named = 10

pub data Named is Json { id: Text, name: Text }

pub data Summary { held_back: List<Text>, holdout_count: Int, holdouts: List<Named> }
pub Summary is Json

// An active editor who lacks something that's held back.
spec fn is_holdout(state: State, customer: Str, name: Str, id: Str) -> Bool {
  active_profile(state, customer, name, id) is some(profile) and any behavior: Text {
    is_held_back(state, customer, name, behavior) and not profile.has(behavior)
  }
}

spec fn is_all_held_back(behaviors: [Text], state: State, customer: Str, name: Str) -> Bool {
  every behavior: Text {
    behaviors.has(behavior) == is_held_back(state, customer, name, behavior)
  }
}

pub spec fn Summary.is_right(self, state: State, customer: Str, name: Str) -> Bool {
  names_only_holdouts = every named in @holdouts {
    is_holdout(state, customer, name, named.id)
      and state.installations.row((customer, named.id))?.name == named.name
  }

  names_all_if_room = @holdouts.size == 10 or every id: Text {
    if is_holdout(state, customer, name, id) {
      any named in @holdouts { named.id == id }
    }
  }

  is_all_held_back(@held_back, state, customer, name) and names_only_holdouts and names_all_if_room
}

pub fn summary(
  state: State,
  customer: Str,
  name: Str,
  workspace: Workspace,
  published: [Text],
) -> Summary {
  proved require is_loaded(workspace, state, customer, name) and state.is_catalog(published)
  claim result.is_right(state, customer, name)

  proof workspaces.agrees_with_rows(workspace, state, customer, name, published)
  held_back = workspace.held_back(published)
  profile_ids = holdout_profiles(state, customer, name, workspace, held_back)
  Summary {
    held_back,
    holdout_count: count_editors(state, customer, name, profile_ids),
    holdouts: name_editors(state, customer, name, profile_ids),
  }
}

// Whether an installation that asks to edit is a holdout exactly if it has one of these profiles.
spec fn picks_holdouts(profile_ids: Set<Text>, state: State, customer: Str, name: Str) -> Bool {
  every id: Text {
    is_holdout(state, customer, name, id) == edits_with_any(state, customer, name, id, profile_ids)
  }
}

spec fn edits_with_any(
  state: State,
  customer: Str,
  name: Str,
  id: Str,
  profile_ids: Set<Text>,
) -> Bool {
  state.installations.row((customer, id)) is some(editor)
    and asks_to_edit(editor, name)
    and editor.profile_id is some(profile_id)
    and profile_ids.has(profile_id)
}

// The ids of the holdouts' profiles.
fn holdout_profiles(
  state: State,
  customer: Str,
  name: Str,
  workspace: Workspace,
  held_back: [Text],
) -> Set<Text> {
  proved require is_loaded(workspace, state, customer, name)
  proved require is_all_held_back(held_back, state, customer, name)
  claim picks_holdouts(result, state, customer, name)

  candidates = workspaces.candidates(state, customer, name)
  var ids = Set<Text>()
  for at, (id, profile) in candidates {
    invariant every profile_id: Text {
      ids.has(profile_id) == any found in candidates[..at] {
        found.0 == profile_id and workspace.is_holdout(found.1, held_back)
      }
    }

    if workspace.is_holdout(profile, held_back) { ids.add(id) }
  }

  prove every profile: Profile {
    supports_all(profile, workspace.floor) == workspaces.meets_floor(state, customer, name, profile)
  }

  prove every id: Text {
    if is_holdout(state, customer, name, id) { edits_with_any(state, customer, name, id, ids) }
  }

  prove every id: Text {
    if edits_with_any(state, customer, name, id, ids) { is_holdout(state, customer, name, id) }
  }

  ids
}

fn count_editors(state: State, customer: Str, name: Str, profile_ids: Set<Text>) -> Int {
  var count = 0
  for id in profile_ids {
    count += state.installations.count_by(it => it.editing, (customer, name, id))
  }

  count
}

fn name_editors(state: State, customer: Str, name: Str, profile_ids: Set<Text>) -> List<Named> {
  claim every named in result {
    edits_with_any(state, customer, name, named.id, profile_ids)
      and state.installations.row((customer, named.id))?.name == named.name
  }

  claim result.size <= max_named
  claim result.size == max_named or every id: Text {
    if edits_with_any(state, customer, name, id, profile_ids) {
      any named in result { named.id == id }
    }
  }

  var editors = List<Named>()
  for profile_id in profile_ids {
    invariant editors.size <= max_named
    invariant every named in editors {
      edits_with_any(state, customer, name, named.id, profile_ids)
        and state.installations.row((customer, named.id))?.name == named.name
    }

    invariant editors.size == max_named or every id: Text, done: Text {
      if edits_with(state, customer, name, id, done)
          and profile_ids.has(done)
          and not _rest.has(done) {
        any named in editors { named.id == id }
      }
    }

    editors.append(first_editors(state, customer, name, profile_id, max_named - editors.size))
  }

  editors
}

fn first_editors(
  state: State,
  customer: Str,
  name: Str,
  profile_id: Str,
  limit: Size,
) -> List<Named> {
  claim result.size <= limit
  claim every named in result {
    edits_with(state, customer, name, named.id, profile_id)
      and state.installations.row((customer, named.id))?.name == named.name
  }

  claim result.size == limit or every id: Text {
    if edits_with(state, customer, name, id, profile_id) {
      any named in result { named.id == id }
    }
  }

  rows = state.installations.all_with_key(it => it.editing, (customer, name, profile_id))
  rows.limit(limit).to_list().map((((_, id), editor)) => Named { id, name: editor.name })
}

data WorkspaceView is Json {
  requires: List<Text>,
  enabled: List<Text>,
  summary: format.Flat<Summary>,
}

fn show_workspace(caller: SignedIn<Text>, request: Request, workspace: Id) -> WorkspaceView {
  database.read(request, state => {
    view(state, access.customer_for_workspace(state, caller.id, workspace), workspace)
  })
}

fn view(state: State, customer: Str, name: Str) -> WorkspaceView {
  claim every behavior: Text {
    result.requires.has(behavior) == workspaces.is_required(state, customer, name, behavior)
  }

  claim every behavior: Text {
    result.enabled.has(behavior) == workspaces.is_enabled(state, customer, name, behavior)
  }

  claim result.summary.value.is_right(state, customer, name)

  (loaded, published) = (workspaces.load(state, customer, name), state.published())
  proof workspaces.agrees_with_rows(loaded, state, customer, name, published)
  WorkspaceView {
    requires: loaded.floor,
    enabled: loaded.enabled(published),
    summary: format.Flat(summary(state, customer, name, loaded, published)),
  }
}

data Holdout is Json { id: Text, name: Text, last_check_in: Moment?, lacks: List<Text> }

spec fn Holdout.is_right(self, state: State, customer: Str, name: Str) -> Bool {
  opaque
  is_holdout(state, customer, name, @id)
    and state.installations.row((customer, @id)) is some(editor)
    and (editor.name, editor.last_check_in) == (@name, @last_check_in)
    and active_profile(state, customer, name, @id) is some(profile)
    and every behavior: Text {
      @lacks.has(behavior)
        == (is_held_back(state, customer, name, behavior) and not profile.has(behavior))
    }
}

fn list_holdouts(
  caller: SignedIn<Text>,
  request: Request,
  workspace: Id,
  wanted: Paging,
) -> Listing<Holdout> {
  database.read(request, state => {
    page_of_holdouts(
      state,
      access.customer_for_workspace(state, caller.id, workspace),
      workspace,
      wanted,
    )
  })
}

fn page_of_holdouts(state: State, customer: Str, name: Str, wanted: Paging) -> Listing<Holdout> {
  claim every holdout in result.items { holdout.is_right(state, customer, name) }

  (loaded, published) = (workspaces.load(state, customer, name), state.published())
  proof workspaces.agrees_with_rows(loaded, state, customer, name, published)
  held_back = loaded.held_back(published)
  profile_ids = holdout_profiles(state, customer, name, loaded, held_back)
  editors = state.installations.all_by(it => it.editing).under((customer, name))
  prove every key: (Text, Text) {
    if editors.plan.rows.get(key) is some(row) {
      identical(state.installations.row(key), some(row))
    }
  }

  prove picks_holdouts(profile_ids, state, customer, name)
    and is_all_held_back(held_back, state, customer, name)
  page = editors.page(wanted.from, wanted.limit, ((owner, id), editor) => {
    // The walk has no others, but a proof doesn't know which rows an index's range has.
    if owner != customer { return none }
    as_holdout(state, customer, name, id, editor, profile_ids, held_back)
  })

  prove every holdout in page.items {
    any id: Text {
      state.installations.row((customer, id)) is some(editor)
        and identical(
          as_holdout(state, customer, name, id, editor, profile_ids, held_back),
          some(holdout),
        )
    }
  }

  listing(page)
}

fn as_holdout(
  state: State,
  customer: Str,
  name: Str,
  id: Str,
  editor: Installation,
  profile_ids: Set<Text>,
  held_back: [Text],
) -> Holdout? {
  claim if identical(state.installations.row((customer, id)), some(editor))
      and picks_holdouts(profile_ids, state, customer, name)
      and is_all_held_back(held_back, state, customer, name) {
    if result is some(holdout) {
      holdout.id == id and holdout.is_right(state, customer, name)
    } else {
      not is_holdout(state, customer, name, id)
    }
  }

  if editor.is_retired or editor.workspaces.get(name) != :editor { return none }
  if not profile_ids.has(try editor.profile_id) { return none }
  lacks = lacking(profiles.profile_of(state, customer, editor), held_back)
  Holdout { id, name: editor.name, last_check_in: editor.last_check_in, lacks }
}
