// Who is holding functions back in a workspace.
import format
import json { Json }
import server/http { Request, SignedIn }
import server/store
import server/verbs { Verbs }
import ./access
import ./editors {
  Named, are_by_id, count_editors, edits_with_any, has_or_ends_before, name_editors,
}
import ./floor { Build, Workspace, supports_all }
import ./names { Id }
import ./paging { Listing, Paging, listing }
import ./state { Installation, State, database }
import ./workspaces { active_build, is_held_back, is_loaded }

pub fn add_routes(edit router: http.Router<Text>) {
  router.read("GET /workspaces/:workspace", show_workspace)
  router.read("GET /workspaces/:workspace/holdouts", list_holdouts)
}

pub data Summary { held_back: List<Text>, holdout_count: Int, holdouts: List<Named> }
pub Summary is Json

// An active editor who lacks something that's held back.
pub spec fn is_holdout(state: State, customer: Str, workspace: Str, id: Str) -> Bool {
  active_build(state, customer, workspace, id) is some(build) and any behavior: Text {
    is_held_back(state, customer, workspace, behavior) and not build.has(behavior)
  }
}

spec fn is_all_held_back(behaviors: [Text], state: State, customer: Str, workspace: Str) -> Bool {
  opaque
  every behavior: Text {
    behaviors.has(behavior) == is_held_back(state, customer, workspace, behavior)
  }
}

pub spec fn Summary.is_right(self, state: State, customer: Str, workspace: Str) -> Bool {
  names_only_holdouts = every named in @holdouts {
    is_holdout(state, customer, workspace, named.id)
      and state.installations.row((customer, named.id))?.name == named.name
  }

  // The full list is in the order of ids too.
  is_in_order = @holdouts.size <= 10 and are_by_id(@holdouts)
  names_the_first_ten = every id: Text {
    if is_holdout(state, customer, workspace, id) { has_or_ends_before(@holdouts, 10, id) }
  }

  // The store's counts stop at 2^50.
  rows = state.installations.entries()
  counts_all = rows.size > 1 << 50
    or @holdout_count
      == rows.count(row => row.0.0 == customer and is_holdout(state, customer, workspace, row.0.1))

  is_all_held_back(@held_back, state, customer, workspace)
    and names_only_holdouts
    and is_in_order
    and names_the_first_ten
    and counts_all
}

pub fn summary(
  state: State,
  customer: Str,
  workspace: Str,
  loaded: Workspace,
  published: [Text],
) -> Summary {
  proved require is_loaded(loaded, state, customer, workspace) and state.is_catalog(published)
  claim result.is_right(state, customer, workspace)

  held_back = loaded.held_back(published)
  build_ids = holdout_builds(state, customer, workspace, loaded, held_back)
  Summary {
    held_back,
    holdout_count: count_editors(state, customer, workspace, build_ids),
    holdouts: name_editors(state, customer, workspace, build_ids),
  }
}

// Whether an installation that asks to edit is a holdout exactly if it has one of these builds.
spec fn picks_holdouts(build_ids: Set<Text>, state: State, customer: Str, workspace: Str) -> Bool {
  opaque
  every id: Text {
    is_holdout(state, customer, workspace, id)
      == edits_with_any(state, customer, workspace, id, build_ids)
  }
}

// The ids of the holdouts' builds.
fn holdout_builds(
  state: State,
  customer: Str,
  workspace: Str,
  loaded: Workspace,
  held_back: [Text],
) -> Set<Text> {
  proved require is_loaded(loaded, state, customer, workspace)
  proved require is_all_held_back(held_back, state, customer, workspace)
  claim picks_holdouts(result, state, customer, workspace)

  candidates = workspaces.candidates(state, customer, workspace)
  var ids = Set<Text>()
  for at, (id, build) in candidates {
    invariant every build_id: Text {
      ids.has(build_id) == any found in candidates[..at] {
        found.0 == build_id and loaded.is_holdout(found.1, held_back)
      }
    }

    if loaded.is_holdout(build, held_back) { ids.add(id) }
  }

  prove every build: Build {
    supports_all(build, loaded.floor) == workspaces.meets_floor(state, customer, workspace, build)
  }

  prove every id: Text {
    if is_holdout(state, customer, workspace, id) {
      edits_with_any(state, customer, workspace, id, ids)
    }
  }

  prove every id: Text {
    if edits_with_any(state, customer, workspace, id, ids) {
      is_holdout(state, customer, workspace, id)
    }
  }

  ids
}

data WorkspaceView is Json {
  requires: List<Text>,
  enabled: List<Text>,
  summary: format.Flat<Summary>,
}

fn show_workspace(caller: SignedIn<Text>, request: Request, workspace: Id) -> WorkspaceView {
  database.read(request, state => {
    view(state, access.customer_for_workspace(state, caller.id, workspace), workspace)
  })
}

fn view(state: State, customer: Str, workspace: Str) -> WorkspaceView {
  claim every behavior: Text {
    result.requires.has(behavior) == workspaces.is_required(state, customer, workspace, behavior)
  }

  claim every behavior: Text {
    result.enabled.has(behavior) == workspaces.is_enabled(state, customer, workspace, behavior)
  }

  claim result.summary.value.is_right(state, customer, workspace)

  (loaded, published) = (workspaces.load(state, customer, workspace), state.published())
  proof workspaces.agrees_with_rows(loaded, state, customer, workspace, published)
  WorkspaceView {
    requires: loaded.floor,
    enabled: loaded.enabled(published),
    summary: format.Flat(summary(state, customer, workspace, loaded, published)),
  }
}

data Holdout is Json { id: Text, name: Text, last_check_in: Moment?, lacks: List<Text> }

spec fn Holdout.is_right(self, state: State, customer: Str, workspace: Str) -> Bool {
  opaque
  is_holdout(state, customer, workspace, @id)
    and state.installations.row((customer, @id)) is some(editor)
    and (editor.name, editor.last_check_in) == (@name, @last_check_in)
    and active_build(state, customer, workspace, @id) is some(build)
    and every behavior: Text {
      @lacks.has(behavior)
        == (is_held_back(state, customer, workspace, behavior) and not build.has(behavior))
    }
}

fn list_holdouts(
  caller: SignedIn<Text>,
  request: Request,
  workspace: Id,
  wanted: Paging,
) -> Listing<Holdout> {
  database.read(request, state => {
    page_of_holdouts(
      state,
      access.customer_for_workspace(state, caller.id, workspace),
      workspace,
      wanted,
    )
  })
}

fn page_of_holdouts(
  state: State,
  customer: Str,
  workspace: Str,
  wanted: Paging,
) -> Listing<Holdout> {
  claim every holdout in result.items { holdout.is_right(state, customer, workspace) }

  (loaded, published) = (workspaces.load(state, customer, workspace), state.published())
  proof workspaces.agrees_with_rows(loaded, state, customer, workspace, published)
  held_back = loaded.held_back(published)
  build_ids = holdout_builds(state, customer, workspace, loaded, held_back)
  page_of_editors(state, customer, workspace, wanted, build_ids, held_back)
}

// Those who ask to edit with one of these builds.
fn page_of_editors(
  state: State,
  customer: Str,
  workspace: Str,
  wanted: Paging,
  build_ids: Set<Text>,
  held_back: [Text],
) -> Listing<Holdout> {
  proved require picks_holdouts(build_ids, state, customer, workspace)
  claim every holdout in result.items {
    state.installations.row((customer, holdout.id)) is some(editor)
      and (editor.name, editor.last_check_in) == (holdout.name, holdout.last_check_in)
      and edits_with_any(state, customer, workspace, holdout.id, build_ids)
      and editor.build_id is some(build_id)
      and state.builds.row((customer, build_id)) is some(build)
      and every behavior: Text {
        holdout.lacks.has(behavior) == (held_back.has(behavior) and not build.has(behavior))
      }
  }

  rows = walk_editors(state, customer, workspace)
  listing(rows.page(wanted.from, wanted.limit, (key, editor) => {
    row_for(state, customer, workspace, key, editor, build_ids, held_back)
  }))
}

type Walk = store.Iter<(Text, Text), Installation, store.InMemory, store.ByIndex<(Text, Text)>>

fn walk_editors(state: State, customer: Str, workspace: Str) -> Walk {
  // No holdout is missing, or cut off by a limit.
  claim result.rows_allowed() == u32.max_value()
  claim every id: Text {
    if is_holdout(state, customer, workspace, id) {
      result.rows_left().get((customer, id)) is not none
    }
  }

  state.installations.all_with_key(it => it.editor_of, (customer, workspace))
}

fn row_for(
  state: State,
  customer: Str,
  workspace: Str,
  key: (Text, Text),
  editor: Installation,
  build_ids: Set<Text>,
  held_back: [Text],
) -> Holdout? {
  // No holdout is skipped.
  claim if picks_holdouts(build_ids, state, customer, workspace)
      and identical(state.installations.row(key), some(editor))
      and key.0 == customer
      and is_holdout(state, customer, workspace, key.1) {
    result?.id == key.1
  }

  // The walk has none of these, but a proof doesn't know which rows an index's range has.
  (owner, id) = key
  if owner != customer or editor.is_retired or editor.workspaces.get(workspace) != :editor {
    return none
  }

  build_id = try editor.build_id
  if not build_ids.has(build_id) { return none }
  build = try state.builds.get((customer, build_id))
  lacks = held_back.filter(behavior => not build.has(behavior))
  Holdout { id, name: editor.name, last_check_in: editor.last_check_in, lacks }
}
