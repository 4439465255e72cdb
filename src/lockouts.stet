// Decides whether anyone would lose editing if an enforced rollout were given more workspaces.
//
// That's done inside a change, where it would be too slow to work out each workspace's floor. So it
// asks the store only about what the stragglers' builds lack, and remembers the answers. A behavior
// goes by its position in `published`.
import bitset { BitSet }
import ./floor { Build, Role, are_positions_lacking, lacking, positions_lacking, supports_all }
import ./state { Rollout, State }
import ./workspaces { active_build, edits_with, is_enforced, meets_floor }

// Whether it's an active editor of a covered workspace, and lacks some of the rollout.
pub spec fn has_editing_to_lose(
  state: State,
  customer: Str,
  rollout: Rollout,
  workspace: Str,
  id: Str,
) -> Bool {
  rollout.covers(workspace)
    and active_build(state, customer, workspace, id) is some(build)
    and not supports_all(build, rollout.behaviors)
}

pub fn would_anyone_lose_editing(state: State, customer: Str, rollout: Rollout) -> Bool {
  claim result == any workspace: Text, id: Text {
    has_editing_to_lose(state, customer, rollout, workspace, id)
  }

  var search = UseSearch { published: state.published() }
  builds = workspaces.builds_of(state, customer)
  for at, (build_id, build) in builds {
    invariant search.is_right(state, customer)
    invariant every (done, _) in builds[..at] {
      every workspace: Text, id: Text {
        not (edits_with(state, customer, workspace, id, done)
          and has_editing_to_lose(state, customer, rollout, workspace, id))
      }
    }

    if lacking(build, rollout.behaviors).is_empty() { continue }
    if has_active_editor(state, customer, rollout, build_id, build, edit search) { return true }
  }

  false
}

// Whether anyone with this build is an active editor of a workspace that the rollout covers.
fn has_active_editor(
  state: State,
  customer: Str,
  rollout: Rollout,
  build_id: Str,
  build: Build,
  edit search: UseSearch,
) -> Bool {
  proved require search.is_right(state, customer)
  claim search.is_right(state, customer)
  claim result == any workspace: Text, id: Text {
    edits_with(state, customer, workspace, id, build_id)
      and rollout.covers(workspace)
      and meets_floor(state, customer, workspace, build)
  }

  unmet = unmet_rollouts(state, customer, build)
  if unmet.any(other => other.workspaces is none) { return false }

  var gaps = Gaps { build, unmet, lacks: positions_lacking(build, search.published) }
  for row in state.installations.all_with_key(it => it.unretired, (customer, build_id)) {
    invariant search.is_right(state, customer) and gaps.are_right(state, customer, search.published)
    invariant every workspace: Text, id: Text {
      if edits_with(state, customer, workspace, id, build_id)
          and rollout.covers(workspace)
          and _rest.rows_left().get((customer, id)) is none {
        not meets_floor(state, customer, workspace, build)
      }
    }

    if gaps.may_edit_any(state, customer, rollout, row.value().workspaces, edit search) {
      return true
    }
  }

  false
}

// What one build lacks, and where that has been found to make it read-only.
data Gaps { build: Build, unmet: List<Rollout>, lacks: BitSet, read_only_in: Set<Text> = Set() }

spec fn Gaps.are_right(self, state: State, customer: Str, published: [Text]) -> Bool {
  opaque
  are_unmet(@unmet, state, customer, @build)
    and are_positions_lacking(@lacks, @build, published)
    and every workspace in @read_only_in { not meets_floor(state, customer, workspace, @build) }
}

// Whether the build meets the floor in any covered workspace where `roles` asks to edit.
fn Gaps.may_edit_any(
  edit self,
  state: State,
  customer: Str,
  rollout: Rollout,
  roles: Map<Text, Role>,
  edit search: UseSearch,
) -> Bool {
  proved require search.is_right(state, customer) and @are_right(state, customer, search.published)
  claim search.is_right(state, customer) and @are_right(state, customer, search.published)
  claim result == any workspace: Text {
    roles.get(workspace) == :editor
      and rollout.covers(workspace)
      and meets_floor(state, customer, workspace, @build)
  }

  for workspace, role in roles {
    invariant search.is_right(state, customer) and @are_right(state, customer, search.published)
    invariant every seen: Text {
      if roles.get(seen) == :editor and rollout.covers(seen) and not _rest.has(seen) {
        not meets_floor(state, customer, seen, @build)
      }
    }

    if role != :editor or @read_only_in.has(workspace) or not rollout.covers(workspace) { continue }
    if not @is_below_floor(state, customer, workspace, edit search) { return true }
    @read_only_in.add(workspace)
  }

  false
}

fn Gaps.is_below_floor(
  self,
  state: State,
  customer: Str,
  workspace: Str,
  edit search: UseSearch,
) -> Bool {
  proved require search.is_right(state, customer) and @are_right(state, customer, search.published)
  claim search.is_right(state, customer)
  claim result == not meets_floor(state, customer, workspace, @build)

  @unmet.any(rollout => rollout.covers(workspace))
    or search.finds_any(state, customer, workspace, @lacks)
}

// Whether these cover just the workspaces where a rollout enforces something that the build lacks.
spec fn are_unmet(rollouts: [Rollout], state: State, customer: Str, build: Build) -> Bool {
  every workspace: Text {
    (any rollout in rollouts { rollout.covers(workspace) }) == any behavior: Text {
      not build.has(behavior)
        and state.catalog.row(behavior) is not none
        and is_enforced(state, customer, workspace, behavior)
    }
  }
}

fn unmet_rollouts(state: State, customer: Str, build: Build) -> List<Rollout> {
  claim are_unmet(result, state, customer, build)

  state.open_rollouts(customer).map(((_, rollout)) => copy rollout).filter(rollout => {
    rollout.status is :enforced
      and rollout.behaviors.any(it => not build.has(it) and state.catalog.has(it))
  })
}

spec fn is_used_at(
  state: State,
  customer: Str,
  workspace: Str,
  published: [Text],
  at: Int,
) -> Bool {
  0 <= at < published.size and state.uses.count_in(:under((customer, workspace, published[at]))) > 0
}

// Finds whether a workspace's workbooks use any of some behaviors. It never asks the store about
// the same behavior in the same workspace twice.
data UseSearch { published: List<Text>, findings: Map<Text, Findings> = Map() }

spec fn UseSearch.is_right(self, state: State, customer: Str) -> Bool {
  opaque
  state.is_catalog(@published) and every workspace: Text {
    if @findings.get(workspace) is some(found) {
      found.is_right(state, customer, workspace, @published)
    }
  }
}

fn UseSearch.finds_any(
  edit self,
  state: State,
  customer: Str,
  workspace: Str,
  wanted: BitSet,
) -> Bool {
  proved require @is_right(state, customer)
  claim @is_right(state, customer)
  claim result == any at: Int {
    wanted.has(at) and is_used_at(state, customer, workspace, @published, at)
  }

  edit found = @findings.get_or_insert(workspace, Findings {})
  found.search(state, customer, workspace, @published, wanted)
}

// What the searches so far have found in one workspace.
data Findings { used: BitSet = BitSet(), unused: BitSet = BitSet() }

spec fn Findings.is_right(
  self,
  state: State,
  customer: Str,
  workspace: Str,
  published: [Text],
) -> Bool {
  (every at: Int {
    not @used.has(at) or is_used_at(state, customer, workspace, published, at)
  })
    and every at: Int {
      not @unused.has(at) or not is_used_at(state, customer, workspace, published, at)
    }
}

fn Findings.search(
  edit self,
  state: State,
  customer: Str,
  workspace: Str,
  published: [Text],
  wanted: BitSet,
) -> Bool {
  proved require @is_right(state, customer, workspace, published)
  claim @is_right(state, customer, workspace, published)
  claim result == any at: Int {
    wanted.has(at) and is_used_at(state, customer, workspace, published, at)
  }

  if @used.has_any(wanted) { return true }
  var unknown = copy wanted
  unknown.remove_all(@unused)

  // Reading all of a few uses is quicker than asking about many behaviors.
  if state.uses.count_under((customer, workspace)) < unknown.count() {
    @read_uses(state, customer, workspace, published)
    if @used.has_any(wanted) { return true }
  }

  while unknown.first_from(0) is some(next) {
    invariant every at: Int { unknown.has(at) == (wanted.has(at) and not @unused.has(at)) }

    if state.uses.count_under((customer, workspace, published[next])) > 0 {
      @used.add(next)
      return true
    }

    @unused.add(next)
    unknown.remove(next)
  }

  false
}

// `published` has to be in order, or this finds fewer and the search is slower.
fn Findings.read_uses(edit self, state: State, customer: Str, workspace: Str, published: [Text]) {
  proved require @is_right(state, customer, workspace, published)
  claim @is_right(state, customer, workspace, published) and identical(@unused, old @unused)

  keys = state.uses.all().under((customer, workspace)).keys()
  prove every key in keys {
    key.0 == customer and key.1 == workspace and state.uses.row(key) is not none
  }

  for (_, _, behavior, workbook) in keys {
    prove state.uses.row((customer, workspace, behavior, workbook)) is not none
    prove state.uses.count_in(:under((customer, workspace, behavior))) > 0
    at = published.partition_point(it => it < behavior)
    if published.get(at) == behavior { @used.add(at) }
  }
}
