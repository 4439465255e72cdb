// When a check-in brings a retired installation back.
import ./behavior { corrects, is_as_new, is_upgrade, newest }
import ./builds
import ./floor { Role }
import ./grid
import ./state { State }
import ./workspaces { active_build, is_enabled, is_newest_enabled }

// One that had never checked in has nothing to compare with.
spec fn is_upgraded(state: State, customer: Str, id: Str, supports: Set<Text>) -> Bool {
  opaque
  installation = state.installations.row((customer, id)) else return false
  build_id = installation.baseline() else return false
  had = state.builds.row((customer, build_id)) else return false
  any behavior: Text {
    supports.has(behavior)
      and state.catalog.row(behavior) is not none
      and not any known: Text { had.has(known) and is_as_new(known, behavior) }
  }
}

spec fn disables_nothing(
  state: State,
  customer: Str,
  supports: Set<Text>,
  roles: Map<Text, Role>,
) -> Bool {
  every workspace: Text, behavior: Text {
    if roles.get(workspace) == :editor and is_newest_enabled(state, customer, workspace, behavior) {
      supports.has(behavior)
    }
  }
}

// `state` has the installation still retired.
pub spec fn earns_return(
  state: State,
  customer: Str,
  id: Str,
  supports: Set<Text>,
  roles: Map<Text, Role>,
) -> Bool {
  opaque
  is_upgraded(state, customer, id, supports)
    and (any workspace: Text { roles.get(workspace) == :editor })
    and disables_nothing(state, customer, supports, roles)
}

// It takes an upgrade, or a straggler would undo its retirement just by running. Nor may it take
// away what its retirement enabled.
pub fn ends(
  state: State,
  customer: Str,
  id: Str,
  supports: Set<Text>,
  roles: Map<Text, Role>,
) -> Bool {
  claim if succeeds { result == earns_return(state, customer, id, supports, roles) }

  if not has_upgraded(state, customer, id, supports) { return false }
  losses = would_disable(state, customer, supports, roles)
  prove every workspace, lost in losses {
    if not lost.is_empty() {
      is_newest_enabled(state, customer, workspace, lost[0]) and not supports.has(lost[0])
    }
  }

  prove if not losses.is_empty() { roles.get(losses.keys()[0]) == :editor }
  not losses.is_empty() and losses.all((_, lost) => lost.is_empty())
}

fn has_upgraded(state: State, customer: Str, id: Str, supports: Set<Text>) -> Bool {
  claim if succeeds { result == is_upgraded(state, customer, id, supports) }

  build_id = state.installation(customer, id).baseline() else return false
  had = builds.get(state, customer, build_id)
  is_upgrade(supports.keys().filter(behavior => state.catalog.has(behavior)), had.keys())
}

spec fn is_all_lost(
  lost: [Text],
  state: State,
  customer: Str,
  workspace: Str,
  supports: Set<Text>,
) -> Bool {
  opaque
  every behavior: Text {
    lost.has(behavior)
      == (is_newest_enabled(state, customer, workspace, behavior) and not supports.has(behavior))
  }
}

// For each workspace that it asks to edit, the newest enabled revisions that it doesn't support.
fn would_disable(
  state: State,
  customer: Str,
  supports: Set<Text>,
  roles: Map<Text, Role>,
) -> Map<Text, List<Text>> {
  claim every workspace: Text { result.has(workspace) == (roles.get(workspace) == :editor) }
  claim every workspace, lost in result { is_all_lost(lost, state, customer, workspace, supports) }

  edited = roles.keys().filter(workspace => roles.get(workspace) == :editor)
  var losses = Map<Text, List<Text>>()
  for workspace, enabled in grid.enabled_in_each(state, customer, edited) {
    losses[workspace] = newest_lacking(enabled, supports)
  }

  losses
}

fn newest_lacking(enabled: [Text], supports: Set<Text>) -> List<Text> {
  claim every behavior: Text {
    result.has(behavior)
      == (enabled.has(behavior)
        and not supports.has(behavior)
        and not any other: Text { enabled.has(other) and corrects(other, behavior) })
  }

  newest(enabled).filter(behavior => not supports.has(behavior))
}

pub spec fn is_warned_right(
  warning: List<Text>?,
  state: State,
  customer: Str,
  workspace: Str,
  id: Str,
) -> Bool {
  opaque
  installation = state.installations.row((customer, id)) else return false
  if not installation.is_retired or installation.workspaces.get(workspace) != :editor {
    return warning is none
  }

  warning is some(lost)
    and installation.build_id is some(build_id)
    and state.builds.row((customer, build_id)) is some(build)
    and is_all_lost(lost, state, customer, workspace, build.value)
}

// What a check-in's answer gives as `would_disable`, by workspace.
pub fn warnings(state: State, customer: Str, id: Str) -> Map<Text, List<Text>> {
  claim if succeeds {
    every workspace: Text {
      is_warned_right(result.get(workspace), state, customer, workspace, id)
    }
  }

  installation = state.installation(customer, id)
  if not installation.is_retired { return Map() }
  build_id = installation.build_id else panic("it has a build once it has checked in")
  build = builds.get(state, customer, build_id)
  would_disable(state, customer, build.value, installation.workspaces)
}

// Whether each function's newest enabled revision, in each workspace, is still enabled.
pub spec fn takes_nothing_away(before: State, after: State, customer: Str) -> Bool {
  opaque
  every workspace: Text, behavior: Text {
    if is_newest_enabled(before, customer, workspace, behavior) {
      is_enabled(after, customer, workspace, behavior)
    }
  }
}

// Whether the catalog, the uses, the rollouts, and the customer's other installations and their
// builds are as they were.
pub spec fn leaves_the_rest(before: State, after: State, customer: Str, id: Str) -> Bool {
  opaque
  identical(after.catalog, before.catalog)
    and identical(after.uses, before.uses)
    and identical(after.rollouts, before.rollouts)
    and every other: Text {
      if other != id {
        identical(
          after.installations.row((customer, other)),
          before.installations.row((customer, other)),
        )
          and (before.installations.row((customer, other))?.build_id is not some(kept)
            or identical(after.builds.row((customer, kept)), before.builds.row((customer, kept))))
      }
    }
}

pub proof fn return_is_harmless(
  before: State,
  after: State,
  customer: Str,
  id: Str,
  supports: Set<Text>,
  roles: Map<Text, Role>,
) {
  require leaves_the_rest(before, after, customer, id)
  require before.installations.row((customer, id))?.is_retired == true
  require after.installations.row((customer, id)) is some(saved)
    and (saved.is_retired or earns_return(before, customer, id, supports, roles))
    and identical(saved.workspaces, roles)
    and saved.build_id is some(build_id)
    and after.builds.row((customer, build_id)) is some(build)
    and every behavior: Text { build.has(behavior) == supports.has(behavior) }
  claim takes_nothing_away(before, after, customer)

  prove every workspace: Text, other: Text {
    if other != id {
      identical(
        active_build(after, customer, workspace, other),
        active_build(before, customer, workspace, other),
      )
    }
  }
}
