// What an installation is told when it checks in. Nothing here changes the stored data.
import format
import json { Json }
import ./access
import ./check_in_body { CheckIn }
import ./floor { Instructions }
import ./holdouts
import ./retirement
import ./standing
import ./state { State }
import ./upcoming { Upcoming, is_all_upcoming, upcoming_for }
import ./workspaces { is_required }

pub data Answer is Json { workspaces: Map<Text, WorkspaceAnswer>, upcoming: List<Upcoming>? }

pub fn answer(state: State, id: Str) -> Answer {
  claim if succeeds {
    state.customer_of(id, :installation) is some(customer)
      and state.installations.row((customer, id)) is some(installation)
      and (every workspace: Text {
        result.workspaces.has(workspace) == installation.workspaces.has(workspace)
      })
      and every workspace, found in result.workspaces {
        found.is_right(state, customer, workspace, id)
      }
  }

  claim if succeeds and state.customer_of(id, :installation) is some(customer) {
    if result.upcoming is some(upcoming) {
      not upcoming.is_empty() and is_all_upcoming(upcoming, state, customer, id)
    } else {
      is_all_upcoming([], state, customer, id)
    }
  }

  customer = access.customer_of(state, id, :installation)
  installation = state.installation(customer, id)
  published = state.published()
  warnings = retirement.warnings(state, customer, id)
  var answers = Map<Text, WorkspaceAnswer>()
  for workspace, _ in installation.workspaces {
    answers[workspace] =
      answer_for(state, customer, workspace, id, published, warnings.get(workspace))
  }

  upcoming = upcoming_for(state, customer, id)
  Answer { workspaces: answers, upcoming: if upcoming.is_empty() { none } else { upcoming } }
}

data WorkspaceAnswer is Json {
  instructions: format.Flat<Instructions>,
  would_disable: List<Text>?,  // only where a retired installation asks to edit
  summary: format.Flat<holdouts.Summary>,
}

spec fn WorkspaceAnswer.is_right(
  self,
  state: State,
  customer: Str,
  workspace: Str,
  id: Str,
) -> Bool {
  opaque
  standing.is_told_right(@instructions.value, state, customer, workspace, id)
    and retirement.is_warned_right(@would_disable, state, customer, workspace, id)
    and @summary.value.is_right(state, customer, workspace)
}

fn answer_for(
  state: State,
  customer: Str,
  workspace: Str,
  id: Str,
  published: [Text],
  take would_disable: List<Text>?,
) -> WorkspaceAnswer {
  proved require state.is_catalog(published)
  proved require retirement.is_warned_right(would_disable, state, customer, workspace, id)
  claim result.is_right(state, customer, workspace, id)

  loaded = workspaces.load(state, customer, workspace)
  instructions = standing.instructions(state, customer, workspace, id, loaded, published)
    else panic("an installation has a build once it has checked in")

  summary = holdouts.summary(state, customer, workspace, loaded, published)
  WorkspaceAnswer {
    instructions: format.Flat(instructions),
    would_disable,
    summary: format.Flat(summary),
  }
}

// The answer to a check-in that was refused for the quota of builds.
pub data OverQuota is Json {
  error: Text = "quota",
  message: Text,
  workspaces: Map<Text, Instructions>,
}

// It goes by the build that was just sent, since the one on record isn't what the machine has.
pub fn over_quota(state: State, id: Str, sent: CheckIn, limit: Int) -> OverQuota {
  claim if succeeds {
    state.customer_of(id, :installation) is some(customer)
      and (every workspace: Text {
        result.workspaces.has(workspace) == sent.roles().has(workspace)
      })
      and every workspace, told in result.workspaces {
        is_turned_away(told, state, customer, workspace, sent.behaviors())
      }
  }

  customer = access.customer_of(state, id, :installation)
  supports = sent.behaviors()
  var told = Map<Text, Instructions>()
  for workspace, _ in sent.roles() {
    told[workspace] = turn_away(state, customer, workspace, supports)
  }

  message = "this would leave the customer with more than {limit} different builds"
  OverQuota { message, workspaces: told }
}

spec fn is_turned_away(
  told: Instructions,
  state: State,
  customer: Str,
  workspace: Str,
  supports: Set<Text>,
) -> Bool {
  opaque
  told.read_only and told.writable.is_empty() and every behavior: Text {
    told.lacks.has(behavior)
      == (is_required(state, customer, workspace, behavior) and not supports.has(behavior))
  }
}

fn turn_away(state: State, customer: Str, workspace: Str, supports: Set<Text>) -> Instructions {
  claim is_turned_away(result, state, customer, workspace, supports)

  lacks =
    workspaces.floor_of(state, customer, workspace).filter(behavior => not supports.has(behavior))
  Instructions { read_only: true, reason: none, lacks, writable: [] }
}
