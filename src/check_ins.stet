// An installation says what it supports and which workspaces it uses.
import error
import format
import json { Json }
import server/http { Request, SignedIn }
import server/saved_state { Tx }
import server/verbs { Verbs }
import ./access
import ./catalog { Behaviors }
import ./floor { Instructions, Role }
import ./holdouts
import ./names { Id }
import ./profiles
import ./quotas
import ./state { State, database }
import ./workspaces

pub fn add_routes(edit router: http.Router<Text>) { router.write("POST /check-in", check_in) }

type Workspaces = Map<Id, Role> where it.size <= 100, "must have at most 100 workspaces"

// It replaces the last one, so an installation leaves a workspace by leaving it out.
data CheckIn is Json { supports: Behaviors, workspaces: Workspaces }

data Standing is Json {
  instructions: format.Flat<Instructions>,
  summary: format.Flat<holdouts.Summary>,
}

data Answer is Json { workspaces: Map<Text, Standing> }

// The answer is worked out after the change, so that other writers don't wait for it. It's never
// stored for a repeat, which could then be told to write something that's no longer enabled.
fn check_in(caller: SignedIn<Text>, request: Request, report: CheckIn) -> Answer {
  database.change(caller, (state, tx) => save(edit state, edit tx, report, quotas.given().builds))
  database.read(request, state => answer(state, caller.id))
}

fn save(edit state: State, edit tx: Tx, report: CheckIn, max_profiles: Int) {
  customer = access.customer_of(state, tx.user_id, :installation)
  var installation = state.installation(customer, tx.user_id)
  previous_profile_id = copy installation.profile_id

  var supports = Set<Text>()
  for behavior in report.supports { supports.add(behavior) }
  supported = profiles.profile_of(state, customer, installation)

  // Only an upgrade ends retirement, or a straggler would undo it just by running.
  if not supported.has_all(supports) { installation.is_retired = false }

  if installation.profile_id is none or supported.value != supports {
    installation.profile_id = profiles.find_or_add(edit state, tx.now, customer, supports)
  }

  installation.workspaces.clear()
  for workspace, role in report.workspaces { installation.workspaces[workspace] = role }
  installation.last_check_in = tx.now
  state.installations.put((customer, tx.user_id), installation)

  profiles.remove_if_unused(edit state, customer, previous_profile_id)
  if state.profiles.count_under(customer) > max_profiles {
    fail error.conflict("a customer has at most {max_profiles} different builds", code: "quota")
  }
}

fn answer(state: State, id: Str) -> Answer {
  customer = access.customer_of(state, id, :installation)
  installation = state.installation(customer, id)
  profile = profiles.profile_of(state, customer, installation)
  published = state.published()

  var standings = Map<Text, Standing>()
  for name, role in installation.workspaces {
    workspace = workspaces.load(state, customer, name)
    instructions = workspace.instructions(published, profile, role, installation.is_retired)
    summary = holdouts.summary(state, customer, name, workspace, published)
    standings[name] = Standing {
      instructions: format.Flat(instructions),
      summary: format.Flat(summary),
    }
  }

  Answer { workspaces: standings }
}
