// Which workbooks use which behaviors. Their uses make up a workspace's floor.
import error
import format
import json { Json }
import server/http { Request, Response, SignedIn }
import server/verbs { Verbs }
import ./access
import ./catalog { Behaviors }
import ./floor { Instructions }
import ./ids
import ./names { Id }
import ./paging { Listing, Paging, listing }
import ./profiles
import ./quotas
import ./state { State, Use, database }
import ./workspaces

pub fn add_routes(edit router: http.Router<Text>) {
  router.write("POST /workspaces/:workspace/workbooks/:workbook/uses", add_uses)
  router.read("GET /uses", list_uses)
}

data NewUses is Json { behaviors: Behaviors }

// It has the current instructions, since those that the installation had are out of date.
data Refusal is Json {
  error: Text = "not_writable",
  message: Text = "these behaviors can't be written here now",
  refused: List<Text>,
  instructions: format.Flat<Instructions>,
}

// An installation sends this before it saves a workbook. Repeating it is harmless, so a repeat is
// judged afresh, and isn't sent a stored answer. The check and the record are one change, so no
// editor can join between them.
fn add_uses(caller: SignedIn<Text>, workspace: Id, workbook: Id, new: NewUses) -> Response {
  behaviors: List<Text> = new.behaviors.map(it => "{it}")
  max_uses = quotas.given().uses
  database.change(caller, (state, tx) => {
    customer = access.customer_of(state, tx.user_id, :installation)
    check_writable(state, customer, tx.user_id, workspace, behaviors)
    first = Use { id: ids.new(tx.now), by: tx.user_id, at: tx.now }
    for behavior in behaviors {
      if not state.uses.has((customer, workspace, behavior, workbook)) {
        state.uses.insert((customer, workspace, behavior, workbook), first)
      }
    }

    if state.uses.count_under(customer) + state.releases.count_under(customer) > max_uses {
      fail error.conflict("a customer's workbooks have at most {max_uses} uses", code: "quota")
    }
  }) catch Refusal(refusal) {
    return http.json(409, json.encode(refusal))
  }

  http.empty(204)
}

fn check_writable(state: State, customer: Str, id: Str, workspace: Str, behaviors: [Text]) {
  claim if succeeds {
    every behavior in behaviors { state.catalog.has(behavior) }
  }

  // Starting to use a behavior never locks an active editor out.
  claim if succeeds {
    every other: Text {
      if workspaces.active_profile(state, customer, workspace, other) is some(supported) {
        every behavior in behaviors { supported.has(behavior) }
      }
    }
  }

  installation = state.installation(customer, id)
  role = installation.workspaces.get(workspace)
    else fail error.conflict("check in with this workspace first", code: "not_joined")

  profile = profiles.profile_of(state, customer, installation)
  instructions = workspaces.load(state, customer, workspace)
    .instructions(state.published(), profile, role, installation.is_retired)
  refused = behaviors.filter(behavior => not instructions.writable.has(behavior))
  if instructions.read_only or not refused.is_empty() {
    fail Refusal { refused, instructions: format.Flat(instructions) }
  }
}

pub data InWorkspace is http.Query { workspace: Id? }

data UseView is Json { workspace: Text, behavior: Text, workbook: Text, by: Text, at: Moment }

fn list_uses(
  caller: SignedIn<Text>,
  request: Request,
  filter: InWorkspace,
  wanted: Paging,
) -> Listing<UseView> {
  database.read(request, state => {
    customer = access.customer_of(state, caller.id, :administrator)
    var rows = state.uses.all().under(customer)
    if filter.workspace is some(workspace) { rows = rows.under((customer, workspace)) }
    listing(rows.page(wanted.from, wanted.limit, ((_, workspace, behavior, workbook), first) => {
      some(UseView { workspace, behavior, workbook, by: first.by, at: first.at })
    }))
  })
}
