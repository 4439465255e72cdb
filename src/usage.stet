// Which workbooks use which behaviors. Their uses are part of a workspace's floor.
import error
import format
import json { Json }
import server/http { Request, Response, SignedIn }
import server/verbs { Verbs }
import ./access
import ./catalog { Behaviors }
import ./floor { Instructions }
import ./ids
import ./names { Id }
import ./paging { Listing, Paging, listing }
import ./standing
import ./state { State, Use, UseKey, database }
import ./workspaces

pub fn add_routes(edit router: http.Router<Text>) {
  router.write("POST /workspaces/:workspace/workbooks/:workbook/uses", add_uses)
  router.read("GET /uses", list_uses)
}

data NewUses is Json { behaviors: Behaviors }

// It has the current instructions, since those that the installation had are out of date.
data Refusal is Json {
  error: Text = "not_writable",
  message: Text = "these behaviors can't be written here now",
  refused: List<Text>,
  instructions: format.Flat<Instructions>,
}

// An installation sends this before it saves a workbook. Repeating it is harmless, so a repeat is
// judged afresh, and isn't sent a stored answer. The check and the record are one change, so no
// editor can join between them.
fn add_uses(caller: SignedIn<Text>, workspace: Id, workbook: Id, new: NewUses) -> Response {
  behaviors: List<Text> = new.behaviors.map(it => "{it}")
  database.change(caller, (state, tx) => {
    customer = access.customer_of(state, tx.user_id, :installation)
    first = Use { id: ids.new(tx.now), by: tx.user_id, at: tx.now }
    record(edit state, customer, workspace, workbook, behaviors, first)
  }) catch Refusal(refusal) {
    return http.json(409, json.encode(refusal))
  }

  http.empty(204)
}

fn record(
  edit state: State,
  customer: Str,
  workspace: Str,
  workbook: Str,
  behaviors: [Text],
  first: Use,
) {
  claim standing.could_write_all(old state, state, customer, first.by)
  claim if succeeds {
    every behavior in behaviors {
      state.uses.row((customer, workspace, behavior, workbook)) is not none
    }
  }

  claim every key: UseKey {
    identical(state.uses.row(key), (old state).uses.row(key))
      or ((old state).uses.row(key) is none
        and state.uses.row(key) == first
        and (key.0, key.1, key.3) == (customer, workspace, workbook)
        and behaviors.has(key.2))
  }

  // The quota refuses only a list that adds a use.
  claim succeeds
    == (may_write_list(old state, customer, first.by, workspace, behaviors)
      and (state.spent(customer) <= state.quota(customer) or every behavior in behaviors {
        (old state).uses.row((customer, workspace, behavior, workbook)) is not none
      }))

  check_writable(state, customer, first.by, workspace, behaviors)
  new = behaviors.filter(behavior => not state.uses.has((customer, workspace, behavior, workbook)))
  for behavior in new {
    state.uses.put((customer, workspace, behavior, workbook), first)
  }

  quota = state.quota(customer)
  if not new.is_empty() and state.spent(customer) > quota {
    fail error.conflict(
      "this would pass the customer's quota of {quota} uses, but the vendor can raise it",
      code: "quota",
    )
  }
}

spec fn may_write_list(
  state: State,
  customer: Str,
  id: Str,
  workspace: Str,
  behaviors: [Text],
) -> Bool {
  workspaces.active_build(state, customer, workspace, id) is not none
    and every behavior in behaviors { workspaces.is_enabled(state, customer, workspace, behavior) }
}

fn check_writable(state: State, customer: Str, id: Str, workspace: Str, behaviors: [Text]) {
  claim if succeeds {
    every behavior in behaviors { state.catalog.has(behavior) }
  }

  // Starting to use a behavior never locks an active editor out.
  claim if succeeds {
    every other: Text {
      if workspaces.active_build(state, customer, workspace, other) is some(supported) {
        every behavior in behaviors { supported.has(behavior) }
      }
    }
  }

  // Nothing else is refused.
  claim succeeds == may_write_list(state, customer, id, workspace, behaviors)

  loaded = workspaces.load(state, customer, workspace)
  if standing.may_write_all(state, customer, workspace, id, loaded, behaviors) { return }

  instructions = standing.instructions(state, customer, workspace, id, loaded, state.published())
    else fail error.conflict("check in with this workspace first", code: "not_joined")

  writable = Set.of(instructions.writable)
  refused = behaviors.filter(behavior => not writable.has(behavior))
  fail Refusal { refused, instructions: format.Flat(instructions) }
}

pub data InWorkspace is http.Query { workspace: Id? }

data UseView is Json { workspace: Text, behavior: Text, workbook: Text, by: Text, at: Moment }

fn list_uses(
  caller: SignedIn<Text>,
  request: Request,
  filter: InWorkspace,
  wanted: Paging,
) -> Listing<UseView> {
  database.read(request, state => page_of_uses(state, caller.id, filter, wanted))
}

fn page_of_uses(
  state: State,
  caller_id: Str,
  filter: InWorkspace,
  wanted: Paging,
) -> Listing<UseView> {
  claim if succeeds {
    state.customer_of(caller_id, :administrator) is some(customer) and every item in result.items {
      state.uses.row((customer, item.workspace, item.behavior, item.workbook)) is some(first)
        and (first.by, first.at) == (item.by, item.at)
    }
  }

  customer = access.customer_of(state, caller_id, :administrator)
  var rows = state.uses.all().under(customer)
  if filter.workspace is some(workspace) { rows = rows.under((customer, workspace)) }
  listing(rows.page(wanted.from, wanted.limit, ((_, workspace, behavior, workbook), first) => {
    some(UseView { workspace, behavior, workbook, by: first.by, at: first.at })
  }))
}
