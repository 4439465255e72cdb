// The one way to end a use. An administrator says that a workbook no longer uses some behaviors, as
// when it has been deleted or moved to a correction, and the record of that is kept.
import error
import json { Json }
import server/http { Request, Response, SignedIn }
import server/verbs { Verbs }
import ./access
import ./catalog { Behaviors }
import ./names { Id, Reason }
import ./paging { Listing, Paging, listing }
import ./state { Release, State, database }
import ./usage { InWorkspace }

pub fn add_routes(edit router: http.Router<Text>) {
  router.write("POST /workspaces/:workspace/workbooks/:workbook/releases", release_uses)
  router.read("GET /releases", list_releases)
}

data NewRelease is Json { behaviors: Behaviors, reason: Reason }

fn release_uses(
  caller: SignedIn<Text>,
  request: Request,
  workspace: Id,
  workbook: Id,
  new: NewRelease,
) -> Response {
  database.write(request, caller, (state, tx) => {
    customer = access.customer_of(state, tx.user_id, :administrator)
    by_name = state.accounts.get(tx.user_id)?.name else panic("the caller has an account")
    release = Release { by: tx.user_id, by_name, at: tx.now, reason: new.reason }
    for behavior in Set.of(new.behaviors) {
      ended = state.uses.get((customer, workspace, behavior, workbook)) else fail error.conflict(
        "the workbook doesn't use all of those behaviors",
        code: "not_used",
      )

      state.uses.remove((customer, workspace, behavior, workbook))
      state.releases.insert((customer, workspace, behavior, workbook, ended.id), release)
    }

    http.empty(204)
  })
}

data ReleaseView is Json {
  workspace: Text,
  workbook: Text,
  behavior: Text,
  by: Text,
  by_name: Text,
  at: Moment,
  reason: Text,
}

fn list_releases(
  caller: SignedIn<Text>,
  request: Request,
  filter: InWorkspace,
  wanted: Paging,
) -> Listing<ReleaseView> {
  database.read(request, state => page_of_releases(state, caller.id, filter, wanted))
}

fn page_of_releases(
  state: State,
  caller_id: Str,
  filter: InWorkspace,
  wanted: Paging,
) -> Listing<ReleaseView> {
  claim if succeeds {
    state.customer_of(caller_id, :administrator) is some(customer) and every item in result.items {
      any key: (Text, Text, Text, Text, Text) {
        (key.0, key.1, key.2, key.3) == (customer, item.workspace, item.behavior, item.workbook)
          and state.releases.row(key) is some(release)
          and (release.by, release.by_name, release.at, release.reason)
            == (item.by, item.by_name, item.at, item.reason)
      }
    }
  }

  customer = access.customer_of(state, caller_id, :administrator)
  var rows = state.releases.all().under(customer)
  if filter.workspace is some(workspace) { rows = rows.under((customer, workspace)) }
  listing(rows.page(wanted.from, wanted.limit, ((_, workspace, behavior, workbook, _), release) => {
    Release { by, by_name, at, reason } = release
    some(ReleaseView { workspace, workbook, behavior, by, by_name, at, reason })
  }))
}
