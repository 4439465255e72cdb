// An administrator's routes for the customer's installations.
import codec
import error
import json { Json }
import server/auth
import server/http { Request, Response, SignedIn }
import server/verbs { Verbs }
import ./access
import ./builds
import ./floor { Role }
import ./ids
import ./names { Name }
import ./paging { Listing, Paging, listing }
import ./quotas
import ./state { Account, Installation, State, database }

pub fn add_routes(edit router: http.Router<Text>) {
  router.write("POST /installations", enroll)
  router.read("GET /installations", list_installations)
  router.write("DELETE /installations/:id", remove)
  router.write("POST /installations/:id/retire", retire)
  router.write("POST /installations/:id/reinstate", reinstate)
}

data NewInstallation is Json { name: Name }

data InstallationView {
  id: Text,
  name: Text,
  retired: Bool,
  workspaces: Map<Text, Role>,
  last_check_in: Moment?,
}

InstallationView is Json { writes_null = true }

fn view(id: Str, installation: Installation) -> InstallationView {
  InstallationView {
    id,
    name: installation.name,
    retired: installation.is_retired,
    workspaces: installation.workspaces,
    last_check_in: installation.last_check_in,
  }
}

fn enroll(caller: SignedIn<Text>, request: Request, new: NewInstallation) -> Response {
  key = auth.new_token()
  max_installations = quotas.given().installations
  response = database.write(request, caller, (state, tx) => {
    customer = access.customer_of(state, tx.user_id, :administrator)
    if state.installations.count_under(customer) >= max_installations {
      fail error.conflict("a customer has at most {max_installations} installations", code: "quota")
    }

    last = state.installations.all().under(customer).reversed().limit(1).keys()
    id = ids.after(last.first()?.1, tx.now)
    installation = Installation { name: new.name }
    state.accounts.insert(id, Account {
      customer,
      kind: :installation,
      name: new.name,
      key_hash: codec.hex(key.hash),
    })

    state.installations.insert((customer, id), installation)
    http.json_of(201, view(id, installation))
  })

  response.with_token("key", key)
}

fn list_installations(
  caller: SignedIn<Text>,
  request: Request,
  wanted: Paging,
) -> Listing<InstallationView> {
  database.read(request, state => page_of_installations(state, caller.id, wanted))
}

fn page_of_installations(
  state: State,
  caller_id: Str,
  wanted: Paging,
) -> Listing<InstallationView> {
  claim if succeeds {
    state.customer_of(caller_id, :administrator) is some(customer) and every item in result.items {
      state.installations.row((customer, item.id)) is some(row)
        and identical(item, view(item.id, row))
    }
  }

  customer = access.customer_of(state, caller_id, :administrator)
  rows = state.installations.all().under(customer)
  listing(rows.page(wanted.from, wanted.limit, ((_, id), row) => some(view(id, row))))
}

fn retire(caller: SignedIn<Text>, request: Request, id: Str) -> Response {
  set_retired(caller, request, id, true)
}

fn reinstate(caller: SignedIn<Text>, request: Request, id: Str) -> Response {
  set_retired(caller, request, id, false)
}

fn set_retired(caller: SignedIn<Text>, request: Request, id: Str, is_retired: Bool) -> Response {
  database.write(request, caller, (state, tx) => {
    customer = access.customer_of(state, tx.user_id, :administrator)
    previous = state.installation(customer, id)
    installation = if is_retired {
      Installation { ..previous, is_retired }
    } else {
      previous.reinstated()
    }

    state.installations.put((customer, id), installation)
    builds.remove_unused(edit state, customer, previous)
    http.json_of(200, view(id, installation))
  })
}

// This is for a machine that's gone for good, or whose key has leaked.
fn remove(caller: SignedIn<Text>, request: Request, id: Str) -> Response {
  database.write(request, caller, (state, tx) => {
    customer = access.customer_of(state, tx.user_id, :administrator)
    installation = state.installation(customer, id)
    state.accounts.remove(id)
    state.installations.remove((customer, id))
    builds.remove_unused(edit state, customer, installation)
    http.empty(204)
  })
}
