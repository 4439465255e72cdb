// The formula team's routes for giving each customer its administrators. A customer needs no other
// setting up.
import codec
import error
import json { Json }
import server/auth
import server/http { Request, Response }
import server/verbs { Verbs }
import ./access { Team }
import ./ids
import ./names { Id, Name }
import ./paging { Listing, Paging, listing }
import ./state { Account, database }

pub fn add_routes(edit router: http.Router<Text>) {
  router.write("POST /customers/:customer/administrators", appoint)
  router.read("GET /customers/:customer/administrators", list_administrators)
  router.write("DELETE /customers/:customer/administrators/:id", dismiss)
}

data NewAdministrator is Json { name: Name }
data AdministratorView is Json { id: Text, name: Text }

fn appoint(team: Team, request: Request, customer: Id, new: NewAdministrator) -> Response {
  key = auth.new_token()
  database
    .write(request, team, (state, tx) => {
      others = state.accounts.all_with_key(it => it.administrator_of, customer)
      id = ids.after(others.reversed().limit(1).keys().first(), tx.now)
      key_hash = codec.hex(key.hash)
      state.accounts.insert(id, Account {
        customer,
        kind: :administrator,
        name: new.name,
        key_hash,
      })

      http.json_of(201, AdministratorView { id, name: new.name })
    })
    .with_token("key", key)
}

fn list_administrators(
  _: Team,
  request: Request,
  customer: Id,
  wanted: Paging,
) -> Listing<AdministratorView> {
  database.read(request, state => {
    rows = state.accounts.all_with_key(it => it.administrator_of, customer)
    listing(rows.page(wanted.from, wanted.limit, (id, account) => {
      some(AdministratorView { id, name: account.name })
    }))
  })
}

fn dismiss(team: Team, request: Request, customer: Id, id: Str) -> Response {
  database.write(request, team, (state, _) => {
    if state.customer_of(id, :administrator) != customer { fail error.not_found() }
    state.accounts.remove(id)
    http.empty(204)
  })
}
