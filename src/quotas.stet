// How much one customer may store.
import json { Json }
import settings
import server/http { Request, Response, SignedIn }
import server/verbs { Verbs }
import ./access { Team }
import ./names { Id }
import ./state { State, UseQuota, database, max_builds }

pub type BuildQuota = Int where it <= max_builds

// These are the same for every customer. They're given to the server, so that a test can reach
// small ones.
pub data Quotas {
  installations: Int = 100_000,
  builds: BuildQuota = 500,
  builds_for_rollbacks: BuildQuota = max_builds,
  open_rollouts: Int = 20,
  rollouts: Int = 10_000,
}

pub fn given() -> Quotas { settings.Given<Quotas>.get().value }

// The quota of uses is each customer's own, and the formula team sets it.
pub fn add_routes(edit router: http.Router<Text>) {
  router.write("PUT /customers/:customer/quota", change_quota)
  router.read("GET /customers/:customer/quota", show_quota)
  router.read("GET /quota", show_own_quota)
}

data NewQuota is Json { uses: UseQuota }
data QuotaView is Json { uses: Int, spent: Int }

fn view(state: State, customer: Str) -> QuotaView {
  QuotaView { uses: state.quota(customer), spent: state.spent(customer) }
}

fn change_quota(team: Team, request: Request, customer: Id, new: NewQuota) -> Response {
  database.write(request, team, (state, _) => {
    save(edit state, customer, new.uses)
    http.json_of(200, view(state, customer))
  })
}

fn save(edit state: State, customer: Str, uses: UseQuota) {
  claim state.quota(customer) == uses
  claim state.quotas.differs_only_at((old state).quotas, customer)
  claim identical(state, State { ..old state, quotas: state.quotas })

  state.quotas.put(customer, uses)
}

fn show_quota(_: Team, request: Request, customer: Id) -> QuotaView {
  database.read(request, state => view(state, customer))
}

fn show_own_quota(caller: SignedIn<Text>, request: Request) -> QuotaView {
  database.read(request, state => view(state, access.customer_of(state, caller.id, :administrator)))
}
