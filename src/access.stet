// Who is calling, and what they may do.
import codec
import error
import server/auth
import server/config
import server/http
import ./state { Kind, State, database, team_role }

// A member of the vendor's formula team.
pub type Team = http.Staff<Text>

pub fn sign_in(team: config.Tokens, request: http.SignInRequest) -> auth.SignIn<Text> {
  // The prefix keeps a team member's name from ever being an account's id.
  if auth.verify_token(request.bearer(), team) is some(proof) {
    return auth.by_proof_lookup(proof, member => :found("team:{member.id}", team_role))
  }

  auth.by_hash(request.bearer(), hash => {
    (id, _) =
      database.state().accounts.find(it => it.key_hash, codec.hex(hash)) else return :unknown
    :found(id, 0)
  })
}

// Returns the customer whose rows the caller works with. It always comes from their account, and
// never from the request. In a change, pass `tx.user_id`, so that a proof of the rules knows it
// too.
pub fn customer_of(state: State, caller_id: Str, kind: Kind) -> Text {
  state.customer_of(caller_id, kind) else fail error.forbidden("this takes an {kind}'s key")
}

// The same for a workspace, which its own installations may see as well as administrators.
pub fn customer_for_workspace(state: State, caller_id: Str, workspace: Str) -> Text {
  claim if succeeds { state.accounts.row(caller_id)?.customer == result }
  claim if state.accounts.row(caller_id) is some(account) {
    succeeds
      == (account.kind == :administrator
        or (state.installations.row((account.customer, caller_id)) is some(installation)
          and installation.workspaces.has(workspace)))
  }

  customer = state.customer_of(caller_id, :installation)
    else return customer_of(state, caller_id, :administrator)

  if not state.installation(customer, caller_id).workspaces.has(workspace) {
    fail error.not_found()
  }

  customer
}
