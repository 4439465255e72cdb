// Who is calling, and what they may do.
import codec
import server/auth
import server/config
import server/http
import ./state { database, team_role }

// A member of the vendor's formula team.
pub type Team = http.Staff<Text>

pub fn sign_in(team: config.Tokens, request: http.SignInRequest) -> auth.SignIn<Text> {
  // The prefix keeps a team member's name from ever being an account's id.
  if auth.verify_token(request.bearer(), team) is some(proof) {
    return auth.by_proof_lookup(proof, member => :found("team:{member.id}", team_role))
  }

  auth.by_hash(request.bearer(), hash => {
    (id, _) =
      database.state().accounts.find(it => it.key_hash, codec.hex(hash)) else return :unknown
    :found(id, 0)
  })
}
