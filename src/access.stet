// Who is calling, and what they may do.
import server/auth
import server/config
import server/http
import ./state { team_role }

// A member of the vendor's formula team.
pub type Team = http.Staff<Text>

pub fn sign_in(team: config.Tokens, request: http.SignInRequest) -> auth.SignIn<Text> {
  proof = auth.verify_token(request.bearer(), team)
  auth.by_proof_lookup(proof, member => :found("team:{member.id}", team_role))
}
