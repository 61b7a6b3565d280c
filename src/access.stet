// Who a caller is, and what they may do.
import codec
import server/auth
import server/config
import server/http
import ./state { database, judge_role, organizer_role }

// Organizers' tokens come from a setting, and judges' from the store. An organizer's id has a
// prefix, so that it can never be a judge's.
pub fn sign_in(request: http.SignInRequest, organizers: config.Tokens) -> auth.SignIn<Text> {
  if auth.verify_token(request.bearer(), organizers) is some(proof) {
    return auth.by_proof_lookup(proof, known => :found("organizer:{known.id}", organizer_role))
  }

  auth.by_hash(request.bearer(), hash => {
    (id, _) =
      database.state().judges.find(it => it.token_hash, codec.hex(hash)) else return :unknown
    :found(id, judge_role)
  })
}
