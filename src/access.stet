// Who a caller is, and what they may do.
import codec
import error
import server/auth
import server/config
import server/http
import server/saved_state { Tx }
import ./heat { Heat, Plan }
import ./state { State, database, judge_role, organizer_role }

// Organizers' tokens come from a setting, and judges' from the store. An organizer's id has a
// prefix, so that it can never be a judge's.
pub fn sign_in(request: http.SignInRequest, organizers: config.Tokens) -> auth.SignIn<Text> {
  if auth.verify_token(request.bearer(), organizers) is some(proof) {
    return auth.by_proof_lookup(proof, known => :found("organizer:{known.id}", organizer_role))
  }

  auth.by_hash(request.bearer(), hash => {
    (id, _) =
      database.state().judges.find(it => it.token_hash, codec.hex(hash)) else return :unknown
    :found(id, judge_role)
  })
}

// What a caller wants to do to a heat. To `run` it is to work its clock, log its rides and
// make it final. To `rule` is to decide a flag, void a ride or break a tie. To `undo` is to take
// back a start or a stop.
pub type Action = change_judges | run | mark | flag | rule | undo

fn may(user_id: Str, role: Int, plan: Plan, action: Action) -> Bool {
  is_organizer = role >= organizer_role
  is_head_judge = user_id == plan.head_judge
  match action {
    :change_judges => is_organizer
    :run => is_organizer or is_head_judge
    :mark => plan.panel.has(user_id)
    :flag => plan.panel.has(user_id) or is_head_judge
    :rule | :undo => is_head_judge
  }
}

// Returns the heat, or fails unless the caller may do `action` to it.
pub fn heat_to_change(state: State, tx: Tx, id: Str, action: Action) -> Heat {
  heat = error.found(state.heats.get(id))
  if not may(tx.user_id, tx.role, heat.plan, action) { fail error.forbidden(code: "not_allowed") }
  heat
}

// Does `change` to the heat if the caller may do `action`, and returns the changed heat.
pub fn change_heat(
  edit state: State,
  tx: Tx,
  id: Str,
  action: Action,
  change: fn(edit Heat) fails error.Error,
) -> Heat {
  var heat = heat_to_change(state, tx, id, action)
  change(edit heat)
  state.heats.put(id, heat)
  heat
}
