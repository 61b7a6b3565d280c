// Proves that a sealed mark gives nothing away. Nothing calls this code.
//
// The table of marks is private, so a route can only learn of one through the functions that
// package.stet lets out of state.stet. These run each of them twice, with one mark changed, and
// compare. That leaves out `add_keys`, which isn't given the State, and `rules`, which is proved
// never to refuse a change.
part of state

pub data MarkKey { heat_id: Text, ride: Int, judge: Text }

fn State.with_mark(self, key: MarkKey, mark: Mark) -> State {
  var state = copy self
  state.marks.put((key.heat_id, key.ride, key.judge), mark)
  state
}

// Whatever a caller asks `own_mark` for, a colleague's mark makes no difference.
pub fn colleague_is_not_shown_mark(
  state: State,
  secret: MarkKey,
  one: Mark,
  other: Mark,
  caller: SignedIn<Text>,
  heat_id: Str,
  ride: Int,
) -> Bool fails nothing {
  claim result

  caller.id == secret.judge
    or state.with_mark(secret, one).own_mark(caller, heat_id, ride)
      == state.with_mark(secret, other).own_mark(caller, heat_id, ride)
}

type Outcome = given(Heat) | refused(error.Error)

fn State.try_mark(edit self, tx: Tx, heat_id: Str, ride: Int, mark: Mark) -> Outcome {
  :given(@give_mark(tx, heat_id, ride, mark) catch refusal { return :refused(refusal) })
}

// When anyone marks any ride, neither the answer nor any stored heat depends on the secret mark,
// unless theirs is the last mark that its ride awaits. That includes giving the secret mark itself.
pub fn sealed_mark_changes_no_heat(
  state: State,
  secret: MarkKey,
  one: Mark,
  other: Mark,
  tx: Tx,
  heat_id: Str,
  ride: Int,
  mark: Mark,
  any_heat_id: Str,
) -> ProofOnly<Bool> fails nothing {
  claim result

  is_same_ride = heat_id == secret.heat_id and ride == secret.ride
  is_last = state.heats.get(heat_id) is some(heat)
    and 1 <= ride <= heat.rides.size
    and heat.rides[ride - 1].judging is :open(seats)
    and seats.all(seat => seat.has_marked or seat.judge == tx.user_id)
  if is_same_ride and is_last { return proof_only(true) }

  is_secret = is_same_ride and tx.user_id == secret.judge
  var first = state.with_mark(secret, one), second = state.with_mark(secret, other)

  // allow(lost-edit): the two runs are only compared
  first_outcome = first.try_mark(tx, heat_id, ride, if is_secret { one } else { mark })

  // allow(lost-edit): as above
  second_outcome = second.try_mark(tx, heat_id, ride, if is_secret { other } else { mark })
  proof_only(
    identical(first_outcome, second_outcome)
      and identical(first.heats.row(any_heat_id), second.heats.row(any_heat_id)),
  )
}

fn refusal_of(check: fn() fails error.Error) -> error.Error? {
  check() catch refusal { return refusal }
  none
}

// Neither of the checks that a write makes depends on a mark.
pub fn sealed_mark_changes_no_check(
  state: State,
  secret: MarkKey,
  one: Mark,
  other: Mark,
  judge: Str,
  user: saved_state.AppUser,
) -> ProofOnly<Bool> fails nothing {
  claim result

  (first, second) = (state.with_mark(secret, one), state.with_mark(secret, other))
  of_judge =
    (refusal_of(() => first.check_judge(judge)), refusal_of(() => second.check_judge(judge)))
  of_token = (refusal_of(() => first.check_token(user)), refusal_of(() => second.check_token(user)))
  proof_only(identical(of_judge.0, of_judge.1) and identical(of_token.0, of_token.1))
}
