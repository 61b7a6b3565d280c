// The stored data, and the rules that every change to it has to follow.
import error
import server/saved_state { Tx }
import server/store
import ./heat { Heat }
import ./names { Name }

pub const judge_role = 0
pub const organizer_role = 1

// Only a token's hash is kept.
pub data Judge { name: Name, token_hash: Text }

pub data JudgeIndexes { token_hash: store.Index<Text> }

pub JudgeIndexes is store.Indexes<Text, Judge> {
  fn add_keys(edit self, _id: Text, judge: Judge) { @token_hash.add_unique(judge.token_hash) }
}

pub type State {
  pub judges: store.Table<Text, Judge, store.InMemory, JudgeIndexes> = store.Table(),
  pub heats: store.Table<Text, Heat> = store.Table(),
}

pub State is store.Tables

pub const database = saved_state.Database<State>.new()

// Fails if a request's body names a judge who doesn't exist.
pub fn State.check_judge(self, id: Str) {
  if not @judges.has(id) {
    fail error.bad_request("There's no such judge.", code: "unknown_judge")
  }
}

pub State is saved_state.Stored {
  // Stops a request whose token was replaced after it had signed in.
  fn check_caller(self, user: saved_state.AppUser, _now: Moment) {
    hash = user.key_hash else return
    if @judges.get(user.id)?.token_hash != hash { fail error.new(401, code: "token_replaced") }
  }

  fn rules(before: State, after: State, edit tx: Tx) {
    // A new table won't compile until it's listed here.
    State { judges, heats } = after

    is_organizer = tx.role >= organizer_role
    by_organizer = judges.all_changes(before.judges, (_, _, _) => is_organizer)
    kept_by_organizer = tx.keeps_rule("only an organizer changes the judges", by_organizer)
    proved require kept_by_organizer

    planned =
      heats.all_changes(before.heats, (_, was, now) => is_organizer or was?.plan == now?.plan)
    kept_planned = tx.keeps_rule("only an organizer plans a heat", planned)
    proved require kept_planned
  }
}
