// The stored data, and the rules that every change to it has to follow.
part blindness

import error
import server/http { SignedIn }
import server/saved_state { Tx }
import server/store
import ./draw { Heats }
import ./heat { Heat }
import ./heat_changes { Author, HeatRule }
import ./names { Name }
import ./scoring { Mark }

pub const judge_role = 0
pub const organizer_role = 1

// Only a token's hash is kept.
pub data Judge { name: Name, token_hash: Text }

pub data JudgeIndexes { token_hash: store.Index<Text> }

pub JudgeIndexes is store.Indexes<Text, Judge> {
  fn add_keys(edit self, _id: Text, judge: Judge) { @token_hash.add_unique(judge.token_hash) }
}

pub type State {
  pub judges: store.Table<Text, Judge, store.InMemory, JudgeIndexes> = store.Table(),
  pub heats: Heats = store.Table(),

  // What each judge gave, by heat, ride number and judge. This is the only secret about a heat, so
  // it's private, and blindness.stet covers each function that could read it.
  marks: store.Table<(Text, Int, Text), Mark> = store.Table(),
}

pub State is store.Tables

pub const database = saved_state.Database<State>.new()

// Fails if a request's body names a judge who doesn't exist.
pub fn State.check_judge(self, id: Str) {
  if not @judges.has(id) {
    fail error.bad_request("There's no such judge.", code: "unknown_judge")
  }
}

pub fn State.own_mark(self, caller: SignedIn<Text>, heat_id: Str, ride: Int) -> Mark? {
  claim result == @marks.row((heat_id, ride, caller.id))

  @marks.get((heat_id, ride, caller.id))
}

// Saves or corrects the caller's mark. If it's the last to come in, the ride gets them all.
pub fn State.give_mark(edit self, tx: Tx, heat_id: Str, ride: Int, mark: Mark) -> Heat {
  claim if succeeds {
    @marks.row((heat_id, ride, tx.user_id)) == mark and @heats.row(heat_id) == result
  }

  // So a colleague's mark isn't copied to where the caller could look it up.
  claim @marks.differs_only_at(old @marks, (heat_id, ride, tx.user_id))

  // Nor to any other part of the State, even one that's added later. blindness.stet has the heats.
  claim identical(self, State { ..old self, heats: @heats, marks: @marks })

  // The marks that are shown are the ones that the judges gave.
  claim if succeeds and result.rides[ride - 1].judging is :scored(card) {
    every given in card { @marks.row((heat_id, ride, given.judge)) == given.mark }
  }

  var heat = error.found(@heats.get(heat_id))
  heat.note_mark(ride, tx.user_id, judge => {
    if judge == tx.user_id { return mark }
    @marks.get((heat_id, ride, judge)) else panic("a judge who has marked has a saved mark")
  })

  @marks.put((heat_id, ride, tx.user_id), mark)
  @heats.put(heat_id, heat)
  heat
}

// Stops a request whose token was replaced after it had signed in.
fn State.check_token(self, user: saved_state.AppUser) {
  hash = user.key_hash else return
  if @judges.get(user.id)?.token_hash != hash { fail error.new(401, code: "token_replaced") }
}

pub State is saved_state.Stored {
  // Only the library can call this, so it leaves its work to a function that blindness.stet can.
  fn check_caller(self, user: saved_state.AppUser, _now: Moment) { @check_token(user) }

  fn rules(before: State, after: State, edit tx: Tx) {
    // A new table won't compile until it's listed here.
    State { judges, heats, marks } = after

    is_organizer = tx.role >= organizer_role
    by_organizer = judges.all_changes(before.judges, (_, _, _) => is_organizer)
    kept_by_organizer = tx.keeps_rule("only an organizer changes the judges", by_organizer)
    proved require kept_by_organizer

    own_marks = marks.all_changes(before.marks, ((_, _, judge), _, _) => judge == tx.user_id)
    kept_own_marks = tx.keeps_rule("only its judge gives or changes a mark", own_marks)
    proved require kept_own_marks

    while_open = marks.all_changes(before.marks, ((heat_id, number, _), _, _) => {
      before.heats.get(heat_id) is some(heat)
        and 1 <= number <= heat.rides.size
        and heat.rides[number - 1].judging is :open(_)
    })

    kept_while_open = tx.keeps_rule("a mark changes only while its ride is open", while_open)
    proved require kept_while_open

    by_panel = marks.all_changes(before.marks, ((heat_id, _, judge), _, _) => {
      before.heats.get(heat_id) is some(heat) and heat.plan.panel.has(judge)
    })

    kept_by_panel = tx.keeps_rule("only the panel marks", by_panel)
    proved require kept_by_panel

    marks_stay = marks.all_changes(before.marks, (_, _, now) => now is not none)
    kept_marks_stay = tx.keeps_rule("a mark is never withdrawn", marks_stay)
    proved require kept_marks_stay

    author = Author { id: tx.user_id, is_organizer, time: tx.now }

    // Each call of `all_changes` copies the heat twice. So one call tries all of its rules, and
    // they're only tried singly to find which is broken.
    keeps_all = heats.all_changes(before.heats, (id, was, now) => {
      HeatRule.all.all(
        rule => rule.allows(was, now, author, heats, (ride, judge) => marks.get((id, ride, judge)))
      )
    })

    for rule in HeatRule.all {
      is_allowed = keeps_all or heats.all_changes(before.heats, (id, was, now) => {
        rule.allows(was, now, author, heats, (ride, judge) => marks.get((id, ride, judge)))
      })

      kept_rule = tx.keeps_rule(rule.title, is_allowed)
      proved require kept_rule
    }
  }
}
