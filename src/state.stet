// The stored data, and the rules that every change to it has to follow.
part blindness

import error
import server/http { SignedIn }
import server/saved_state { Tx }
import server/store
import ./heat { Heat }
import ./heat_changes
import ./names { Name }
import ./scoring { Mark }

pub const judge_role = 0
pub const organizer_role = 1

// Only a token's hash is kept.
pub data Judge { name: Name, token_hash: Text }

pub data JudgeIndexes { token_hash: store.Index<Text> }

pub JudgeIndexes is store.Indexes<Text, Judge> {
  fn add_keys(edit self, _id: Text, judge: Judge) { @token_hash.add_unique(judge.token_hash) }
}

pub type State {
  pub judges: store.Table<Text, Judge, store.InMemory, JudgeIndexes> = store.Table(),
  pub heats: store.Table<Text, Heat> = store.Table(),

  // What each judge gave, by heat, ride number and judge. This is the only secret about a heat, so
  // it's private, and blindness.stet covers each function that could read it.
  marks: store.Table<(Text, Int, Text), Mark> = store.Table(),
}

pub State is store.Tables

pub const database = saved_state.Database<State>.new()

// Fails if a request's body names a judge who doesn't exist.
pub fn State.check_judge(self, id: Str) {
  if not @judges.has(id) {
    fail error.bad_request("There's no such judge.", code: "unknown_judge")
  }
}

pub fn State.own_mark(self, caller: SignedIn<Text>, heat_id: Str, ride: Int) -> Mark? {
  claim result == @marks.row((heat_id, ride, caller.id))

  @marks.get((heat_id, ride, caller.id))
}

// Saves or corrects the caller's mark. If it's the last to come in, the ride gets them all.
pub fn State.give_mark(edit self, tx: Tx, heat_id: Str, ride: Int, mark: Mark) -> Heat {
  claim if succeeds {
    @marks.row((heat_id, ride, tx.user_id)) == mark and @heats.row(heat_id) == result
  }

  // So a colleague's mark isn't copied to where the caller could look it up.
  claim @marks.differs_only_at(old @marks, (heat_id, ride, tx.user_id))

  // The marks that are shown are the ones that the judges gave.
  claim if succeeds and result.rides[ride - 1].judging is :scored(card) {
    every given in card { @marks.row((heat_id, ride, given.judge)) == given.mark }
  }

  var heat = error.found(@heats.get(heat_id))
  heat.note_mark(ride, tx.user_id, judge => {
    if judge == tx.user_id { return mark }
    @marks.get((heat_id, ride, judge)) else panic("a judge who has marked has a saved mark")
  })

  @marks.put((heat_id, ride, tx.user_id), mark)
  @heats.put(heat_id, heat)
  heat
}

// Stops a request whose token was replaced after it had signed in.
fn State.check_token(self, user: saved_state.AppUser) {
  hash = user.key_hash else return
  if @judges.get(user.id)?.token_hash != hash { fail error.new(401, code: "token_replaced") }
}

pub State is saved_state.Stored {
  // Only the library can call this, so it leaves its work to a function that blindness.stet can.
  fn check_caller(self, user: saved_state.AppUser, _now: Moment) { @check_token(user) }

  fn rules(before: State, after: State, edit tx: Tx) {
    // A new table won't compile until it's listed here.
    State { judges, heats, marks } = after

    // ## Final heats

    final_is_fixed = heats.all_old_rows(before.heats, heat => not heat.is_final)
    kept_final_is_fixed = tx.keeps_rule("a final heat never changes", final_is_fixed)
    proved require kept_final_is_fixed

    has_ended = heats.all_changes(before.heats, (_, _, now) => {
      now?.is_final != true or (now?.period is some(period) and period.ends_at <= tx.now)
    })

    kept_has_ended = tx.keeps_rule("a heat isn't final before it has ended", has_ended)
    proved require kept_has_ended

    // ## Judges, plans and the clock

    is_organizer = tx.role >= organizer_role
    by_organizer = judges.all_changes(before.judges, (_, _, _) => is_organizer)
    kept_by_organizer = tx.keeps_rule("only an organizer changes the judges", by_organizer)
    proved require kept_by_organizer

    planned =
      heats.all_changes(before.heats, (_, was, now) => is_organizer or was?.plan == now?.plan)
    kept_planned = tx.keeps_rule("only an organizer plans a heat", planned)
    proved require kept_planned

    format_stays =
      heats.all_changes(before.heats, (_, was, now) => heat_changes.keeps_format(was, now))
    kept_format_stays = tx.keeps_rule("a heat's format stays as it was planned", format_stays)
    proved require kept_format_stays

    by_official = heats.all_changes(before.heats, (_, was, now) => {
      is_organizer or was?.plan.head_judge == tx.user_id or not heat_changes.runs_heat(was, now)
    })

    kept_by_official = tx.keeps_rule("only an official runs a heat", by_official)
    proved require kept_by_official

    on_time =
      heats.all_changes(before.heats, (_, was, now) => heat_changes.keeps_time(was, now, tx.now))
    kept_on_time = tx.keeps_rule("a heat starts once, and can only be cut short", on_time)
    proved require kept_on_time

    // ## Marks

    own_marks = marks.all_changes(before.marks, ((_, _, judge), _, _) => judge == tx.user_id)
    kept_own_marks = tx.keeps_rule("only its judge gives or changes a mark", own_marks)
    proved require kept_own_marks

    while_open = marks.all_changes(before.marks, ((heat_id, number, _), _, _) => {
      before.heats.get(heat_id) is some(heat)
        and 1 <= number <= heat.rides.size
        and heat.rides[number - 1].judging is :open(_)
    })

    kept_while_open = tx.keeps_rule("a mark changes only while its ride is open", while_open)
    proved require kept_while_open

    by_panel = marks.all_changes(before.marks, ((heat_id, _, judge), _, _) => {
      before.heats.get(heat_id) is some(heat) and heat.plan.panel.has(judge)
    })

    kept_by_panel = tx.keeps_rule("only the panel marks", by_panel)
    proved require kept_by_panel

    marks_stay = marks.all_changes(before.marks, (_, _, now) => now is not none)
    kept_marks_stay = tx.keeps_rule("a mark is never withdrawn", marks_stay)
    proved require kept_marks_stay

    // ## Rides

    rides_stay =
      heats.all_changes(before.heats, (_, was, now) => heat_changes.keeps_rides(was, now))
    kept_rides_stay = tx.keeps_rule("a ride is never dropped or rewritten", rides_stay)
    proved require kept_rides_stay

    head_voids = heats.all_changes(before.heats, (_, was, now) => {
      was?.plan.head_judge == tx.user_id or heat_changes.voids_no_ride(was, now)
    })

    kept_head_voids = tx.keeps_rule("only a heat's head judge voids a ride", head_voids)
    proved require kept_head_voids

    void_stays =
      heats.all_changes(before.heats, (_, was, now) => heat_changes.keeps_void_rides(was, now))
    kept_void_stays = tx.keeps_rule("a void ride stays void", void_stays)
    proved require kept_void_stays

    scores_stand =
      heats.all_changes(before.heats, (_, was, now) => heat_changes.keeps_scores(was, now))
    kept_scores_stand = tx.keeps_rule("a scored ride can only be voided", scores_stand)
    proved require kept_scores_stand

    truly_marked = heats.all_changes(before.heats, (id, was, now) => {
      heat_changes.notes_only_own_marks(
        was,
        now,
        tx.user_id,
        (ride, judge) => marks.get((id, ride, judge)),
      )
    })

    kept_truly_marked = tx.keeps_rule("a ride records just who has marked it", truly_marked)
    proved require kept_truly_marked

    truly_scored = heats.all_changes(before.heats, (id, was, now) => {
      heat_changes.scores_only_given_marks(
        was,
        now,
        tx.user_id,
        (ride, judge) => marks.get((id, ride, judge)),
      )
    })

    kept_truly_scored = tx.keeps_rule("a ride is scored only with its judges' marks", truly_scored)
    proved require kept_truly_scored

    // ## Flags

    flags_stay =
      heats.all_changes(before.heats, (_, was, now) => heat_changes.keeps_flags(was, now))
    kept_flags_stay = tx.keeps_rule("a flag is never dropped or rewritten", flags_stay)
    proved require kept_flags_stay

    own_flags = heats.all_changes(
      before.heats,
      (_, was, now) => heat_changes.adds_only_own_flags(was, now, tx.user_id),
    )
    kept_own_flags = tx.keeps_rule("only a heat's judges flag, each in their own name", own_flags)
    proved require kept_own_flags

    by_head_judge = heats.all_changes(before.heats, (_, was, now) => {
      was?.plan.head_judge == tx.user_id or heat_changes.keeps_rulings(was, now)
    })

    kept_by_head_judge = tx.keeps_rule("only a heat's head judge rules on its flags", by_head_judge)
    proved require kept_by_head_judge
  }
}
