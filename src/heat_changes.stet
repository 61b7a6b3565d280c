// What one change may do to a heat, for `State.rules`. Each rule compares the row as it `was` with
// the row as it is `now`, either of which is none if the heat didn't or doesn't exist.
//
// These don't call the code that makes the changes or access.stet, so that a slip there isn't
// repeated here.
import ./draw { Heats }
import ./heat { Flag, Heat, Tie }
import ./ride { Judging, Ride }
import ./scoring { Mark }
import ./standings { sole_holder, ties }

// Who makes a change, and when.
pub data Author { id: Text, is_organizer: Bool, time: Moment }

pub table HeatRule    | title: Literal {
  final_is_fixed      | "a final heat never changes"
  final_has_ended     | "a heat isn't final before it has ended"
  organizer_plans     | "only an organizer plans a heat"
  format_stays        | "a heat's format stays as it was planned"
  official_runs       | "only an official runs a heat"
  on_time             | "a heat's clock is never moved"
  start_stays         | "a start stands until the heat's head judge undoes it"
  stop_stays          | "a stop stands until the heat's head judge undoes it"
  undo_drops_tiebreak | "an undo withdraws the heat's tiebreak"
  rides_stay          | "a ride is never dropped or rewritten"
  rides_in_time       | "a ride's wave is inside its heat"
  head_judge_voids    | "only a heat's head judge voids a ride"
  void_stays          | "a void ride never changes"
  truly_voided        | "a ride is voided with just the marks that it showed"
  scores_stand        | "a scored ride can only be voided"
  truly_marked        | "a ride records just who has marked it"
  truly_scored        | "a ride is scored only with its judges' marks"
  flags_stay          | "a flag is never dropped or rewritten"
  own_flags           | "only a heat's judges flag, each in their own name"
  head_judge_rules    | "only a heat's head judge rules on its flags"
  head_judge_tiebreak | "only a heat's head judge breaks its ties, once it has ended"
  truly_tied          | "a tiebreak is saved with just the ties that stood when it was given"
  tiebreak_is_current | "a tiebreak decides a final place only in a tie that it was given for"
  final_is_decided    | "a heat isn't made final until each place that advances is held alone"
  truly_qualified     | "a surfer advances only from a final heat, by a place that they hold alone"
}

// `saved_mark` is what a judge has given the ride with that number, after the change. `heats` is
// the whole table, also after it.
pub fn HeatRule.allows(
  self,
  was: Heat?,
  now: Heat?,
  author: Author,
  heats: Heats,
  saved_mark: fn(Int, Str) -> Mark?,
) -> Bool {
  is_head_judge = was?.plan.head_judge == author.id
  match self {
    :final_is_fixed => not is_final(was)
    :final_has_ended => not is_final(now) or has_ended(now, author.time)
    :organizer_plans => author.is_organizer or was?.plan == now?.plan
    :format_stays => keeps_format(was, now)
    :official_runs => author.is_organizer or is_head_judge or not runs_heat(was, now)
    :on_time => keeps_time(was, now, author.time)
    :start_stays => is_head_judge or not is_reset(was, now)
    :stop_stays =>
      not is_stopped(was) or was?.period == now?.period or (is_head_judge and is_undo(was, now))
    :undo_drops_tiebreak => not is_undo(was, now) or now?.tiebreak is none
    :rides_stay => keeps_rides(was, now)
    :rides_in_time => keeps_rides_in_time(was, now)
    :head_judge_voids => is_head_judge or voids_no_ride(was, now)
    :void_stays => keeps_void_rides(was, now)
    :truly_voided => voids_with_shown_marks(was, now)
    :scores_stand => keeps_scores(was, now)
    :truly_marked => notes_only_own_marks(was, now, author.id, saved_mark)
    :truly_scored => scores_only_given_marks(was, now, author.id, saved_mark)
    :flags_stay => keeps_flags(was, now)
    :own_flags => adds_only_own_flags(was, now, author.id)
    :head_judge_rules => is_head_judge or keeps_rulings(was, now)
    :head_judge_tiebreak => keeps_tiebreak(was, now)
      or (is_head_judge and (has_ended(was, author.time) or is_reset(was, now)))
    :truly_tied => keeps_tiebreak(was, now) or records_ties(was, now)
    :tiebreak_is_current => not is_final(now) or splits_only_ruled_ties(now)
    :final_is_decided => not is_final(now) or has_winners(now)
    :truly_qualified => advances_only_holders(was, now, heats)
  }
}

// ## The plan and the clock

// A heat's format is who surfs, how many advance, its length, its penalty and its panel's size.
fn keeps_format(was: Heat?, now: Heat?) -> Bool {
  (some(earlier), some(later)) = (was?.plan, now?.plan) else return true
  later.surfers == earlier.surfers
    and later.qualifiers == earlier.qualifiers
    and later.advancing == earlier.advancing
    and later.minutes == earlier.minutes
    and later.penalty_percent == earlier.penalty_percent
    and later.panel.size == earlier.panel.size
}

// A heat starts at the time of the change, and runs for its minutes unless it's stopped. A stop
// ends it at that time too, or as soon after as takes in its start and its rides. A resume gives it
// back its minutes. Once it has started, it can't be removed or started again until it's reset.
fn keeps_time(was: Heat?, now: Heat?, time: Moment) -> Bool {
  if was?.period == now?.period { return true }
  heat = now else return false
  later = heat.period else return true
  is_full = later.ends_at == later.started_at + 1m * heat.plan.minutes
  earlier = was?.period else return later.started_at == time and is_full
  is_cut = time <= later.ends_at < earlier.ends_at
    and (later.ends_at == max(time, later.started_at)
      or heat.rides.any(ride => later.ends_at == ride.caught_at + 1ms))
  later.started_at == earlier.started_at and (is_full or is_cut)
}

// Whether the change takes back a start or a stop.
fn is_undo(was: Heat?, now: Heat?) -> Bool {
  is_reset(was, now) or (is_stopped(was) and not is_stopped(now))
}

fn is_reset(was: Heat?, now: Heat?) -> Bool { was?.period is not none and now?.period is none }

// Whether the heat was given less than its minutes.
fn is_stopped(row: Heat?) -> Bool {
  heat = row else return false
  heat.period is some(period) and period.ends_at < period.started_at + 1m * heat.plan.minutes
}

// Whether the change works the clock, logs a ride or makes the heat final.
fn runs_heat(was: Heat?, now: Heat?) -> Bool {
  was?.period != now?.period
    or rides_of(was).size < rides_of(now).size
    or is_final(was) != is_final(now)
}

fn has_ended(row: Heat?, time: Moment) -> Bool {
  is_stopped(row) or (row?.period is some(period) and period.ends_at <= time)
}

fn is_final(row: Heat?) -> Bool { row?.is_final else false }

// ## Ties

fn keeps_tiebreak(was: Heat?, now: Heat?) -> Bool {
  was?.tiebreak == now?.tiebreak and ruled_ties_of(was) == ruled_ties_of(now)
}

fn ruled_ties_of(row: Heat?) -> [Tie] {
  heat = row else return []
  heat.ruled_ties
}

fn records_ties(was: Heat?, now: Heat?) -> Bool {
  now?.tiebreak is none or (was is some(heat) and ruled_ties_of(now) == ties(heat))
}

fn splits_only_ruled_ties(row: Heat?) -> Bool {
  heat = row else return true
  heat.tiebreak is none or ties(heat).all(tie => heat.ruled_ties.has(tie))
}

// ## The draw

fn has_winners(row: Heat?) -> Bool {
  heat = row else return true
  every place in 1..=min(heat.plan.advancing, heat.plan.size()) {
    sole_holder(heat, place) is not none
  }
}

fn advances_only_holders(was: Heat?, now: Heat?, heats: Heats) -> Bool {
  heat = now else return true
  was?.qualified == heat.qualified or every at, surfer in heat.qualified {
    heat.plan.qualifiers.get(at) is some(qualifier)
      and heats.get(qualifier.heat) is some(earlier)
      and earlier.is_final
      and sole_holder(earlier, qualifier.place) == surfer
  }
}

// ## Flags

fn flags_of(row: Heat?) -> [Flag] {
  heat = row else return []
  heat.flags
}

// Every flag is still there, and nothing but its ruling has changed.
fn keeps_flags(was: Heat?, now: Heat?) -> Bool {
  (earlier, later) = (flags_of(was), flags_of(now))
  later.size >= earlier.size and every at, flag in earlier {
    later[at].surfer == flag.surfer
      and later[at].note == flag.note
      and later[at].raised_by == flag.raised_by
      and later[at].raised_at == flag.raised_at
  }
}

// Any new flag is in the name of `user_id`, who is one of the heat's judges.
fn adds_only_own_flags(was: Heat?, now: Heat?, user_id: Str) -> Bool {
  is_judge = was is some(heat) and (heat.plan.panel.has(user_id) or heat.plan.head_judge == user_id)
  every at, flag in flags_of(now) {
    at < flags_of(was).size or (is_judge and flag.raised_by == user_id)
  }
}

fn keeps_rulings(was: Heat?, now: Heat?) -> Bool { ruled_flags(was) == ruled_flags(now) }

fn ruled_flags(row: Heat?) -> List<Flag> {
  flags_of(row).filter(flag => flag.ruling is not :pending)
}

// ## Rides

fn rides_of(row: Heat?) -> [Ride] {
  heat = row else return []
  heat.rides
}

// This borrows, since a copy of every ride for each rule would slow a large heat down.
fn judging_at(rides: [Ride], at: Size) -> read Judging? {
  if at < rides.size { rides[at].judging } else { none }
}

// Whether `rule` holds of each ride, given its number, how its judging stood and how it stands now.
// A ride that's new stood at none.
fn all_judging(was: Heat?, now: Heat?, rule: fn(Int, read Judging?, Judging) -> Bool) -> Bool {
  every at, ride in rides_of(now) { rule(at + 1, judging_at(rides_of(was), at), ride.judging) }
}

// Every ride is still there, for the same surfer and the same wave.
fn keeps_rides(was: Heat?, now: Heat?) -> Bool {
  (earlier, later) = (rides_of(was), rides_of(now))
  later.size >= earlier.size and every at, ride in earlier {
    later[at].surfer == ride.surfer and later[at].caught_at == ride.caught_at
  }
}

// Every wave was caught from the heat's start up to, but not at, its end. One that was already
// saved outside those times is let be, or nobody could finish judging its heat.
fn keeps_rides_in_time(was: Heat?, now: Heat?) -> Bool {
  every at, ride in rides_of(now) {
    is_during(now, ride.caught_at)
      or (at < rides_of(was).size and not is_during(was, ride.caught_at))
  }
}

fn is_during(row: Heat?, time: Moment) -> Bool {
  row?.period is some(period) and period.started_at <= time < period.ends_at
}

fn voids_no_ride(was: Heat?, now: Heat?) -> Bool {
  all_judging(was, now, (_, earlier, later) => later is not :void(_) or earlier is some(:void(_)))
}

fn keeps_void_rides(was: Heat?, now: Heat?) -> Bool {
  all_judging(was, now, (_, earlier, later) => earlier is not some(:void(_)) or earlier == later)
}

// Voiding neither hides a scored ride's marks nor shows an open one's.
fn voids_with_shown_marks(was: Heat?, now: Heat?) -> Bool {
  all_judging(was, now, (_, earlier, later) => {
    :void(record) = later else return true
    match earlier {
      none | some(:open(_)) => record.card is none
      some(:scored(card)) => record.card == card
      some(:void(_)) => true
    }
  })
}

fn keeps_scores(was: Heat?, now: Heat?) -> Bool {
  all_judging(
    was,
    now,
    (_, earlier, later) => earlier is not some(:scored(_)) or earlier == later or later is :void(_),
  )
}

// ## Marks

// On an open ride, a judge who has marked keeps their seat. Nobody but `user_id` comes to count as
// having marked, and they only do if their mark is saved.
fn notes_only_own_marks(
  was: Heat?,
  now: Heat?,
  user_id: Str,
  saved_mark: fn(Int, Str) -> Mark?,
) -> Bool {
  all_judging(was, now, (number, earlier, later) => {
    :open(seats) = later else return true
    every at, seat in seats {
      if earlier is some(:open(before))
          and before.get(at) is some(same_seat)
          and same_seat.has_marked {
        seat == same_seat
      } else {
        not seat.has_marked or (seat.judge == user_id and saved_mark(number, user_id) is not none)
      }
    }
  })
}

// A ride that has just been scored awaited nobody but `user_id`, and shows each judge's own mark.
fn scores_only_given_marks(
  was: Heat?,
  now: Heat?,
  user_id: Str,
  saved_mark: fn(Int, Str) -> Mark?,
) -> Bool {
  all_judging(was, now, (number, earlier, later) => {
    :scored(card) = later else return true
    some(:open(seats)) = earlier else return earlier == later
    card.size == seats.size and every at, seat in seats {
      (seat.has_marked or seat.judge == user_id)
        and card[at].judge == seat.judge
        and card[at].mark == saved_mark(number, seat.judge)
    }
  })
}
