// What one change may do to a heat, for `State.rules`. Each function compares the row as it `was`
// with the row as it is `now`, either of which is none if the heat didn't or doesn't exist.
//
// These don't call the code that makes the changes or access.stet, so that a slip there isn't
// repeated here.
import ./heat { Flag, Heat }
import ./ride { Judging, Ride }
import ./scoring { Mark }

// ## The plan and the clock

// A heat's format is its surfers, its length, its penalty and the size of its panel.
pub fn keeps_format(was: Heat?, now: Heat?) -> Bool {
  (some(earlier), some(later)) = (was?.plan, now?.plan) else return true
  later.surfers == earlier.surfers
    and later.minutes == earlier.minutes
    and later.penalty_percent == earlier.penalty_percent
    and later.panel.size == earlier.panel.size
}

// A heat starts at the time of the change, and runs for its minutes unless it's stopped. Once it
// has started, it can't be removed, started again or made longer.
pub fn keeps_time(was: Heat?, now: Heat?, time: Moment) -> Bool {
  if was?.period == now?.period { return true }
  heat = now else return false
  later = heat.period else return false
  if was?.period is some(earlier) {
    later.started_at == earlier.started_at and later.ends_at == time and time < earlier.ends_at
  } else {
    later.started_at == time and later.ends_at == time + 1m * heat.plan.minutes
  }
}

// Whether the change works the clock, logs a ride or makes the heat final.
pub fn runs_heat(was: Heat?, now: Heat?) -> Bool {
  was?.period != now?.period
    or rides_of(was).size < rides_of(now).size
    or is_final(was) != is_final(now)
}

fn is_final(row: Heat?) -> Bool { row?.is_final else false }

// ## Flags

fn flags_of(row: Heat?) -> [Flag] {
  heat = row else return []
  heat.flags
}

// Every flag is still there, and nothing but its ruling has changed.
pub fn keeps_flags(was: Heat?, now: Heat?) -> Bool {
  (earlier, later) = (flags_of(was), flags_of(now))
  later.size >= earlier.size and every at, flag in earlier {
    later[at].surfer == flag.surfer
      and later[at].note == flag.note
      and later[at].raised_by == flag.raised_by
      and later[at].raised_at == flag.raised_at
  }
}

// Any new flag is in the name of `user_id`, who is one of the heat's judges.
pub fn adds_only_own_flags(was: Heat?, now: Heat?, user_id: Str) -> Bool {
  is_judge = was is some(heat) and (heat.plan.panel.has(user_id) or heat.plan.head_judge == user_id)
  every at, flag in flags_of(now) {
    at < flags_of(was).size or (is_judge and flag.raised_by == user_id)
  }
}

pub fn keeps_rulings(was: Heat?, now: Heat?) -> Bool { ruled_flags(was) == ruled_flags(now) }

fn ruled_flags(row: Heat?) -> List<Flag> {
  flags_of(row).filter(flag => flag.ruling is not :pending)
}

// ## Rides

fn rides_of(row: Heat?) -> [Ride] {
  heat = row else return []
  heat.rides
}

// Whether `rule` holds of each ride, given its number, how its judging stood and how it stands now.
// A ride that's new stood at none.
fn all_judging(was: Heat?, now: Heat?, rule: fn(Int, Judging?, Judging) -> Bool) -> Bool {
  earlier = rides_of(was)
  every at, ride in rides_of(now) { rule(at + 1, earlier.get(at)?.judging, ride.judging) }
}

// Every ride is still there, for the same surfer and the same wave.
pub fn keeps_rides(was: Heat?, now: Heat?) -> Bool {
  (earlier, later) = (rides_of(was), rides_of(now))
  later.size >= earlier.size and every at, ride in earlier {
    later[at].surfer == ride.surfer and later[at].caught_at == ride.caught_at
  }
}

pub fn voids_no_ride(was: Heat?, now: Heat?) -> Bool {
  all_judging(was, now, (_, earlier, later) => later is not :void or earlier is some(:void))
}

pub fn keeps_void_rides(was: Heat?, now: Heat?) -> Bool {
  all_judging(was, now, (_, earlier, later) => earlier is not some(:void) or later is :void)
}

pub fn keeps_scores(was: Heat?, now: Heat?) -> Bool {
  all_judging(
    was,
    now,
    (_, earlier, later) => earlier is not some(:scored(_)) or earlier == later or later is :void,
  )
}

// ## Marks
// `saved_mark` is what a judge has given the ride with that number, after the change.

// On an open ride, a judge who has marked keeps their seat. Nobody but `user_id` comes to count as
// having marked, and they only do if their mark is saved.
pub fn notes_only_own_marks(
  was: Heat?,
  now: Heat?,
  user_id: Str,
  saved_mark: fn(Int, Str) -> Mark?,
) -> Bool {
  all_judging(was, now, (number, earlier, later) => {
    :open(seats) = later else return true
    every at, seat in seats {
      if earlier is some(:open(before))
          and before.get(at) is some(same_seat)
          and same_seat.has_marked {
        seat == same_seat
      } else {
        not seat.has_marked or (seat.judge == user_id and saved_mark(number, user_id) is not none)
      }
    }
  })
}

// A ride that has just been scored awaited nobody but `user_id`, and shows each judge's own mark.
pub fn scores_only_given_marks(
  was: Heat?,
  now: Heat?,
  user_id: Str,
  saved_mark: fn(Int, Str) -> Mark?,
) -> Bool {
  all_judging(was, now, (number, earlier, later) => {
    :scored(card) = later else return true
    some(:open(seats)) = earlier else return earlier == later
    card.size == seats.size and every at, seat in seats {
      (seat.has_marked or seat.judge == user_id)
        and card[at].judge == seat.judge
        and card[at].mark == saved_mark(number, seat.judge)
    }
  })
}
