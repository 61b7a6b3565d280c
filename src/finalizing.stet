// When a heat can be made final.
import error
import ./draw { Heats, check_places_held_alone, is_taken }
import ./heat { Heat }
import ./standings { check_tiebreak_is_current, sole_holder, ties }

// These are all of the conditions, in the order of their refusals. `id` is the heat's, and `heats`
// says which of its places a later heat takes.
pub fn finalize(edit heat: Heat, id: Str, heats: Heats, now: Moment) {
  spec was = old heat
  claim succeeds
    == (not was.is_final
      and was.period is some(period)
      and (now >= period.ends_at or was.was_stopped())
      and was.rides.all(ride => ride.judging is not :open(_))
      and was.flags.all(flag => flag.ruling is not :pending)
      and (every place in 1..=was.plan.size() {
        if place <= was.plan.advancing or is_taken(heats, id, place) {
          sole_holder(was, place) is not none
        }
      })
      and (was.tiebreak is none or every tie in ties(was) { was.ruled_ties.has(tie) }))

  // Nothing else changes, and a heat that's refused stays as it was.
  claim heat == if succeeds { was.as_final() } else { was }

  // The proof of `State.rules` needs these, since it looks at the heat once it's final.
  claim ties(heat) == ties(was)
  claim every place: Int { sole_holder(heat, place) == sole_holder(was, place) }

  heat.check_not_final()
  heat.check_ended(now)
  check_marks_are_in(heat)
  check_rulings_are_in(heat)
  check_places_held_alone(heats, id, heat)
  check_tiebreak_is_current(heat)
  heat.set_final()
}

fn check_marks_are_in(heat: Heat) {
  if heat.rides.find_where(ride => ride.judging is :open(_)) is some(at) {
    fail error.conflict("Ride {at + 1} awaits a mark.", code: "marks_outstanding")
  }
}

fn check_rulings_are_in(heat: Heat) {
  if heat.flags.find_where(flag => flag.ruling is :pending) is some(at) {
    fail error.conflict("Flag {at + 1} awaits a ruling.", code: "rulings_outstanding")
  }
}
