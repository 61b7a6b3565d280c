// What one change may do to a heat, for `State.rules`. Each function compares the row as it `was`
// with the row as it is `now`, either of which is none if the heat didn't or doesn't exist.
//
// These don't call the code that makes the changes or access.stet, so that a slip there isn't
// repeated here.
import ./heat { Flag, Heat }

// ## Flags

fn flags_of(row: Heat?) -> [Flag] {
  heat = row else return []
  heat.flags
}

// Every flag is still there, and nothing but its ruling has changed.
pub fn keeps_flags(was: Heat?, now: Heat?) -> Bool {
  (earlier, later) = (flags_of(was), flags_of(now))
  later.size >= earlier.size and every at, flag in earlier {
    later[at].surfer == flag.surfer
      and later[at].note == flag.note
      and later[at].raised_by == flag.raised_by
      and later[at].raised_at == flag.raised_at
  }
}

// Any new flag is in the name of `user_id`, who is one of the heat's judges.
pub fn adds_only_own_flags(was: Heat?, now: Heat?, user_id: Str) -> Bool {
  is_judge = was is some(heat) and (heat.plan.panel.has(user_id) or heat.plan.head_judge == user_id)
  every at, flag in flags_of(now) {
    at < flags_of(was).size or (is_judge and flag.raised_by == user_id)
  }
}

pub fn keeps_rulings(was: Heat?, now: Heat?) -> Bool { ruled_flags(was) == ruled_flags(now) }

fn ruled_flags(row: Heat?) -> List<Flag> {
  flags_of(row).filter(flag => flag.ruling is not :pending)
}
