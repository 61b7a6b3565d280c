// Helpers for the tests that make a Heat themselves. Its parts have their tests beside them.

// A heat's fields, for tests that make a change which none of its methods would.
pub data Forgery {
  plan: Plan,
  qualified: Surfers,
  period: Period?,
  rides: List<Ride>,
  flags: List<Flag>,
  is_final: Bool,
  tiebreak: List<Text>?,
  ruled_ties: List<Tie>,
}

pub fn forged(heat: Heat, tamper: fn(edit Forgery)) -> Heat {
  var fields = Forgery {
    plan: heat.plan,
    qualified: heat.qualified,
    period: heat.period,
    rides: heat.rides,
    flags: heat.flags,
    is_final: heat.is_final,
    tiebreak: heat.tiebreak,
    ruled_ties: heat.ruled_ties,
  }

  tamper(edit fields)
  Forgery { plan, qualified, period, rides, flags, is_final, tiebreak, ruled_ties } = take fields
  Heat { plan, qualified, period, rides, flags, is_final, tiebreak, ruled_ties }
}

// A test that runs the server sends a `contest.Draft` instead.
pub const sample_plan = Plan {
  name: "Final",
  surfers: ["Kai", "Leo"],
  panel: ["ann", "bo", "cy"],
  head_judge: "hal",
  minutes: 20,
  penalty_percent: 50,
}

pub fn started_heat(started_at: Moment) -> Heat {
  var heat = Heat(sample_plan)
  heat.start(started_at)
  heat
}
