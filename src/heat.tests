// A heat's fields, for tests that make a change which none of its methods would.
pub data Forgery {
  plan: Plan,
  qualified: Surfers,
  period: Period?,
  rides: List<Ride>,
  flags: List<Flag>,
  is_final: Bool,
  tiebreak: List<Text>?,
  ruled_ties: List<Tie>,
}

pub fn forged(heat: Heat, tamper: fn(edit Forgery)) -> Heat {
  var fields = Forgery {
    plan: heat.plan,
    qualified: heat.qualified,
    period: heat.period,
    rides: heat.rides,
    flags: heat.flags,
    is_final: heat.is_final,
    tiebreak: heat.tiebreak,
    ruled_ties: heat.ruled_ties,
  }

  tamper(edit fields)
  Forgery { plan, qualified, period, rides, flags, is_final, tiebreak, ruled_ties } = take fields
  Heat { plan, qualified, period, rides, flags, is_final, tiebreak, ruled_ties }
}

// For the tests that make a Heat themselves. Those that run the server send a `contest.Draft`.
pub const sample_plan = Plan {
  name: "Final",
  surfers: ["Kai", "Leo"],
  panel: ["ann", "bo", "cy"],
  head_judge: "hal",
  minutes: 20,
  penalty_percent: 50,
}

pub fn started_heat(started_at: Moment) -> Heat {
  var heat = Heat(sample_plan)
  heat.start(started_at)
  heat
}

// The store gives the time of a change in whole milliseconds, and many clients send microseconds.
test "a wave can be logged in the millisecond that it was caught, but no sooner" {
  now = Moment.epoch()
  var heat = started_heat(now - 1m)
  heat.add_ride("Kai", now + each(0us, 1us, 999us), now)
  expect heat.add_ride("Leo", now + 1ms, now) fails error.Error { status: 409, .. }
  expect heat.rides.size == 1
}

test "a full heat says that it's full, even of a wave that's already logged" {
  now = Moment.epoch()
  var heat = started_heat(now - 1m)
  for _ in 0..max_rides { heat.add_ride("Kai", none, now, is_another_wave: true) }
  expect heat.add_ride("Kai", none, now, is_another_wave: each(false, true)) fails error.Error {
    code: "too_many_rides",
    ..,
  }
}
