// A heat's fields, for tests that make a change which none of its methods would.
pub data Forgery {
  plan: Plan,
  period: Period?,
  rides: List<Ride>,
  flags: List<Flag>,
  is_final: Bool,
}

pub fn forged(heat: Heat, tamper: fn(edit Forgery)) -> Heat {
  var fields = Forgery {
    plan: heat.plan,
    period: heat.period,
    rides: heat.rides,
    flags: heat.flags,
    is_final: heat.is_final,
  }

  tamper(edit fields)
  Forgery { plan, period, rides, flags, is_final } = take fields
  Heat { plan, period, rides, flags, is_final }
}

// The store gives the time of a change in whole milliseconds, and many clients send microseconds.
test "a wave can be logged in the millisecond that it was caught, but no sooner" {
  var heat = Heat(Plan {
    name: "Final",
    surfers: ["Kai", "Leo"],
    panel: ["ann", "bo", "cy"],
    head_judge: "hal",
    minutes: 20,
    penalty_percent: 50,
  })

  now = Moment.epoch()
  heat.start(now - 1m)
  heat.add_ride("Kai", now + each(0us, 1us, 999us), now)
  expect heat.add_ride("Kai", now + 1ms, now) fails error.Error { status: 409, .. }
  expect heat.rides.size == 1
}
