// A heat's fields, for tests that make a change which none of its methods would.
pub data Forgery {
  plan: Plan,
  period: Period?,
  rides: List<Ride>,
  flags: List<Flag>,
  is_final: Bool,
}

pub fn forged(heat: Heat, tamper: fn(edit Forgery)) -> Heat {
  var fields = Forgery {
    plan: heat.plan,
    period: heat.period,
    rides: heat.rides,
    flags: heat.flags,
    is_final: heat.is_final,
  }

  tamper(edit fields)
  Forgery { plan, period, rides, flags, is_final } = take fields
  Heat { plan, period, rides, flags, is_final }
}
