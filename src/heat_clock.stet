// Starting and stopping a heat, and undoing either.
part of heat

// When the surfers are in the water.
pub data Period { started_at: Moment, ends_at: Moment }

fn Plan.full_period(self, started_at: Moment) -> Period {
  Period { started_at, ends_at: started_at + 1m * @minutes }
}

// A heat has `ended` once it's stopped or its time is up, though its judging may go on.
pub type Status = planned | running | ended | final

pub fn Heat.status(self, now: Moment) -> Status {
  if @is_final { return :final }
  period = @period else return :planned
  if @was_stopped() or now >= period.ends_at { :ended } else { :running }
}

// This doesn't ask the clock, which may have been set back since.
pub fn Heat.was_stopped(self) -> Bool {
  @period is some(period) and period.ends_at < period.started_at + 1m * @plan.minutes
}

// `qualifiers` says who each of the plan's is, if that's known yet.
pub fn Heat.start(edit self, now: Moment, qualifiers: [Name?] = []) {
  require qualifiers.size == @plan.qualifiers.size

  // Besides what they promise, these two claims steady the proof of `State.rules` for the route
  // that starts a heat. Without them its search can run out, so try `stet prove --fresh` after an
  // edit.

  // The qualifiers join the end of its surfers, in order, and none of them is missing.
  claim if succeeds {
    @plan == old @plan
      and @surfers() == @plan.surfers + @qualified
      and @qualified.size == qualifiers.size
      and every at, surfer in @qualified { qualifiers[at] == surfer }
  }

  // It was planned. Now it has all of its minutes, and nothing has been judged.
  claim if succeeds {
    old @period is none
      and @period is some(period)
      and period.started_at == now
      and period.ends_at == now + 1m * @plan.minutes
      and @rides.is_empty()
      and @flags.is_empty()
      and not @is_final
      and @tiebreak is none
  }

  @check_not_started()
  qualified = qualifiers.map(surfer => {
    surfer else fail error.conflict("An earlier heat isn't final.", code: "awaiting_qualifiers")
  })

  if has_repeated_name(@plan.surfers + qualified) {
    fail error.conflict("Two surfers would have the same name.", code: "repeated_surfer")
  }

  @qualified = qualified
  @period = @plan.full_period(now)
}

// Ends the heat before its time is up.
pub fn Heat.stop(edit self, now: Moment) {
  // A heat that's running can be stopped, unless a wave takes up the last of its time.
  claim succeeds
    == ((old self).status(now) is :running
      and old @period is some(full)
      and full.started_at < full.ends_at
      and (old @rides).all(ride => ride.caught_at + 1ms < full.ends_at))

  // It's over until it's resumed, whatever the clock says later.
  claim if succeeds {
    every time: Moment { @status(time) is :ended }
  }

  // It doesn't end before it started, or cut off a wave that has been logged.
  claim if succeeds {
    @period is some(cut)
      and cut.started_at <= cut.ends_at
      and every ride in @rides { ride.caught_at < cut.ends_at }
  }

  @check_not_final()
  period = @started_period()

  // A ride may have been logged in this same millisecond, or before the clock was set back.
  past_rides = @rides.map(ride => ride.caught_at + 1ms).max() else period.started_at
  ends_at = max(max(now, period.started_at), past_rides)
  if @was_stopped() or ends_at >= period.ends_at {
    fail error.conflict("The heat has already ended.", code: "already_ended")
  }

  @period = Period { ..period, ends_at }
}

// Undoes a stop. The heat goes by the clock again, even if its time has run out since.
pub fn Heat.resume(edit self) {
  claim succeeds == (not old @is_final and (old self).was_stopped())

  // It has all of its minutes again and no tiebreak, and nothing else has changed.
  claim if succeeds {
    old @period is some(cut)
      and @period is some(full)
      and full.started_at == cut.started_at
      and full.ends_at == cut.started_at + 1m * @plan.minutes
      and self == Heat { ..old self, period: full, tiebreak: none, ruled_ties: [] }
  }

  @check_not_final()
  if not @was_stopped() {
    fail error.conflict("The heat has no stop to undo.", code: "not_stopped")
  }

  @withdraw_tiebreak()
  @period = @plan.full_period(@started_period().started_at)
}

// Undoes a start, unless that would lose a ride or a flag.
pub fn Heat.reset(edit self) {
  claim succeeds
    == (not old @is_final
      and old @period is not none
      and (old @rides).is_empty()
      and (old @flags).is_empty())

  // It's as if it had just been planned, with the judges that it has now.
  claim if succeeds { self == Heat { plan: old @plan } }

  @check_not_final()
  @check_started()
  if not (@rides.is_empty() and @flags.is_empty()) {
    fail error.conflict("The heat has a ride or a flag.", code: "not_empty")
  }

  @withdraw_tiebreak()
  @qualified = []
  @period = none
}

// ## Checks

pub fn Heat.check_not_started(self) {
  if @period is not none {
    fail error.conflict("The heat has already started.", code: "already_started")
  }
}

fn Heat.check_started(self) {
  if @period is none { fail not_started() }
}

fn Heat.started_period(self) -> Period { @period else fail not_started() }

fn not_started() -> error.Error {
  error.conflict("The heat hasn't started.", code: "not_started")
}

pub fn Heat.check_ended(self, now: Moment) {
  if @status(now) is not :ended {
    fail error.conflict("The heat hasn't ended.", code: "not_ended")
  }
}
