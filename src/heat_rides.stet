// Logging a heat's rides, marking them and voiding them.
part of heat

// A heat is saved as one row, so it has this quota, far above what a real one needs.
const max_rides = 300

// Two of a surfer's rides that are closer than this are taken for one wave.
const min_wave_gap = 10s

pub fn Heat.ride(self, number: Int) -> Ride { @rides[index_of(number, @rides.size)] }

fn Heat.check_not_logged(self, surfer: Str, caught_at: Moment) {
  same_wave = @rides.find_where(ride => {
    ride.surfer == surfer
      and ride.judging is not :void(_)
      and (ride.caught_at - caught_at).abs() < min_wave_gap
  })

  if same_wave is some(at) {
    fail error.conflict("That wave is already logged as ride {at + 1}.", code: "already_logged")
  }
}

// Whether each of the surfer's rides is void, or at least 10 seconds from this time.
spec fn is_clear_of(rides: [Ride], surfer: Str, time: Moment) -> Bool {
  every ride in rides {
    if ride.surfer == surfer and ride.judging is not :void(_) {
      time - ride.caught_at >= 10s or ride.caught_at - time >= 10s
    }
  }
}

// If the ride has no `given_time`, its wave was caught just now. `is_another_wave` is an official's
// word that it's none of the waves that have been logged.
pub fn Heat.add_ride(
  edit self,
  surfer: Str,
  given_time: Moment?,
  now: Moment,
  is_another_wave: Bool = false,
) {
  // A new wave can be caught just now while the heat runs, and never once it has ended.
  claim if given_time is none {
    succeeds
      == ((old self).status(now) is :running
        and old @period is some(period)
        and period.started_at <= now
        and (old @surfers()).any(name => name == surfer)
        and (old @rides).size < max_rides
        and (is_another_wave or is_clear_of(old @rides, surfer, now)))
  }

  // Any new wave that a surfer has caught in the heat can be logged while there's room, and none
  // that's yet to come. `now` stands for its whole millisecond, as the store gives no finer time.
  claim if given_time is some(time) {
    succeeds
      == (not old @is_final
        and old @period is some(period)
        and period.started_at <= time < period.ends_at
        and (time.ms() <= now.ms() or (old self).status(now) is :ended)
        and (old @surfers()).any(name => name == surfer)
        and (old @rides).size < max_rides
        and (is_another_wave or is_clear_of(old @rides, surfer, time)))
  }

  // It adds one ride, for that surfer and that wave.
  claim if succeeds {
    @rides.size == (old @rides).size + 1
      and @rides.last() is some(added)
      and added.surfer == surfer
      and added.caught_at == (given_time else now)
  }

  // Nobody gets two rides for one wave, unless an official said that they're two.
  claim if succeeds and not is_another_wave and @rides.last() is some(added) {
    is_clear_of(@rides[..@rides.size - 1], added.surfer, added.caught_at)
  }

  @check_not_final()
  @check_surfer(surfer)
  period = @started_period()
  caught_at = given_time else now
  has_happened = if @status(now) is :ended {
    given_time is not none
  } else {
    caught_at.ms() <= now.ms()
  }

  if not (period.started_at <= caught_at < period.ends_at and has_happened) {
    fail error.conflict("A wave has to have been caught during the heat.", code: "outside_heat")
  }

  if @rides.size >= max_rides {
    fail error.conflict("A heat can have {max_rides} rides.", code: "too_many_rides")
  }

  if not is_another_wave { @check_not_logged(surfer, caught_at) }
  @rides.push(Ride { surfer, caught_at, judging: :open(@plan.panel.map(judge => Seat { judge })) })
}

// See `Ride.note_mark`.
pub fn Heat.note_mark(edit self, number: Int, judge: Str, sealed_mark: fn(Str) -> Mark) {
  @check_not_final()
  @rides[index_of(number, @rides.size)].note_mark(judge, sealed_mark)
}

// For a ride that was logged by mistake. It counts for nothing, and if it was open, its marks stay
// sealed for good. Voiding it again changes nothing.
pub fn Heat.void_ride(edit self, number: Int, reason: Reason? = none) {
  claim succeeds == (not old @is_final and 1 <= number <= (old @rides).size)
  claim if succeeds {
    @rides[number - 1].judging is :void(record) and match old @rides[number - 1].judging {
      :open(_) => record.card is none and record.reason == reason
      :scored(card) => record.card == card and record.reason == reason
      :void(first) => record == first
    }
  }

  claim every at, ride in old @rides { at == number - 1 or @rides[at] == ride }

  @check_not_final()
  @rides[index_of(number, @rides.size)].void(reason)
}
