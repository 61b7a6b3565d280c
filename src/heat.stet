// One heat, and the ways in which it can change. It knows nothing of callers or of the store.
part heat_plan, heat_clock, heat_v1

import error
import json { Json }
import server/store
import ./names { Name, surfer_key }
import ./ride { Reason, Ride, Seat, is_judged_by }
import ./scoring { Mark, Percent, max_panel, min_panel }

pub type Note = Text where it.char_count() <= 200, "can have up to 200 characters"

// Upheld flags against one surfer that have the same number are for one incident.
pub type Incident = Int where it >= 1
pub type Ruling = pending | upheld(Incident) | dismissed

// A judge's report that `surfer` hindered one who had the right of way.
pub data Flag {
  surfer: Text,
  note: Note,
  raised_by: Text,
  raised_at: Moment,
  ruling: Ruling = :pending,
}

pub fn Flag.incident(self) -> Incident? {
  :upheld(incident) = @ruling else return none
  incident
}

// Two surfers whom neither their totals nor the countback can split. ties.stet has the terms.
pub data Tie { surfer: Name, rival: Name }

// A heat is saved as one row, so it has quotas, far above what a real one needs.
const max_rides = 300
const max_flags_per_judge = 20

// Two of a surfer's rides that are closer than this are taken for one wave.
const min_wave_gap = 10s

// Rides and flags are numbered from 1, and are never removed.
pub type Heat {
  pub readonly plan: Plan,
  pub readonly qualified: Surfers = [],  // who the plan's qualifiers are, from the start on
  pub readonly period: Period? = none,
  pub readonly rides: List<Ride> = [],
  pub readonly flags: List<Flag> = [],
  pub readonly is_final: Bool = false,
  pub readonly tiebreak: List<Text>? = none,  // the head judge's order for tied surfers
  pub readonly ruled_ties: List<Tie> = [],    // the ties that stood when it was given
}
  // So removing a heat that hasn't started loses nobody's work.
  claim if @period is none { @rides.is_empty() and @flags.is_empty() and not @is_final }

  // It has 2 to 8 surfers, and its qualifiers all join as it starts.
  claim 2 <= @plan.size() <= 8
  claim @qualified.size == if @period is none { 0 } else { @plan.qualifiers.size }

  // No heat gets more than its minutes.
  claim if @period is some(period) { period.ends_at <= period.started_at + 1m * @plan.minutes }

  // Nothing is outstanding in a final heat.
  claim if @is_final {
    every ride in @rides { ride.judging is not :open(_) }
  }
  claim if @is_final {
    every flag in @flags { flag.ruling is not :pending }
  }

  // No judge has two seats, and every ride is judged by the whole panel.
  claim every at, judge in @plan.panel { not @plan.panel[..at].has(judge) }
  claim every ride in @rides { is_judged_by(ride, @plan.panel) }

  // Every ride and every flag counts for just one surfer.
  claim every at, surfer in @plan.surfers { not @plan.surfers[..at].has(surfer) }
  claim every at, surfer in @qualified {
    not (@plan.surfers.has(surfer) or @qualified[..at].has(surfer))
  }
  claim every ride in @rides { is_among(ride.surfer, @plan.surfers, @qualified) }
  claim every flag in @flags { is_among(flag.surfer, @plan.surfers, @qualified) }

  // A tiebreak leaves nobody out.
  claim if @tiebreak is some(order) {
    @period is not none
      and @plan.surfers.all(surfer => order.has(surfer))
      and @qualified.all(surfer => order.has(surfer))
  }

  // No tie counts as ruled on unless there's a tiebreak.
  claim if @tiebreak is none { @ruled_ties.is_empty() }

spec fn is_among(surfer: Str, named: [Name], qualified: [Name]) -> Bool {
  named.any(name => name == surfer) or qualified.any(name => name == surfer)
}

pub Heat is store.Row {
  version = 2
  fn upgrade(take old: HeatV1) -> Heat { old.upgraded() }
}

pub fn Heat.new(plan: Plan) -> Heat {
  require 2 <= plan.size() <= 8
  claim if succeeds { result.plan == plan and result.period is none }

  if has_repeated_name(plan.surfers) {
    fail error.bad_request("Two surfers have the same name.", code: "repeated_surfer")
  }

  if Set.of(plan.panel).size < plan.panel.size {
    fail error.bad_request("A judge can have only one seat on the panel.", code: "repeated_judge")
  }

  Heat { plan }
}

fn has_repeated_name(surfers: [Name]) -> Bool {
  Set.of(surfers.map(surfer => surfer_key(surfer))).size < surfers.size
}

pub fn Heat.surfers(self) -> List<Name> { @plan.surfers + @qualified }

// ## Rides

pub fn Heat.ride(self, number: Int) -> Ride { @rides[index_of(number, @rides.size)] }

// Fails with 404 unless one of `count` items has this number.
fn index_of(number: Int, count: Size) -> Size {
  claim succeeds == (1 <= number <= count)
  claim if succeeds { result == number - 1 }

  if not (1 <= number <= count) { fail error.not_found() }
  number - 1
}

fn Heat.check_surfer(self, surfer: Str) {
  if not @surfers().any(name => name == surfer) {
    fail error.bad_request("That surfer isn't in this heat.", code: "unknown_surfer")
  }
}

fn Heat.check_not_logged(self, surfer: Str, caught_at: Moment) {
  same_wave = @rides.find_where(ride => {
    ride.surfer == surfer
      and ride.judging is not :void(_)
      and (ride.caught_at - caught_at).abs() < min_wave_gap
  })

  if same_wave is some(at) {
    fail error.conflict("That wave is already logged as ride {at + 1}.", code: "already_logged")
  }
}

// Whether each of the surfer's rides is void, or at least 10 seconds from this time.
spec fn is_clear_of(rides: [Ride], surfer: Str, time: Moment) -> Bool {
  every ride in rides {
    if ride.surfer == surfer and ride.judging is not :void(_) {
      time - ride.caught_at >= 10s or ride.caught_at - time >= 10s
    }
  }
}

// If the ride has no `given_time`, its wave was caught just now. `is_another_wave` is an official's
// word that it's none of the waves that have been logged.
pub fn Heat.add_ride(
  edit self,
  surfer: Str,
  given_time: Moment?,
  now: Moment,
  is_another_wave: Bool = false,
) {
  // A new wave can be caught just now while the heat runs, and never once it has ended.
  claim if given_time is none {
    succeeds
      == ((old self).status(now) is :running
        and old @period is some(period)
        and period.started_at <= now
        and (old @surfers()).any(name => name == surfer)
        and (old @rides).size < max_rides
        and (is_another_wave or is_clear_of(old @rides, surfer, now)))
  }

  // Any new wave that a surfer has caught in the heat can be logged while there's room, and none
  // that's yet to come. `now` stands for its whole millisecond, as the store gives no finer time.
  claim if given_time is some(time) {
    succeeds
      == (not old @is_final
        and old @period is some(period)
        and period.started_at <= time < period.ends_at
        and (time.ms() <= now.ms() or (old self).status(now) is :ended)
        and (old @surfers()).any(name => name == surfer)
        and (old @rides).size < max_rides
        and (is_another_wave or is_clear_of(old @rides, surfer, time)))
  }

  // It adds one ride, for that surfer and that wave.
  claim if succeeds {
    @rides.size == (old @rides).size + 1
      and @rides.last() is some(added)
      and added.surfer == surfer
      and added.caught_at == (given_time else now)
  }

  // Nobody gets two rides for one wave, unless an official said that they're two.
  claim if succeeds and not is_another_wave and @rides.last() is some(added) {
    is_clear_of(@rides[..@rides.size - 1], added.surfer, added.caught_at)
  }

  @check_not_final()
  @check_surfer(surfer)
  period = @started_period()
  caught_at = given_time else now
  has_happened = if @status(now) is :ended {
    given_time is not none
  } else {
    caught_at.ms() <= now.ms()
  }

  if not (period.started_at <= caught_at < period.ends_at and has_happened) {
    fail error.conflict("A wave has to have been caught during the heat.", code: "outside_heat")
  }

  if @rides.size >= max_rides {
    fail error.conflict("A heat can have {max_rides} rides.", code: "too_many_rides")
  }

  if not is_another_wave { @check_not_logged(surfer, caught_at) }
  @rides.push(Ride { surfer, caught_at, judging: :open(@plan.panel.map(judge => Seat { judge })) })
}

// See `Ride.note_mark`.
pub fn Heat.note_mark(edit self, number: Int, judge: Str, sealed_mark: fn(Str) -> Mark) {
  @check_not_final()
  @rides[index_of(number, @rides.size)].note_mark(judge, sealed_mark)
}

// For a ride that was logged by mistake. It counts for nothing, and if it was open, its marks stay
// sealed for good. Voiding it again changes nothing.
pub fn Heat.void_ride(edit self, number: Int, reason: Reason? = none) {
  claim succeeds == (not old @is_final and 1 <= number <= (old @rides).size)
  claim if succeeds {
    @rides[number - 1].judging is :void(record) and match old @rides[number - 1].judging {
      :open(_) => record.card is none and record.reason == reason
      :scored(card) => record.card == card and record.reason == reason
      :void(first) => record == first
    }
  }

  claim every at, ride in old @rides { at == number - 1 or @rides[at] == ride }

  @check_not_final()
  @rides[index_of(number, @rides.size)].void(reason)
}

// ## Interference

pub fn Heat.flag(self, number: Int) -> Flag { @flags[index_of(number, @flags.size)] }

pub fn Heat.add_flag(edit self, judge: Str, surfer: Str, note: Note, now: Moment) {
  @check_not_final()
  @check_surfer(surfer)
  _ = @started_period()
  if @flags.count(flag => flag.raised_by == judge) >= max_flags_per_judge {
    fail error.conflict(
      "A judge can raise {max_flags_per_judge} flags in a heat.",
      code: "too_many_flags",
    )
  }

  @flags.push(Flag { surfer, note, raised_by: judge, raised_at: now })
}

pub fn Heat.uphold(edit self, number: Int, given_incident: Incident?) {
  // The head judge has to give a number only if the flag has none and its surfer has an incident.
  claim succeeds
    == (not old @is_final
      and (old @flags).get(number - 1) is some(named)
      and (given_incident is not none or named.ruling is :upheld(_) or every flag in old @flags {
        flag.surfer != named.surfer or flag.ruling is not :upheld(_)
      }))

  claim if succeeds {
    before = old @flags[number - 1].ruling
    kept: Incident = if before is :upheld(incident) { incident } else { 1 }
    is_ruled(old self, self, number, :upheld(given_incident else kept))
  }

  @check_not_final()
  at = index_of(number, @flags.size)
  incident = given_incident else @flags[at].incident() else @first_incident(@flags[at].surfer)
  @flags[at].ruling = :upheld(incident)
}

// Once a surfer has an incident, only the head judge knows whether a flag is for the same one.
fn Heat.first_incident(self, surfer: Str) -> Incident {
  if @flags.any(flag => flag.surfer == surfer and flag.ruling is :upheld(_)) {
    fail error.conflict(
      "A flag against that surfer is already upheld, so say which incident this one is for.",
      code: "incident_needed",
    )
  }

  1
}

pub fn Heat.dismiss(edit self, number: Int) {
  claim succeeds == (not old @is_final and 1 <= number <= (old @flags).size)
  claim if succeeds { is_ruled(old self, self, number, :dismissed) }

  @check_not_final()
  @flags[index_of(number, @flags.size)].ruling = :dismissed
}

// Whether the flag with this number was given this ruling, and no other flag's has changed.
spec fn is_ruled(was: Heat, now: Heat, number: Int, ruling: Ruling) -> Bool {
  now.flags.size == was.flags.size and every at, flag in now.flags {
    flag.ruling == if at == number - 1 { ruling } else { was.flags[at].ruling }
  }
}

pub fn Heat.incidents(self, surfer: Str) -> Set<Incident> {
  claim every incident: Incident { result.has(incident) == stands(@flags, surfer, incident) }

  Set.of(@flags.filter(flag => flag.surfer == surfer).filter_map(flag => flag.incident()))
}

// Whether any flag against the surfer is upheld as this incident.
pub spec fn stands(flags: [Flag], surfer: Str, incident: Incident) -> Bool {
  any flag in flags { flag.surfer == surfer and flag.ruling == :upheld(incident) }
}

// ## Absent judges

// `joining` takes the seat, and the marks that are owed from it. The marks that `leaving` has given
// stand, since the substitute may not have seen those waves.
pub fn Heat.substitute(edit self, leaving: Str, joining: Str) {
  // An absent judge needn't hold up a heat, since anyone who is new to it can take their seat.
  claim if not old @is_final
      and (old @plan.panel).has(leaving)
      and not (old @plan.panel).has(joining)
      and not (old @rides).any(
        ride => ride.judging is :open(seats) and seats.any(seat => seat.judge == joining)
      ) {
    succeeds
  }

  claim if succeeds { @plan.panel.has(joining) and not @plan.panel.has(leaving) }

  @check_not_final()
  if not @plan.panel.has(leaving) {
    fail error.conflict("The judge who is leaving isn't on the panel.", code: "not_on_panel")
  }

  if @plan.panel.has(joining) {
    fail error.conflict(
      "The judge who is joining is already on the panel.",
      code: "already_on_panel",
    )
  }

  // A judge who left may come back in another seat.
  if @rides.find_where(ride => ride.awaits(leaving) and ride.has_seat_for(joining)) is some(at) {
    fail error.conflict("That judge would mark ride {at + 1} twice.", code: "would_mark_twice")
  }

  @plan.panel = @plan.panel.map(judge => if judge == leaving { Text(joining) } else { judge })
  @rides = @rides.map(ride => ride.handed_over(leaving, joining))
}

pub fn Heat.set_head_judge(edit self, judge: Str) {
  @check_not_final()
  @plan.head_judge = judge
}

// ## The result

// Records a surf-off or the contest's seeding. `ties` are the ones that stand now.
pub fn Heat.set_tiebreak(edit self, tiebreak: [Text], ties: [Tie], now: Moment) {
  claim succeeds
    == ((old self).status(now) is :ended
      and tiebreak.size == (old self).surfers().size
      and every surfer in (old self).surfers() { tiebreak.has(surfer) })
  claim if succeeds { self == Heat { ..old self, tiebreak, ruled_ties: ties } }

  @check_not_final()
  @check_ended(now)
  if tiebreak.size != @surfers().size or not @surfers().all(surfer => tiebreak.has(surfer)) {
    fail error.bad_request("The order has to name each surfer once.", code: "bad_order")
  }

  @tiebreak = tiebreak
  @ruled_ties = ties
}

fn Heat.withdraw_tiebreak(edit self) {
  @tiebreak = none
  @ruled_ties = []
}

// The last step of `finalizing.finalize`, which has the conditions.
pub fn Heat.set_final(edit self) {
  proved require @period is not none
  proved require every ride in @rides { ride.judging is not :open(_) }
  proved require every flag in @flags { flag.ruling is not :pending }
  claim self == (old self).as_final()

  @is_final = true
}

pub spec fn Heat.as_final(self) -> Heat { Heat { ..self, is_final: true } }

pub fn Heat.check_not_final(self) {
  if @is_final {
    fail error.conflict("The heat is final.", code: "heat_final")
  }
}
