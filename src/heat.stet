// One heat, and what's always true of it. The ways in which it can change are in its parts. None of
// them knows anything of callers or of the store.
part heat_plan, heat_clock, heat_rides, heat_flags, heat_judges, heat_result, heat_v1

import error
import json { Json }
import server/store
import ./names { Name, surfer_key }
import ./ride { Reason, Ride, Seat, is_judged_by }
import ./scoring { Mark, Percent, max_panel, min_panel }

// Rides and flags are numbered from 1, and are never removed.
pub type Heat {
  pub readonly plan: Plan,
  pub readonly qualified: Surfers = [],  // who the plan's qualifiers are, from the start on
  pub readonly period: Period? = none,
  pub readonly rides: List<Ride> = [],
  pub readonly flags: List<Flag> = [],
  pub readonly is_final: Bool = false,
  pub readonly tiebreak: List<Text>? = none,  // the head judge's order for tied surfers
  pub readonly ruled_ties: List<Tie> = [],    // the ties that stood when it was given
}
  // So removing a heat that hasn't started loses nobody's work.
  claim if @period is none { @rides.is_empty() and @flags.is_empty() and not @is_final }

  // It has 2 to 8 surfers, and its qualifiers all join as it starts.
  claim 2 <= @plan.size() <= 8
  claim @qualified.size == if @period is none { 0 } else { @plan.qualifiers.size }

  // No heat gets more than its minutes.
  claim if @period is some(period) { period.ends_at <= period.started_at + 1m * @plan.minutes }

  // Nothing is outstanding in a final heat.
  claim if @is_final {
    every ride in @rides { ride.judging is not :open(_) }
  }
  claim if @is_final {
    every flag in @flags { flag.ruling is not :pending }
  }

  // No judge has two seats, and every ride is judged by the whole panel.
  claim every at, judge in @plan.panel { not @plan.panel[..at].has(judge) }
  claim every ride in @rides { is_judged_by(ride, @plan.panel) }

  // Every ride and every flag counts for just one surfer.
  claim every at, surfer in @plan.surfers { not @plan.surfers[..at].has(surfer) }
  claim every at, surfer in @qualified {
    not (@plan.surfers.has(surfer) or @qualified[..at].has(surfer))
  }
  claim every ride in @rides { is_among(ride.surfer, @plan.surfers, @qualified) }
  claim every flag in @flags { is_among(flag.surfer, @plan.surfers, @qualified) }

  // A tiebreak leaves nobody out.
  claim if @tiebreak is some(order) {
    @period is not none
      and @plan.surfers.all(surfer => order.has(surfer))
      and @qualified.all(surfer => order.has(surfer))
  }

  // No tie counts as ruled on unless there's a tiebreak.
  claim if @tiebreak is none { @ruled_ties.is_empty() }

spec fn is_among(surfer: Str, named: [Name], qualified: [Name]) -> Bool {
  named.any(name => name == surfer) or qualified.any(name => name == surfer)
}

pub Heat is store.Row {
  version = 2
  fn upgrade(take old: HeatV1) -> Heat { old.upgraded() }
}

pub fn Heat.new(plan: Plan) -> Heat {
  require 2 <= plan.size() <= 8
  claim if succeeds { result.plan == plan and result.period is none }

  if has_repeated_name(plan.surfers) {
    fail error.bad_request("Two surfers have the same name.", code: "repeated_surfer")
  }

  if Set.of(plan.panel).size < plan.panel.size {
    fail error.bad_request("A judge can have only one seat on the panel.", code: "repeated_judge")
  }

  Heat { plan }
}

fn has_repeated_name(surfers: [Name]) -> Bool {
  Set.of(surfers.map(surfer => surfer_key(surfer))).size < surfers.size
}

pub fn Heat.surfers(self) -> List<Name> { @plan.surfers + @qualified }

// ## Checks that several parts make

pub fn Heat.check_not_final(self) {
  if @is_final {
    fail error.conflict("The heat is final.", code: "heat_final")
  }
}

fn Heat.check_surfer(self, surfer: Str) {
  if not @surfers().any(name => name == surfer) {
    fail error.bad_request("That surfer isn't in this heat.", code: "unknown_surfer")
  }
}

// Fails with 404 unless one of `count` items has this number.
fn index_of(number: Int, count: Size) -> Size {
  claim succeeds == (1 <= number <= count)
  claim if succeeds { result == number - 1 }

  if not (1 <= number <= count) { fail error.not_found() }
  number - 1
}
