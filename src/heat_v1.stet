// A heat as it was saved before incidents had numbers. The store upgrades these as it reads them.
part of heat

type RulingV1 = pending | upheld | dismissed

data FlagV1 {
  surfer: Text,
  note: Note,
  raised_by: Text,
  raised_at: Moment,
  ruling: RulingV1 = :pending,
}

// These are the claims that it was saved under, which the upgrade needs in order to make a Heat.
type HeatV1 {
  plan: Plan,
  period: Period? = none,
  rides: List<Ride> = [],
  flags: List<FlagV1> = [],
  is_final: Bool = false,
}
  claim if @period is none { @rides.is_empty() and @flags.is_empty() and not @is_final }
  claim if @period is some(period) { period.ends_at <= period.started_at + 1m * @plan.minutes }
  claim if @is_final {
    every ride in @rides { ride.judging is not :open(_) }
  }
  claim if @is_final {
    every flag in @flags { flag.ruling is not :pending }
  }
  claim every at, judge in @plan.panel { not @plan.panel[..at].has(judge) }
  claim every ride in @rides { is_judged_by(ride, @plan.panel) }
  claim every at, surfer in @plan.surfers { not @plan.surfers[..at].has(surfer) }
  claim every ride in @rides { @plan.surfers.any(surfer => surfer == ride.surfer) }
  claim every flag in @flags { @plan.surfers.any(surfer => surfer == flag.surfer) }

pub HeatV1 is store.Row

fn HeatV1.upgraded(self) -> Heat {
  Heat {
    plan: @plan,
    period: @period,
    rides: @rides,
    flags: List.filled_by(@flags.size, at => @flags[at].upgraded(@flags[..at])),
    is_final: @is_final,
  }
}

// Each upheld flag cost a penalty, so each is an incident of its own.
fn FlagV1.upgraded(self, earlier: [FlagV1]) -> Flag {
  ruling: Ruling = match @ruling {
    :pending => :pending
    :upheld => :upheld(1 + earlier.count(flag => flag.surfer == @surfer and flag.ruling is :upheld))
    :dismissed => :dismissed
  }

  Flag { surfer: @surfer, note: @note, raised_by: @raised_by, raised_at: @raised_at, ruling }
}
