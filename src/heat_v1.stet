// A heat as it was saved before incidents had numbers. The store upgrades these as it reads them.
part of heat

type RulingV1 = pending | upheld | dismissed

data FlagV1 {
  surfer: Text,
  note: Note,
  raised_by: Text,
  raised_at: Moment,
  ruling: RulingV1 = :pending,
}

// These are the claims that it was saved under, which the upgrade needs in order to make a Heat.
type HeatV1 {
  plan: Plan,
  period: Period? = none,
  rides: List<Ride> = [],
  flags: List<FlagV1> = [],
  is_final: Bool = false,
}
  claim 2 <= @plan.surfers.size and @plan.qualifiers.is_empty()
  claim if @period is none { @rides.is_empty() and @flags.is_empty() and not @is_final }
  claim if @period is some(period) { period.ends_at <= period.started_at + 1m * @plan.minutes }
  claim if @is_final {
    every ride in @rides { ride.judging is not :open(_) }
  }
  claim if @is_final {
    every flag in @flags { flag.ruling is not :pending }
  }
  claim every at, judge in @plan.panel { not @plan.panel[..at].has(judge) }
  claim every ride in @rides { is_judged_by(ride, @plan.panel) }
  claim every at, surfer in @plan.surfers { not @plan.surfers[..at].has(surfer) }
  claim every ride in @rides { @plan.surfers.any(surfer => surfer == ride.surfer) }
  claim every flag in @flags { @plan.surfers.any(surfer => surfer == flag.surfer) }

pub HeatV1 is store.Row

fn HeatV1.upgraded(self) -> Heat {
  // A heat's standings are made from its plan, its rides and each surfer's number of penalties.
  claim result.plan == @plan and result.rides == @rides
  claim result.period == @period and result.is_final == @is_final
  claim every surfer in @plan.surfers {
    result.incidents(surfer).size == penalties_v1(@flags, surfer)
  } by {
    numbered_from_one(@flags, result.flags, surfer)
    size_of_run(result.incidents(surfer), penalties_v1(@flags, surfer))
  }

  Heat {
    plan: @plan,
    period: @period,
    rides: @rides,
    flags: List.filled_by(@flags.size, at => @flags[at].upgraded(@flags[..at])),
    is_final: @is_final,
  }
}

// Each upheld flag cost a penalty, so each is an incident of its own.
fn FlagV1.upgraded(self, earlier: [FlagV1]) -> Flag {
  ruling: Ruling = match @ruling {
    :pending => :pending
    :upheld => :upheld(1 + earlier.count(flag => flag.surfer == @surfer and flag.ruling is :upheld))
    :dismissed => :dismissed
  }

  Flag { surfer: @surfer, note: @note, raised_by: @raised_by, raised_at: @raised_at, ruling }
}

// ## The proof that no penalty is gained or lost

spec fn penalties_v1(flags: [FlagV1], surfer: Str) -> Int {
  flags.count(flag => flag.surfer == surfer and flag.ruling is :upheld)
}

proof fn numbered_from_one(was: [FlagV1], now: [Flag], surfer: Str) {
  require now.size == was.size
  require every at, flag in now {
    flag.surfer == was[at].surfer
      and (flag.ruling is :upheld(_)) == (was[at].ruling is :upheld)
      and if flag.ruling is :upheld(incident) {
        incident == 1 + penalties_v1(was[..at], flag.surfer)
      }
  }

  claim every incident: Incident {
    stands(now, surfer, incident) == (incident <= penalties_v1(was, surfer))
  }

  if not was.is_empty() {
    numbered_from_one(was[..was.size - 1], now[..was.size - 1], surfer)
  }
}

proof fn size_of_run(incidents: Set<Incident>, last: Int) {
  require last >= 0, every incident: Incident { incidents.has(incident) == (incident <= last) }
  claim incidents.size == last

  numbers = incidents.keys().map(incident => Int(incident))
  pigeonhole_in_range(numbers, number => number, 1, last + 1)
  pigeonhole(range_list(1, last + 1), number => number, numbers)
}
