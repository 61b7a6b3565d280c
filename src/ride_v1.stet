// A ride as it was saved before void ones had a record. The store upgrades these as it reads them.
part of ride

type JudgingV1 = open(Seats) | scored(Scorecard) | void

data RideV1 { surfer: Text, caught_at: Moment, judging: JudgingV1 }

pub RideV1 is store.Row

fn RideV1.upgraded(take self) -> Ride {
  claim result.surfer == @surfer and result.caught_at == @caught_at
  claim match @judging {
    :open(seats) => result.judging == :open(seats)
    :scored(card) => result.judging == :scored(card)
    :void => result.judging is :void(record) and record.card is none and record.reason is none
  }

  RideV1 { surfer, caught_at, judging: saved } = take self
  judging: Judging = match take saved {
    :open(seats) => :open(seats)
    :scored(card) => :scored(card)
    :void => :void(VoidRecord {})
  }

  Ride { surfer, caught_at, judging }
}
