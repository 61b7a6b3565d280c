// One wave that a surfer rode, and how far its judging has got.
part ride_v1

import error
import server/store
import ./scoring { Mark, max_panel, min_panel, ride_score }

pub data Seat { judge: Text, has_marked: Bool = false }
pub type Seats = List<Seat> where min_panel <= it.size <= max_panel

pub data GivenMark { judge: Text, mark: Mark }
pub type Scorecard = List<GivenMark> where min_panel <= it.size <= max_panel

pub type Reason = Text where it.char_count() <= 200, "can have up to 200 characters"

// What's kept of a void ride. It has a `card` only if it had been scored, since the marks of an
// open one stay sealed for good.
pub data VoidRecord { card: Scorecard? = none, reason: Reason? = none }

// An open ride knows who has marked it, but not what they gave. So whatever is worked out from a
// ride can be shown to anyone.
pub type Judging = open(Seats) | scored(Scorecard) | void(VoidRecord)

pub data Ride { surfer: Text, caught_at: Moment, judging: Judging }

pub Ride is store.Row {
  version = 2
  fn upgrade(take old: RideV1) -> Ride { old.upgraded() }
}

// Whether the ride has one judge for each of the panel's seats, and no judge twice. A judge who has
// marked it may since have left. But an open ride awaits somebody, and only those who have the
// seats now, so it can always be finished.
pub spec fn is_judged_by(ride: Ride, panel: [Text]) -> Bool {
  match ride.judging {
    :open(seats) => seats.size == panel.size
      and (every at, seat in seats {
        every earlier in 0..at { seats[earlier].judge != seat.judge }
      })
      and (any seat in seats { not seat.has_marked })
      and every at, seat in seats { seat.has_marked or seat.judge == panel[at] }
    :scored(card) => card.size == panel.size and every at, given in card {
      every earlier in 0..at { card[earlier].judge != given.judge }
    }
    :void(_) => true
  }
}

// The judges whose marks are outstanding.
pub fn Ride.awaited(self) -> List<Text> {
  :open(seats) = @judging else return []
  seats.filter(seat => not seat.has_marked).map(seat => seat.judge)
}

// The marks that anyone may see, whether or not they count.
pub fn Ride.shown_card(self) -> read Scorecard? {
  match @judging {
    :open(_) => none
    :scored(card) => card
    :void(record) => record.card
  }
}

pub fn card_score(card: Scorecard) -> Mark { ride_score(card.map(given => given.mark)) }

// What the ride counts for in the standings. A void one has none, whatever it shows.
pub fn Ride.score(self) -> Mark? {
  claim if @judging is :scored(card) {
    result == ride_score(card.map(given => given.mark))
  } else {
    result is none
  }

  :scored(card) = @judging else return none
  card_score(card)
}

pub fn Ride.void(edit self, reason: Reason?) {
  if @judging is not :void(_) { @judging = :void(VoidRecord { card: @shown_card(), reason }) }
}

// Notes that `judge` has given a mark, or corrected one. If that was the last to come in, the ride
// is scored, and only then is `sealed_mark` asked what each judge gave.
pub fn Ride.note_mark(edit self, judge: Str, sealed_mark: fn(Str) -> Mark) {
  claim succeeds == (old @judging is :open(before) and before.any(seat => seat.judge == judge))
  claim if succeeds and old @judging is :open(before) {
    if before.all(seat => seat.has_marked or seat.judge == judge) {
      @judging is :scored(card) and card.size == before.size and every at, seat in before {
        card[at].judge == seat.judge and card[at].mark == sealed_mark(seat.judge)
      }
    } else {
      @judging is :open(after) and after.size == before.size and every at, seat in before {
        after[at].judge == seat.judge
          and after[at].has_marked == (seat.has_marked or seat.judge == judge)
      }
    }
  }

  seats = @open_seats()
  if not seats.any(seat => seat.judge == judge) {
    fail error.conflict("Another judge has marked this ride from your seat.", code: "not_your_ride")
  }

  noted = seats.map(seat => Seat { ..seat, has_marked: seat.has_marked or seat.judge == judge })
  @judging = if noted.all(seat => seat.has_marked) {
    :scored(noted.map(seat => GivenMark { judge: seat.judge, mark: sealed_mark(seat.judge) }))
  } else {
    :open(noted)
  }
}

pub fn Ride.awaits(self, judge: Str) -> Bool {
  @judging is :open(seats) and seats.any(seat => seat.judge == judge and not seat.has_marked)
}

pub fn Ride.has_seat_for(self, judge: Str) -> Bool {
  @judging is :open(seats) and seats.any(seat => seat.judge == judge)
}

// The same ride, but `joining` owes the mark if `leaving` did.
pub fn Ride.handed_over(self, leaving: Str, joining: Str) -> Ride {
  :open(seats) = @judging else return self
  handed = seats.map(seat => if seat.judge == leaving and not seat.has_marked {
    Seat { judge: joining }
  } else {
    seat
  })

  Ride { ..self, judging: :open(handed) }
}

fn Ride.open_seats(self) -> Seats {
  match @judging {
    :open(seats) => seats
    :scored(_) => fail error.conflict("All of this ride's marks are in.", code: "already_scored")
    :void(_) => fail error.conflict("The ride is void.", code: "ride_void")
  }
}
