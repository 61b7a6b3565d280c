// One wave that a surfer rode, and how far its judging has got.
import ./scoring { max_panel, min_panel }

pub data Seat { judge: Text, has_marked: Bool = false }
pub type Seats = List<Seat> where min_panel <= it.size <= max_panel

pub type Judging = open(Seats)

pub data Ride { surfer: Text, caught_at: Moment, judging: Judging }

// The judges whose marks are outstanding.
pub fn Ride.awaited(self) -> List<Text> {
  :open(seats) = @judging
  seats.filter(seat => not seat.has_marked).map(seat => seat.judge)
}
