// Who is winning a heat.
import ./heat { Heat }
import ./scoring { Mark, Points, Tally, tally }

pub data Standing { place: Int, surfer: Text, tally: Tally }

// The leader comes first. Surfers who can't be separated share a place, in the plan's order.
pub fn standings(heat: Heat) -> List<Standing> {
  tallies = heat.plan.surfers.map(surfer => tally_of(heat, surfer))
  unsorted = List.filled_by(tallies.size, at => Standing {
    place: place(tallies[at], tallies),
    surfer: heat.plan.surfers[at],
    tally: tallies[at],
  })

  unsorted.sorted_by(standing => standing.place)
}

// A ride counts for nothing until it's scored, and nor does a flag until it's upheld.
fn tally_of(heat: Heat, surfer: Str) -> Tally {
  scores = heat.rides.filter(ride => ride.surfer == surfer).filter_map(ride => ride.score())
  penalties = heat.flags.count(flag => flag.surfer == surfer and flag.ruling is :upheld)
  tally(scores, penalties, heat.plan.penalty_percent)
}

fn place(own: Tally, field: [Tally]) -> Int { 1 + field.count(other => beats(other, own)) }

fn beats(one: Tally, other: Tally) -> Bool {
  if one.total != other.total { one.total > other.total } else { tiebreak(one) > tiebreak(other) }
}

// Equal totals are split by the best wave, then the third best, the fourth and so on. The second
// has had its say in the total. A wave of 0 is no better than none.
fn tiebreak(own: Tally) -> List<Mark> { [own.best] + own.other_waves.filter(score => score > 0) }
