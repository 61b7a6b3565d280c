// Who is winning a heat.
import ./heat { Heat }
import ./scoring { Mark, Points, Tally, is_nth_best, tally }

pub data Standing { place: Int, surfer: Text, tally: Tally }

// The leader comes first. Surfers who can't be separated share a place, in the plan's order.
pub fn standings(heat: Heat) -> List<Standing> {
  claim result.size == heat.plan.surfers.size
  claim every surfer in heat.plan.surfers {
    any row in result { row.surfer == surfer }
  }

  claim every row in result { row.tally == tally_of(heat, row.surfer) }

  // Nobody is placed level with, or below, a surfer who has a lower total.
  claim every one in result {
    every other in result {
      if one.tally.total > other.tally.total { one.place < other.place }
    }
  }

  tallies = heat.plan.surfers.map(surfer => tally_of(heat, surfer))
  unsorted = List.filled_by(tallies.size, at => Standing {
    place: place(tallies[at], tallies),
    surfer: heat.plan.surfers[at],
    tally: tallies[at],
  })

  prove every one in 0..tallies.size {
    every other in 0..tallies.size {
      if tallies[one].total > tallies[other].total { unsorted[one].place < unsorted[other].place }
    }
  } by {
    higher_total_places_higher(tallies, one, other)
  }

  unsorted.sorted_by(standing => standing.place)
}

// A ride counts for nothing until it's scored, and nor does a flag until it's upheld.
fn tally_of(heat: Heat, surfer: Str) -> Tally {
  claim is_nth_best(result.best, 1, scores_of(heat, surfer))
  claim is_nth_best(result.second, 2, scores_of(heat, surfer))
  claim result.penalty.units == result.second.units * percent_lost(heat, surfer) / 100
  claim result.total == result.best + result.second - result.penalty

  // A surfer loses nothing unless a flag against them has been upheld.
  claim result.total == result.best + result.second
    or any flag in heat.flags { flag.surfer == surfer and flag.ruling == :upheld }

  scores = heat.rides.filter(ride => ride.surfer == surfer).filter_map(ride => ride.score())
  penalties = heat.flags.count(flag => flag.surfer == surfer and flag.ruling is :upheld)
  tally(scores, penalties, heat.plan.penalty_percent)
}

spec fn scores_of(heat: Heat, surfer: Str) -> [Mark] {
  heat.rides.filter(ride => ride.surfer == surfer).filter_map(ride => ride.score())
}

spec fn percent_lost(heat: Heat, surfer: Str) -> Int {
  upheld = heat.flags.count(flag => flag.ruling == :upheld and flag.surfer == surfer)
  min(100, upheld * heat.plan.penalty_percent)
}

fn place(own: Tally, field: [Tally]) -> Int { 1 + field.count(other => beats(other, own)) }

proof fn higher_total_places_higher(field: [Tally], one: Int, other: Int) {
  require 0 <= one < field.size, 0 <= other < field.size
  claim if field[one].total > field[other].total {
    place(field[one], field) < place(field[other], field)
  }

  // Whoever beats the one also beats the other, and so does the one.
  if field[one].total > field[other].total {
    rest = field.without(one)
    prove every rival in rest {
      if beats(rival, field[one]) { beats(rival, field[other]) }
    }

    prove rest.count(rival => beats(rival, field[one]))
      <= rest.count(rival => beats(rival, field[other]))
  }
}

fn beats(one: Tally, other: Tally) -> Bool {
  if one.total != other.total { one.total > other.total } else { tiebreak(one) > tiebreak(other) }
}

// Equal totals are split by the best wave, then the third best, the fourth and so on. The second
// has had its say in the total. A wave of 0 is no better than none.
fn tiebreak(own: Tally) -> List<Mark> { [own.best] + own.other_waves.filter(score => score > 0) }
