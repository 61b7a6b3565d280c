// Who is winning a heat.
part needs, standings_lemmas, ties

import error
import ./heat { Heat, Incident, Tie, stands }
import ./names { Name }
import ./ride { Ride }
import ./scoring {
  Mark, Percent, Points, Tally, are_other_waves, is_descending, is_nth_best, tally,
}

// All that decides a surfer's place. `tiebreak_rank` is where the tiebreak has them, from 0.
pub data Showing { tally: Tally, tiebreak_rank: Size }

pub data Standing { place: Int, surfer: Name, showing: Showing }

// The leader comes first. Surfers who share a place are in the order of `Heat.surfers`, which has
// the named ones and then the qualifiers.
pub fn standings(heat: Heat) -> List<Standing> {
  claim result.size == heat.surfers().size
  claim every surfer in heat.surfers() {
    any row in result { row.surfer == surfer }
  }

  claim every row in result { row.showing == showing_of(heat, row.surfer) }
  claim every row in result { is_descending(row.showing.tally.other_waves) }

  // It takes a tiebreak to rank one surfer ahead of another.
  claim every one in result {
    every other in result {
      if one.showing.tiebreak_rank != other.showing.tiebreak_rank {
        heat.tiebreak is not none and one.surfer != other.surfer
      }
    }
  }

  // A place is one more than the number of surfers who are ahead.
  claim every row in result {
    row.place == 1 + result.count(other => is_ahead(other.showing, row.showing))
  }

  // The rows are in the order of their places, and then of the heat's surfers.
  claim every at in 1..result.size {
    (above, below) = (result[at - 1], result[at])
    above.place < below.place
      or (above.place == below.place and is_listed_before(heat, above.surfer, below.surfer))
  }

  // No place is skipped, except after one that's shared.
  claim every at, row in result {
    row.place == at + 1 or (at > 0 and row.place == result[at - 1].place)
  }

  // Nobody is placed level with, or below, a surfer who has a lower total.
  claim every one in result {
    every other in result {
      if one.showing.tally.total > other.showing.tally.total { one.place < other.place }
    }
  }

  surfers = heat.surfers()
  showings = surfers.map(surfer => showing_of(heat, surfer))
  unsorted = List.filled_by(showings.size, at => Standing {
    place: place(showings[at], showings),
    surfer: surfers[at],
    showing: showings[at],
  })

  prove every own in showings {
    place(own, showings) == 1 + showings.count(other => is_ahead(other, own))
  }

  prove unsorted.map(row => row.showing) == showings

  // Each row has its place before the sort.
  prove every row in unsorted {
    row.place == 1 + unsorted.count(other => is_ahead(other.showing, row.showing))
  }

  rows = unsorted.sorted_by(standing => standing.place)

  // Sorting doesn't change how many are ahead of a row.
  prove is_placed(rows)
  proof places_follow(rows)
  rows
}

// The surfer who has this place to themselves. It's none if a shared place covers it.
pub fn sole_holder(heat: Heat, wanted: Int) -> Name? {
  spec rows = standings(heat)
  claim (result is not none)
    == (1 <= wanted <= rows.size and not is_covered_by_shared_place(rows, wanted))
  claim if result is some(surfer) {
    rows.count(row => row.place == wanted) == 1
      and any row in rows { row.place == wanted and row.surfer == surfer }
  }

  proof held_or_covered(rows, wanted)
  [holder] = standings(heat).filter(row => row.place == wanted) else return none
  holder.surfer
}

fn showing_of(heat: Heat, surfer: Str) -> Showing {
  Showing { tally: tally_of(heat, surfer), tiebreak_rank: tiebreak_rank_of(heat, surfer) }
}

// Until the head judge gives a tiebreak, everyone has the same rank.
fn tiebreak_rank_of(heat: Heat, surfer: Str) -> Size {
  claim if heat.tiebreak is some(names) { names[result] == surfer } else { result == 0 }

  tiebreak = heat.tiebreak else return 0
  tiebreak.find_where(name => name == surfer) else panic("a tiebreak names every surfer")
}

// A ride counts for nothing until it's scored, and nor does a flag until it's upheld.
fn tally_of(heat: Heat, surfer: Str) -> Tally {
  claim is_nth_best(result.best, 1, scores_of(heat, surfer))
  claim is_nth_best(result.second, 2, scores_of(heat, surfer))
  claim are_other_waves(result.other_waves, scores_of(heat, surfer))
  claim is_descending(result.other_waves)
  claim result.penalty.units == result.second.units * percent_lost(heat, surfer) / 100
  claim result.total == result.best + result.second - result.penalty

  // A surfer loses nothing unless a flag against them has been upheld.
  claim result.total == result.best + result.second
    or any flag in heat.flags { flag.surfer == surfer and flag.ruling is :upheld(_) }

  tally(wave_scores(heat, surfer), heat.incidents(surfer).size, heat.plan.penalty_percent)
}

fn wave_scores(heat: Heat, surfer: Str) -> List<Mark> {
  heat.rides.filter(ride => ride.surfer == surfer).filter_map(ride => ride.score())
}

fn place(own: Showing, field: [Showing]) -> Int {
  claim if is_descending(own.tally.other_waves)
      and every other in field { is_descending(other.tally.other_waves) } {
    result == 1 + field.count(other => is_ahead(other, own))
  }

  1 + field.count(other => beats(other, own))
}

fn beats(one: Showing, other: Showing) -> Bool {
  claim if is_descending(one.tally.other_waves) and is_descending(other.tally.other_waves) {
    result == is_ahead(one, other)
  }

  if one.tiebreak_rank < other.tiebreak_rank {
    not outscores(other.tally, one.tally)
  } else {
    outscores(one.tally, other.tally)
  }
}

fn outscores(one: Tally, other: Tally) -> Bool {
  claim if is_descending(one.other_waves) and is_descending(other.other_waves) {
    result == is_ahead_on_waves(one, other)
  }

  proof countback_is_by_rank(one, other)
  if one.total != other.total { one.total > other.total } else { countback(one) > countback(other) }
}

// The waves that split equal totals: the best, then the third best, the fourth and so on. The
// second has had its say in the total. A wave of 0 is no better than none.
fn countback(own: Tally) -> List<Mark> { [own.best] + own.other_waves.filter(score => score > 0) }

// ## What the claims above mean
// These repeat the code on purpose, so that a slip in one isn't made in both. They never run.

spec fn scores_of(heat: Heat, surfer: Str) -> [Mark] { scores_among(heat.rides, surfer) }

spec fn scores_among(rides: [Ride], surfer: Str) -> [Mark] {
  rides.filter(ride => ride.surfer == surfer).filter_map(ride => ride.score())
}

spec fn percent_lost(heat: Heat, surfer: Str) -> Int {
  min(100, heat.incidents(surfer).size * heat.plan.penalty_percent)
}

spec fn is_listed_before(heat: Heat, one: Str, other: Str) -> Bool {
  surfers = heat.surfers()
  any at, surfer in surfers {
    surfer == one and surfers[at + 1..].any(later => later == other)
  }
}

// The tiebreak only splits surfers who are tied.
spec fn is_ahead(one: Showing, other: Showing) -> Bool {
  is_ahead_on_waves(one.tally, other.tally)
    or (not is_ahead_on_waves(other.tally, one.tally) and one.tiebreak_rank < other.tiebreak_rank)
}

// The higher total is ahead. If they're equal it's the better best wave, and then the better wave
// at the first rank where the others differ. A wave that a surfer doesn't have counts as 0.
spec fn is_ahead_on_waves(one: Tally, other: Tally) -> Bool {
  if one.total != other.total { return one.total > other.total }
  if one.best != other.best { return one.best > other.best }
  any rank in 0..one.other_waves.size { wins_at(one.other_waves, other.other_waves, rank) }
}

spec fn wins_at(one: [Mark], other: [Mark], rank: Int) -> Bool {
  wave_at(one, rank) > wave_at(other, rank)
    and every better in 0..rank { wave_at(one, better) == wave_at(other, better) }
}

spec fn wave_at(waves: [Mark], rank: Int) -> Mark {
  if 0 <= rank < waves.size { waves[rank] } else { 0 }
}

// Two surfers in second cover 2 and 3.
spec fn is_covered_by_shared_place(rows: [Standing], wanted: Int) -> Bool {
  any row in rows {
    sharers = rows.count(other => other.place == row.place)
    sharers > 1 and row.place <= wanted < row.place + sharers
  }
}
