// The standings' proofs. A `pub` one is a rule in its own right, and the others are steps of the
// claims in standings.stet and ties.stet. None of this runs.
part of standings

// ## What counts

// A surfer loses the same in two heats where the same incidents stand against them. So it doesn't
// matter how many flags were upheld for each, or which, or in what order.
pub proof fn only_incidents_cost(one: Heat, other: Heat, surfer: Str) {
  require one.plan == other.plan
  require every incident: Incident {
    stands(one.flags, surfer, incident) == stands(other.flags, surfer, incident)
  }

  claim percent_lost(one, surfer) == percent_lost(other, surfer)

  (first, second) = (one.incidents(surfer).keys(), other.incidents(surfer).keys())
  pigeonhole(first, incident => incident, second)
  pigeonhole(second, incident => incident, first)
}

// Two heats that differ only in their void rides give a surfer the same form, and so by `form_of`'s
// claim the same showing. Places and needed scores are worked out from nothing else.
pub proof fn void_rides_never_count(one: Heat, other: Heat, surfer: Str) {
  require one.plan == other.plan, one.flags == other.flags, one.tiebreak == other.tiebreak
  require without_voids(one.rides) == without_voids(other.rides)
  claim if form_of(one, surfer) returns first and form_of(other, surfer) returns second {
    first == second
  }

  voids_add_no_score(one.rides, surfer)
  voids_add_no_score(other.rides, surfer)
  prove wave_scores(one, surfer) == wave_scores(other, surfer)
  prove one.incidents(surfer).size == other.incidents(surfer).size
}

proof fn voids_add_no_score(rides: [Ride], surfer: Str) {
  claim scores_among(rides, surfer) == scores_among(without_voids(rides), surfer)

  if not rides.is_empty() { voids_add_no_score(rides[..rides.size - 1], surfer) }
}

spec fn without_voids(rides: [Ride]) -> [Ride] {
  rides.filter(ride => ride.judging is not :void(_))
}

// ## The countback

proof fn countback_is_by_rank(one: Tally, other: Tally) {
  claim if is_descending(one.other_waves)
      and is_descending(other.other_waves)
      and one.total == other.total {
    (countback(one) > countback(other)) == is_ahead_on_waves(one, other)
  }

  if is_descending(one.other_waves)
      and is_descending(other.other_waves)
      and one.total == other.total {
    zeros_come_last(one.other_waves)
    zeros_come_last(other.other_waves)
    (first, second) =
      (one.other_waves.filter(score => score > 0), other.other_waves.filter(score => score > 0))
    lists_compare_by_rank(first, second)
  }
}

// Leaving out the waves of 0 moves no other wave.
proof fn zeros_come_last(waves: [Mark]) {
  require is_descending(waves)
  claim every rank: Int {
    wave_at(waves.filter(score => score > 0), rank) == wave_at(waves, rank)
  }
}

proof fn lists_compare_by_rank(one: [Mark], other: [Mark]) {
  require every score in one { score > 0 }, every score in other { score > 0 }
  claim (one > other) == any rank in 0..one.size { wins_at(one, other, rank) }
}

// ## Places

spec fn is_placed(rows: [Standing]) -> Bool {
  every row in rows {
    row.place == 1 + rows.count(other => is_ahead(other.showing, row.showing))
  }
}

proof fn ahead_is_an_order(first: Showing, second: Showing, third: Showing) {
  claim not (is_ahead(first, second) and is_ahead(second, first))
  claim if is_ahead(first, third) { is_ahead(first, second) or is_ahead(second, third) }

  waves_are_an_order(first.tally, second.tally, third.tally)
  waves_are_an_order(second.tally, third.tally, first.tally)
  waves_are_an_order(third.tally, first.tally, second.tally)
}

proof fn waves_are_an_order(first: Tally, second: Tally, third: Tally) {
  claim not (is_ahead_on_waves(first, second) and is_ahead_on_waves(second, first))
  claim if is_ahead_on_waves(first, third) {
    is_ahead_on_waves(first, second) or is_ahead_on_waves(second, third)
  }
}

proof fn ahead_places_higher(rows: [Standing], one: Int, other: Int) {
  require is_placed(rows), 0 <= one < rows.size, 0 <= other < rows.size
  claim is_ahead(rows[one].showing, rows[other].showing) == (rows[one].place < rows[other].place)

  (first, second) = (rows[one].showing, rows[other].showing)
  if is_ahead(first, second) {
    rest = rows.without(one)

    // Whoever is ahead of the first is also ahead of the second, and so is the first.
    prove every rival in rest {
      if is_ahead(rival.showing, first) { is_ahead(rival.showing, second) }
    } by {
      ahead_is_an_order(rival.showing, second, first)
    }
  } else {
    // Whoever is ahead of the second is also ahead of the first.
    prove every rival in rows {
      if is_ahead(rival.showing, second) { is_ahead(rival.showing, first) }
    } by {
      ahead_is_an_order(rival.showing, first, second)
    }
  }
}

proof fn places_follow(rows: [Standing]) {
  require is_placed(rows)
  require every low in 0..rows.size {
    every high in 0..low { rows[high].place <= rows[low].place }
  }

  claim every one in rows {
    every other in rows {
      is_ahead(one.showing, other.showing) == (one.place < other.place)
    }
  }

  claim every at, row in rows {
    row.place == at + 1 or (at > 0 and row.place == rows[at - 1].place)
  }

  prove every one in 0..rows.size {
    every other in 0..rows.size {
      is_ahead(rows[one].showing, rows[other].showing) == (rows[one].place < rows[other].place)
    }
  } by {
    ahead_places_higher(rows, one, other)
  }

  prove every at, row in rows {
    if at == 0 or row.place != rows[at - 1].place { row.place == at + 1 }
  } by {
    prove rows[..at].count(other => is_ahead(other.showing, row.showing)) == at
  }
}

// ## Shared places

spec fn is_numbered(rows: [Standing]) -> Bool {
  every at, row in rows {
    row.place == at + 1 or (at > 0 and row.place == rows[at - 1].place)
  }
}

// Nobody has a place that's skipped after this one.
proof fn places_skip(rows: [Standing], held: Int) {
  require is_numbered(rows)

  spec sharers = rows.count(row => row.place == held)
  claim every row in rows { 1 <= row.place <= rows[rows.size - 1].place <= rows.size }
  claim if sharers > 0 {
    held + sharers <= rows.size + 1
      and every row in rows { row.place <= held or row.place >= held + sharers }
  }

  if not rows.is_empty() { places_skip(rows[..rows.size - 1], held) }
}

// Every row from a place down to this one shares it.
proof fn place_reaches(rows: [Standing], last: Int) {
  require is_numbered(rows)
  claim if rows.get(last) is some(row) {
    row.place <= last + 1 < row.place + rows[..last + 1].count(other => other.place == row.place)
  }

  if 0 < last < rows.size { place_reaches(rows, last - 1) }
}

proof fn held_or_covered(rows: [Standing], wanted: Int) {
  require is_numbered(rows)
  claim (rows.count(row => row.place == wanted) == 1)
    == (1 <= wanted <= rows.size and not is_covered_by_shared_place(rows, wanted))

  prove every row in rows {
    every lower in rows {
      lower.place <= row.place
        or lower.place >= row.place + rows.count(other => other.place == row.place)
    }
  } by {
    places_skip(rows, row.place)
  }

  if rows.get(wanted - 1) is some(row) and rows.count(other => other.place == wanted) != 1 {
    place_reaches(rows, wanted - 1)
  }
}
