// Which surfers are tied, and whether the head judge has ruled on them. The code uses four terms:
// - The *countback* splits equal totals by the surfers' single waves.
// - A *tie* is two surfers whom neither their totals nor the countback can split.
// - The *tiebreak* is the head judge's order of the surfers, which splits the ties. It doesn't
//   remove them, so `ties` gives the same with it as without.
// - A *shared place* is what a tie comes to while there's no tiebreak. Any other is *held alone*.
part of standings

// Each tie is listed both ways round.
pub fn ties(heat: Heat) -> List<Tie> {
  spec shown = standings(heat)
  claim every tie in result {
    any one in shown {
      any other in shown { are_tied(one, other) and tie == tie_of(one, other) }
    }
  }

  claim every one in shown {
    every other in shown {
      if are_tied(one, other) { result.has(tie_of(one, other)) }
    }
  }

  rows = standings(heat)
  var found = List<Tie>()
  for at, one in rows {
    invariant every tie in found {
      any earlier in rows {
        any other in rows { are_tied(earlier, other) and tie == tie_of(earlier, other) }
      }
    }

    invariant every earlier in rows[..at] {
      every other in rows {
        if are_tied(earlier, other) { found.has(tie_of(earlier, other)) }
      }
    }

    found += ties_of(one, rows)
  }

  found
}

fn ties_of(one: Standing, rows: [Standing]) -> List<Tie> {
  proved require is_descending(one.showing.tally.other_waves)
  proved require every row in rows { is_descending(row.showing.tally.other_waves) }
  claim every tie in result {
    any other in rows { are_tied(one, other) and tie == tie_of(one, other) }
  }

  claim every other in rows {
    if are_tied(one, other) { result.has(tie_of(one, other)) }
  }

  rows.filter(other => is_tie(one, other)).map(other => tie_of(one, other))
}

fn tie_of(one: Standing, other: Standing) -> Tie { Tie { surfer: one.surfer, rival: other.surfer } }

fn is_tie(one: Standing, other: Standing) -> Bool {
  claim if is_descending(one.showing.tally.other_waves)
      and is_descending(other.showing.tally.other_waves) {
    result == are_tied(one, other)
  }

  (first, second) = (one.showing.tally, other.showing.tally)
  one.surfer != other.surfer and not (outscores(first, second) or outscores(second, first))
}

spec fn are_tied(one: Standing, other: Standing) -> Bool {
  (first, second) = (one.showing.tally, other.showing.tally)
  one.surfer != other.surfer
    and not (is_ahead_on_waves(first, second) or is_ahead_on_waves(second, first))
}

// Fails if the tiebreak splits two surfers who weren't tied when it was given.
pub fn check_tiebreak_is_current(heat: Heat) {
  claim succeeds == (heat.tiebreak is none or every tie in ties(heat) { heat.ruled_ties.has(tie) })

  // Nobody is placed below a surfer who didn't beat them, unless the head judge ruled on that tie.
  spec rows = standings(heat)
  claim if succeeds {
    every above in rows {
      every below in rows {
        above.place >= below.place
          or is_ahead_on_waves(above.showing.tally, below.showing.tally)
          or heat.ruled_ties.has(Tie { surfer: above.surfer, rival: below.surfer })
      }
    }
  }

  proof places_follow(rows)
  prove every above in rows {
    every below in rows {
      if above.place < below.place
          and not is_ahead_on_waves(above.showing.tally, below.showing.tally) {
        heat.tiebreak is not none and are_tied(above, below)
      }
    }
  }

  if heat.tiebreak is not none and not ties(heat).all(tie => heat.ruled_ties.has(tie)) {
    fail error.conflict(
      "The order splits surfers who weren't level when it was given, so give it again.",
      code: "tiebreak_outdated",
    )
  }
}
