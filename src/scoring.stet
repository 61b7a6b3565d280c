// The arithmetic of judging. It knows nothing of callers or of the store.

pub type Points = Decimal(2)

// What one judge gives a ride. A ride's score has the same range.
pub type Mark = Points where 0 <= it <= 10

pub type Percent = Int where 0 <= it <= 100

// It takes three marks for one to be left once the highest and the lowest are dropped.
pub const min_panel = 3
pub const max_panel = 9

// The average of the marks less one highest and one lowest, to the nearest hundredth. A half is
// rounded up.
pub fn ride_score(marks: [Mark]) -> Mark {
  require min_panel <= marks.size <= max_panel

  claim marks.min() is some(low)
    and marks.max() is some(high)
    and is_rounded_mean(
      result.units,
      marks.sum(mark => mark.units) - low.units - high.units,
      marks.size - 2,
    )

  // However wild one judge's mark is, another judge gave at least the score, and another at most.
  claim marks.count(mark => mark >= result) >= 2 and marks.count(mark => mark <= result) >= 2

  kept = marks.sorted()[1..marks.size - 1]
  sum: Points = kept.sum(mark => mark)
  sum.div(kept.size, :half_up)
}

// Whether `mean` is the whole number nearest to `sum / count`, or the higher of two that are.
spec fn is_rounded_mean(mean: Int, sum: Int, count: Int) -> Bool {
  (2 * mean - 1) * count <= 2 * sum < (2 * mean + 1) * count
}

// What a surfer's scored waves come to. A wave that they don't have is 0.
pub data Tally {
  best: Mark,
  second: Mark,
  other_waves: List<Mark>,  // the highest first
  penalty: Mark,            // what the penalties take from the second wave
  total: Points,
}

// Each of the `penalties` removes `percent` of the second-best wave, until none of it is left. What
// they remove is rounded down, in the surfer's favor.
pub fn tally(scores: [Mark], penalties: Size, percent: Percent) -> Tally {
  claim is_nth_best(result.best, 1, scores) and is_nth_best(result.second, 2, scores)
  claim are_other_waves(result.other_waves, scores) and is_descending(result.other_waves)
  claim result.penalty.units == result.second.units * min(penalties * percent, 100) / 100
  claim result.total == result.best + result.second - result.penalty

  // No penalty touches the best wave or helps a surfer, and a clean surfer loses nothing.
  claim result.best <= result.total <= result.best + result.second
  claim if penalties == 0 { result.total == result.best + result.second }

  ranked = scores.sorted().reversed()
  prove every at, score in ranked { is_nth_best(score, at + 1, ranked) } by {
    rank_is_position(ranked, at)
  }

  prove every at, score in ranked { is_nth_best(score, at + 1, scores) }
  best: Mark = ranked.get(0) else 0
  second: Mark = ranked.get(1) else 0
  penalty: Mark = Points.units(second.units * min(penalties * percent, 100) / 100)
  Tally {
    best,
    second,
    other_waves: ranked[min(2, ranked.size)..],
    penalty,
    total: best + second - penalty,
  }
}

pub spec fn is_nth_best(score: Mark, n: Int, scores: [Mark]) -> Bool {
  if scores.size < n { return score == 0 }
  scores.count(other => other > score) < n <= scores.count(other => other >= score)
}

// Whether `waves` are the third best of the scores, the fourth, and so on to the last.
pub spec fn are_other_waves(waves: [Mark], scores: [Mark]) -> Bool {
  waves.size == max(scores.size - 2, 0)
    and every at, wave in waves { is_nth_best(wave, at + 3, scores) }
}

pub spec fn is_descending(waves: [Mark]) -> Bool {
  every low in 0..waves.size {
    every high in 0..low { waves[high] >= waves[low] }
  }
}

proof fn rank_is_position(ranked: [Mark], at: Int) {
  require is_descending(ranked), 0 <= at < ranked.size
  claim is_nth_best(ranked[at], at + 1, ranked)
}
