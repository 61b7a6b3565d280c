// What a surfer needs on their next wave.
part of standings

// The scores are 0.00 to 10.00.
const score_count = 1001

// The lowest score on one more wave that would leave fewer than `line` others ahead of the surfer
// or level with them, or none if a 10 isn't enough. `rows` are the heat's standings.
pub fn needed_score(heat: Heat, rows: [Standing], surfer: Str, line: Int) -> Mark? {
  rivals = rows.filter(row => row.surfer != surfer).map(row => row.showing)
  (scores, incidents, seed) =
    (wave_scores(heat, surfer), heat.incidents(surfer).size, seed_of(heat, surfer))

  // A higher score never does worse, and a wave of 0 is the same as none.
  lowest = score_count.partition_point(hundredths => {
    score: Mark = Points.units(hundredths)
    own = Showing {
      tally: tally(copy scores + [score], incidents, heat.plan.penalty_percent),
      seed,
    }

    rivals.count(rival => not beats(own, rival)) >= line
  })

  Mark.of(Points.units(lowest))
}
