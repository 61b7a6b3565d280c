// What a surfer needs on their next wave.
part of standings

// The scores are 0.00 to 10.00.
const score_count = 1001

// All that goes into a surfer's showing, so that the heat is read once for all the scores tried.
pub data Form {
  surfer: Text,
  scores: List<Mark>,
  incidents: Size,
  percent: Percent,
  tiebreak_rank: Size,
}

pub fn form_of(heat: Heat, surfer: Str) -> Form {
  claim result.surfer == surfer and result.so_far() == showing_of(heat, surfer)

  Form {
    surfer,
    scores: wave_scores(heat, surfer),
    incidents: heat.incidents(surfer).size,
    percent: heat.plan.penalty_percent,
    tiebreak_rank: tiebreak_rank_of(heat, surfer),
  }
}

spec fn Form.so_far(self) -> Showing {
  Showing { tally: tally(@scores, @incidents, @percent), tiebreak_rank: @tiebreak_rank }
}

// What the showing would be after one more wave.
fn Form.after(self, score: Mark) -> Showing {
  claim result == Form { ..self, scores: @scores + [score] }.so_far()

  Showing { tally: tally(@scores + [score], @incidents, @percent), tiebreak_rank: @tiebreak_rank }
}

// The lowest score on one more wave that would leave fewer than `line` others in the standings
// ahead of the surfer or sharing their place, or none if a 10 isn't enough.
pub fn needed_score(form: Form, rows: [Standing], line: Int) -> Mark? {
  proved require every row in rows { is_descending(row.showing.tally.other_waves) }

  // That score does it, as does any higher one, and no other.
  claim every score: Mark {
    if form.after(score) returns own {
      (rivals_left(rows, form.surfer, own) < line) == (result is some(needed) and score >= needed)
    }
  }

  // It's 0 just if that's so already.
  claim if form.after(0) returns _ {
    (result == 0) == (rivals_left(rows, form.surfer, form.so_far()) < line)
  }

  surfer = form.surfer

  // A binary search, in hundredths.
  var lowest = 0, enough = score_count
  while lowest < enough {
    invariant lowest == 0 or rivals_left(rows, surfer, form.after(Points.units(lowest - 1))) >= line
    invariant enough == score_count
      or rivals_left(rows, surfer, form.after(Points.units(enough))) < line

    middle = (lowest + enough) / 2
    if count_rivals(rows, surfer, form.after(Points.units(middle))) < line {
      enough = middle
    } else {
      lowest = middle + 1
    }
  }

  prove every score: Mark {
    if form.after(score) returns own {
      (rivals_left(rows, surfer, own) < line) == (score.units >= lowest)
    }
  } by {
    if score.units >= lowest {
      higher_does_no_worse(form, Points.units(lowest), score)
      no_more_rivals(rows, surfer, form.after(Points.units(lowest)), form.after(score))
    } else {
      higher_does_no_worse(form, score, Points.units(lowest - 1))
      no_more_rivals(rows, surfer, form.after(score), form.after(Points.units(lowest - 1)))
    }
  }

  proof zero_is_no_wave(form)
  proof no_more_rivals(rows, surfer, form.after(0), form.so_far())
  proof no_more_rivals(rows, surfer, form.so_far(), form.after(0))
  Mark.of(Points.units(lowest))
}

fn count_rivals(rows: [Standing], surfer: Str, own: Showing) -> Int {
  proved require is_descending(own.tally.other_waves)
  proved require every row in rows { is_descending(row.showing.tally.other_waves) }
  claim result == rivals_left(rows, surfer, own)

  rows.count(row => row.surfer != surfer and not beats(own, row.showing))
}

// How many others are ahead of a surfer who has this showing, or would share their place.
spec fn rivals_left(rows: [Standing], surfer: Str, own: Showing) -> Int {
  rows.count(row => row.surfer != surfer and not is_ahead(own, row.showing))
}

// ## Why a binary search finds the lowest

proof fn higher_does_no_worse(form: Form, low: Mark, high: Mark) {
  require low <= high
  claim not is_ahead(form.after(low), form.after(high))

  (worse, better) = (form.after(low).tally, form.after(high).tally)
  rank_rises(form.scores, low, high, 1, worse.best, better.best)
  rank_rises(form.scores, low, high, 2, worse.second, better.second)
  prove every at, wave in worse.other_waves { wave <= better.other_waves[at] } by {
    rank_rises(form.scores, low, high, at + 3, wave, better.other_waves[at])
  }

  more_is_kept(worse.second.units, better.second.units, min(form.incidents * form.percent, 100))
  prove worse.total <= better.total
}

proof fn rank_rises(scores: [Mark], low: Mark, high: Mark, n: Int, worse: Mark, better: Mark) {
  require low <= high, n >= 1
  require is_nth_best(worse, n, scores + [low]), is_nth_best(better, n, scores + [high])
  claim worse <= better
}

// A penalty never grows by more than the wave that it's taken from.
proof fn more_is_kept(low: Int, high: Int, percent: Int) {
  require 0 <= low <= high, 0 <= percent <= 100
  claim low - low * percent / 100 <= high - high * percent / 100
}

proof fn zero_is_no_wave(form: Form) {
  spec before = tally(form.scores, form.incidents, form.percent)
  spec after = form.after(0).tally
  claim not is_ahead_on_waves(before, after) and not is_ahead_on_waves(after, before)

  zero_moves_no_rank(form.scores, 1, before.best, after.best)
  zero_moves_no_rank(form.scores, 2, before.second, after.second)
  prove every at, wave in after.other_waves { wave == wave_at(before.other_waves, at) } by {
    zero_moves_no_rank(form.scores, at + 3, wave_at(before.other_waves, at), wave)
  }
}

proof fn zero_moves_no_rank(scores: [Mark], n: Int, before: Mark, after: Mark) {
  require n >= 1, is_nth_best(before, n, scores), is_nth_best(after, n, scores + [0])
  claim before == after
}

proof fn no_more_rivals(rows: [Standing], surfer: Str, worse: Showing, better: Showing) {
  require not is_ahead(worse, better)
  claim rivals_left(rows, surfer, better) <= rivals_left(rows, surfer, worse)

  prove every row in rows {
    if is_ahead(worse, row.showing) { is_ahead(better, row.showing) }
  } by {
    ahead_is_an_order(worse, better, row.showing)
  }
}
