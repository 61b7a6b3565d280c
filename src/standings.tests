import server/scenarios
import ./contest { running_heat, with_server }

// Returns the places of surfers who have these scores.
fn places(field: List<List<Mark>>, tiebreak_ranks: [Size] = []) -> List<Int> {
  showings = List.filled_by(field.size, at => Showing {
    tally: tally(field[at], 0, 50),
    tiebreak_rank: tiebreak_ranks.get(at) else 0,
  })

  showings.map(own => place(own, showings))
}

test "the higher total wins, however many waves the other has" {
  expect places([[4, 4, 4, 4], [8.01], []]) == [2, 1, 3]
}

test "equal totals are split by the best wave, and then by the waves that don't count" {
  expect places([[5, 5, 5], [6, 4]]) == [2, 1]
  expect places([[6, 4, 1, 1], [2, 6, 4], [6, 4]]) == [2, 1, 3]
  expect places([[6, 4, 2], [6, 4, 2, 0.1]]) == [2, 1]
}

test "surfers who can't be separated share a place" {
  expect places([[6, 4], [1], [4, 6, 0]]) == [1, 3, 1]
  expect places([[], [0]]) == [1, 1]
}

test "a wave that was penalized doesn't win a tie" {
  expect not outscores(tally([8, 6], 1, 50), tally([8, 3], 0, 50))
  expect outscores(tally([8, 3, 1], 0, 50), tally([8, 6], 1, 50))
}

test "the tiebreak splits only surfers who are tied on every wave" {
  expect places([[6, 4], [1], [4, 6, 0]], tiebreak_ranks: [2, 0, 1]) == [2, 3, 1]
  expect places([[6, 4, 2], [6, 4, 2, 0.1]], tiebreak_ranks: [0, 1]) == [2, 1]
}

test "the standings count each surfer's best two scored waves" with scenarios {
  with_server(() => {
    heat = running_heat()
    expect heat.standings() == "1 Kai 0.00, 1 Leo 0.00"
    heat.score("Kai", ["3", "6.5", "4"])
    heat.score("Leo", ["8"])
    ride = heat.ride("Leo")
    for judge in heat.panel {
      expect heat.standings() == "1 Kai 10.50, 2 Leo 8.00"
      judge.mark(ride, "2.5")
    }

    expect heat.standings() == "1 Leo 10.50, 2 Kai 10.50"
  })
}
