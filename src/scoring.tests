test "the highest and lowest marks are dropped, wherever they are" {
  expect ride_score([7, 10, 6, 0, 8]) == 7
  expect ride_score([9, 1, 4.5]) == 4.5
}

test "only one of several equal marks is dropped" {
  expect ride_score([8, 8, 8, 5, 5]) == 7
  expect ride_score([9, 9, 3]) == 9
  expect ride_score([3, 9, 3]) == 3
  expect ride_score([6.5, 6.5, 6.5, 6.5, 6.5]) == 6.5
}

test "a score is rounded to the nearest hundredth, and a half goes up" {
  expect ride_score([0, 7, 7, 7.1, 10]) == 7.03
  expect ride_score([0, 7, 7.1, 7.1, 10]) == 7.07
  expect ride_score([0, 7, 7.01, 10]) == 7.01
}

test "a total is the best two waves, even if they're equal" {
  expect tally([3, 8.5, 1, 6.25], 0, 50).total == 14.75
  expect tally([7, 2, 7, 7], 0, 50).total == 14
  expect tally([4.1], 0, 50).total == 4.1
  expect tally([], 0, 50).total == 0
}

test "a penalty takes its share of the second-best wave, and the third doesn't step in" {
  expect tally([5, 8, 6], 1, 50).total == 11
  expect tally([5, 8, 6], 1, 100).total == 8
  expect tally([5, 8, 6], 1, 0).total == 14
  expect tally([8, 5.55], 1, 50).penalty == 2.77
  expect tally([8], 1, 100).total == 8
}

test "penalties add up to no more than the second-best wave" {
  expect tally([8, 6], 2, 25).total == 11
  expect tally([8, 6], 3, 50).total == 8
}
