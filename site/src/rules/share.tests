test "a fair range is the whole numbers just below and above the share" {
  share = Share { strength: 9, voters: 25, seats: 7 }
  expect share.exact().text() == "2 13/25"
  expect share.fair_range().text() == "2–3"
  expect [1, 2, 3, 4].map(held => share.fair_range().has(held)) == [false, true, true, false]
}

test "a whole share leaves no room for rounding" {
  // In floating point, 1 ÷ 49 × 49 is a little less than 1.
  expect Share { strength: 1, voters: 49, seats: 49 }.fair_range().text() == "1"
  expect Share { strength: 10, voters: 25, seats: 5 }.fair_range().text() == "2"
  expect Share { strength: 0, voters: 25, seats: 5 }.fair_range().text() == "0"
}

test "rounding up is a gain, and rounding down is a loss" {
  share = Share { strength: 9, voters: 25, seats: 7 }
  expect share.gain(3).signed_text() == "+12/25"
  expect share.gain(2).signed_text() == "−13/25"
}

test "a count is measured from the nearer end of its range" {
  range = Bounds { low: 2, high: 3 }
  expect [0, 2, 3, 5].map(count => range.excess(count)) == [0, 0, 0, 2]
  expect [0, 2, 3, 5].map(count => range.shortfall(count)) == [2, 0, 0, 0]
}
