import ./rules/helpers { change_rules, council_of }

test "limits on seats that no fair slate could meet are explained" {
  // A's overall range is 7–8, and B's is 4–5.
  var council = council_of([3, 2], [4, 4, 4])
  expect all(council) == []
  change_rules(edit council, rules => rules.most_seats = 2)
  expect all(council) == ["A is due at least 7 seats, but its 3 named councilors can hold only 6."]
  change_rules(edit council, rules => rules.fewest_seats = 3)
  expect all(council)
    == ["The rules give each councilor at least 3 seats, but nobody can have more than 2."]
  change_rules(edit council, rules => rules.most_seats = none)
  expect all(council)[0]
    == "The rules promise the councilors of A 9 seats, but its fair range is 7–8."
}

test "a narrow majority can't both control every committee and be fair overall" {
  var council = council_of([3, 2], [4, 4, 4])
  change_rules(edit council, rules => rules.majority_keeps_control = true)
  expect all(council)
    == ["A majority on every committee would give A 9 seats, but its fair range is 7–8."]
}
