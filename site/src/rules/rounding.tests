import ./helpers { council_of, seat }

test "gains are added up over the committees where the rounding is settled" {
  // A's share is 1 4/5 of each.
  var council = council_of([3, 2], [3, 3, 3])
  seat(edit council, 1, "A1 B1 B2")
  seat(edit council, 2, "A1")
  seat(edit council, 3, "A1 A2")
  steps = of(council, PartyId(1))
  expect steps.map(step => Int(step.committee)) == [1, 3]
  expect steps.map(step => step.gain.signed_text()) == ["−4/5", "+1/5"]
  expect steps.map(step => step.running.signed_text()) == ["−4/5", "−3/5"]
}
