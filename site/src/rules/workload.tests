import ./council { Seat }
import ./helpers { change_rules, council_of, id_of, meet_at, seat }

fn described(council: Council) -> List<Text> {
  all_clashes(council)
    .map(clash => "{council.member_name(clash.member)} {Int(clash.first)}+{Int(clash.second)}")
}

test "a clash is reported for each member who sits on both committees" {
  var council = council_of([3], [2, 2, 2, 2])
  for (committee, hour) in [(1, 17), (2, 18), (3, 20)] { meet_at(edit council, committee, hour) }
  seat(edit council, 1, "A1 A2")
  seat(edit council, 2, "A1 A3")
  seat(edit council, 3, "A2 A3")
  seat(edit council, 4, "A1 A2")
  expect described(council) == ["A1 1+2"]

  change_rules(edit council, rules => rules.minutes_between_meetings = 15)
  expect described(council) == ["A1 1+2", "A3 2+3"]
}

test "a seat without a vote can clash" {
  var council = council_of([1], [1, 1])
  for committee in [1, 2] { meet_at(edit council, committee, 18) }
  seat(edit council, 1, "A1")
  council.appoint(CommitteeId(2), id_of(council, "A1"), seat: Seat { has_vote: false })
  expect described(council) == ["A1 1+2"]
}
