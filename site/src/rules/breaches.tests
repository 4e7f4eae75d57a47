import ./council { Seat }
import ./helpers { change_member, change_rules, council_of, id_of, seat }

test "a member may not sit where they're barred, or on two committees that are kept apart" {
  var council = council_of([2], [2, 2])
  (first, second, a1) = (CommitteeId(1), CommitteeId(2), id_of(council, "A1"))
  seat(edit council, 1, "A1 A2")
  council.appoint(second, a1, seat: Seat { has_vote: false })
  expect all(council) == []

  change_rules(edit council, rules => rules.kept_apart.push((first, second)))
  change_member(edit council, "A1", member => member.barred_from.push(second))
  expect all(council) == [:barred(a1, second), :kept_apart(a1, first, second)]
}

test "only voting seats count toward the most that a councilor may have" {
  var council = council_of([2], [2, 2])
  change_rules(edit council, rules => rules.most_seats = 1)
  seat(edit council, 1, "A1 A2")
  seat(edit council, 2, "A1")
  council.appoint(CommitteeId(2), id_of(council, "A2"), seat: Seat { has_vote: false })
  expect all(council) == [:too_many(id_of(council, "A1"), 1)]
}

test "a councilor has too few seats once the vacant ones can't go round" {
  var council = council_of([4], [2, 1])
  change_member(edit council, "A4", member => member.has_vote = false)
  change_rules(edit council, rules => rules.fewest_seats = 1)
  seat(edit council, 1, "A1")
  expect all(council) == []

  seat(edit council, 2, "A1")
  expect all(council) == [:too_few(id_of(council, "A2"), 1), :too_few(id_of(council, "A3"), 1)]
}

test "the majority party has to hold more than half of a committee, if the rules say so" {
  var council = council_of([3, 2], [4])
  seat(edit council, 1, "A1 B1 B2")
  expect all(council) == []

  change_rules(edit council, rules => rules.majority_keeps_control = true)
  expect all(council) == [:no_control(PartyId(1), CommitteeId(1), 1)]
  council.unseat(CommitteeId(1), id_of(council, "B2"))
  expect all(council) == []
}

test "exactly half of the council is no majority" {
  var council = council_of([2, 1, 1], [3])
  change_rules(edit council, rules => rules.majority_keeps_control = true)
  expect controlling_party(council) is none
}
