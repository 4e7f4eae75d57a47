import ./rules/helpers { allot, board_of, change_member, change_rules, meet_at }

// What each entry says after naming its committee.
fn reasons(town: Council) -> List<Text> {
  without_a_fit(town).map(it => (it.cut_text("no name fits. ").1 else "").text())
}

test "each reason is given once, however many councilors it stops" {
  var town = board_of([20, 20], [("Planning", 20, ""), ("Finance", 20, ""), ("Parks", 1, "")])
  for at, member in town.members.keys() { town.appoint(CommitteeId(1 + at % 2), member) }
  for committee in 1..=3 { meet_at(edit town, committee, 18) }
  change_rules(edit town, rules => {
    rules.most_seats = 1
    rules.kept_apart = [(CommitteeId(3), CommitteeId(2))]
  })

  expect reasons(town) == [
    "A and B have room, and their councilors are stopped by a clash with Planning or Finance, "
      + "by the rule that Parks is kept apart from Finance and by having the most seats allowed.",
  ]
}

test "parties that are held up in different ways are told apart" {
  // A, B and C are each due more seats than they have, and D is due none.
  var town = board_of([2, 1, 0, 0], [("Parks", 7, "A1 B1")])
  town.set_strength(PartyId(3), 1)
  change_member(edit town, "A2", it => it.barred_from = [CommitteeId(1)])
  expect reasons(town) == [
    "Only A, B and C have room, and the councilors of A are stopped by a bar, "
      + "and the councilors of B are on the committee already, and C has names still to enter.",
  ]
}

test "a seat that's needed for a majority, or for someone's fewest, is explained" {
  var town = board_of([3, 2], [("Parks", 3, "A1 B1")])
  for name in ["A2", "A3"] {
    change_member(edit town, name, it => it.barred_from = [CommitteeId(1)])
  }

  expect reasons(town) == []
  change_rules(edit town, rules => rules.majority_keeps_control = true)
  expect reasons(town) == [
    "A and B have room, and their councilors are stopped by a bar and by the need to give A a majority.",
  ]

  town = board_of([2], [("Planning", 1, "A1"), ("Parks", 1, "")])
  change_member(edit town, "A2", it => it.barred_from = [CommitteeId(2)])
  change_rules(edit town, rules => rules.fewest_seats = 1)
  expect reasons(town) == [
    "A has room, and its councilors are stopped by a bar and by the need to give others their fewest seats.",
  ]
}

test "a councilor who sits there without a vote fits, since the clerk can give them one" {
  var town = board_of([1], [("Parks", 1, "")])
  town.appoint(CommitteeId(1), town.members.keys()[0], seat: council.Seat { has_vote: false })
  expect reasons(town) == []
}

test "under a table, a party has room just where it holds fewer than allotted" {
  // By the ranges and the majority rule, the seat could only go to A.
  var town = board_of([3, 1, 0], [("Parks", 3, "A1 B1")])
  change_rules(edit town, rules => rules.majority_keeps_control = true)
  allot(edit town, "1 2 0")
  expect reasons(town) == ["Only B has room, and its councilors are on the committee already."]
  allot(edit town, "1 1 1")
  expect reasons(town) == ["Only C has room, and it has no councilor with a vote."]
  allot(edit town, "2 0 1")
  expect reasons(town) == []
}
