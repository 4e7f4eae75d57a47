import random
import ./council { CommitteeId, PartyId, Seat }
import ./helpers { allot, allotted, board_of, change_member, change_rules, council_of, id_of }
import ./plain
import ./towns

fn kept(take town: Council) -> Text? {
  town.set_allotment(of(town))
  allotted(town)
}

test "each figure is what the party holds, whatever the ranges and the majority rule say" {
  var town = board_of([4, 2, 0], [("Planning", 3, "A1 A2 A3"), ("Finance", 3, "A4 B1 B2")])
  change_rules(edit town, rules => rules.majority_keeps_control = each(false, true))
  expect kept(town) == "3 0 0; 1 2 0"
}

test "it replaces a table that's in force, or one that's out of date" {
  var town = board_of([4, 3], [("Planning", 3, "A1 A2 B1"), ("Finance", 4, "A1 A4 B2 B3")])
  allot(edit town, "1 2; 3 1")
  expect kept(town) == "2 1; 2 2"

  // A councilor who changes party takes their seat along.
  change_member(edit town, "A4", it => it.party = PartyId(2))
  expect town.has_outdated_allotment() and kept(town) == "2 1; 1 3"
}

test "a seat without a vote isn't counted, and doesn't make up for a vacant one" {
  var town = board_of([4, 2], [("Planning", 3, "A1 A2 B1")])
  town.appoint(CommitteeId(1), id_of(town, "B2"), seat: Seat { has_vote: false })
  expect kept(town) == "2 1"
  town.unseat(CommitteeId(1), id_of(town, "B1"))
  expect kept(town) fails Refusal.vacant_seats
}

test "no table is made without voters or committees, or while a seat is vacant" {
  expect kept(council_of([0], [3])) fails Refusal.no_voters
  expect kept(council_of([3, 2], [])) fails Refusal.no_committees
  expect kept(council_of([3, 2], [3])) fails Refusal.vacant_seats
  expect kept(
    board_of([3, 2], [("Planning", 2, "A1 B1"), ("Finance", 2, "A2")])
  ) fails Refusal.vacant_seats
}

// A table gives out just the seats that there are, so on a full board any wrong figure would leave
// some party above its own.
test "a full board, however faulty, keeps to the table that's made from it" {
  var rng = random.new(each(0..100))
  var town = towns.draft(edit rng, 7)
  if rng.below(2) == 0 { town = towns.with_allotment(town, edit rng) }
  if town.vacancies() > 0 {
    expect kept(town) fails Refusal.vacant_seats
    return
  }

  town.set_allotment(of(town))
  expect town.is_allotted()
  expect not plain.judge(town).faults.any((fault, _) => fault is :over_allotted(_, _))
}
