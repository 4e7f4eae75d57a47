import random
import ./helpers { allot, change_member, change_rules, council_of, id_of, meet_at, seat }
import ./plain
import ./towns

const first = CommitteeId(1)
const second = CommitteeId(2)

test "someone who leaves one committee to replace a member of another trades places with them" {
  var council = council_of([2], [1, 1])
  seat(edit council, 1, "A1")
  seat(edit council, 2, "A2")
  (a1, a2) = (id_of(council, "A1"), id_of(council, "A2"))
  after =
    Placement { member: a1, committee: second, replacing: a2, leaving: first }.applied_to(council)
  expect (after.committees_of(a1), after.committees_of(a2)) == ([second], [first])
}

test "a trade is refused if one of the two is already on the other's committee" {
  var council = council_of([2], [2, 1])
  seat(edit council, 1, "A1 A2")
  seat(edit council, 2, "A2")
  (a1, a2) = (id_of(council, "A1"), id_of(council, "A2"))
  trade = Placement { member: a1, committee: second, replacing: a2, leaving: first }
  expect trade.applied_to(council) fails Refusal.already_seated
}

test "a trade is refused if the other member no longer has the seat" {
  var council = council_of([2], [1, 1])
  seat(edit council, 1, "A1")
  (a1, a2) = (id_of(council, "A1"), id_of(council, "A2"))
  trade = Placement { member: a1, committee: second, replacing: a2, leaving: first }
  expect trade.applied_to(council) fails Refusal.unknown
}

test "nobody can move to the committee that they're leaving, or replace themselves" {
  var council = council_of([1], [1])
  a1 = id_of(council, "A1")
  council.appoint(first, a1, seat: Seat { has_vote: false })
  placement = Placement { member: a1, committee: first }
  expect Placement { ..placement, leaving: first }.applied_to(council) fails Refusal.already_seated
  expect Placement { ..placement, replacing: a1 }.applied_to(council) fails Refusal.already_seated
  expect placement.applied_to(council).seat(first, a1) == Seat { has_vote: true }
}

test "candidates come in order of fit, and each has its warnings" {
  var council = council_of([3, 3], [2, 2])
  for committee in [1, 2] { meet_at(edit council, committee, 18) }
  seat(edit council, 1, "A1")
  seat(edit council, 2, "A2 B1")
  change_member(edit council, "B3", member => member.wishes = [second, first])
  change_member(edit council, "A3", member => member.barred_from = [first])

  found = candidates(council, first, true, none)
  expect found.map(it => council.member_name(it.placement.member)) == ["B3", "B2", "B1", "A3", "A2"]
  expect (found[0].wish, found[0].is_owed, found[0].warnings) == (1, true, [])
  expect found[2].warnings == [:clash(second)]
  barred = Breach.barred(id_of(council, "A3"), first)
  expect found[3].warnings
    == [:upset(:committee_balance), :upset(:overall_balance), :breach(barred)]
}

test "easing a breach isn't warned of" {
  var council = council_of([2], [1, 1, 1])
  change_rules(edit council, rules => rules.most_seats = 1)
  for committee in 1..=3 { seat(edit council, committee, "A1") }
  expect candidates(council, first, true, id_of(council, "A1")).map(it => it.warnings.size) == [0]
}

test "a trade warns of a clash for the other member too" {
  var council = council_of([2], [1, 1, 1])
  for committee in [1, 3] { meet_at(edit council, committee, 18) }
  seat(edit council, 1, "A1")
  for committee in [2, 3] { seat(edit council, committee, "A2") }
  (a1, a2) = (id_of(council, "A1"), id_of(council, "A2"))
  trade = Placement { member: a1, committee: second, replacing: a2, leaving: first }
  expect trade.preview(council).warnings == [:clash_for(a2)]
}

test "in a town's draft, a placement that does harm is always warned of" {
  set_time_limit(120s)
  var rng = random.new(each(0..60))
  var town = towns.draft(edit rng, 7)
  if each(false, true) { town = towns.with_allotment(town, edit rng) }
  before = plain.judge(town)
  for _ in 0..40 {
    member = town.members.keys()[rng.below(town.members.size)]
    committee = town.committees.keys()[rng.below(town.committees.size)]
    (seated, origins) =
      (town.committees.get(committee)?.seats.keys() else [], town.committees_of(member))
    placement = Placement {
      member,
      committee,
      has_vote: rng.below(4) > 0,
      replacing: seated.get(rng.below(seated.size + 2)),
      leaving: origins.get(rng.below(origins.size + 2)),
    }

    after = placement.applied_to(town) catch _ { continue }
    warnings = placement.preview(town).warnings
    if plain.judge(after).is_no_worse_than(before) {
      // Someone who's gaining a vote where they already sit is reminded of a clash that they have.
      expect warnings.all(it => it is :clash(_) | :clash_for(_))
    } else {
      expect not warnings.is_empty()
    }
  }
}

test "a name is warned of if it leaves no fair way to fill the other seats" {
  // Each party is due two seats, and C could then only have both on the last committee.
  var council = council_of([1, 1, 1], [1, 1, 2, 2])
  for at, names in ["", "B1", "A1 B1"] { seat(edit council, at + 1, names) }
  unwarned = candidates(council, first, true, none).filter(it => it.warnings.is_empty())
  expect unwarned.map(it => council.member_name(it.placement.member)) == ["C1"]
}

test "a table takes the place of the ranges and the majority rule in the list of names" {
  var council = council_of([3, 2], [3])
  change_rules(edit council, rules => rules.majority_keeps_control = true)
  seat(edit council, 1, "A1 B1")
  allot(edit council, "1 2")
  found = candidates(council, first, true, none)
  expect found.map(it => council.member_name(it.placement.member)) == ["B2", "A2", "A3"]
  expect found.map(it => it.is_owed) == [true, false, false]
  expect found[0].warnings == [] and found[1].warnings == [:upset(:over_allotment)]
  expect candidates(council, first, false, none).all(it => it.warnings.is_empty())
}
