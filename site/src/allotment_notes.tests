import ./rules/council { CommitteeId }
import ./rules/helpers { allot, change_rules, meet_at, unnamed_council_of }

fn notes_on(take town: Council, written: Str) -> List<Text> {
  allot(edit town, written)
  all(town)
}

test "a figure is pointed out though its total is in range, and a total though its figures are" {
  expect notes_on(unnamed_council_of([8, 4], [3, 3]), "3 0; 1 2") == [
    "A has 3 seats on Committee 1, above its fair range of 2.",
    "A has 1 seat on Committee 2, below its fair range of 2.",
    "B has 0 seats on Committee 1, below its fair range of 1.",
    "B has 2 seats on Committee 2, above its fair range of 1.",
  ]
  expect notes_on(unnamed_council_of([3, 2], [3, 3]), "1 2; 1 2") == [
    "A has 2 seats in all, below its fair range of 3–4.",
    "B has 4 seats in all, above its fair range of 2–3.",
  ]
}

test "half of a committee is pointed out just if the majority rule applies" {
  var town = unnamed_council_of([3, 2], [4])
  expect notes_on(town, "2 2") == []
  change_rules(edit town, rules => rules.majority_keeps_control = true)
  expect notes_on(town, "2 2")
    == ["A has 2 seats on Committee 1, but the majority rule requires 3."]
  expect notes_on(town, "3 1") == []
  town.set_strength(PartyId(2), 3)
  expect notes_on(town, "2 2") == []
}

test "equally strong parties are pointed out together, and only if their totals differ" {
  expect notes_on(unnamed_council_of([4, 4], [3, 3]), "2 1; 1 2") == []
  expect notes_on(unnamed_council_of([2, 3, 2, 2], [4]), "1 2 1 0")
    == ["A, C and D are equally strong, but have 1 seat, 1 and 0."]
}

test "a party is too weak for one committee, or for two that nobody can sit on both of" {
  var town = unnamed_council_of([2], [3, 2, 1, 1])
  too_weak = "A has 3 seats on Committee 1, and a strength of 2."
  expect notes_on(town, "3; 2; 1; 1") == [too_weak]

  for committee in [3, 4] { meet_at(edit town, committee, 18) }
  change_rules(edit town, rules => rules.kept_apart = [(CommitteeId(3), CommitteeId(2))])
  expect notes_on(town, "3; 2; 1; 1") == [
    too_weak,
    "A has 3 seats on Committee 2 and Committee 3, which are kept apart, and a strength of 2.",
  ]

  // A pair that both clashes and is kept apart is listed once.
  meet_at(edit town, 2, 17)
  expect notes_on(town, "3; 2; 1; 1")[1..] == [
    "A has 3 seats on Committee 2 and Committee 3, which clash, and a strength of 2.",
    "A has 3 seats on Committee 2 and Committee 4, which clash, and a strength of 2.",
  ]
}

test "a total is pointed out just if it's less than the party's strength times the fewest seats" {
  var town = unnamed_council_of([2, 2, 0], [2, 2, 2, 1])
  change_rules(edit town, rules => rules.fewest_seats = 2)
  expect notes_on(town, "1 1 0; 1 1 0; 1 1 0; 1 0 0") == [
    "A and B are equally strong, but have 4 seats and 3.",
    "B has 3 seats in all, but its councilors' fewest seats come to 4.",
  ]
}

test "nothing is pointed out about a table that's out of date" {
  var town = unnamed_council_of([4, 2], [3])
  allot(edit town, "0 3")
  town.set_strength(PartyId(1), 5)
  expect all(town) == []
}
