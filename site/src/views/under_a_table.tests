// A clerk has allotted the seats, and goes on to name councilors to them.
import json
import test_tabs { BrowserTab, css, open_tab }
import ../rules/council { CommitteeId, Council, Member, PartyId }
import ../rules/helpers {
  allot, allotted, board_of, change_rules, council_of, meet_at, seat, unnamed_council_of,
}
import ../words
import ./steps {
  Checks, checks, go_to, move_seat, numbers, open_board, open_copy, propose_for, remarks, saved_in,
}

with test_tabs

const eight_sizes = [11, 9, 8, 7, 6, 5, 4, 3]
const four_parties = "5 3 2 1; 3 3 2 1; 3 2 2 1; 3 2 1 1; 2 2 1 1; 2 1 1 1; 2 1 1 0; 1 1 1 0"
const with_majority = "6 3 2; 5 3 1; 5 2 1; 4 2 1; 4 2 0; 3 1 1; 3 1 0; 2 1 0"

test "a table that's made before anyone is named is printed, and then filled" {
  set_time_limit(120s)
  tab = propose_for(unnamed_council_of([10, 7, 5, 3], eight_sizes))
  go_to(tab, "Report")
  expect numbers(tab, ".figure b", 4) == "{four_parties}; 21 15 11 6"

  var town = saved_in(tab)
  for id, party in copy town.parties {
    for number in 1..=party.unnamed {
      town.add_member(Member { name: "{party.name}{number}", party: id })
    }
  }

  town.add_member(Member { name: "Mayor", party: PartyId(1), has_vote: false })
  tab.store(:local, "council", json.encode(town))
  go_to(tab, "Seats")
  tab.click("Fill vacant seats")
  expect checks(tab) == Checks { filled: "53 of 53", allotment: "No faults" }
  expect numbers(tab, ".committee .held b", 4) == four_parties
}

test "a narrow majority finishes its board under a table, which outlasts the majority rule" {
  set_time_limit(120s)
  var town = council_of([13, 8, 4], eight_sizes)
  change_rules(edit town, rules => rules.majority_keeps_control = true)
  tab = open_board(town)
  tab.click("Fill vacant seats")
  expect checks(tab).filled == "49 of 53"
  tab.click("Clear seats")
  go_to(tab, "Allotment")
  tab.click("Propose")
  expect numbers(tab, ".figure b", 3) == "{with_majority}; 32 15 6"
  out_of_range: List<Text> = [
    "A has 32 seats in all, above its fair range of 27–28",
    "B has 15 seats in all, below its fair range of 16–17",
    "C has 6 seats in all, below its fair range of 8–9",
  ]
  expect remarks(tab) == out_of_range.map(it => "{it}.")

  go_to(tab, "Seats")
  tab.click("Fill vacant seats")
  expect checks(tab)
    == Checks { filled: "53 of 53", overall: "3 parties out", allotment: "No faults" }
  expect tab.texts(css(".about-overall li")).map(it => it.cut('.').0.text())
    == out_of_range.map(it => "{it}, as allotted")
  expect tab.count(css(".suggestion")) == 0
  expect tab.texts(css(".suggestions p"))
    == ["None was found that helps without causing a problem."]

  seated = saved_in(tab).committees
  go_to(tab, "Rules")
  tab.click("That party has a majority on every committee")
  expect allotted(saved_in(tab)) == with_majority
  go_to(tab, "Allotment")
  tab.click("Propose")
  expect numbers(tab, ".figure b", 3)
    == "6 3 2; 5 3 1; 4 3 1; 4 2 1; 3 2 1; 2 2 1; 2 1 1; 2 1 0; 28 17 8"
  go_to(tab, "Seats")
  expect saved_in(tab).committees == seated and checks(tab).allotment == "4 faults"
  expect tab.texts(css(".about-allotment li")) == [
    "A holds 5 seats on Committee 3, and is allotted 4.",
    "A holds 4 seats on Committee 5, and is allotted 3.",
    "A holds 3 seats on Committee 6, and is allotted 2.",
    "A holds 3 seats on Committee 7, and is allotted 2.",
  ]
  tab.click("Undo")
  expect allotted(saved_in(tab)) == with_majority and checks(tab).allotment == "No faults"
}

test "a seat that's moved from under a name is mended by an exchange" {
  set_time_limit(120s)
  tab = propose_for(board_of([4, 2], [("Planning", 3, "A1 A2 B1"), ("Finance", 3, "")]))
  expect allotted(saved_in(tab)) == "2 1; 2 1"
  move_seat(tab, "Planning", "A", "B")
  expect remarks(tab) == [
    "A has 1 seat on Planning, below its fair range of 2.",
    "A has 3 seats in all, below its fair range of 4.",
    "B has 2 seats on Planning, above its fair range of 1.",
    "B has 3 seats in all, above its fair range of 2.",
  ]

  go_to(tab, "Seats")
  expect tab.texts(css(".attention li")) == ["A holds 2 seats on Planning, and is allotted 1."]
  expect tab.texts(css(".suggestion:first-of-type :is(h3, .name)")) == ["Planning", "A1", "B2"]
  expect tab.texts(css(".effect"))[0] == "Helps to keep to the allotment."
  tab.click(css(".suggestion:first-of-type button"))
  tab.click("Fill vacant seats")
  expect checks(tab) == Checks {
    filled: "6 of 6",
    committees: "1 of 2 out",
    overall: "2 parties out",
    allotment: "No faults",
  }

  expect tab.texts(css(".attention li")).map(it => it.contains(", as allotted."))
    == [true, true, true, true]
}

test "a party that's allotted more than it can attend is pointed out, and its seat is listed" {
  set_time_limit(120s)
  var town = board_of([5, 3, 1], [("Planning", 5, ""), ("Finance", 4, "")])
  for committee in [1, 2] { meet_at(edit town, committee, 18) }
  tab = propose_for(town)
  expect allotted(saved_in(tab)) == "3 2 0; 2 1 1" and tab.count(css(".remarks li")) == 0
  move_seat(tab, "Planning", "B", "C")
  expect remarks(tab) == [
    "B has 2 seats in all, below its fair range of 3.",
    "C has 2 seats in all, above its fair range of 1.",
    "C has 2 seats on Planning and Finance, which clash, and a strength of 1.",
  ]

  go_to(tab, "Seats")
  tab.click("Fill vacant seats")
  expect checks(tab).filled == "8 of 9"
  is_on_planning = saved_in(tab).committees[CommitteeId(1)].vacancies() == 0
  (taken, vacant) = if is_on_planning { ("Planning", "Finance") } else { ("Finance", "Planning") }
  expect tab.texts(css(".no-fit li")) == [
    "{vacant} has a vacant seat that no name fits. Only C has room, and its councilors are stopped by a clash with {taken}.",
  ]
}

// Everyone is to have a seat, but the table leaves a party too few to go round.

const table_without_c = "3 1 0; 3 1 0; 3 1 0"
const about_c = "C has 0 seats in all, but its councilors' fewest seats come to 1."

fn town_of(named: [Int]) -> Council {
  var town = board_of(named, [("Planning", 4, ""), ("Finance", 4, ""), ("Works", 4, "")])
  for at, strength in [5, 3, 1] { town.set_strength(PartyId(at + 1), strength) }
  change_rules(edit town, rules => {
    rules.majority_keeps_control = true
    rules.fewest_seats = 1
  })

  town
}

fn breaches(tab: BrowserTab) -> List<Text> { tab.texts(css(".about-rules li")) }

fn without_a_seat(town: Council) -> List<Text> {
  town.members.keys().filter(id => town.voting_seats_of(id) == 0).map(id => town.member_name(id))
}

test "a party whose total can't go round is pointed out, whoever is named" {
  set_time_limit(120s)
  tab = propose_for(town_of(each([5, 3, 1], [0, 0, 0])))
  expect allotted(saved_in(tab)) == table_without_c
  expect remarks(tab) == [
    "A has 9 seats in all, above its fair range of 6–7.",
    "B has 3 seats in all, below its fair range of 4.",
    "C has 0 seats in all, below its fair range of 1–2.",
    about_c,
  ]
}

test "a councilor whose party has no room is reported at once, and no seat is held for them" {
  set_time_limit(120s)
  tab = open_board(town_of([5, 3, 1]))
  expect checks(tab).rules == "Kept"
  go_to(tab, "Allotment")
  tab.click("Propose")
  go_to(tab, "Seats")
  expect checks(tab).rules == "1 breach" and breaches(tab) == ["C1 has 1 seat too few."]
  tab.click("Fill vacant seats")
  expect checks(tab).filled == "12 of 12" and breaches(tab) == ["C1 has 1 seat too few."]
  expect without_a_seat(saved_in(tab)) == ["C1"]
}

test "what one party has no room for doesn't count against another's councilors" {
  set_time_limit(120s)
  var town = town_of([5, 3, 1])
  allot(edit town, table_without_c)
  for at, names in ["A1 A2 A3 B1", "A1 A4 A5 B2", "A2 A3"] { seat(edit town, at + 1, names) }
  tab = open_board(town)
  tab.click("Fill a seat on Works")
  tab.type("Find a member", "A4")
  expect tab.texts(css(".candidate .badge")) == ["Party is owed a seat"]
  tab.press("enter")
  expect checks(tab).filled == "11 of 12" and breaches(tab) == ["C1 has 1 seat too few."]
  tab.click("Fill vacant seats")
  expect tab.is_visible("B3 on Works") and breaches(tab) == ["C1 has 1 seat too few."]
}

test "a party with too little room has all who lack a seat reported, and its seats are spread" {
  set_time_limit(120s)
  tab = propose_for(town_of([5, 3, 1]))
  move_seat(tab, "Planning", "B", "A")
  expect remarks(tab).filter(it => it.contains("fewest"))
    == ["B has 2 seats in all, but its councilors' fewest seats come to 3.", about_c]
  go_to(tab, "Seats")
  expect breaches(tab) == ["B1", "B2", "B3", "C1"].map(name => "{name} has 1 seat too few.")
  tab.click("Fill vacant seats")
  left_out = without_a_seat(saved_in(tab))
  expect checks(tab).filled == "12 of 12"
    and left_out.map(name => name.first_bytes(1).text()) == ["B", "C"]
  expect breaches(tab) == left_out.map(name => "{name} has 1 seat too few.")
}

test "if two parties have room for the same last seat, both councilors are reported until it's given" {
  var town = board_of([2, 1, 1], [("Planning", 3, "A1 A2")])
  change_rules(edit town, rules => rules.fewest_seats = 1)
  allot(edit town, "1 1 1")
  tab = open_board(town)
  expect checks(tab).rules == "2 breaches"
  expect breaches(tab) == ["B1 has 1 seat too few.", "C1 has 1 seat too few."]
  tab.click("Fill vacant seats")
  expect tab.is_visible("B1 on Planning") and breaches(tab) == ["C1 has 1 seat too few."]
}

// The council changes, and the table is no longer in force.

fn set_strength_of_d(tab: BrowserTab, strength: Int) {
  go_to(tab, "Parties")
  tab.type("Strength of D", "{strength}")
  go_to(tab, "Seats")
}

fn expect_out_of_date(tab: BrowserTab) {
  expect tab.texts(css(".attention h2, .attention li"))
    == ["Needs attention", words.outdated_allotment]
  go_to(tab, "Allotment")
  expect tab.is_visible(words.outdated_allotment)
  go_to(tab, "Report")
  expect tab.count(css(".figure")) == 0
}

test "a table that's out of date is kept through a reload and a copy, and comes back into force" {
  set_time_limit(120s)
  tab = propose_for(unnamed_council_of([10, 7, 5, 3], eight_sizes))
  set_strength_of_d(tab, 4)
  expect_out_of_date(tab)
  tab.reload()
  expect_out_of_date(tab)

  tab.click("File")
  tab.click("Save a copy")
  other = open_tab("/", browser: "laptop")
  open_copy(other, tab.downloads()[0].body)
  expect_out_of_date(other)
  set_strength_of_d(other, 3)
  expect other.count(css(".attention")) == 0 and allotted(saved_in(other)) == four_parties
}
