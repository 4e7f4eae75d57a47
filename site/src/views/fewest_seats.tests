// Everyone is to have a seat, but the table leaves a party too few to go round.
import test_tabs { BrowserTab, css }
import ../rules/council { Council, PartyId }
import ../rules/helpers { allot, allotted, board_of, change_rules, seat }
import ./steps { checks, go_to, move_seat, open_board, propose_for, saved_in }

with test_tabs

const table_without_c = "3 1 0; 3 1 0; 3 1 0"
const about_c = "C has 0 seats in all, but its councilors' fewest seats come to 1."

fn town_of(named: [Int]) -> Council {
  var town = board_of(named, [("Planning", 4, ""), ("Finance", 4, ""), ("Works", 4, "")])
  for at, strength in [5, 3, 1] { town.set_strength(PartyId(at + 1), strength) }
  change_rules(edit town, rules => {
    rules.majority_keeps_control = true
    rules.fewest_seats = 1
  })

  town
}

fn breaches(tab: BrowserTab) -> List<Text> { tab.texts(css(".about-rules li")) }

fn without_a_seat(town: Council) -> List<Text> {
  town.members.keys().filter(id => town.voting_seats_of(id) == 0).map(id => town.member_name(id))
}

test "a party whose total can't go round is pointed out, whoever is named" {
  set_time_limit(120s)
  tab = propose_for(town_of(each([5, 3, 1], [0, 0, 0])))
  expect allotted(saved_in(tab)) == table_without_c
  expect tab.texts(css(".remarks li")) == [
    "A has 9 seats in all, above its fair range of 6–7.",
    "B has 3 seats in all, below its fair range of 4.",
    "C has 0 seats in all, below its fair range of 1–2.",
    about_c,
  ]
}

test "a councilor whose party has no room is reported at once, and no seat is held for them" {
  set_time_limit(120s)
  tab = open_board(town_of([5, 3, 1]))
  expect checks(tab).rules == "Kept"
  go_to(tab, "Allotment")
  tab.click("Propose")
  go_to(tab, "Seats")
  expect checks(tab).rules == "1 breach" and breaches(tab) == ["C1 has 1 seat too few."]
  tab.click("Fill vacant seats")
  expect checks(tab).filled == "12 of 12" and breaches(tab) == ["C1 has 1 seat too few."]
  expect without_a_seat(saved_in(tab)) == ["C1"]
}

test "what one party has no room for doesn't count against another's councilors" {
  set_time_limit(120s)
  var town = town_of([5, 3, 1])
  allot(edit town, table_without_c)
  for at, names in ["A1 A2 A3 B1", "A1 A4 A5 B2", "A2 A3"] { seat(edit town, at + 1, names) }
  tab = open_board(town)
  tab.click("Fill a seat on Works")
  tab.type("Find a member", "A4")
  expect tab.texts(css(".candidate .badge")) == ["Party is owed a seat"]
  tab.press("enter")
  expect checks(tab).filled == "11 of 12" and breaches(tab) == ["C1 has 1 seat too few."]
  tab.click("Fill vacant seats")
  expect tab.is_visible("B3 on Works") and breaches(tab) == ["C1 has 1 seat too few."]
}

test "a party with too little room has all who lack a seat reported, and its seats are spread" {
  set_time_limit(120s)
  tab = propose_for(town_of([5, 3, 1]))
  move_seat(tab, "Planning", "B", "A")
  expect tab.texts(css(".remarks li")).filter(it => it.contains("fewest"))
    == ["B has 2 seats in all, but its councilors' fewest seats come to 3.", about_c]
  go_to(tab, "Seats")
  expect breaches(tab) == ["B1", "B2", "B3", "C1"].map(name => "{name} has 1 seat too few.")
  tab.click("Fill vacant seats")
  left_out = without_a_seat(saved_in(tab))
  expect checks(tab).filled == "12 of 12"
    and left_out.map(name => name.first_bytes(1).text()) == ["B", "C"]
  expect breaches(tab) == left_out.map(name => "{name} has 1 seat too few.")
}
