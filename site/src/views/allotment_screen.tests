// Making a table and changing it. What the board then does is in under_a_table.tests.
import test_tabs { BrowserTab, css, open_tab }
import ../rules/council { CommitteeId, Council, Seat }
import ../rules/helpers { allotted, board_of, council_of, fair_board, id_of, unnamed_council_of }
import ../words
import ./steps {
  Checks, checks, go_to, move_seat, numbers, open_allotment, open_copy, propose_for, remarks, rows,
  saved_in,
}

with test_tabs

// Proposing a table, moving a seat in it and removing it.

test "each figure and total is shown with its exact share and its fair range" {
  tab = propose_for(unnamed_council_of([10, 7, 5, 3], [11, 9, 8, 7, 6, 5, 4, 3]))
  expect numbers(tab, ".figure b", 4)
    == "5 3 2 1; 3 3 2 1; 3 2 2 1; 3 2 1 1; 2 2 1 1; 2 1 1 1; 2 1 1 0; 1 1 1 0; 21 15 11 6"
  expect rows(tab, ".allotment-table", 6)[7..] == [
    "Committee 8 | 3 | 1 share 1 1/5 range 1–2 | 1 share 21/25 range 0–1 | 1 share 3/5 range 0–1 | 0 share 9/25 range 0–1",
    "Total | 53 | 21 share 21 1/5 range 21–22 | 15 share 14 21/25 range 14–15 | 11 share 10 3/5 range 10–11 | 6 share 6 9/25 range 6–7",
  ]
}

test "it points out that two equally strong parties have different totals" {
  tab = propose_for(unnamed_council_of([4, 4], [3, 3, 3]))
  expect allotted(saved_in(tab)) == "2 1; 2 1; 1 2"
  expect remarks(tab) == ["A and B are equally strong, but have 5 seats and 4."]
}

test "with no voters or no committees, it says why it can't make a table" {
  (town, reason) = each(
    (unnamed_council_of([], []), "no councilor has a vote"),
    (unnamed_council_of([0], [3]), "no councilor has a vote"),
    (unnamed_council_of([4, 2], []), "there are no committees"),
  )
  tab = open_allotment(town)
  expect tab.is_disabled("Propose") and tab.is_disabled("Keep the seats as they stand")
  expect tab.is_visible("No table can be made, since {reason}.")
}

test "moving a seat, proposing again and removing the table can be undone, and move no name" {
  town = board_of([4, 2], [("Planning", 3, "A1 A2 B1"), ("Finance", 3, "")])
  tab = propose_for(town)
  move_seat(tab, "Planning", "A", "B")
  expect rows(tab, ".allotment-table", 4)[0]
    == "Planning | 3 | 1 share 2 range 2 out of range | 2 share 1 range 1 out of range"
  tab.click("Propose")
  tab.click("Remove the table")
  expect tab.count(css(".figure")) == 0

  for written in ["none", "2 1; 2 1", "1 2; 2 1", "2 1; 2 1"] {
    expect (allotted(saved_in(tab)) else "none") == written
    expect saved_in(tab).committees == town.committees
    tab.click("Undo")
  }

  expect saved_in(tab) == town
}

test "a party with no seat on a committee has none to move" {
  tab = propose_for(unnamed_council_of([4, 1], [1]))
  move_seat(tab, "Committee 1", "B", "A")
  expect tab.is_visible("That party has no seat there to give to another.")
  expect allotted(saved_in(tab)) == "1 0"
}

test "a table that's out of date is still shown, and can only be replaced or removed" {
  tab = propose_for(unnamed_council_of([4, 2], [3, 6]))
  go_to(tab, "Parties")
  tab.click("Remove B")
  go_to(tab, "Allotment")
  expect tab.has_text(css(".alert"), "out of date") and not tab.is_visible("Move a seat")
  expect tab.texts(css(".allotment-table th")) == ["Committee", "Seats", "A", "(removed)"]
  expect rows(tab, ".allotment-table", 4)[2] == "Total | 9 | 6 | 3"
  tab.click("Propose")
  expect tab.count(css(".alert")) == 0 and allotted(saved_in(tab)) == "3; 6"
}

// Keeping the seats as they stand.

const keep = "Keep the seats as they stand"
const still_vacant = "No table can be made from the board, since a voting seat is still vacant."

fn lopsided() -> Council {
  board_of([4, 2], [("Planning", 3, "A1 A2 A3"), ("Finance", 3, "A4 B1 B2")])
}

test "after a councilor changes party, the committees can be left as they are" {
  set_time_limit(120s)
  tab = propose_for(board_of([4, 3], [("Planning", 3, "A1 A2 B1"), ("Finance", 4, "A1 A3 B2 B3")]))
  expect allotted(saved_in(tab)) == "2 1; 2 2"
  go_to(tab, "Members")
  tab.click("Edit A4")
  tab.type(css("dialog select"), "B")
  tab.click("Save")
  moved = saved_in(tab)
  go_to(tab, "Seats")
  expect tab.is_visible(words.outdated_allotment) and tab.count(css(".suggestion")) > 0

  go_to(tab, "Allotment")
  tab.click(keep)
  expect allotted(saved_in(tab)) == "2 1; 2 2"
  expect remarks(tab) == [
    "A has 4 seats in all, above its fair range of 3.",
    "B has 3 seats in all, below its fair range of 4.",
  ]
  go_to(tab, "Seats")
  expect checks(tab)
    == Checks { filled: "7 of 7", overall: "2 parties out", allotment: "No faults" }
  expect tab.texts(css(".attention li")).map(it => it.contains(", as allotted.")) == [true, true]
  expect tab.count(css(".suggestion")) == 0

  tab.click("Undo")
  expect saved_in(tab) == moved and tab.is_visible(words.outdated_allotment)
  expect moved.party_of(id_of(moved, "A4")) == moved.parties.keys()[1]
}

test "a board that's out of range is kept, and its departures are pointed out" {
  set_time_limit(120s)
  tab = open_allotment(lopsided())
  tab.click(keep)
  expect numbers(tab, ".figure b", 2) == "3 0; 1 2; 4 2"
  expect remarks(tab) == [
    "A has 3 seats on Planning, above its fair range of 2.",
    "A has 1 seat on Finance, below its fair range of 2.",
    "B has 0 seats on Planning, below its fair range of 1.",
    "B has 2 seats on Finance, above its fair range of 1.",
  ]
  go_to(tab, "Seats")
  expect checks(tab)
    == Checks { filled: "6 of 6", committees: "2 of 2 out", allotment: "No faults" }
  tab.click("Undo")
  expect saved_in(tab) == lopsided()
}

test "a seat can be moved in a table that was kept, and keeping again puts it back" {
  tab = open_allotment(lopsided())
  tab.click(keep)
  move_seat(tab, "Planning", "A", "B")
  expect allotted(saved_in(tab)) == "2 1; 1 2"
  tab.click(keep)
  expect allotted(saved_in(tab)) == "3 0; 1 2"
  tab.click("Undo")
  expect allotted(saved_in(tab)) == "2 1; 1 2"
}

test "making the table that's already in force isn't a step for Undo" {
  tab = open_allotment(fair_board())
  for button in ["Propose", "Propose", keep] {
    tab.click(button)
    expect allotted(saved_in(tab)) == "2 1; 2 1"
  }

  tab.press("ctrl+z")
  expect saved_in(tab).allotment is none
  tab.press("ctrl+shift+z")
  expect allotted(saved_in(tab)) == "2 1; 2 1"
}

fn expect_printed_without_fault(tab: BrowserTab, written: Str) {
  go_to(tab, "Seats")
  expect checks(tab).allotment == "No faults"
  go_to(tab, "Report")
  expect numbers(tab, "#report-allotment .figure b", 3) == written
  go_to(tab, "Allotment")
  expect tab.is_visible("This table is in force, and there's nothing to point out.")
}

test "a finished board replaces the proposal, and is printed and saved" {
  set_time_limit(120s)
  tab = propose_for(
    board_of([7, 6, 2], [("Planning", 6, "A1 A2 A3 B1 B2 C1"), ("Finance", 3, "A4 B3 B4")])
  )
  go_to(tab, "Seats")
  expect allotted(saved_in(tab)) == "3 3 0; 1 1 1" and checks(tab).allotment == "2 faults"
  go_to(tab, "Allotment")
  tab.click(keep)
  with_totals = "3 2 1; 1 2 0; 4 4 1"
  expect_printed_without_fault(tab, with_totals)
  tab.reload()
  expect_printed_without_fault(tab, with_totals)

  tab.click("File")
  tab.click("Save a copy")
  other = open_tab("/", browser: "laptop")
  open_copy(other, tab.downloads()[0].body)
  expect_printed_without_fault(other, with_totals)
  other.click("Propose")
  expect allotted(saved_in(other)) == "3 3 0; 1 1 1"
}

test "pins and seats without a vote are left alone, and Fill goes by the table" {
  set_time_limit(120s)
  var town = board_of([4, 2], [("Planning", 3, "A1 A2 B1")])
  town.appoint(CommitteeId(1), id_of(town, "A1"), seat: Seat { is_pinned: true })
  town.appoint(CommitteeId(1), id_of(town, "B2"), seat: Seat { has_vote: false })
  tab = open_allotment(town)
  tab.click(keep)
  expect allotted(saved_in(tab)) == "2 1" and saved_in(tab).committees == town.committees

  go_to(tab, "Seats")
  tab.click("Clear seats")
  expect tab.texts(css(".committee .held")) == ["1 of 2", "0 of 1"]
  tab.click("Fill vacant seats")
  expect tab.texts(css(".committee .held")) == ["2 of 2", "1 of 1"]
}

test "with no committees the seats can't be kept, and the council is unchanged" {
  town = council_of([3, 2], [])
  tab = open_allotment(town)
  expect tab.is_disabled(keep)
  expect tab.is_visible("No table can be made, since there are no committees.")
  expect saved_in(tab) == town and tab.is_disabled("Undo")
}

test "while a seat is vacant the seats can't be kept, though a table can be proposed" {
  set_time_limit(120s)
  tab = propose_for(board_of([4, 2], [("Planning", 3, "A1 A2 B1"), ("Finance", 3, "A3 B2")]))
  expect tab.is_disabled(keep) and tab.is_visible(still_vacant)
  go_to(tab, "Seats")
  tab.click("Fill vacant seats")
  go_to(tab, "Allotment")
  expect not tab.is_disabled(keep) and not tab.is_visible(still_vacant)
}
