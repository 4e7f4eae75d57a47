// A clerk makes the table from the board.
import test_tabs { BrowserTab, css, open_tab }
import ../rules/council { CommitteeId, Council, Seat }
import ../rules/helpers { allotted, board_of, council_of, id_of }
import ../words
import ./steps {
  Checks, checks, go_to, move_seat, numbers, open_allotment, open_copy, propose_for, saved_in,
}

with test_tabs

const keep = "Keep the seats as they stand"
const planning = CommitteeId(1)
const still_vacant = "No table can be made from the board, since a voting seat is still vacant."

fn remarks(tab: BrowserTab) -> List<Text> { tab.texts(css(".remarks li")) }

fn lopsided() -> Council {
  board_of([4, 2], [("Planning", 3, "A1 A2 A3"), ("Finance", 3, "A4 B1 B2")])
}

test "after a councilor changes party, the committees can be left as they are" {
  set_time_limit(120s)
  tab = propose_for(board_of([4, 3], [("Planning", 3, "A1 A2 B1"), ("Finance", 4, "A1 A3 B2 B3")]))
  expect allotted(saved_in(tab)) == "2 1; 2 2"
  go_to(tab, "Members")
  tab.click("Edit A4")
  tab.type(css("dialog select"), "B")
  tab.click("Save")
  moved = saved_in(tab)
  go_to(tab, "Seats")
  expect tab.is_visible(words.outdated_allotment) and tab.count(css(".suggestion")) > 0

  go_to(tab, "Allotment")
  tab.click(keep)
  expect allotted(saved_in(tab)) == "2 1; 2 2"
  expect remarks(tab) == [
    "A has 4 seats in all, above its fair range of 3.",
    "B has 3 seats in all, below its fair range of 4.",
  ]
  go_to(tab, "Seats")
  expect checks(tab)
    == Checks { filled: "7 of 7", overall: "2 parties out", allotment: "No faults" }
  expect tab.texts(css(".attention li")).map(it => it.contains(", as allotted.")) == [true, true]
  expect tab.count(css(".suggestion")) == 0

  tab.click("Undo")
  expect saved_in(tab) == moved and tab.is_visible(words.outdated_allotment)
  expect moved.party_of(id_of(moved, "A4")) == moved.parties.keys()[1]
}

test "a board that's out of range is kept, and its departures are pointed out" {
  set_time_limit(120s)
  tab = open_allotment(lopsided())
  tab.click(keep)
  expect numbers(tab, ".figure b", 2) == "3 0; 1 2; 4 2"
  expect remarks(tab) == [
    "A has 3 seats on Planning, above its fair range of 2.",
    "A has 1 seat on Finance, below its fair range of 2.",
    "B has 0 seats on Planning, below its fair range of 1.",
    "B has 2 seats on Finance, above its fair range of 1.",
  ]
  go_to(tab, "Seats")
  expect checks(tab)
    == Checks { filled: "6 of 6", committees: "2 of 2 out", allotment: "No faults" }
  tab.click("Undo")
  expect saved_in(tab) == lopsided()
}

test "a seat can be moved in a table that was kept, and keeping again puts it back" {
  tab = open_allotment(lopsided())
  tab.click(keep)
  move_seat(tab, "Planning", "A", "B")
  expect allotted(saved_in(tab)) == "2 1; 1 2"
  tab.click(keep)
  expect allotted(saved_in(tab)) == "3 0; 1 2"
  tab.click("Undo")
  expect allotted(saved_in(tab)) == "2 1; 1 2"
}

fn expect_printed_without_fault(tab: BrowserTab, written: Str) {
  go_to(tab, "Seats")
  expect checks(tab).allotment == "No faults"
  go_to(tab, "Report")
  expect numbers(tab, "#report-allotment .figure b", 3) == written
  go_to(tab, "Allotment")
  expect tab.is_visible("This table is in force, and there's nothing to point out.")
}

test "a finished board replaces the proposal, and is printed and saved" {
  set_time_limit(120s)
  tab = propose_for(
    board_of([7, 6, 2], [("Planning", 6, "A1 A2 A3 B1 B2 C1"), ("Finance", 3, "A4 B3 B4")])
  )
  go_to(tab, "Seats")
  expect allotted(saved_in(tab)) == "3 3 0; 1 1 1" and checks(tab).allotment == "2 faults"
  go_to(tab, "Allotment")
  tab.click(keep)
  with_totals = "3 2 1; 1 2 0; 4 4 1"
  expect_printed_without_fault(tab, with_totals)
  tab.reload()
  expect_printed_without_fault(tab, with_totals)

  tab.click("File")
  tab.click("Save a copy")
  other = open_tab("/", browser: "laptop")
  open_copy(other, tab.downloads()[0].body)
  expect_printed_without_fault(other, with_totals)
  other.click("Propose")
  expect allotted(saved_in(other)) == "3 3 0; 1 1 1"
}

test "pins and seats without a vote are left alone, and Fill goes by the table" {
  set_time_limit(120s)
  var town = board_of([4, 2], [("Planning", 3, "A1 A2 B1")])
  town.appoint(planning, id_of(town, "A1"), seat: Seat { is_pinned: true })
  town.appoint(planning, id_of(town, "B2"), seat: Seat { has_vote: false })
  tab = open_allotment(town)
  tab.click(keep)
  expect allotted(saved_in(tab)) == "2 1" and saved_in(tab).committees == town.committees

  go_to(tab, "Seats")
  tab.click("Clear seats")
  expect tab.texts(css(".committee .held")) == ["1 of 2", "0 of 1"]
  tab.click("Fill vacant seats")
  expect tab.texts(css(".committee .held")) == ["2 of 2", "1 of 1"]
}

test "with no committees it says why, and the council is unchanged" {
  town = council_of([3, 2], [])
  tab = open_allotment(town)
  expect tab.is_disabled(keep)
  expect tab.is_visible("No table can be made, since there are no committees.")
  expect saved_in(tab) == town and tab.is_disabled("Undo")
}

test "while a seat is vacant it says why, though a table can be proposed" {
  set_time_limit(120s)
  tab = propose_for(board_of([4, 2], [("Planning", 3, "A1 A2 B1"), ("Finance", 3, "A3 B2")]))
  expect tab.is_disabled(keep) and tab.is_visible(still_vacant)
  go_to(tab, "Seats")
  tab.click("Fill vacant seats")
  go_to(tab, "Allotment")
  expect not tab.is_disabled(keep) and not tab.is_visible(still_vacant)
}
