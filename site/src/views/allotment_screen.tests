import test_tabs { css }
import ../rules/helpers { allotted, board_of, unnamed_council_of }
import ./steps { go_to, move_seat, open_allotment, propose_for, rows, saved_in }

with test_tabs

test "each figure and total is shown with its exact share and its fair range" {
  tab = propose_for(unnamed_council_of([10, 7, 5, 3], [11, 9, 8, 7, 6, 5, 4, 3]))
  expect tab.texts(css(".figure b")).chunks(4).list().map(it => it.join(" ")).join("; ")
    == "5 3 2 1; 3 3 2 1; 3 2 2 1; 3 2 1 1; 2 2 1 1; 2 1 1 1; 2 1 1 0; 1 1 1 0; 21 15 11 6"
  expect rows(tab, ".allotment-table", 6)[7..] == [
    "Committee 8 | 3 | 1 share 1 1/5 range 1–2 | 1 share 21/25 range 0–1 | 1 share 3/5 range 0–1 | 0 share 9/25 range 0–1",
    "Total | 53 | 21 share 21 1/5 range 21–22 | 15 share 14 21/25 range 14–15 | 11 share 10 3/5 range 10–11 | 6 share 6 9/25 range 6–7",
  ]
}

test "with no voters or no committees, it says why it can't make a table" {
  (town, reason) = each(
    (unnamed_council_of([], []), "no councilor has a vote"),
    (unnamed_council_of([0], [3]), "no councilor has a vote"),
    (unnamed_council_of([4, 2], []), "there are no committees"),
  )
  tab = open_allotment(town)
  expect tab.is_disabled("Propose") and tab.is_disabled("Keep the seats as they stand")
  expect tab.is_visible("No table can be made, since {reason}.")
}

test "moving a seat, proposing again and removing the table can be undone, and move no name" {
  town = board_of([4, 2], [("Planning", 3, "A1 A2 B1"), ("Finance", 3, "")])
  tab = propose_for(town)
  move_seat(tab, "Planning", "A", "B")
  expect rows(tab, ".allotment-table", 4)[0]
    == "Planning | 3 | 1 share 2 range 2 out of range | 2 share 1 range 1 out of range"
  tab.click("Propose")
  tab.click("Remove the table")
  expect tab.count(css(".figure")) == 0

  for written in ["none", "2 1; 2 1", "1 2; 2 1", "2 1; 2 1"] {
    expect (allotted(saved_in(tab)) else "none") == written
    expect saved_in(tab).committees == town.committees
    tab.click("Undo")
  }

  expect saved_in(tab) == town
}

test "a party with no seat on a committee has none to move" {
  tab = propose_for(unnamed_council_of([4, 1], [1]))
  move_seat(tab, "Committee 1", "B", "A")
  expect tab.is_visible("That party has no seat there to give to another.")
  expect allotted(saved_in(tab)) == "1 0"
}

test "a table that's out of date is still shown, and can only be replaced or removed" {
  tab = propose_for(unnamed_council_of([4, 2], [3, 6]))
  go_to(tab, "Parties")
  tab.click("Remove B")
  go_to(tab, "Allotment")
  expect tab.has_text(css(".alert"), "out of date") and not tab.is_visible("Move a seat")
  expect tab.texts(css(".allotment-table th")) == ["Committee", "Seats", "A", "(removed)"]
  expect rows(tab, ".allotment-table", 4)[2] == "Total | 9 | 6 | 3"
  tab.click("Propose")
  expect tab.count(css(".alert")) == 0 and allotted(saved_in(tab)) == "3; 6"
}

test "it points out that two equally strong parties have different totals" {
  tab = propose_for(unnamed_council_of([4, 4], [3, 3, 3]))
  expect allotted(saved_in(tab)) == "2 1; 2 1; 1 2"
  expect tab.texts(css(".remarks li")) == ["A and B are equally strong, but have 5 seats and 4."]
}
