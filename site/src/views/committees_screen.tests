import test_tabs { css, role }
import ../rules/helpers { board_of, fair_board }
import ./steps { checks, go_to, open_board, open_screen, rows, saved_in }

with test_tabs

test "a new committee is checked, listed with its clashes, and given its ranges" {
  tab = open_screen("Committees")
  tab.click("Add a committee")
  tab.type("Name", "Harbor")
  tab.type("Seats with a vote", "10")
  tab.type("Meets on", "Thursday")
  tab.type("Ends", "17:45")
  tab.click("Save")
  expect tab.is_visible("A meeting has to end after it starts.")

  // That leaves just the 15 minutes that the rules ask for before Ethics.
  tab.type("Starts", "17:00")
  tab.click("1st")
  tab.click("Save")
  expect tab.is_visible("Choose at least one week of the month.")
  tab.click("1st")
  tab.click("Save")
  expect rows(tab, ".committee-table", 5)[8] == "Harbor | 10 | 1st Thu, 17:00–17:45 | Audit | "
  go_to(tab, "Seats")
  expect tab.texts(css("#committee-9 .held")) == ["0 of 4", "0 of 2–3", "0 of 2", "0 of 1–2"]
}

test "moving a meeting ends its clash, but a full committee can't be shrunk" {
  tab = open_screen("Committees")
  tab.click("Edit Licensing")
  tab.type("Meets on", "Friday")
  tab.type("Seats with a vote", "5")
  tab.click("Save")
  expect tab.has_text(css(".toast"), "Take someone off it first.")
  tab.type("Seats with a vote", "6")
  tab.click("Save")
  go_to(tab, "Seats")
  expect checks(tab).meetings == "No clashes"
}

test "a committee that's removed takes its seats out of the total" {
  tab = open_screen("Committees")
  tab.click("Remove Finance")
  tab.click(role(:button, "Remove"))
  go_to(tab, "Seats")
  expect checks(tab).filled == "41 of 44"
}

test "a size that the form can't take is never saved as the one before it" {
  set_time_limit(120s)
  town = board_of([2, 1], [("Parks", 1, "")])
  tab = open_board(town)
  go_to(tab, "Committees")
  for typed in steps.impossible_numbers {
    tab.click("Edit Parks")
    tab.type("Name", "Harbor")
    tab.type("Seats with a vote", typed)
    tab.click("Save")
    expect tab.is_focused("Seats with a vote") and tab.is_visible(css("dialog input:invalid"))
    tab.click("Close")
    expect saved_in(tab) == town
  }
}

test "a committee can't take another's name, but can change the capitals of its own" {
  tab = open_board(fair_board())
  go_to(tab, "Committees")
  tab.click("Edit Finance")
  tab.type("Name", " planning ")
  tab.click("Save")
  expect tab.texts(css("dialog [role=alert]")) == ["“planning” is already listed."]
  expect saved_in(tab) == fair_board()

  tab.type("Name", "FINANCE")
  tab.click("Save")
  go_to(tab, "Seats")
  expect tab.texts(css("#committee-2 :is(h3, .seat)")) == ["FINANCE", "A3", "A4", "B2"]
}
