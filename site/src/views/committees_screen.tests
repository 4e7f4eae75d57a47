import test_tabs { css, role }
import ./steps { checks, go_to, open_screen, rows }

with test_tabs

test "a new committee is checked, listed with its clashes, and given its ranges" {
  tab = open_screen("Committees")
  tab.click("Add a committee")
  tab.type("Name", "Harbor")
  tab.type("Seats with a vote", "10")
  tab.type("Meets on", "Thursday")
  tab.type("Ends", "17:45")
  tab.click("Save")
  expect tab.is_visible("A meeting has to end after it starts.")

  // That leaves just the 15 minutes that the rules ask for before Ethics.
  tab.type("Starts", "17:00")
  tab.click("1st")
  tab.click("Save")
  expect tab.is_visible("Choose at least one week of the month.")
  tab.click("1st")
  tab.click("Save")
  expect rows(tab, ".committee-table", 5)[8] == "Harbor | 10 | 1st Thu, 17:00–17:45 | Audit | "
  go_to(tab, "Seats")
  expect tab.texts(css("#committee-9 .held")) == ["0 of 4", "0 of 2–3", "0 of 2", "0 of 1–2"]
}

test "moving a meeting ends its clash, but a full committee can't be shrunk" {
  tab = open_screen("Committees")
  tab.click("Edit Licensing")
  tab.type("Meets on", "Friday")
  tab.type("Seats with a vote", "5")
  tab.click("Save")
  expect tab.has_text(css(".toast"), "Take someone off it first.")
  tab.type("Seats with a vote", "6")
  tab.click("Save")
  go_to(tab, "Seats")
  expect checks(tab).meetings == "No clashes"
}

test "a committee that's removed takes its seats out of the total" {
  tab = open_screen("Committees")
  tab.click("Remove Finance")
  tab.click(role(:button, "Remove"))
  go_to(tab, "Seats")
  expect checks(tab).filled == "41 of 44"
}
