import test_tabs { css }
import ../rules/helpers { board_of, change_rules }
import ./steps { go_to, open_board, open_screen }

with test_tabs

test "the limits on a councilor's seats are applied on the board, and can be lifted" {
  tab = open_screen("Rules")
  tab.type("At most", "2")
  go_to(tab, "Seats")
  expect tab.texts(css(".about-rules li")) == [
    "Margaret Okafor has 1 seat too many.",
    "Helen Voss has 1 seat too many.",
    "Ruth Calloway has 1 seat too many.",
  ]
  expect tab.texts(css(".obstacles li"))
    == ["Civic Alliance is due at least 21 seats, but its 10 named councilors can hold only 20."]
  go_to(tab, "Rules")
  tab.type("At most", "")
  go_to(tab, "Seats")
  expect tab.count(css(".about-rules li")) == 0
}

test "a longer gap between meetings makes more clashes" {
  tab = open_screen("Rules")
  tab.type("Minutes", "31")
  go_to(tab, "Seats")
  expect tab.is_visible("Mayor Edith Marsh sits on Finance and Personnel, whose meetings clash.")
  expect tab.count(css(".about-clashes li")) == 4
}

test "a pair of committees is kept apart once, whichever way round it's entered" {
  tab = open_screen("Rules")
  for other in ["Finance", "Parks"] {
    tab.type("One committee", "Audit")
    tab.type("The other", other)
    tab.click("Keep apart")
  }

  expect tab.texts(css(".list div")) == ["Finance and Audit", "Parks and Audit"]
  tab.click("Allow both Finance and Audit")
  go_to(tab, "Seats")
  expect tab.texts(css(".about-rules li")) == ["Clara Moreau may not sit on both Parks and Audit."]
}

test "a number that's out of range changes no rule" {
  tab = open_screen("Rules")
  tab.type(each("At least", "At most", "Minutes"), "-1")
  tab.press("enter")
  expect tab.is_disabled("Undo")
}

test "the majority rule is applied once a party has a majority" {
  tab = open_screen("Rules")
  tab.click("That party has a majority on every committee")
  expect tab.is_visible("No party has a majority at present.")
  go_to(tab, "Parties")
  tab.type("Strength of Civic Alliance", "16")
  go_to(tab, "Seats")
  expect tab.texts(css(".about-rules li"))[0]
    == "Civic Alliance is 1 seat short of a majority on Planning."
}

test "a committee that has gone since it was chosen isn't kept apart" {
  tab = open_screen("Committees")
  tab.click("Add a committee")
  tab.type("Name", "Harbor")
  tab.type("Seats with a vote", "3")
  tab.click("Save")
  go_to(tab, "Rules")
  tab.type("One committee", "Audit")
  tab.type("The other", "Harbor")
  tab.click("Undo")
  tab.click("Keep apart")
  expect tab.is_visible("That has been changed or removed in the meantime.")
  expect tab.texts(css(".list div")) == ["Finance and Audit"]
}

test "a pair that the browser has stored twice is listed once" {
  var town = board_of([2], [("Planning", 1, ""), ("Finance", 1, "")])
  change_rules(edit town, it => it.kept_apart = List.filled(2, (CommitteeId(1), CommitteeId(2))))
  tab = open_board(town)
  go_to(tab, "Rules")
  expect tab.texts(css(".list div")) == ["Planning and Finance"]
}
