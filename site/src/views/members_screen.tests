import test_tabs { css }
import ./steps { go_to, open_screen }

with test_tabs

test "each member is listed with their preferences and their seats" {
  tab = open_screen("Members")
  expect tab.texts(css(".member-table tbody td:not([colspan])"))[1..5]
    == ["Civic Alliance", "Finance, Personnel", "Planning, Finance, Personnel", "3"]
}

test "pasted names take up a party's strength, and names without a vote don't" {
  tab = open_screen("Parties")
  tab.type("Strength of Riverside", "6")
  go_to(tab, "Members")
  tab.click("Add members")
  tab.type("Names, one on each line", " Ada Finn \n\nBo Reyes\n")
  tab.click("Add")
  expect tab.is_visible("Names still to enter: 1 for Riverside.")

  tab.click("Add members")
  tab.click("Has a vote in council")
  tab.type("Names, one on each line", "Cy Old\nDi Old")
  tab.click("Add")
  expect tab.is_visible("Names still to enter: 1 for Riverside.")
  go_to(tab, "Parties")
  expect tab.value("Strength of Riverside") == "6"
}

test "a list with a repeated name, or voters with no party, adds nobody" {
  tab = open_screen("Members")
  tab.click("Add members")
  tab.type("Names, one on each line", "Ada Finn\nada finn")
  tab.click("Add")
  expect tab.is_visible("“ada finn” is already listed.")
  tab.type("Names, one on each line", "Ada Finn")
  tab.type(css("dialog select"), "No party")
  tab.click("Add")
  expect tab.is_visible("A councilor with a vote has to be in a party.")
  tab.click("Close")
  expect tab.is_disabled("Undo")
}
