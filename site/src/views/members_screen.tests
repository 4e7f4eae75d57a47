import test_tabs { BrowserTab, css, role }
import ../rules/helpers { council_of, id_of }
import ./steps { go_to, open_board, open_screen, saved_in }

with test_tabs

test "each member is listed with their preferences and their seats" {
  tab = open_screen("Members")
  expect tab.texts(css(".member-table tbody td:not([colspan])"))[1..5]
    == ["Civic Alliance", "Finance, Personnel", "Planning, Finance, Personnel", "3"]
}

test "pasted names take up a party's strength, and names without a vote don't" {
  tab = open_screen("Parties")
  tab.type("Strength of Riverside", "6")
  go_to(tab, "Members")
  tab.click("Add members")
  tab.type("Names, one on each line", " Ada Finn \n\nBo Reyes\n")
  tab.click("Add")
  expect tab.is_visible("Names still to enter: 1 for Riverside.")

  tab.click("Add members")
  tab.click("Has a vote in council")
  tab.type("Names, one on each line", "Cy Old\nDi Old")
  tab.click("Add")
  expect tab.is_visible("Names still to enter: 1 for Riverside.")
  go_to(tab, "Parties")
  expect tab.value("Strength of Riverside") == "6"
}

test "a list with a repeated name, or voters with no party, adds nobody" {
  tab = open_screen("Members")
  tab.click("Add members")
  tab.type("Names, one on each line", "Ada Finn\nada finn")
  tab.click("Add")
  expect tab.is_visible("“ada finn” is already listed.")
  tab.type("Names, one on each line", "Ada Finn")
  tab.type(css("dialog select"), "No party")
  tab.click("Add")
  expect tab.is_visible("A councilor with a vote has to be in a party.")
  tab.click("Close")
  expect tab.is_disabled("Undo")
}

fn about_to_add_ada_to_b() -> BrowserTab {
  tab = open_board(council_of([4, 2], []))
  go_to(tab, "Members")
  tab.click("Add members")
  tab.type(css("dialog select"), "B")
  tab.type("Names, one on each line", "Ada")
  tab
}

// The name and the strength of Ada's party.
fn party_of_ada(tab: BrowserTab) -> (Text, Int)? {
  town = saved_in(tab)
  party = try town.party_of(id_of(town, "Ada"))
  (town.party_name(party), town.strength(party))
}

test "names aren't added to a party that has taken the chosen one's place, until it's chosen" {
  set_time_limit(120s)
  name = each("Z", "B")
  (tab, other) = (about_to_add_ada_to_b(), open_screen("Parties"))
  other.click("Remove B")
  other.click(role(:button, "Remove"))
  other.type("New party", name)
  other.type("Councilors with a vote", "3")
  other.click("Add party")
  newer = saved_in(other)

  tab.click("Add")
  expect saved_in(tab) == newer and tab.value("Names, one on each line") == "Ada"
  expect tab.is_visible("That has been changed or removed in the meantime.")
  tab.type(css("dialog select"), name)
  tab.click("Add")
  expect party_of_ada(tab) == (name, 3)
}

test "names are still added after another tab has added a committee" {
  set_time_limit(120s)
  (tab, other) = (about_to_add_ada_to_b(), open_screen("Committees"))
  other.click("Add a committee")
  other.type("Name", "Harbor")
  other.type("Seats with a vote", "3")
  other.click("Save")
  tab.click("Add")
  expect party_of_ada(tab) == ("B", 3) and saved_in(tab).committees.size == 1
}
