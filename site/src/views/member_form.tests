import test_tabs { css }
import ../rules/helpers { fair_board }
import ./steps { add_party, checks, go_to, open_board, open_screen }

with test_tabs

test "preferences are added, withdrawn and dragged into order" {
  tab = open_screen("Members")
  tab.click("Edit Tom Hallworth")
  tab.click("Ask for Ethics")
  tab.click("Withdraw Public Works")
  tab.drag(css(".wish span", text: "Ethics"), css(".wishes legend"))
  tab.click("Save")
  expect tab.is_visible("Ethics, Planning")
}

test "a form that's closed saves nothing, and starts afresh" {
  tab = open_screen("Members")
  tab.click("Edit Tom Hallworth")
  tab.type("Full name", "Priya Raman")
  tab.click("Save")
  expect tab.is_visible("“Priya Raman” is already listed.")
  tab.press("escape")
  expect tab.is_disabled("Undo")
  tab.click("Edit Tom Hallworth")
  expect tab.value("Full name") == "Tom Hallworth"
}

test "a councilor who loses the vote or leaves stops counting for their party" {
  tab = open_screen("Members")
  tab.click("Edit Tom Hallworth")
  tab.click("Has a vote in council")
  expect tab.is_visible("Saving this will vacate 2 seats.")
  tab.click(each("Save", "Remove from the council"))
  expect tab.is_visible("The strength of Civic Alliance has gone from 10 to 9.")
  go_to(tab, "Seats")
  expect checks(tab).filled == "48 of 53"

  // The share is now 53 × 9 ÷ 24, which is 19 7/8.
  expect tab.texts(css(".roster .held"))[0] == "21 of 19–20 over"
}

test "a councilor who moves to a new party adds to its strength, and keeps their seat" {
  set_time_limit(120s)
  (entered, strength, voters) = each((0, 1, 6), (1, 2, 7))
  tab = open_board(fair_board())
  go_to(tab, "Parties")
  add_party(tab, "C", entered)
  go_to(tab, "Members")
  tab.click("Edit A4")
  tab.type(css("dialog select"), "C")
  tab.click("Save")
  expect tab.is_visible("The strength of A has gone from 4 to 3.")
  expect tab.is_visible("The strength of C has gone from {entered} to {strength}.")

  go_to(tab, "Seats")
  expect tab.is_visible("A4 on Finance")
  go_to(tab, "Report")
  expect tab.texts(css(".strengths"))
    == ["The council has {voters} members with a vote: A 3, B 2, C {strength}."]
}
