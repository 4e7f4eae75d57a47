import test_tabs { css, role }
import ./steps { figures, open_screen }

with test_tabs

test "preferences are added, withdrawn and dragged into order" {
  tab = open_screen("Members")
  tab.click("Edit Tom Hallworth")
  tab.click("Ask for Ethics")
  tab.click("Withdraw Public Works")
  tab.drag(css(".wish span", text: "Ethics"), css(".wishes legend"))
  tab.click("Save")
  expect tab.is_visible("Ethics, Planning")
}

test "a form that's closed saves nothing, and starts afresh" {
  tab = open_screen("Members")
  tab.click("Edit Tom Hallworth")
  tab.type("Full name", "Priya Raman")
  tab.click("Save")
  expect tab.is_visible("“Priya Raman” is already listed.")
  tab.press("escape")
  expect tab.is_disabled("Undo")
  tab.click("Edit Tom Hallworth")
  expect tab.value("Full name") == "Tom Hallworth"
}

test "barring someone from a committee that they sit on is reported" {
  tab = open_screen("Members")
  tab.click("Edit Tom Hallworth")
  tab.type("May not sit on", "lic")
  tab.click(role(:option, "Licensing"))
  tab.click("Save")
  tab.click(role(:tab, "Seats"))
  expect tab.texts(css(".about-rules li")) == ["Tom Hallworth may not sit on Licensing."]
}

test "a wish isn't saved for a committee that another tab has removed meanwhile" {
  (tab, other) = (open_screen("Members"), open_screen("Committees"))
  tab.click("Edit Tom Hallworth")
  tab.click("Ask for Ethics")
  other.click("Remove Ethics")
  other.click(role(:button, "Remove"))
  tab.click("Save")
  expect tab.is_visible("That has been changed or removed in the meantime.")
  expect tab.is_disabled("Undo")
}

test "a councilor who loses the vote or leaves stops counting for their party" {
  tab = open_screen("Members")
  tab.click("Edit Tom Hallworth")
  tab.click("Has a vote in council")
  expect tab.is_visible("Saving this will vacate 2 seats.")
  tab.click(each("Save", "Remove from the council"))
  expect tab.is_visible("The strength of Civic Alliance has gone from 10 to 9.")
  tab.click(role(:tab, "Seats"))
  expect figures(tab)[0] == "48 of 53"

  // The share is now 53 × 9 ÷ 24, which is 19 7/8.
  expect tab.texts(css(".roster .held"))[0] == "21 of 19–20 over"
}

test "saving a member doesn't erase a bar that another tab has entered meanwhile" {
  (tab, other) = (open_screen("Members"), open_screen("Members"))
  tab.click("Edit Tom Hallworth")
  other.click("Edit Tom Hallworth")
  other.type("May not sit on", "lic")
  other.click(role(:option, "Licensing"))
  other.click("Save")
  tab.click("Ask for Ethics")
  tab.click("Save")
  other.click(role(:tab, "Seats"))
  expect other.texts(css(".about-rules li")) == ["Tom Hallworth may not sit on Licensing."]
}
