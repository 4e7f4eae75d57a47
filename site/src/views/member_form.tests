import test_tabs { BrowserTab, css, role }
import ../rules/helpers { board_of }
import ./steps { checks, go_to, open_board, open_screen, saved_in }

with test_tabs

test "preferences are added, withdrawn and dragged into order" {
  tab = open_screen("Members")
  tab.click("Edit Tom Hallworth")
  tab.click("Ask for Ethics")
  tab.click("Withdraw Public Works")
  tab.drag(css(".wish span", text: "Ethics"), css(".wishes legend"))
  tab.click("Save")
  expect tab.is_visible("Ethics, Planning")
}

test "a form that's closed saves nothing, and starts afresh" {
  tab = open_screen("Members")
  tab.click("Edit Tom Hallworth")
  tab.type("Full name", "Priya Raman")
  tab.click("Save")
  expect tab.is_visible("“Priya Raman” is already listed.")
  tab.press("escape")
  expect tab.is_disabled("Undo")
  tab.click("Edit Tom Hallworth")
  expect tab.value("Full name") == "Tom Hallworth"
}

test "barring someone from a committee that they sit on is reported" {
  tab = open_screen("Members")
  tab.click("Edit Tom Hallworth")
  tab.type("May not sit on", "lic")
  tab.click(role(:option, "Licensing"))
  tab.click("Save")
  go_to(tab, "Seats")
  expect tab.texts(css(".about-rules li")) == ["Tom Hallworth may not sit on Licensing."]
}

test "a councilor who loses the vote or leaves stops counting for their party" {
  tab = open_screen("Members")
  tab.click("Edit Tom Hallworth")
  tab.click("Has a vote in council")
  expect tab.is_visible("Saving this will vacate 2 seats.")
  tab.click(each("Save", "Remove from the council"))
  expect tab.is_visible("The strength of Civic Alliance has gone from 10 to 9.")
  go_to(tab, "Seats")
  expect checks(tab).filled == "48 of 53"

  // The share is now 53 × 9 ÷ 24, which is 19 7/8.
  expect tab.texts(css(".roster .held"))[0] == "21 of 19–20 over"
}

fn edit_in(town: Council, name: Str) -> BrowserTab {
  tab = open_board(town)
  go_to(tab, "Members")
  tab.click("Edit {name}")
  tab
}

fn saved_bars(tab: BrowserTab, name: Str) -> List<Text> {
  town = saved_in(tab)
  town.members[helpers.id_of(town, name)].barred_from.map(id => town.committee_name(id))
}

test "a bar that's typed and not picked is saved, once" {
  set_time_limit(120s)
  town = board_of([4, 2], [("Planning", 3, "A1 A2 B1"), ("Finance", 3, "A3 A4 B2")])
  (tab, presses_tab) = (edit_in(town, "A1"), each(false, true))
  for _ in 0..2 {
    tab.type("May not sit on", "Planning")
    if presses_tab { tab.press("tab") }
    tab.click("Save")
    expect saved_bars(tab, "A1") == ["Planning"]
    go_to(tab, "Seats")
    expect checks(tab).rules == "1 breach"
    go_to(tab, "Report")
    expect tab.is_visible("A1 may not sit on Planning.")
    go_to(tab, "Members")
    tab.click("Edit A1")
  }

  tab.click("Close")
  tab.click("Undo")
  expect saved_in(tab) == town
}

fn two_plannings() -> Council {
  board_of([4, 2], [("Planning Appeals", 3, ""), ("Planning", 3, "")])
}

test "a committee's whole name is taken before a longer one, unless the clerk moves to that" {
  set_time_limit(120s)
  (keys, barred) = each(("", "Planning"), ("enter", "Planning"), ("down enter", "Planning Appeals"))
  tab = edit_in(two_plannings(), "A1")
  tab.type("May not sit on", " planning ")
  for key in keys.words() { tab.press(key) }
  tab.click("Save")
  expect saved_bars(tab, "A1") == [barred]
}

test "part of a committee's name stops the save, until the field is emptied" {
  set_time_limit(120s)
  tab = edit_in(two_plannings(), "A2")
  tab.type("Full name", "Ada")
  tab.type("May not sit on", "Plan")
  tab.click("Save")
  expect tab.texts(css("dialog [role=alert]"))
    == ["No committee is called “Plan”. Choose one for “May not sit on”, or empty that field."]
  expect saved_in(tab) == two_plannings()
  tab.type("May not sit on", "")
  tab.click("Save")
  expect saved_bars(tab, "Ada") == []
}
