import test_tabs { BrowserTab, css, open_tab, role }
import ./views/steps { figures }

with test_tabs

fn add_party(tab: BrowserTab, name: Str, strength: Int) {
  tab.type("New party", name)
  tab.type("Councilors with a vote", "{strength}")
  tab.press("enter")
}

fn add_committee(tab: BrowserTab, name: Str, size: Int) {
  tab.click("Add a committee")
  tab.type("Name", name)
  tab.type("Seats with a vote", "{size}")
  tab.press("enter")
}

fn add_members(tab: BrowserTab, names: Str) {
  tab.click("Add members")
  tab.type("Names, one on each line", names)
  tab.click("Add")
}

test "a clerk goes from nothing to a finished set of appointments" {
  set_time_limit(120s)
  tab = open_tab("/")
  tab.click("Start your own council")
  add_party(tab, "Oak", 3)
  add_party(tab, "Elm", 2)
  tab.click(role(:tab, "Committees"))
  add_committee(tab, "Parks", 3)
  add_committee(tab, "Roads", 2)
  tab.click(role(:tab, "Members"))
  add_members(tab, "Ann\nBo\nCy")
  add_members(tab, "Di\nEd")
  tab.click(role(:tab, "Seats"))
  tab.click("Fill vacant seats")
  expect figures(tab)[..5] == ["5 of 5", "Fair", "Fair", "No clashes", "Kept"]
  expect tab.texts(css(".roster .held")) == ["3 of 3", "2 of 2"]
}

test "every screen fits a phone, with the example or with nothing" {
  set_time_limit(120s)
  tab = open_tab("/")
  tab.resize(390, 800)
  if each(false, true) { tab.click("Start your own council") }
  for screen in Screen.all {
    tab.click(role(:tab, screen.title))
    expect not tab.overflows_horizontally(css("html"))
  }
}

test "random use breaks nothing" {
  set_time_limit(180s)
  open_tab("/").run_random_steps(60)
}
