import json
import test_tabs { BrowserTab, css, open_tab }
import ./rules/proposal
import ./views/steps { Checks, add_party, checks, go_to, rows }

with test_tabs

fn add_committee(tab: BrowserTab, name: Str, size: Int) {
  tab.click("Add a committee")
  tab.type("Name", name)
  tab.type("Seats with a vote", "{size}")
  tab.press("enter")
}

fn add_members(tab: BrowserTab, names: Str) {
  tab.click("Add members")
  tab.type("Names, one on each line", names)
  tab.click("Add")
}

// This is the example in README.md.
test "a clerk goes from nothing to a finished set of appointments" {
  set_time_limit(120s)
  tab = open_tab("/")
  tab.click("Start your own council")
  add_party(tab, "Oak", 3)
  add_party(tab, "Elm", 2)
  go_to(tab, "Committees")
  add_committee(tab, "Parks", 3)
  add_committee(tab, "Roads", 2)
  go_to(tab, "Members")
  add_members(tab, "Ann\nBo\nCy")
  add_members(tab, "Di\nEd")
  go_to(tab, "Seats")
  tab.click("Fill vacant seats")
  expect tab.is_visible("Filled 5 seats.") and checks(tab) == Checks { filled: "5 of 5" }
  expect tab.texts(css(".roster .held")) == ["3 of 3", "2 of 2"]
  go_to(tab, "Report")
  expect rows(tab, "#report-1", 7) == [
    "OAK Oak | 3 × 3 ÷ 5 | 1 4/5 | 1–2 | 2 | +1/5 | Within range",
    "ELM Elm | 3 × 2 ÷ 5 | 1 1/5 | 1–2 | 1 | −1/5 | Within range",
  ]
}

test "every screen fits a phone, with the example or with nothing" {
  set_time_limit(120s)
  tab = open_tab("/")
  tab.resize(390, 800)
  if each(false, true) { tab.click("Start your own council") }
  for screen in Screen.all {
    go_to(tab, screen.title)
    expect not tab.overflows_horizontally(css("html"))
  }
}

// The example, with every party, committee and member given a long name that ends as it did.
fn with_long_names(has_table: Bool) -> Text {
  var town = example.town()
  if has_table { town.set_allotment(proposal.of(town)) }
  json.encode(town).replace(`"name":"`, `"name":"Featherstonehaugh and Stadtentwicklungsausschuss `)
}

test "no screen cuts a long name off, on a phone, a laptop or paper" {
  set_time_limit(120s)
  tab = open_tab("/")
  tab.store(:local, "council", with_long_names(each(false, true)))
  tab.resize(each(390, 1100), 800)
  for screen in Screen.all {
    go_to(tab, screen.title)
    expect cut_off(tab) == []
  }

  tab.resize(700, 1000)
  tab.set_printing(true)
  expect cut_off(tab) == []
}

// The kinds of element that hold a name, and are too narrow for it. An icon's button is meant to
// overhang its cell.
fn cut_off(tab: BrowserTab) -> List<Text> {
  holders: List<Text> = [
    "html",
    "h1",
    "h3",
    "h4",
    "li",
    "td:not(:has(> button.icon))",
    "th",
    ".name",
    ".step > span",
    ".entry span",
    ".sitting",
  ]
  holders.filter(it => tab.is_visible(css(it)) and tab.overflows_horizontally(css(it)))
}

test "random use breaks nothing" {
  set_time_limit(180s)
  open_tab("/").run_random_steps(60)
}
