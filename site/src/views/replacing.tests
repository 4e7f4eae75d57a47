// Whatever replaces the clerk's council asks first, and promises no more than Undo does.
import json
import test_tabs { BrowserTab, css, open_tab }
import ../example
import ../rules/council { Council }
import ../rules/helpers { council_of, fair_board }
import ./steps { checks, go_to, open_board, open_copy, saved_in }

with test_tabs

type Way = new_council | own_council | example_town | saved_copy

// It has the example's name, so that "Start your own council" is offered too.
fn own_town() -> Council {
  var town = council_of([2, 1], [2])
  town.name = example.name
  town
}

// Returns the question.
fn ask_to_replace(tab: BrowserTab, way: Way) -> Text {
  if way is :new_council | :example_town { tab.click("File") }
  match way {
    :new_council => tab.click("Start a new council")
    :own_council => tab.click("Start your own council")
    :example_town => tab.click("Load the example town")
    :saved_copy => open_copy(tab, json.encode(council_of([1], [1])))
  }

  tab.texts(css("dialog")).join(" ")
}

test "every way asks the same, and nothing but Replace replaces the council" {
  set_time_limit(120s)
  way = each(Way.all)
  tab = open_board(own_town())
  usual = ask_to_replace(tab, :new_council)
  tab.press("escape")
  expect ask_to_replace(tab, way) == usual
  tab.click("Save a copy")
  expect json.decode<Council>(tab.downloads()[0].text()) == own_town()
  tab.click("Cancel")
  expect saved_in(tab) == own_town() and not tab.is_visible("Replace")

  _ = ask_to_replace(tab, way)
  tab.click("Replace")
  expect saved_in(tab) != own_town() and not tab.is_visible("Replace")
}

// What may happen next, and the words by which the question would warn of it.
table Sequel | warning: Str {
  reload     | "reloaded"
  other_tab  | "another tab"
  other_look | "another tab is opened"
  changes    | "more changes"
}

fn change_a_rule(tab: BrowserTab, times: Int) {
  go_to(tab, "Rules")
  for _ in 0..times { tab.click("That party has a majority on every committee") }
}

fn comes_back(tab: BrowserTab) -> Bool {
  while tab.is_enabled("Undo") { tab.click("Undo") }
  saved_in(tab) == own_town()
}

fn number_in(question: Str) -> Int? {
  question.words().list().filter_map(word => word.to_int()).first()
}

test "Undo brings the council back after just those things that the question doesn't warn of" {
  set_time_limit(120s)
  sequel = each(Sequel.all)
  tab = open_board(own_town())
  question = ask_to_replace(tab, :example_town)
  tab.click("Replace")
  match sequel {
    :reload => tab.reload()
    :other_tab => change_a_rule(open_tab("/"), 1)
    :other_look => go_to(open_tab("/"), "Report")
    :changes => change_a_rule(tab, number_in(question) else 250)
  }

  expect comes_back(tab) == not question.contains(sequel.warning)
}

test "Undo brings the council back after one change fewer than the question says" {
  set_time_limit(120s)
  tab = open_board(own_town())
  limit = number_in(ask_to_replace(tab, :example_town))
  tab.click("Replace")
  change_a_rule(tab, (limit else 250) - 1)
  expect comes_back(tab)
}

test "work isn't replaced without asking, and Undo brings it back" {
  tab = open_tab("/")
  tab.click("Clear seats")
  tab.click("Start your own council")
  tab.click("Replace")
  go_to(tab, "Seats")
  expect tab.is_visible("Before you place names")
  tab.click("Undo")
  expect checks(tab).filled == "0 of 53"
}

test "the question gives Undo's limits, and saves a copy that outlasts another tab's change" {
  set_time_limit(120s)
  town = fair_board()
  tab = open_board(town)
  tab.click("File")
  tab.click("Load the example town")
  expect tab.texts(css("dialog p")) == [
    "Undo can bring it back until this page is closed or reloaded, another tab changes the council, or you make 200 more changes. To keep it, save a copy first.",
  ]
  tab.click("Save a copy")
  expect saved_in(tab) == town and tab.is_disabled("Undo")

  tab.click("Replace")
  open_tab("/").click("Fill vacant seats")
  expect tab.is_disabled("Undo")
  open_copy(tab, tab.downloads()[0].body)
  tab.click("Replace")
  expect saved_in(tab) == town
}
