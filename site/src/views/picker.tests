import test_tabs { BrowserTab, css, open_tab, role }
import ../rules/council { CommitteeId }
import ../rules/helpers { allotted, board_of, change_member, change_rules }
import ./steps { go_to, open_board, saved_in }

with test_tabs

test "the best fit for a vacant seat comes first, and Enter appoints them" {
  tab = open_tab("/")
  tab.click("Fill a seat on Parks")
  expect tab.texts(css(".candidate .name"))[0] == "Rosa Delgado"
  tab.press("enter")
  expect tab.count(role(:dialog)) == 0
  expect tab.texts(css("#committee-4 .held")) == ["3 of 2–3", "2 of 1–2", "1 of 1–2", "1 of 0–1"]
  tab.reload()
  expect tab.is_visible("Rosa Delgado on Parks") and not tab.is_visible("Fill a seat on Parks")
}

test "a poor choice is warned of, allowed, and then marked" {
  tab = open_tab("/")
  tab.click("Fill a seat on Audit")
  tab.type("Find a member", "okafor")
  expect tab.texts(css(".candidate .badge")) == [
    "Upsets committee balance",
    "Upsets overall balance",
    "Finance and Audit are kept apart",
    "Too many seats",
  ]
  tab.press("enter")
  expect tab.texts(css("#committee-6 .held"))[0] == "3 of 2 over"
  expect tab.texts(css("#committee-6 .badge")) == ["Out of balance"]
}

test "the mayor is offered only a seat without a vote, which leaves the vacancy open" {
  tab = open_tab("/")
  tab.click("Fill a seat on Audit")
  tab.type("Find a member", "mayor")
  expect tab.count(css(".candidate")) == 0
  tab.click("Close")

  tab.click("Add someone to Audit without a vote")
  tab.type("Find a member", "mayor")
  tab.press("enter")
  expect tab.texts(css("#committee-6 .observers .seat")) == ["Mayor Edith Marsh"]
  expect tab.texts(css("#committee-6 .held"))[0] == "2 of 2"
  expect tab.texts(css("#committee-6 .badge")) == ["1 vacant"]
}

test "a councilor who gives up their vote can't take it back once the seat is filled" {
  tab = open_tab("/")
  tab.click("Joan Mercer on Personnel")
  tab.click("Sit without a vote")
  expect tab.texts(css("#committee-7 .held"))[1] == "0 of 1–2"
  tab.click("Fill a seat on Personnel")
  tab.type("Find a member", "nadia")
  tab.press("enter")
  tab.click("Joan Mercer on Personnel")
  tab.click("Sit with a vote")
  expect tab.has_text(css(".toast"), "That committee's seats are all filled.")
  expect tab.texts(css("#committee-7 .held"))[1] == "1 of 1–2"
}

test "a replacement is one step to undo and redo" {
  tab = open_tab("/")
  tab.click("Tom Hallworth on Licensing")
  tab.click("Replace…")
  tab.type("Find a member", "samir")
  tab.press("enter")
  expect tab.is_visible("Samir Haddad on Licensing")
    and not tab.is_visible("Tom Hallworth on Licensing")
  tab.press("ctrl+z")
  expect tab.is_visible("Tom Hallworth on Licensing") and tab.is_disabled("Undo")
  tab.click("Redo")
  expect tab.is_visible("Samir Haddad on Licensing")
}

fn names_and_notes(tab: BrowserTab) -> List<Text> {
  tab.texts(css(".candidate :is(.name, .badge)"))
}

test "a seat that only the majority rule asks for isn't called owed, until a table allots it" {
  set_time_limit(120s)
  var town = board_of([3, 2], [("Planning", 3, "A1 B1")])
  change_rules(edit town, rules => rules.majority_keeps_control = true)
  change_member(edit town, "B2", it => it.barred_from = [CommitteeId(1)])
  tab = open_board(town)
  tab.click("Fill a seat on Planning")
  expect names_and_notes(tab) == ["A2", "A3", "B2", "Costs A its majority", "Barred from Planning"]
  tab.click("Close")

  go_to(tab, "Allotment")
  tab.click("Propose")
  expect allotted(saved_in(tab)) == "2 1"
  go_to(tab, "Seats")
  tab.click("Fill a seat on Planning")
  owed = "Party is owed a seat"
  expect names_and_notes(tab)
    == ["A2", owed, "A3", owed, "B2", "Takes a party over its allotment", "Barred from Planning"]
}
