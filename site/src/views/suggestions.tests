import test_tabs { css, open_tab }
import ../rules/council { CommitteeId, Seat }
import ../rules/helpers { board_of, id_of }
import ./steps { Checks, checks, click_twice, first_choices, go_to, open_board }

with test_tabs

const best = "Exchange Tom Hallworth for Nadia Karim on Licensing"

test "the first suggestion mends both of the example's problems" {
  tab = open_tab("/")
  expect tab.texts(css(".suggestion .name"))[..2] == ["Tom Hallworth", "Nadia Karim"]
  expect tab.texts(css(".suggestion small"))[..2] == ["CIV", "PRO · 1st choice"]
  expect tab.texts(css(".effect"))[0]
    == "Helps overall balance. Ends 1 clash. Suits preferences better."
  tab.click(best)
  expect checks(tab)
    == Checks { filled: "50 of 53", committees: "Fair so far", overall: "Fair so far" }
  expect first_choices(tab) == "19 of 25"
}

test "a double click makes one exchange" {
  tab = open_tab("/")
  tab.click(best)
  tab.click(css(".suggestion:first-of-type button"))
  tab.click("Undo")
  expect tab.is_disabled("Undo")
}

test "so does a slow double click" {
  set_time_limit(120s)
  tab = open_tab("/")
  click_twice(tab, best, 400ms)
  tab.click("Undo")
  expect tab.is_disabled("Undo")
}

test "a pinned seat isn't offered in exchange" {
  tab = open_tab("/")
  tab.click("Tom Hallworth on Licensing")
  tab.click("Pin, so suggestions leave it")
  expect not tab.is_visible(best)
  tab.click("Tom Hallworth on Licensing")
  tab.click("Unpin")
  expect tab.is_visible(best)
}

test "filling again is advised for a fault that no exchange mends, unless it's as allotted" {
  var town = board_of([4, 2], [("Planning", 3, "")])
  for name in ["A1", "A2", "A3"] {
    town.appoint(CommitteeId(1), id_of(town, name), seat: Seat { is_pinned: true })
  }

  tab = open_board(town)
  none_found = "None was found that helps without causing a problem."
  expect tab.texts(css(".suggestions p")) == [
    none_found,
    "Pin the seats that matter, clear the rest and fill them again, which can rearrange many at once.",
  ]
  go_to(tab, "Allotment")
  tab.click("Keep the seats as they stand")
  go_to(tab, "Seats")
  expect tab.texts(css(".suggestions p")) == [none_found]
}
