import test_tabs { BrowserTab, css, open_tab }
import ./steps { checks, go_to }

with test_tabs

fn open_tall_tab() -> BrowserTab {
  tab = open_tab("/")
  tab.resize(1700, 1500)
  tab
}

test "the roster shows each party's seats in all, against its range" {
  tab = open_tab("/")
  expect tab.texts(css(".roster .held"))
    == ["23 of 21–22 over", "13 of 14–15", "10 of 10–11", "4 of 6–7"]
  expect tab.count(css(".gauge.party-purple .taken")) == 13
  expect tab.count(css(".gauge.party-blue .extra")) == 1
}

test "a name that's chosen in the roster can be seated, or given someone's seat" {
  tab = open_tab("/")
  tab.click("Colin Ames, 1 seat")
  expect tab.texts(css(".seat.in-hand")) == ["Colin Ames"]
  tab.click("Seat Colin Ames on Audit")
  tab.click("Ruth Calloway on Personnel")
  tab.click("Give this seat to Colin Ames")
  expect tab.is_visible("Colin Ames, 3 seats") and tab.is_visible("Ruth Calloway, 2 seats")
}

test "names are dragged onto a committee, between two, onto each other and off again" {
  set_time_limit(120s)
  tab = open_tall_tab()
  tab.drag("Colin Ames, 1 seat", css("#committee-6 h3"))
  tab.drag("Colin Ames on Audit", css("#committee-8 h3"))
  expect tab.is_visible("Colin Ames on Ethics") and not tab.is_visible("Colin Ames on Audit")
  tab.drag("Colin Ames on Ethics", "Walter Finch on Planning")
  expect tab.is_visible("Colin Ames on Planning") and checks(tab).filled == "51 of 53"
  tab.drag("Walter Finch on Ethics", css("#roll h2"))
  expect checks(tab).filled == "50 of 53"
}

test "the mayor can't be dragged into a voting seat" {
  tab = open_tall_tab()
  tab.drag("Mayor Edith Marsh, 0 seats", "Gordon Leith on Audit")
  expect tab.has_text(css(".toast"), "can't hold a voting seat") and tab.is_disabled("Undo")
  tab.drag("Mayor Edith Marsh, 0 seats", css("#committee-6 h3"))
  expect tab.texts(css("#committee-6 .observers .seat")) == ["Mayor Edith Marsh"]
}

test "a drag warns of a clash on the way, and Escape abandons it" {
  tab = open_tall_tab()
  tab.point_at("Walter Finch, 2 seats", 10.0, 10.0)
  tab.pointer_down()
  tab.point_at(css("#committee-4 h3"), 5.0, 5.0)
  expect tab.texts(css(".dragged .danger")) == ["Clashes with Public Works"]
  tab.press("escape")
  tab.pointer_up()
  expect tab.count(css(".dragged")) == 0 and tab.is_disabled("Undo")
}

test "a chosen name is put back by Escape, or by leaving the board" {
  tab = open_tab("/")
  tab.click("Colin Ames, 1 seat")
  if each(true, false) {
    tab.press("escape")
  } else {
    for screen in ["Rules", "Seats"] { go_to(tab, screen) }
  }

  expect tab.is_visible("Fill a seat on Audit")
}

test "a tap on a name opens its menu, and doesn't start a drag" {
  tab = test_tabs.open_blank_tab()
  tab.add_touch_screen()
  tab.visit("/")
  tab.tap("Tom Hallworth on Planning")
  tab.tap("Take off the committee")
  expect checks(tab).filled == "49 of 53"
}
