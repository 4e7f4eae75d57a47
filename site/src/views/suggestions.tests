import test_tabs { css, open_tab }
import ./steps { Checks, checks, click_twice, first_choices }

with test_tabs

const best = "Exchange Tom Hallworth for Nadia Karim on Licensing"

test "the first suggestion mends both of the example's problems" {
  tab = open_tab("/")
  expect tab.texts(css(".suggestion .name"))[..2] == ["Tom Hallworth", "Nadia Karim"]
  expect tab.texts(css(".suggestion small"))[..2] == ["CIV", "PRO · 1st choice"]
  expect tab.texts(css(".effect"))[0]
    == "Helps overall balance. Ends 1 clash. Suits preferences better."
  tab.click(best)
  expect checks(tab)
    == Checks { filled: "50 of 53", committees: "Fair so far", overall: "Fair so far" }
  expect first_choices(tab) == "19 of 25"
}

test "a double click makes one exchange" {
  tab = open_tab("/")
  tab.click(best)
  tab.click(css(".suggestion:first-of-type button"))
  tab.click("Undo")
  expect tab.is_disabled("Undo")
}

test "so does a slow double click" {
  set_time_limit(120s)
  tab = open_tab("/")
  click_twice(tab, best, 400ms)
  tab.click("Undo")
  expect tab.is_disabled("Undo")
}

test "a pinned seat isn't offered in exchange" {
  tab = open_tab("/")
  tab.click("Tom Hallworth on Licensing")
  tab.click("Pin, so suggestions leave it")
  expect not tab.is_visible(best)
  tab.click("Tom Hallworth on Licensing")
  tab.click("Unpin")
  expect tab.is_visible(best)
}
