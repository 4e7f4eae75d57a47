import test_tabs { css, open_tab }
import ./steps { Checks, checks, first_choices, go_to, replace_on }

with test_tabs

test "the example is fair on every committee, but not overall" {
  tab = open_tab("/")
  expect checks(tab) == Checks {
    filled: "50 of 53",
    committees: "Fair so far",
    overall: "1 party out",
    meetings: "1 clash",
  }

  // Haddad, Pritchard, Doyle, Karim, Nakamura, Delgado and Ames lack their first choices.
  expect first_choices(tab) == "18 of 25"
  expect tab.texts(css(".attention li")) == [
    "Civic Alliance has 23 seats in all, above its fair range of 21–22. "
      + "It's rounded up on 5 committees and down on 1.",
    "Tom Hallworth sits on Planning and Licensing, whose meetings clash.",
  ]
  expect tab.texts(css(".seat.flagged")) == ["Tom Hallworth", "Tom Hallworth"]
}

test "mending the overall balance can upset a committee's, and each is reported by itself" {
  tab = open_tab("/")
  replace_on(tab, "Audit", "Gordon Leith", "Joan Mercer")
  replace_on(tab, "Audit", "Victor Szabo", "Colin Ames")
  expect checks(tab) == Checks {
    filled: "50 of 53",
    committees: "1 of 8 out",
    overall: "Fair so far",
    meetings: "1 clash",
    rules: "1 breach",
  }

  expect tab.texts(css(".about-committees li"))
    == ["Civic Alliance has 0 seats on Audit, below its fair range of 2."]
  expect tab.texts(css(".about-rules li")) == ["Joan Mercer may not sit on both Finance and Audit."]
  expect tab.texts(css("#committee-6 .flagged")) == ["Joan Mercer"]
}

test "the figures keep their order, and the allotment's is added while a table is in force" {
  tab = open_tab("/")
  always_there: List<Text> = [
    "Seats filled", "Committee balance", "Overall balance", "Meetings", "Council's rules",
  ]
  expect tab.texts(css(".summary dt")) == always_there + ["First choices granted"]
  go_to(tab, "Allotment")
  tab.click("Propose")
  go_to(tab, "Seats")
  expect tab.texts(css(".summary dt")) == always_there + ["Allotment", "First choices granted"]
}
