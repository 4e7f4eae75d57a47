import random
import test_tabs { css, role }
import unicode
import ../rules/helpers { council_of }
import ./steps { checks, go_to, open_board, open_screen, saved_in }

with test_tabs

test "a new party's strength changes every range, before any of its names is known" {
  tab = open_screen("Parties")
  expect tab.texts(css(".range")) == ["21–22", "14–15", "10–11", "6–7"]
  tab.type("New party", "Harbor")
  tab.type("Councilors with a vote", "5")
  tab.click("Add party")
  expect tab.texts(css(".exact")) == ["1/3", "7/30", "1/6", "1/10", "1/6"]
  expect tab.texts(css(".range")) == ["17–18", "12–13", "8–9", "5–6", "8–9"]
  expect tab.count(css("circle.party-red")) == 5 and tab.count(css("circle.party-blue")) == 10
}

test "a strength can't be less than the councilors who are named" {
  tab = open_screen("Parties")
  tab.type("Strength of Riverside", "2")
  tab.press("enter")
  expect tab.value("Strength of Riverside") == "3" and tab.has_text(css(".toast"), "named")
  tab.type("Strength of Riverside", "8")
  tab.press("enter")
  expect tab.texts(css(".range"))[3] == "14–15"
}

test "two parties can't have one name" {
  tab = open_screen("Parties")
  tab.type("Name of Riverside", "progress")
  tab.press("enter")
  expect tab.value("Name of Riverside") == "Riverside"
  expect tab.is_visible("“progress” is already listed.")
}

test "two parties can't have the same initials" {
  tab = open_screen("Parties")
  tab.type("Initials of Riverside", "civ")
  tab.press("enter")
  expect tab.texts(css(".party-tag")) == ["CIV", "PRO", "GRN", "RIV"]
  expect tab.value("Initials of Riverside") == "RIV" and tab.is_visible("“CIV” is already listed.")
}

test "whatever is typed, each party has a name and initials of its own" {
  set_time_limit(120s)
  var rng = random.new(each(0..3))
  tab = open_screen("Parties")
  for _ in 0..12 {
    typed =
      ["civ", " C I V", "Progress", "progress ", "Pro", "Grn", "\u{a0}", "École"][rng.below(8)]
    party = saved_in(tab).parties.values()[rng.below(4)].name
    match rng.below(3) {
      0 => tab.type("Name of {party}", typed)
      1 => tab.type("Initials of {party}", typed)
      else => {
        tab.type("New party", typed)
        tab.type("Councilors with a vote", "1")
      }
    }

    tab.press("enter")
    parties = saved_in(tab).parties.values()
    for labels in [parties.map(it => it.name), parties.map(it => it.initials)] {
      expect labels.all(it => not unicode.trim(it).is_empty())
      expect Set.of(labels.map(it => unicode.lower(it))).size == parties.size
    }
  }
}

test "removing a party asks first, and vacates its seats" {
  tab = open_screen("Parties")
  tab.click("Remove Riverside")
  expect tab.is_visible("Remove Riverside and its 3 members?")
  tab.click(role(:button, "Remove"))
  go_to(tab, "Seats")
  expect checks(tab).filled == "46 of 53"
}

test "a strength that the form can't take is never saved as the one before it" {
  set_time_limit(120s)
  town = council_of([2, 1], [1])
  tab = open_board(town)
  go_to(tab, "Parties")
  for typed in steps.impossible_numbers {
    tab.type("New party", "Z")
    tab.type("Councilors with a vote", "3")
    tab.type("Councilors with a vote", typed)
    tab.click("Add party")
    expect tab.is_focused("Councilors with a vote") and tab.is_visible(css("form input:invalid"))
    expect saved_in(tab) == town
  }
}
