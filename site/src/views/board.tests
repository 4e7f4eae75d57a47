import test_tabs { css, open_tab }
import ../rules/helpers { allot, allotted, board_of, meet_at }
import ./steps { Checks, checks, first_choices, go_to, open_board, saved_in }

with test_tabs

test "each committee shows its names, and each party's count against its range" {
  tab = open_tab("/")
  expect tab.count(css(".committee")) == 8
  expect tab.texts(css("#committee-1 .held")) == ["5 of 4–5", "3 of 3–4", "2 of 2–3", "1 of 1–2"]
  expect tab.texts(css("#committee-6 .held")) == ["2 of 2", "1 of 1–2", "1 of 1", "0 of 0–1"]
  expect tab.texts(css("#committee-6 .seat"))
    == ["Gordon Leith", "Victor Szabo", "Frank Doyle", "Clara Moreau"]
  expect tab.texts(css("#committee-6 .badge")) == ["1 vacant"]
}

test "the mayor sits on Finance without counting for her party" {
  tab = open_tab("/")
  expect tab.texts(css("#committee-2 .observers .seat")) == ["Mayor Edith Marsh"]
  expect tab.texts(css("#committee-2 .held")) == ["4 of 3–4", "2 of 2–3", "2 of 1–2", "1 of 1–2"]
  expect tab.texts(css("#committee-2 .badge")) == ["Balanced"]
}

test "a cleared board is filled without a fault, around a pinned seat" {
  tab = open_tab("/")
  tab.click("Tom Hallworth on Licensing")
  tab.click("Pin, so suggestions leave it")
  tab.click("Clear seats")
  expect checks(tab).filled == "1 of 53"
  expect tab.is_visible("Mayor Edith Marsh on Finance")

  // Tom's first choice is Planning, which clashes with the seat that he's pinned to.
  tab.click("Fill vacant seats")
  expect checks(tab) == Checks { filled: "53 of 53" }
  expect first_choices(tab) == "24 of 25"
  expect tab.is_visible("Filled 52 seats.") and tab.is_disabled("Fill vacant seats")
  expect tab.is_visible("Tom Hallworth on Licensing")
}

test "under a table, each party's count is against its allotted number" {
  var town =
    board_of([4, 2], [("Planning", 3, "A1 B1 B2"), ("Finance", 3, "A2 A3 A4"), ("Parks", 6, "")])
  allot(edit town, "1 2; 2 1; 6 0")
  tab = open_board(town)
  expect tab.texts(css(".committee .held"))
    == ["1 of 1", "2 of 2", "3 of 2 over", "0 of 1", "0 of 6", "0 of 0"]
  expect tab.texts(css(".committee .badge"))
    == ["Out of balance, as allotted", "Out of balance", "6 vacant"]
  expect tab.texts(css(".roster .held")) == ["4 of 9", "2 of 3"]
  expect tab.is_visible("Seats held, and the number allotted.")
}

test "a fill that stops short says whether it went by the ranges or the allotment" {
  set_time_limit(120s)
  var town = board_of([1, 1], [("Planning", 2, ""), ("Finance", 2, "")])
  for committee in [1, 2] { meet_at(edit town, committee, 18) }
  tab = open_board(town)
  tab.click("Fill vacant seats")
  expect tab.is_visible(
    "Filled 2 seats. No name that fits the ranges, rules and meetings was found for 2 more."
  )

  tab.click("Undo")
  go_to(tab, "Allotment")
  tab.click("Propose")
  expect allotted(saved_in(tab)) == "1 1; 1 1"
  go_to(tab, "Seats")
  tab.click("Fill vacant seats")
  expect tab.is_visible(
    "Filled 2 seats. No name that fits the allotment, rules and meetings was found for 2 more."
  )
}
