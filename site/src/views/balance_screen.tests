import test_tabs { css }
import ../rules/helpers { allot, board_of }
import ./steps { go_to, open_board, open_screen, rows }

with test_tabs

test "the overall table shows the arithmetic for each party" {
  tab = open_screen("Balance")
  expect rows(tab, ".share-table", 7) == [
    "CIV Civic Alliance | 53 × 10 ÷ 25 | 21 1/5 | 21–22 | 23 | +1 4/5 | 1 over",
    "PRO Progress | 53 × 7 ÷ 25 | 14 21/25 | 14–15 | 13 | −1 21/25 | Owed 1",
    "GRN Green Town | 53 × 5 ÷ 25 | 10 3/5 | 10–11 | 10 | −3/5 | Within range",
    "RIV Riverside | 53 × 3 ÷ 25 | 6 9/25 | 6–7 | 4 | −2 9/25 | Owed 2",
  ]
}

test "the committee table shows each share as a fraction" {
  tab = open_screen("Balance")
  found = rows(tab, ".committee-grid", 7)
  expect found.size == 8
  expect found[5]
    == "Audit | 5 | 1 | 2 of 2 · share 2 | 1 of 1–2 · share 1 2/5 | "
      + "1 of 1 · share 1 | 0 of 0–1 · share 3/5"
}

test "a table changes no share or range, and only adds a mark to the faults that it asks for" {
  var town = board_of([4, 2], [("Planning", 3, "A1 B1 B2"), ("Finance", 3, "A2 A3 B1")])
  allot(edit town, "1 2; 3 0")
  tab = open_board(town)
  go_to(tab, "Balance")
  expect rows(tab, ".share-table", 7)
    == ["A A | 6 × 4 ÷ 6 | 4 | 4 | 3 | −1 | 1 short", "B B | 6 × 2 ÷ 6 | 2 | 2 | 3 | +1 | 1 over"]
  expect rows(tab, ".committee-grid", 5) == [
    "Planning | 3 | 0 | 1 of 2 short, as allotted · share 2 | 2 of 1 over, as allotted · share 1",
    "Finance | 3 | 0 | 2 of 2 · share 2 | 1 of 1 · share 1",
  ]
  go_to(tab, "Report")
  expect tab.texts(css(".share-table tbody td:nth-child(7)")) == [
    "1 short, as allotted",
    "1 over, as allotted",
    "Within range",
    "Within range",
    "1 short",
    "1 over",
  ]
}
