import test_tabs { css, open_tab, role }
import ./steps { rows }

with test_tabs

test "the overall table shows the arithmetic for each party" {
  tab = open_tab("/")
  tab.click(role(:tab, "Balance"))
  expect rows(tab, ".share-table", 7) == [
    "CIV Civic Alliance | 53 × 10 ÷ 25 | 21 1/5 | 21–22 | 23 | +1 4/5 | 1 over",
    "PRO Progress | 53 × 7 ÷ 25 | 14 21/25 | 14–15 | 13 | −1 21/25 | Owed 1",
    "GRN Green Town | 53 × 5 ÷ 25 | 10 3/5 | 10–11 | 10 | −3/5 | Within range",
    "RIV Riverside | 53 × 3 ÷ 25 | 6 9/25 | 6–7 | 4 | −2 9/25 | Owed 2",
  ]
}

test "the committee table shows each share as a fraction" {
  tab = open_tab("/")
  tab.click(role(:tab, "Balance"))
  found = rows(tab, ".committee-grid", 7)
  expect found.size == 8
  expect found[5]
    == "Audit | 5 | 1 | 2 of 2 · share 2 | 1 of 1–2 · share 1 2/5 | "
      + "1 of 1 · share 1 | 0 of 0–1 · share 3/5"
}
