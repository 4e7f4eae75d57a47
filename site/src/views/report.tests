import test_tabs { BrowserTab, css, open_tab }
import ../rules/council { Member }
import ../rules/helpers { allot, change_rules, council_of, unnamed_council_of }
import ./steps { Checks, checks, go_to, numbers, open_board, open_screen, propose_for, rows }

with test_tabs

test "each committee's names are printed with the arithmetic behind them" {
  tab = open_screen("Report")
  expect tab.texts(css("#report-8 .name")) == ["Helen Voss", "Mei Tanaka", "Vacant"]
  expect tab.texts(css("#report-7 .no-vote")) == ["Without a vote: Mayor Edith Marsh"]
  expect rows(tab, "#report-7", 7) == [
    "CIV Civic Alliance | 4 × 10 ÷ 25 | 1 3/5 | 1–2 | 2 | +2/5 | Within range",
    "PRO Progress | 4 × 7 ÷ 25 | 1 3/25 | 1–2 | 1 | −3/25 | Within range",
    "GRN Green Town | 4 × 5 ÷ 25 | 4/5 | 0–1 | 1 | +1/5 | Within range",
    "RIV Riverside | 4 × 3 ÷ 25 | 12/25 | 0–1 | 0 | −12/25 | Within range",
  ]
  expect tab.texts(css(".strengths")) == [
    "The council has 25 members with a vote: Civic Alliance 10, Progress 7, Green Town 5, Riverside 3.",
  ]
  expect tab.texts(css(".own-rules li")) == [
    "Each councilor is to have at least 1 seat.",
    "No councilor may have more than 3 seats.",
    "A member's meetings are to be at least 15 minutes apart.",
    "Nobody may sit on both Finance and Audit.",
  ]
}

test "the report of a draft hides none of its faults, and doesn't call it fair yet" {
  tab = open_screen("Report")
  expect tab.texts(css(".checks dd"))[..2]
    == ["50 of 53 seats filled.", "Nothing to report so far, but some seats are vacant."]
  expect tab.has_text(css(".checks"), "Civic Alliance has 23 seats in all")
  expect tab.has_text(css(".checks"), "Tom Hallworth sits on Planning and Licensing")
}

test "a finished report is printed without the page's controls, and fits the paper" {
  tab = open_tab("/")
  tab.click("Clear seats")
  tab.click("Fill vacant seats")
  go_to(tab, "Report")
  tab.resize(700, 1000)
  tab.set_printing(true)
  expect tab.is_visible("Every party is within its range on every committee.")
  expect tab.count(css(".checks .danger")) == 0
  expect not tab.is_visible("Print") and not tab.is_visible("Undo")
  expect tab.bounding_boxes(css(".report table")).all(box => box.x + box.width <= 700.0)
}

test "a finished report stops saying that no rule is broken once one is" {
  tab = open_tab("/")
  tab.click("Clear seats")
  tab.click("Fill vacant seats")
  go_to(tab, "Report")
  expect tab.is_visible("None of the council's rules is broken.")

  // 53 seats don't go round 25 councilors at two each.
  go_to(tab, "Rules")
  tab.type("At most", "2")
  go_to(tab, "Report")
  expect not tab.is_visible("None of the council's rules is broken.")
  expect tab.has_text(css(".checks"), "has 1 seat too many.")
}

test "a finished report's roundings come to the differences in its overall table" {
  tab = open_tab("/")
  tab.click("Clear seats")
  tab.click("Fill vacant seats")
  go_to(tab, "Report")
  totals = tab.texts(css(".chart .total .amount"))
  expect totals.size == 4
  expect totals == tab.texts(css("#report-overall tbody td:nth-child(6)"))
}

test "a finished report doesn't pass over a councilor who has no seat for want of a name" {
  tab = open_screen("Parties")
  tab.type("Strength of Civic Alliance", "11")
  go_to(tab, "Seats")
  tab.click("Clear seats")
  tab.click("Fill vacant seats")
  expect checks(tab) == Checks { filled: "53 of 53", rules: "1 breach" }
  go_to(tab, "Report")
  expect tab.texts(css(".checks .danger"))
    == ["Civic Alliance has 1 councilor still to be named, and so without a seat."]
}

test "the printed roundings give each committee's whole name" {
  tab = open_screen("Committees")
  tab.click("Edit Planning")
  tab.type("Name", "Planning and Development")
  tab.click("Save")
  go_to(tab, "Report")
  tab.resize(700, 1000)
  tab.set_printing(true)
  expect not tab.overflows_horizontally(css(".step > span"))
}

test "the table is printed with its arithmetic before anyone is named, and until it's removed" {
  tab = propose_for(unnamed_council_of([7, 6, 2], [6, 3]))
  go_to(tab, "Report")
  expect rows(tab, "#report-allotment", 5) == [
    "Committee 1 | 6 | 3 6 × 7 ÷ 15 share 2 4/5 range 2–3 | 3 6 × 6 ÷ 15 share 2 2/5 range 2–3 | 0 6 × 2 ÷ 15 share 4/5 range 0–1",
    "Committee 2 | 3 | 1 3 × 7 ÷ 15 share 1 2/5 range 1–2 | 1 3 × 6 ÷ 15 share 1 1/5 range 1–2 | 1 3 × 2 ÷ 15 share 2/5 range 0–1",
    "Total | 9 | 4 9 × 7 ÷ 15 share 4 1/5 range 4–5 | 4 9 × 6 ÷ 15 share 3 3/5 range 3–4 | 1 9 × 2 ÷ 15 share 1 1/5 range 1–2",
  ]
  tab.click("Undo")
  expect not tab.has_text(css(".report"), "llot")
}

test "every figure of a table with many parties fits the paper" {
  set_time_limit(120s)
  tab = propose_for(unnamed_council_of(List.filled_by(11, at => 999 - 70 * at), [99, 98, 97]))
  go_to(tab, "Report")
  tab.resize(700, 1000)
  tab.set_printing(true)
  boxes = tab.bounding_boxes(css(".figure"))
  expect boxes.size == 11 * 4 and boxes.all(box => box.x + box.width <= 700.0)
  expect not tab.overflows_horizontally(css(".allotment-table td"))
}

const nobody_named = "No councilor has been named yet."

test "until a councilor is named, one line takes the place of the seats that no name fits" {
  set_time_limit(120s)
  var town = unnamed_council_of([4, 2], [])
  for name in ["Planning", "Finance"] { town.add_committee(name, 3) }
  tab = propose_for(town)
  go_to(tab, "Report")
  expect tab.texts(css(".checks dd"))[..2] == ["0 of 6 seats filled.", nobody_named]
  expect not tab.has_text(css(".report"), "no name fits")

  go_to(tab, "Members")
  tab.click("Add members")
  tab.type("Names, one on each line", "A1")
  tab.click("Add")
  go_to(tab, "Seats")
  tab.click("Fill a seat on Planning")
  tab.press("enter")
  go_to(tab, "Report")
  expect tab.is_visible("1 of 6 seats filled.") and not tab.is_visible(nobody_named)
  expect tab.texts(css(".no-fit")).map(it => it.cut('.').0.text())
    == ["Planning has a vacant seat that no name fits"]
}

test "a member without a vote isn't enough to end that line, but one with a vote and no seat is" {
  var town = unnamed_council_of([4, 2], [3, 3])
  has_vote = each(false, true)
  town.add_member(Member { name: "Mayor", party: town.parties.keys()[0], has_vote })
  tab = open_board(town)
  go_to(tab, "Report")
  expect tab.is_visible(nobody_named) == not has_vote and tab.count(css(".no-fit")) == 0
}

const results = ".share-table tbody td:nth-child(7)"

// The Balance screen has the same table. It may scroll sideways there, but not in the report.
fn expect_whole_results(tab: BrowserTab) {
  for screen in ["Balance", "Report"] {
    go_to(tab, screen)
    for width in [390, 769, 900, 1280] {
      tab.resize(width, 1000)
      expect not tab.overflows_horizontally(css(results))
      if screen == "Report" { expect not tab.overflows_horizontally(css(".share-table")) }
    }
  }

  tab.resize(700, 1000)
  tab.set_printing(true)
  expect not tab.overflows_horizontally(css(results))
  expect tab.bounding_boxes(css(results)).all(box => box.x + box.width <= 700.0)
}

test "a result that's as allotted is shown whole, on screen and on paper" {
  set_time_limit(120s)
  var town = council_of([13, 8, 4], [4, 4, 6])
  change_rules(edit town, rules => rules.majority_keeps_control = true)
  tab = propose_for(town)
  expect numbers(tab, ".figure b", 3) == "3 1 0; 3 1 0; 4 1 1; 10 3 1"
  go_to(tab, "Seats")
  tab.click("Fill vacant seats")
  expect checks(tab).filled == "14 of 14"
  expect_whole_results(tab)
  expect tab.texts(css("#report-overall {results}"))
    == ["2 over, as allotted", "1 short, as allotted", "1 short, as allotted"]
}

test "so is a result that runs to hundreds of seats" {
  set_time_limit(120s)
  var town = council_of([99, 0], [99, 99])
  town.set_strength(town.parties.keys()[1], 999)
  for id in town.committees.keys() {
    for member in town.members.keys() { town.appoint(id, member) }
  }

  allot(edit town, "99 0; 99 0")
  tab = open_board(town)
  expect_whole_results(tab)
  expect tab.texts(css("#report-overall {results}"))
    == ["180 over, as allotted", "180 short, as allotted"]
}
