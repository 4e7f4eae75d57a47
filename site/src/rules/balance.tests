import ./helpers { council_of, id_of, seat }

fn verdicts(tally: Tally) -> List<Verdict> {
  tally.standings.map(standing => tally.verdict(standing))
}

fn first_tally(council: Council) -> Tally { on_committee(council, council.committees.values()[0]) }

test "every committee can be fair while the whole is not" {
  // A's share is 1 4/5 of each committee, and 5 2/5 of all three.
  var council = council_of([3, 2], [3, 3, 3])
  for committee in 1..=3 { seat(edit council, committee, "A1 B1 B2") }
  for _, committee in council.committees {
    expect verdicts(on_committee(council, committee)) == [:fair, :fair]
  }

  expect overall(council).standings.map(standing => standing.range().text()) == ["5–6", "3–4"]
  expect verdicts(overall(council)) == [:short, :over]
}

test "the whole can be fair while no committee is" {
  var council = council_of([2, 2], [2, 2])
  seat(edit council, 1, "A1 A2")
  seat(edit council, 2, "B1 B2")
  expect verdicts(first_tally(council)) == [:over, :short]
  expect verdicts(overall(council)) == [:fair, :fair]
}

test "parties are short as soon as the vacant seats can't satisfy them all" {
  // The shares are 2 5/8, 2 3/16, 1 3/32 and 1 3/32.
  var council = council_of([12, 10, 5, 5], [7])
  seat(edit council, 1, "A1 A2 A3 B1 B2")
  expect verdicts(first_tally(council)) == [:fair, :fair, :waiting, :waiting]
  expect first_tally(council).misplaced() == 0

  seat(edit council, 1, "B3")
  expect verdicts(first_tally(council)) == [:fair, :fair, :short, :short]
  expect first_tally(council).misplaced() == 1
}

test "a councilor who sits without a vote holds nothing for their party" {
  var council = council_of([2, 2], [2])
  council.appoint(CommitteeId(1), id_of(council, "A1"), seat: Seat { has_vote: false })
  seat(edit council, 1, "B1")
  for tally in [first_tally(council), overall(council)] {
    expect tally.standings.map(standing => standing.held) == [0, 1]
    expect tally.vacancies == 1
  }
}

test "a council with no voters has no shares" {
  expect overall(council_of([0], [3])).standings.map(standing => standing.range().text()) == ["0"]
}
