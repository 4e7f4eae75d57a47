// Boards that are stuck, though no party is out of its range and no rule is broken.
import random
import test_tabs { css, wait }
import ../rules/council { CommitteeId, Council, Member, PartyId, Seat }
import ../rules/helpers { allot, board_of, change_member, change_rules, meet_at }
import ../rules/placement
import ../rules/plain
import ../rules/towns
import ./steps { Checks, balances, checks, go_to, open_board, replace_on }

with test_tabs

const no_fair_way = "The seats already given leave no fair way to fill the rest."

// A is due two seats on Parks, and five in all.
fn with_parks_empty(on_finance: Str) -> Council {
  board_of([4, 4], [("Planning", 3, "A1 A2 B1"), ("Finance", 3, on_finance), ("Parks", 4, "")])
}

test "a board with no fair finish says so, and its first suggestion reopens one" {
  tab = open_board(with_parks_empty("A3 A4 B2"))
  expect checks(tab)
    == Checks { filled: "6 of 10", committees: "Fair so far", overall: "No fair finish" }
  expect tab.texts(css(".summary .failing dt")) == ["Overall balance"]
  expect tab.texts(css(".attention li")) == [no_fair_way]
  go_to(tab, "Report")
  expect tab.texts(css(".checks .danger")) == ["6 of 10 seats filled.", no_fair_way]

  go_to(tab, "Seats")
  expect tab.texts(css(".suggestion:first-of-type small")) == ["A", "B"]
  expect tab.texts(css(".effect"))[0] == "Reopens a fair finish."
  tab.click(css(".suggestion:first-of-type button"))
  expect checks(tab)
    == Checks { filled: "6 of 10", committees: "Fair so far", overall: "Fair so far" }
  tab.click("Fill vacant seats")
  expect checks(tab) == Checks { filled: "10 of 10" }
}

test "with every name pinned, there's still no fair finish, and no exchange" {
  var town = with_parks_empty("A3 A4 B2")
  for id, committee in copy town.committees {
    for member, _ in committee.seats { town.appoint(id, member, seat: Seat { is_pinned: true }) }
  }

  tab = open_board(town)
  expect checks(tab).overall == "No fair finish" and tab.count(css(".suggestion")) == 0
  tab.click("Fill vacant seats")
  expect checks(tab)
    == Checks { filled: "9 of 10", committees: "Fair so far", overall: "No fair finish" }
  expect tab.texts(css("#committee-3 .held")) == ["1 of 2", "2 of 2"]
  expect tab.texts(css(".attention li"))
    == [no_fair_way, "Parks has a vacant seat that no name fits. No party has room for it."]
}

test "a board that can still be finished fairly needs no attention" {
  tab = open_board(with_parks_empty("A3 B2 B3"))
  expect balances(tab) == ("Fair so far", "Fair so far")
  expect tab.texts(css(".attention p")) == ["Nothing so far, with 4 seats still to fill."]
}

test "both balances read as fair just when the vacant seats can still meet every range" {
  set_time_limit(120s)
  var rng = random.new(each(0..20))
  town = towns.shortsighted(edit rng, 5)
  is_fair = plain.has_fair_finish(town)
  tab = open_board(town)
  expect balances(tab) == ("Fair so far", if is_fair { "Fair so far" } else { "No fair finish" })
  expect tab.is_visible(no_fair_way) == not is_fair
}

test "where one exchange can't reopen a fair finish, two can, and each says what it does" {
  tab = open_board(
    board_of(
      [4, 4],
      [
        ("Planning", 1, "A1"), ("Finance", 1, "A2"), ("Audit", 1, "A3"), ("Ethics", 1, "A4"),
        ("Parks", 4, ""),
      ],
    )
  )
  for effect in ["Brings a fair finish closer.", "Reopens a fair finish."] {
    expect checks(tab).overall == "No fair finish" and tab.texts(css(".effect"))[0] == effect
    tab.click(css(".suggestion:first-of-type button"))
    wait(1s)
  }

  expect balances(tab) == ("Fair so far", "Fair so far")
}

test "a council in which nobody has a vote isn't blamed for the seats that it has given" {
  var town = board_of([], [("Parks", 3, "")])
  town.add_member(Member { name: "Youth", party: none, has_vote: false })
  tab = open_board(town)
  expect checks(tab).overall == "No fair finish"
  expect tab.texts(css(".about-overall li"))
    == ["No councilor has a vote, so there's no fair way to fill the seats."]
}

test "a seat that no name fits is explained for as long as that's so" {
  var town = board_of([4, 2], [("Planning", 3, "A1 A2 B1"), ("Finance", 3, "")])
  for committee in [1, 2] { meet_at(edit town, committee, 18) }
  change_member(edit town, "B2", it => it.barred_from = [CommitteeId(2)])
  tab = open_board(town)
  expect tab.texts(css(".attention p")) == ["Nothing so far, with 3 seats still to fill."]

  tab.click("Fill vacant seats")
  expect tab.texts(css("#committee-2 .seat")) == ["A3", "A4"]
  entry = "Finance has a vacant seat that no name fits. "
    + "Only B has room, and its councilors are stopped by a clash with Planning and by a bar."
  expect tab.texts(css(".attention li, .attention p")) == [entry]
  tab.reload()
  expect tab.texts(css(".attention li, .attention p")) == [entry]
  go_to(tab, "Report")
  expect tab.texts(css(".checks .danger")) == ["5 of 6 seats filled.", entry]

  go_to(tab, "Seats")
  replace_on(tab, "Planning", "B1", "B2")
  expect tab.texts(css(".attention li, .attention p"))
    == ["Nothing so far, with 1 seat still to fill."]
  tab.click("Fill vacant seats")
  expect checks(tab).filled == "6 of 6"
}

test "seats that wait for a party's names are explained" {
  var town = board_of([4, 0], [("Planning", 3, ""), ("Finance", 3, "")])
  town.set_strength(PartyId(2), 2)
  tab = open_board(town)
  tab.click("Fill vacant seats")
  expect checks(tab)
    == Checks { filled: "4 of 6", committees: "Fair so far", overall: "Fair so far" }
  expect tab.texts(css(".no-fit li")) == ["Planning", "Finance"].map(
    name => "{name} has a vacant seat that no name fits. Only B has room, and it has names still to enter."
  )
}

test "the board and the report list just the committees whose every candidate is warned of" {
  set_time_limit(120s)
  var rng = random.new(each(0..20))
  town = towns.nearly_full(edit rng, 5)
  without_a_fit = town.committees.keys().filter(
    id => town.committees.get(id)?.vacancies() != 0
      and placement.candidates(town, id, true, none).all(it => not it.warnings.is_empty())
  )

  tab = open_board(town)
  entries = tab.texts(css(".no-fit li"))
  expect entries.map(it => it.cut_text(" has a vacant seat").0.text())
    == without_a_fit.map(id => town.committee_name(id))
  expect entries.all(it => it.split('.').list().size == 3)
  expect entries.is_empty() or not tab.has_text(css(".attention"), "Nothing so far")
  go_to(tab, "Report")
  expect tab.texts(css(".checks .no-fit")) == entries
}

test "a party above its allotted seats is a fault, and one that's out of range as allotted is marked" {
  var town = board_of(
    [4, 2],
    [("Planning", 3, "A1 B1 B2"), ("Finance", 3, "A2 A3 A4"), ("Parks", 3, "B1 B2")],
  )
  change_rules(edit town, rules => rules.majority_keeps_control = true)
  allot(edit town, "1 2; 2 1; 2 1")
  tab = open_board(town)
  expect checks(tab) == Checks {
    filled: "8 of 9",
    committees: "3 of 3 out",
    overall: "2 parties out",
    rules: "2 breaches",
    allotment: "2 faults",
  }

  expect tab.texts(css(".about-committees li")) == [
    "A has 1 seat on Planning, below its fair range of 2, as allotted.",
    "B has 2 seats on Planning, above its fair range of 1, as allotted.",
    "A has 3 seats on Finance, above its fair range of 2.",
    "B has 0 seats on Finance, below its fair range of 1.",
    "A has 0 seats on Parks, below its fair range of 2.",
    "B has 2 seats on Parks, above its fair range of 1.",
  ]
  expect tab.texts(css(".about-overall li")).map(it => it.cut('.').0.text()) == [
    "A has 4 seats in all, below its fair range of 6",
    "B has 4 seats in all, above its fair range of 3, as allotted",
  ]
  expect tab.texts(css(".about-rules li")) == [
    "A is 1 seat short of a majority on Planning, as allotted.",
    "A is 1 seat short of a majority on Parks.",
  ]
  faults: List<Text> = [
    "A holds 3 seats on Finance, and is allotted 2.",
    "B holds 2 seats on Parks, and is allotted 1.",
  ]
  expect tab.texts(css(".about-allotment li")) == faults
  go_to(tab, "Report")
  expect tab.texts(css(".checks dt")).last() == "Allotment"
  expect tab.texts(css(".checks dd")).reversed()[..2] == faults.reversed()
}

test "a table that's out of date needs attention, but binds nothing" {
  var town = board_of([4, 2], [("Planning", 3, "A1 A2 B1")])
  allot(edit town, "1 2")
  town.set_strength(PartyId(1), 5)
  tab = open_board(town)
  expect tab.texts(css(".attention li, .attention p")) == [words.outdated_allotment]
  expect not tab.has_text(css(".summary"), "Allotment")
  go_to(tab, "Report")
  expect not tab.has_text(css(".report"), "llot")
}
