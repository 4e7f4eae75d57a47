import random
import ./helpers { allotted, change_rules, unnamed_council_of }
import ./towns

const eight_sizes = [11, 9, 8, 7, 6, 5, 4, 3]

fn town_of(strengths: [Int], sizes: [Int], majority_rule: Bool) -> Council {
  var town = unnamed_council_of(strengths, sizes)
  change_rules(edit town, rules => rules.majority_keeps_control = majority_rule)
  town
}

fn proposed_for(take town: Council) -> Text? {
  town.set_allotment(of(town))
  allotted(town)
}

fn proposed(strengths: [Int], sizes: [Int], majority_rule: Bool = false) -> Text? {
  proposed_for(town_of(strengths, sizes, majority_rule))
}

test "the totals come as near to their shares as they can" {
  expect proposed([10, 7, 5, 3], eight_sizes)
    == "5 3 2 1; 3 3 2 1; 3 2 2 1; 3 2 1 1; 2 2 1 1; 2 1 1 1; 2 1 1 0; 1 1 1 0"
  expect proposed([13, 8, 4], eight_sizes)
    == "6 3 2; 5 3 1; 4 3 1; 4 2 1; 3 2 1; 2 2 1; 2 1 1; 2 1 0"
}

test "the majority rule is kept, even if the totals then leave their ranges" {
  expect proposed([13, 8, 4], eight_sizes, majority_rule: true)
    == "6 3 2; 5 3 1; 5 2 1; 4 2 1; 4 2 0; 3 1 1; 3 1 0; 2 1 0"
}

test "closer figures don't justify letting a minority control a committee" {
  expect proposed([7, 6, 2], [6, 3]) == "3 3 0; 1 1 1"
}

test "a tie goes to the higher figure at the first place that differs" {
  expect proposed([4, 4], [3, 3, 3]) == "2 1; 2 1; 1 2"
}

test "nothing is proposed without voters, or without committees" {
  expect proposed([], [3]) fails Refusal.no_voters
  expect proposed([0, 0], [3]) fails Refusal.no_voters
  expect proposed([4, 2], []) fails Refusal.no_committees
}

test "it makes no difference who is named or seated" {
  var rng = random.new(each(0..30))
  town = towns.draft(edit rng, 7)
  strengths = town.parties.keys().map(party => town.strength(party))
  sizes = town.committees.values().map(it => Int(it.size))
  expect proposed_for(town)
    == proposed(strengths, sizes, majority_rule: town.rules.majority_keeps_control)
}

// What follows is written from README.md, and shares no arithmetic with the page.

// Every way to share one committee that's within range, and keeps the majority rule.
fn every_row(strengths: [Int], size: Int, majority_rule: Bool) -> List<List<Int>> {
  voters = strengths.sum()
  var rows: List<List<Int>> = [[]]
  for strength in strengths {
    var longer = List<List<Int>>()
    for figure in 0..=size {
      if (figure * voters - strength * size).abs() >= voters { continue }
      if majority_rule and 2 * strength > voters and 2 * figure <= size { continue }
      longer.append(rows.map(row => row + [figure]))
    }

    rows = longer
  }

  rows.filter(row => row.sum() == size)
}

fn every_table(strengths: [Int], sizes: [Int], majority_rule: Bool) -> List<List<List<Int>>> {
  var tables: List<List<List<Int>>> = [[]]
  for size in sizes {
    rows = every_row(strengths, size, majority_rule)
    tables = tables.flat_map(start => rows.map(row => start + [copy row]))
  }

  tables
}

// How far each figure is from its share of their sum, times the voters.
fn differences(strengths: [Int], figures: [Int]) -> List<Int> {
  List.filled_by(figures.size, at => figures[at] * strengths.sum() - strengths[at] * figures.sum())
}

fn totals_of(rows: [List<Int>]) -> List<Int> {
  List.filled_by(rows[0].size, at => rows.sum(row => row[at]))
}

// The least of these is the best.
fn rank(strengths: [Int], rows: [List<Int>]) -> (Int, Int, Int, List<Int>) {
  (
    differences(strengths, totals_of(rows)).sum(it => it * it),
    rows.count(row => any at in 0..row.size {
      2 * row[at] > row.sum() and 2 * strengths[at] <= strengths.sum()
    }),
    rows.sum(row => differences(strengths, row).sum(it => it * it)),
    rows.flat_map(row => row.map(figure => -figure)),
  )
}

fn is_fair_overall(strengths: [Int], rows: [List<Int>]) -> Bool {
  differences(strengths, totals_of(rows)).all(it => it.abs() < strengths.sum())
}

test "it's the best of all the tables, and its totals are in range if any table's are" {
  set_time_limit(120s)
  var rng = random.new(each(0..600))

  // Small strengths make ties, and the first party often has a narrow majority.
  most = [3, 6, 40][rng.below(3)]
  var strengths = List.filled_by(1 + rng.below(5), _ => rng.below(most))
  if strengths.sum() == 0 or rng.below(3) == 0 { strengths[0] = strengths[1..].sum() + 1 }
  rng.shuffle(edit strengths)
  sizes =
    List.filled_by(1 + rng.below(if strengths.size == 5 { 3 } else { 5 }), _ => 1 + rng.below(9))
  majority_rule = rng.below(2) == 0

  tables = every_table(strengths, sizes, majority_rule)
  best = tables.min_by(rows => rank(strengths, rows)) else panic("there's no table")
  expect proposed(strengths, sizes, majority_rule: majority_rule)
    == best.map(row => row.map(it => "{it}").join(" ")).join("; ")
  expect is_fair_overall(strengths, best) == tables.any(rows => is_fair_overall(strengths, rows))
}

test "twelve equal parties take their turns on 24 committees, in the order entered" {
  turns = List.filled_by(
    24,
    committee => List.filled_by(12, party => "{Int(party / 6 == committee / 12)}").join(" "),
  )
  expect proposed(List.filled(12, 999), List.filled(24, 6)) == turns.join("; ")
}

// It would panic if a figure or a total were out of range.
test "twelve parties and 24 committees of any size have a table" {
  set_time_limit(120s)
  var rng = random.new(each(0..20))
  most = [4, 999][rng.below(2)]
  expect proposed(
    List.filled_by(12, _ => 1 + rng.below(most)),
    List.filled_by(24, _ => 1 + rng.below(99)),
  ) is not none
}
