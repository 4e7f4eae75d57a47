import random
import ./breaches
import ./council { CommitteeId, Member, Seat }
import ./exchanges
import ./helpers {
  add_random_rules, allot, change_member, change_rules, council_of, id_of, meet_at, random_council,
  seat, seat_at_random,
}
import ./plain
import ./towns
import ./workload

// Every seat is filled, and neither the plain judge nor the page finds a fault.
fn is_finished(town: Council) -> Bool {
  town.vacancies() == 0
    and plain.judge(town).faults.is_empty()
    and workload.all_clashes(town).is_empty()
    and breaches.binding(town).is_empty()
}

test "with no rules in the way, every seat is filled fairly, by committee and overall" {
  var rng = random.new(each(0..200))
  expect is_finished(filled(random_council(edit rng)))
}

test "where guessing finds a faultless slate despite rules and clashes, so does filling" {
  set_time_limit(120s)
  var rng = random.new(each(0..300))
  var council = random_council(edit rng)
  add_random_rules(edit council, edit rng)
  if is_finished(filled(council)) { return }

  for _ in 0..100 {
    var guess = copy council
    seat_at_random(edit guess, edit rng, 0)
    expect not is_finished(guess)
  }
}

test "filling a town's draft does no harm, and only adds ordinary seats" {
  set_time_limit(120s)
  var rng = random.new(each(0..100))
  var town = towns.draft(edit rng, 11)
  if each(false, true) { town = towns.with_allotment(town, edit rng) }
  after = filled(town)
  expect plain.judge(after).is_no_worse_than(plain.judge(town))
  for id, committee in after.committees {
    for member, seat in committee.seats { expect seat == (town.seat(id, member) else Seat {}) }
  }

  // The page says that no name fits the seats that are left.
  for id, _ in after.committees {
    for member, _ in after.members {
      if after.seat(id, member) is not none { continue }
      var fuller = copy after
      fuller.appoint(id, member) catch _ { continue }
      expect not plain.judge(fuller).is_no_worse_than(plain.judge(after))
    }
  }
}

// Seats some people without a vote where that's no fault, and empties some of the voting seats. The
// wishes are dropped, so that they don't lead straight back to the slate that it was.
fn partly_undone(take town: Council, edit rng: random.Rng) -> Council {
  var crowded = copy town
  towns.add_observers(edit crowded, edit rng)
  for id, committee in crowded.committees {
    for member in crowded.observers_on(committee) {
      town.appoint(id, member, seat: Seat { has_vote: false })
      if not is_finished(town) { town.unseat(id, member) }
    }
  }

  quarters_emptied = 1 + rng.below(3)
  for id, committee in copy town.committees {
    for member, seat in committee.seats {
      if seat.has_vote and rng.below(4) < quarters_emptied { town.unseat(id, member) }
    }
  }

  for member in town.members.values() {
    change_member(edit town, member.name, it => it.wishes = [])
  }

  town
}

test "with no rules in the way, a town is filled fairly from nothing, or from part of a fair slate" {
  set_time_limit(120s)
  var rng = random.new(each(0..100))
  finished = filled(towns.without_rules(edit rng, 11))
  expect is_finished(finished)
  expect is_finished(filled(partly_undone(finished, edit rng)))
}

test "with no rules in the way, a town is finished fairly though it's first filled without a party" {
  set_time_limit(120s)
  var rng = random.new(each(0..100))
  var town = towns.without_rules(edit rng, 11)
  late = town.parties.keys()[rng.below(town.parties.size)]
  strength = town.strength(late)
  absent = town.voters_in(late).filter_map(id => town.members.get(id))
  for id in town.voters_in(late) { town.remove_member(id) }
  town.set_strength(late, strength)

  town = filled(town)
  for member in absent { town.add_member(member) }
  expect is_finished(filled(town))
}

test "with no rules in the way, following the suggestions never spoils a fair finish" {
  set_time_limit(120s)
  var rng = random.new(each(0..100))
  var town = partly_undone(filled(towns.without_rules(edit rng, 7)), edit rng)
  for member in town.members.values() {
    wish = town.committees.keys()[rng.below(town.committees.size)]
    change_member(edit town, member.name, it => it.wishes = [wish])
  }

  while exchanges.suggest(town, 1).first() is some(exchange) {
    town = exchanges.made(town, exchange.handovers) else panic("it can't be made")
  }

  expect is_finished(filled(town))
}

fn finished_town_with_rules(edit rng: random.Rng) -> Council {
  for _ in 0..200 {
    var town = towns.without_rules(edit rng, 7)
    towns.add_rules(edit town, edit rng)
    town = filled(town)
    if is_finished(town) { return town }
  }

  panic("no town could be filled")
}

// These are the 400 towns that README.md speaks of.
test "despite rules and clashes, a town is finished from part of a faultless slate, or from nothing" {
  set_time_limit(120s)
  var rng = random.new(each(0..400))
  var town = partly_undone(finished_town_with_rules(edit rng), edit rng)
  expect is_finished(filled(town))
  town.clear_seats()
  expect is_finished(filled(town))
}

test "first choices are granted where they can be" {
  var council = council_of([2], [1, 1])
  change_member(edit council, "A1", member => member.wishes = [CommitteeId(2), CommitteeId(1)])
  expect filled(council).committees_of(id_of(council, "A1")) == [CommitteeId(2)]
}

test "a seat is left vacant if the party that's owed it has nobody free" {
  var council = council_of([1, 1], [2, 2])
  for committee in [1, 2] { meet_at(edit council, committee, 18) }
  expect filled(council).vacancies() == 2
}

test "a party whose names come late can still have its share" {
  // Each party is due two seats, and at most one on a committee.
  var council = council_of([1, 1, 0], [1, 1, 2, 2])
  late = council.parties.keys()[2]
  council.set_strength(late, 1)
  change_member(edit council, "A1", member => member.wishes = [CommitteeId(1), CommitteeId(3)])
  change_member(edit council, "B1", member => member.wishes = [CommitteeId(2), CommitteeId(3)])
  council = filled(council)
  council.add_member(Member { name: "C1", party: late })
  expect is_finished(filled(council))
}

test "a town is finished though every councilor is needed on one evening" {
  var town = council_of([10, 8, 3, 2, 1], [3, 10, 11, 3, 4, 5])
  change_rules(edit town, rules => {
    rules.fewest_seats = 1
    rules.most_seats = 2
  })

  for committee in 1..=3 { meet_at(edit town, committee, 18) }
  for committee in 4..=6 { meet_at(edit town, committee, 18, day: :thursday) }
  expect filled(town).vacancies() == 0 and is_finished(filled(town))
}

fn with_two_busy_evenings() -> Council {
  var town = council_of([8, 7, 4, 3, 2], [4, 10, 10, 12, 12, 11, 9, 3])
  change_rules(edit town, rules => {
    rules.fewest_seats = 1
    rules.most_seats = 4
  })

  for committee in 1..=2 {
    meet_at(edit town, committee, 18, day: :tuesday, weeks: [:third])
  }

  meet_at(edit town, 3, 18, day: :tuesday, weeks: [:third, :fourth])
  meet_at(edit town, 4, 18, day: :tuesday, weeks: [:fourth])
  town
}

test "a town is finished though one committee meets on both of its busy evenings" {
  town = with_two_busy_evenings()
  expect filled(town).vacancies() == 0 and is_finished(filled(town))
}

test "a town with busy evenings is finished from nothing, or from part of a faultless slate" {
  set_time_limit(120s)
  var rng = random.new(each(0..40))
  var town = towns.busy(edit rng)
  expect is_finished(town)
  expect is_finished(filled(partly_undone(copy town, edit rng)))
  town.clear_seats()
  expect is_finished(filled(town))
}

test "a busy town is filled the same way each time, and most first choices are still granted" {
  set_time_limit(120s)
  var rng = random.new(each(0..10))
  var town = towns.busy(edit rng)
  town.clear_seats()
  after = filled(town)
  expect filled(town) == after

  asked = town.members.count((_, it) => not it.wishes.is_empty())
  granted = town.members.count(
    (id, it) => it.wishes.first() is some(wish) and after.seat(wish, id) is not none
  )
  expect 2 * granted > asked
}

test "a busy town is filled around a clash and a breach that the clerk has chosen to keep" {
  var town = with_two_busy_evenings()
  for committee in [2, 3, 5, 6, 7] { seat(edit town, committee, "A1") }
  after = filled(town)
  expect after.vacancies() == 0 and plain.judge(after).faults == plain.judge(town).faults
}

// Allots each party just the seats that it holds.
fn allotted_as_seated(take town: Council) -> Council {
  rows = town.committees.values().map(
    committee => town.parties.keys()
      .map(party => "{town.voters_on(committee, party).size}")
      .join(" ")
  )
  allot(edit town, rows.join("; "))
  town
}

test "with no rules in the way, any table that there are names for is filled, however unfair" {
  set_time_limit(120s)
  var rng = random.new(each(0..100))
  var town = random_council(edit rng)
  change_rules(edit town, rules => rules.majority_keeps_control = true)
  seat_at_random(edit town, edit rng, 0)
  town = allotted_as_seated(town)
  town.clear_seats()
  after = filled(town)
  expect after.vacancies() == 0 and allotted_as_seated(after) == after
}

test "despite rules and clashes, a table is filled if some slate fills it" {
  set_time_limit(120s)
  var rng = random.new(each(0..100))
  var town = partly_undone(allotted_as_seated(finished_town_with_rules(edit rng)), edit rng)
  expect is_finished(filled(town))
  town.clear_seats()
  expect is_finished(filled(town))
}

test "a table is filled in a town with busy evenings, if some slate fills it" {
  set_time_limit(120s)
  var rng = random.new(each(0..40))
  var town = allotted_as_seated(towns.busy(edit rng))
  expect is_finished(filled(partly_undone(copy town, edit rng)))
  town.clear_seats()
  expect is_finished(filled(town))
}

// The seats that each party's councilors lack, together.
fn lacking_by_party(town: Council) -> List<Int> {
  town.parties.keys().map(
    party => town.voters_in(party)
      .sum(it => max(town.rules.fewest_seats - town.voting_seats_of(it), 0))
  )
}

test "whatever a table leaves a party, all its seats are filled, and go first to those who lack one" {
  set_time_limit(120s)
  var rng = random.new(each(0..200))
  var town = random_council(edit rng)
  change_rules(edit town, rules => rules.fewest_seats = 1 + rng.below(2))
  var seated = copy town
  seat_at_random(edit seated, edit rng, 0)
  town.set_allotment(allotted_as_seated(copy seated).allotment)
  unavoidable = town.parties.keys().map(party => {
    own = town.voters_in(party)
    max(own.size * town.rules.fewest_seats - own.sum(it => seated.voting_seats_of(it)), 0)
  })

  after = filled(town)
  expect after.vacancies() == 0 and lacking_by_party(after) == unavoidable
}

test "despite rules and clashes, a table that doesn't go round leaves as few seats lacking as it can" {
  set_time_limit(120s)
  var rng = random.new(each(0..30))
  best = allotted_as_seated(
    if each(true, false) { towns.busy(edit rng) } else { finished_town_with_rules(edit rng) }
  )

  // Nobody on that slate has more than the fewest, so no other could lack less.
  var town = copy best
  change_rules(edit town, rules => {
    rules.fewest_seats = best.members.keys().map(id => best.voting_seats_of(id)).max() else 0
    rules.most_seats = none
  })

  unavoidable = lacking_by_party(town)
  town.clear_seats()
  after = filled(town)
  expect after.vacancies() == 0 and lacking_by_party(after) == unavoidable
}

test "a party that's over on one committee is still given its seats on another" {
  var town = council_of([4, 2], [3, 3])
  seat(edit town, 1, "A1 A2 A3")
  allot(edit town, "1 2; 2 1")
  expect filled(town).vacancies() == 0
}

test "a table that's out of date changes no fill" {
  set_time_limit(120s)
  var rng = random.new(each(0..20))
  var town = towns.with_allotment(towns.draft(edit rng, 5), edit rng)
  town.add_committee("Harbor", 3)
  after = filled(town)
  town.set_allotment(none)
  expect filled(town).committees == after.committees
}
