import random
import ./council { CommitteeId, Seat }
import ./helpers {
  add_random_rules, change_member, change_rules, council_of, id_of, random_council, seat,
  seat_at_random,
}
import ./plain { Judgment }
import ./review { Benefit }
import ./towns

test "a party that's rounded up too often gives a seat to someone who asked for it" {
  var council = council_of([3, 2], [3, 3])
  for committee in 1..=2 { seat(edit council, committee, "A1 B1 B2") }
  change_member(edit council, "A3", member => member.wishes = [CommitteeId(2)])
  council.appoint(CommitteeId(2), id_of(council, "B1"), seat: Seat { is_pinned: true })
  handover = Handover {
    committee: CommitteeId(2),
    from: id_of(council, "B2"),
    to: id_of(council, "A3"),
  }

  expect suggest(council, 1)
    == [Exchange { handovers: [handover], benefit: Benefit { overall: 2, wishes: 4 } }]
}

test "a fault is mended before a seat goes to someone who's only waiting for a vacant one" {
  var council = council_of([4], [1, 1, 1, 1, 1])
  for at, name in ["A1", "A1", "A2", "A3"] { seat(edit council, at + 1, name) }
  change_rules(edit council, rules => rules.fewest_seats = 1)
  change_member(edit council, "A2", member => member.barred_from = [CommitteeId(3)])
  change_member(edit council, "A4", member => member.wishes = [CommitteeId(1)])
  expect suggest(council, 1).map(it => it.benefit) == [Benefit { rules: 1 }]
}

// Every replacement and every swap, whether or not it's possible.
fn every_exchange(council: Council) -> List<List<Handover>> {
  var found = List<List<Handover>>()
  for committee, details in council.committees {
    for from, _ in details.seats {
      for to, _ in council.members {
        first = Handover { committee, from, to }
        found.push([first])
        for other in council.committees_of(to) {
          found.push([first, Handover { committee: other, from: to, to: from }])
        }
      }
    }
  }

  found
}

fn best_by_trying_all(council: Council) -> (Int, Int)? {
  before = review.of(council)
  every_exchange(council)
    .filter_map(handovers => {
      after = review.of(try made(council, handovers))
      benefit = after.benefit_over(before)
      if not after.is_no_worse_than(before) or not benefit.is_worthwhile() { return none }
      some((benefit.mended(), benefit.wishes))
    })
    .max()
}

test "the first suggestion is as good as any that a full review of every exchange finds" {
  set_time_limit(120s)
  var rng = random.new(each(0..60))
  var council = random_council(edit rng)
  add_random_rules(edit council, edit rng)
  seat_at_random(edit council, edit rng, 0)

  // Following the suggestions also has to come to an end.
  loop {
    first = copy suggest(council, 1).first()
    expect first.map(it => (it.benefit.mended(), it.benefit.wishes)) == best_by_trying_all(council)
    exchange = first else break
    council = made(council, exchange.handovers) else panic("a suggestion can't be made")
  }
}

// Whether an exchange reopens a fair finish, what it mends and the wish points that it gains. It's
// none if the exchange is impossible or harmful.
fn plain_worth(town: Council, before: Judgment, handovers: [Handover]) -> (Bool, Int, Int)? {
  changed = try made(town, handovers)

  // Nobody loses a seat that they need, even if some are vacant, since those may be another
  // party's.
  for handover in handovers {
    needed = min(town.voting_seats_of(handover.from), town.rules.fewest_seats)
    if changed.voting_seats_of(handover.from) < needed { return none }
  }

  after = plain.judge(changed)
  if not after.is_no_worse_than(before) { return none }
  reopens = not before.has_party_out() and before.out_at_best > 0 and after.out_at_best == 0
  (reopens, after.mended_since(before), after.wish_points - before.wish_points)
}

test "in a town's draft, no suggestion does harm, and the first is the best that there is" {
  set_time_limit(120s)
  var rng = random.new(each(0..150))
  follow_suggestions(towns.draft(edit rng, 5))
}

test "where there may be no fair finish, the first suggestion is still the best that there is" {
  set_time_limit(120s)
  var rng = random.new(each(0..100))
  follow_suggestions(towns.shortsighted(edit rng, 5))
}

test "under a table, no suggestion does harm, and the first is the best that there is" {
  set_time_limit(120s)
  var rng = random.new(each(0..60))
  town = if each(true, false) { towns.draft(edit rng, 5) } else { towns.shortsighted(edit rng, 5) }
  follow_suggestions(towns.with_allotment(town, edit rng))
}

test "a table that's out of date changes no suggestion" {
  set_time_limit(120s)
  var rng = random.new(each(0..20))
  var town = towns.with_allotment(towns.draft(edit rng, 5), edit rng)
  town.add_committee("Harbor", 3)
  suggested = suggest(town, 3)
  town.set_allotment(none)
  expect suggest(town, 3) == suggested
}

fn follow_suggestions(take town: Council) {
  var round = 0
  loop {
    (before, suggested) = (plain.judge(town), suggest(town, 3))
    worths = suggested.filter_map(it => plain_worth(town, before, it.handovers))
    expect worths
      == suggested.map(it => (it.benefit.reopens_finish, it.benefit.mended(), it.benefit.wishes))
    expect worths == worths.sorted().reversed()
    expect suggested.all(
      it => Set.of(it.handovers.map(step => step.committee)).size == it.handovers.size
    )

    // Trying them all is slow, so that's done now and then, and once the suggestions run out.
    if round % 5 == 0 or suggested.is_empty() {
      possible = every_exchange(town).filter_map(it => plain_worth(town, before, it))
      expect worths.first() == possible.filter(it => it > (false, 0, 0)).max()
    }

    town = made(town, (suggested.first() else break).handovers) else panic("it can't be made")
    round += 1
  }
}

test "a wish isn't granted with a seat that its party could never get back" {
  // Each party is due two seats. C already has its one on the committee with the vacant seat.
  var council = council_of([1, 1, 1], [1, 1, 2, 2])
  for at, names in ["C1", "B1", "A1 B1", "C1"] { seat(edit council, at + 1, names) }
  change_member(edit council, "A1", member => member.wishes = [CommitteeId(1)])
  expect suggest(council, 3).filter(it => it.handovers.size == 1) == []
}
