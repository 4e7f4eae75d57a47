import random
import ./council { CommitteeId, Seat }
import ./helpers {
  add_random_rules, change_member, council_of, id_of, random_council, seat, seat_at_random,
}
import ./review { Benefit }

test "a party that's rounded up too often gives a seat to someone who asked for it" {
  var council = council_of([3, 2], [3, 3])
  for committee in 1..=2 { seat(edit council, committee, "A1 B1 B2") }
  change_member(edit council, "A3", member => member.wishes = [CommitteeId(2)])
  council.appoint(CommitteeId(2), id_of(council, "B1"), seat: Seat { is_pinned: true })
  handover = Handover {
    committee: CommitteeId(2),
    from: id_of(council, "B2"),
    to: id_of(council, "A3"),
  }

  expect suggest(council, 1)
    == [Exchange { handovers: [handover], benefit: Benefit { overall: 2, wishes: 4 } }]
}

// Every replacement and every swap, whether or not it's possible.
fn every_exchange(council: Council) -> List<List<Handover>> {
  var found = List<List<Handover>>()
  for committee, details in council.committees {
    for from, _ in details.seats {
      for to, _ in council.members {
        first = Handover { committee, from, to }
        found.push([first])
        for other in council.committees_of(to) {
          found.push([first, Handover { committee: other, from: to, to: from }])
        }
      }
    }
  }

  found
}

fn best_by_trying_all(council: Council) -> (Int, Int)? {
  before = review.of(council)
  every_exchange(council)
    .filter_map(handovers => {
      after = review.of(try made(council, handovers))
      benefit = after.benefit_over(before)
      if not after.is_no_worse_than(before) or not benefit.is_worthwhile() { return none }
      some((benefit.mended(), benefit.wishes))
    })
    .max()
}

test "the first suggestion is as good as any that a full review of every exchange finds" {
  set_time_limit(120s)
  var rng = random.new(each(0..60))
  var council = random_council(edit rng)
  add_random_rules(edit council, edit rng)
  seat_at_random(edit council, edit rng, 0)

  // Following the suggestions also has to come to an end.
  loop {
    first = copy suggest(council, 1).first()
    expect first.map(it => (it.benefit.mended(), it.benefit.wishes)) == best_by_trying_all(council)
    exchange = first else break
    council = made(council, exchange.handovers) else panic("a suggestion can't be made")
  }
}
