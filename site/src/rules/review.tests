import random
import ./council { Handover }
import ./helpers { change_member, council_of, id_of, meet_at, seat }
import ./plain { Fault }
import ./towns

fn after_handover(take council: Council, from: Str, to: Str) -> Review {
  council.hand_over(Handover {
    committee: CommitteeId(1),
    from: id_of(council, from),
    to: id_of(council, to),
  })

  of(council)
}

test "passing a problem from one party to another makes things worse" {
  var council = council_of([3, 3, 3], [3])
  seat(edit council, 1, "A1 A2 B1")
  expect not after_handover(council, "A2", "B2").is_no_worse_than(of(council))

  mended = after_handover(council, "A2", "C1")
  expect mended.is_no_worse_than(of(council))
  expect mended.benefit_over(of(council)) == Benefit { committees: 2, overall: 2 }
}

test "ending a clash is worth a first choice, but passing the clash on is not" {
  var council = council_of([3], [1, 2])
  for committee in [1, 2] { meet_at(edit council, committee, 18) }
  change_member(edit council, "A1", member => member.wishes = [CommitteeId(1)])
  seat(edit council, 1, "A1")
  seat(edit council, 2, "A1 A2")
  expect not after_handover(council, "A1", "A2").is_no_worse_than(of(council))

  benefit = after_handover(council, "A1", "A3").benefit_over(of(council))
  expect benefit == Benefit { clashes: 1, wishes: -4 } and benefit.is_worthwhile()
}

fn faults_in(review: Review, committees: [CommitteeId]) -> List<(Fault, Int)> {
  var found = List<(Fault, Int)>()
  match review.sharing {
    :by_ranges(ranges) => {
      for at, tally in ranges.committees {
        for it in tally.out_of_range() {
          found.push((:unfair_on(committees[at], it.party), tally.distance(it)))
        }
      }

      for it in ranges.overall.out_of_range() {
        found.push((:unfair_overall(it.party), ranges.overall.distance(it)))
      }
    }
    :by_allotment(exceeded) => for it in exceeded {
      found.push((:over_allotted(it.committee, it.party), it.excess()))
    }
  }

  for it in review.clashes { found.push((:clash(it.member, it.first, it.second), 1)) }
  for breach in review.broken_rules {
    fault: Fault = match breach {
      :barred(member, committee) => :barred(member, committee)
      :kept_apart(member, first, second) => :kept_apart(member, first, second)
      :too_many(member, _) => :too_many(member)
      :too_few(member, _) => :too_few(member)
      :no_control(party, committee, _) => :no_control(party, committee)
    }

    found.push((fault, breach.seats()))
  }

  found
}

test "a review finds what a plain judge does, and each fault just once" {
  set_time_limit(120s)
  var rng = random.new(each(0..200))
  var town = towns.draft(edit rng, 11)
  if each(false, true) { town = towns.with_allotment(town, edit rng) }
  (found, expected) = (of(town), plain.judge(town))
  faults = faults_in(found, town.committees.keys())
  expect Map.of(faults, it => it) == expected.faults
  expect faults.size == expected.faults.size
  expect found.wish_points == expected.wish_points
}
