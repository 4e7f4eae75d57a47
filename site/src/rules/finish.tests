import random
import ./council { CommitteeId }
import ./helpers { council_of, seat_at_random }
import ./plain
import ./towns

// Every way to fill the vacant seats. A party's members are alike here, so its next one will do.
fn every_finish(council: Council) -> List<Council> {
  open = council.committees.keys().first_where(id => council.committees.get(id)?.vacancies() != 0)
    else return [council]

  council.parties.keys().flat_map(party => {
    member = council.voters_in(party).first_where(it => council.seat(open, it) is none)
      else panic("the party is too small")
    var fuller = copy council
    fuller.appoint(open, member)
    every_finish(fuller)
  })
}

test "it's what trying every way to fill the vacant seats finds" {
  set_time_limit(120s)
  var rng = random.new(each(0..150))
  sizes = List.filled_by(5, _ => 1 + rng.below(3))
  var council = council_of(List.filled_by(3, _ => 3 + rng.below(6)), sizes)
  seat_at_random(edit council, edit rng, 1)

  fairest = every_finish(council)
    .map(
      full => (
        full.committees.values().sum(it => balance.on_committee(full, it).misplaced()),
        balance.overall(full).misplaced(),
      )
    )
    .min()
  expect misplaced_at_best(council) == fairest?.1
}

test "in a town's draft, it's what the plain judge finds" {
  var rng = random.new(each(0..200))
  town = towns.draft(edit rng, 11)
  expect misplaced_at_best(town) == plain.judge(town).out_at_best
}

test "a council with no parties or no committees has an answer" {
  expect misplaced_at_best(council_of([], [2, 3])) == 5
  expect misplaced_at_best(council_of([2, 3], [])) == 0
}
