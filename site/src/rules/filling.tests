import random
import ./council { CommitteeId }
import ./helpers {
  add_random_rules, change_member, council_of, id_of, meet_at, random_council, seat_at_random,
}

// This counts for itself, and uses none of the code that works out shares.
fn is_fair(council: Council) -> Bool {
  voters = council.members.size
  council.parties.all((party, _) => {
    strength = council.members.count((_, member) => member.party == party)
    errors = council.committees.values().map(
      committee => committee.seats.count((id, _) => council.party_of(id) == party) * voters
        - strength * committee.size
    )
    errors.all(error => error.abs() < voters) and errors.sum().abs() < voters
  })
}

fn is_faultless(council: Council) -> Bool {
  found = review.of(council)
  council.vacancies() == 0
    and is_fair(council)
    and found.clashes.is_empty()
    and found.broken_rules.is_empty()
}

test "with no rules in the way, every seat is filled fairly, by committee and overall" {
  var rng = random.new(each(0..200))
  expect is_faultless(filled(random_council(edit rng)))
}

test "where guessing finds a faultless slate despite rules and clashes, so does filling" {
  set_time_limit(120s)
  var rng = random.new(each(0..300))
  var council = random_council(edit rng)
  add_random_rules(edit council, edit rng)
  if is_faultless(filled(council)) { return }

  for _ in 0..100 {
    var guess = copy council
    seat_at_random(edit guess, edit rng, 0)
    expect not is_faultless(guess)
  }
}

test "first choices are granted where they can be" {
  var council = council_of([2], [1, 1])
  change_member(edit council, "A1", member => member.wishes = [CommitteeId(2), CommitteeId(1)])
  expect filled(council).committees_of(id_of(council, "A1")) == [CommitteeId(2)]
}

test "a seat is left vacant if the party that's owed it has nobody free" {
  var council = council_of([1, 1], [2, 2])
  for committee in [1, 2] { meet_at(edit council, committee, 18) }
  expect filled(council).vacancies() == 2
}
