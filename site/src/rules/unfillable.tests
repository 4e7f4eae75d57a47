import random
import ./placement { Warning }
import ./towns

fn as_stop(warning: Warning, id: CommitteeId) -> Stop {
  match warning {
    :clash(other) => :clash(other)
    :breach(:barred(_, _)) => :bar
    :breach(:kept_apart(_, first, second)) => :kept_apart(if first == id { second } else { first })
    :breach(:too_many(_, _)) => :most_seats
    :breach(:too_few(_, _)) => :others_fewest_seats
    :breach(:no_control(party, _, _)) => :majority(party)
    else => panic("that isn't about a councilor")
  }
}

test "it lists what previewing every name would, with the same parties and the same reasons" {
  set_time_limit(120s)
  var rng = random.new(each(0..200))
  var town = if each(true, false) {
    towns.nearly_full(edit rng, 7)
  } else {
    towns.shortsighted(edit rng, 5)
  }

  if each(false, true) { town = towns.with_allotment(town, edit rng) }
  found = all(town)
  for id, committee in town.committees {
    previews = placement.candidates(town, id, true, none)
    entry = found.first_where(it => it.committee == id)
    expect (entry is not none)
      == (committee.vacancies() > 0 and previews.all(it => not it.warnings.is_empty()))

    contenders = entry?.contenders else continue
    for party, _ in town.parties {
      warnings = previews
        .filter(it => town.party_of(it.placement.member) == party)
        .flat_map(it => it.warnings)
      if warnings.is_empty() { continue }  // The party has nobody to preview.

      contender = contenders.first_where(it => it.party == party)
      expect (contender is none) == warnings.any(it => it is :upset(_))
      if contender is some(it) {
        expect Set.of(it.stops) == Set.of(warnings.map(one => as_stop(one, id)))
      }
    }
  }
}

test "the nearly full towns have every kind of stop, and seats for which no party has room" {
  set_time_limit(120s)
  var rng = random.new(1)
  found = List.filled_by(200, _ => towns.nearly_full(edit rng, 7)).flat_map(all)
  contenders = found.flat_map(it => it.contenders)
  stops = contenders.flat_map(it => it.stops)
  expect found.any(it => it.contenders.is_empty()) and contenders.any(it => it.stops.is_empty())
  expect stops.any(it => it is :clash(_)) and stops.any(it => it is :kept_apart(_))
  expect stops.has(:bar) and stops.has(:most_seats) and stops.has(:others_fewest_seats)
  expect stops.any(it => it is :majority(_))
}
