// Reasons why no placing of names could be both fair and within the council's rules. These are the
// common ones, and there can be others, such as a small party whose only seats clash.
import ./rules/balance { Standing }
import ./rules/breaches
import ./rules/council { Council }
import ./words

pub fn all(council: Council) -> List<Text> {
  if council.rules.fewest_seats > council.most_seats_each() {
    return [
      "The rules give each councilor at least {words.seats(council.rules.fewest_seats)}, but nobody can have more than {council.most_seats_each()}.",
    ]
  }

  balance.overall(council).standings.flat_map(standing => for_party(council, standing))
}

fn for_party(council: Council, standing: Standing) -> List<Text> {
  (name, range) = (council.party_name(standing.party), standing.range())
  named = council.named_voters(standing.party)
  var found = List<Text>()

  capacity = named * council.most_seats_each()
  if capacity < range.low {
    found.push(
      "{name} is due at least {words.seats(range.low)}, but its "
        + "{named.with_noun("named councilor", "named councilors")} can hold only {capacity}."
    )
  }

  promised = named * council.rules.fewest_seats
  if promised > range.high {
    found.push(
      "The rules promise the councilors of {name} {words.seats(promised)}, "
        + "but its fair range is {range.text()}."
    )
  }

  majorities = council.committees.values().sum(committee => breaches.majority_of(committee.size))
  if breaches.controlling_party(council) == standing.party and majorities > range.high {
    found.push(
      "A majority on every committee would give {name} {words.seats(majorities)}, "
        + "but its fair range is {range.text()}."
    )
  }

  found
}
