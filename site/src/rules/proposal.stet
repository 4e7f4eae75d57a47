// Proposes a table of allotted seats, from the strengths, the sizes and the majority rule alone.
import ./allotment { Allotment, Row }
import ./balance
import ./breaches
import ./council { CommitteeId, Council, PartyId, Refusal }
import ./proposal_search

pub fn why_not(council: Council) -> Refusal? {
  if council.voters() == 0 { return :no_voters }
  if council.committees.is_empty() { :no_committees } else { none }
}

// The search only proposes figures. They're checked here, on every call.
pub fn of(council: Council) -> Allotment {
  claim fails == (council.voters() == 0 or council.committees.is_empty())
  claim if succeeds { council.fits(result) }

  // Each figure is less than one seat from its share.
  claim if succeeds {
    every id, committee in council.committees {
      every party, _ in council.parties {
        is_within_a_seat(council, party, result.seats(id, party), committee.size)
      }
    }
  }

  // So is each total, unless the majority rule applies.
  claim if succeeds and breaches.controlling_party(council) is none {
    every party, _ in council.parties {
      is_within_a_seat(council, party, result.total(party), council.seat_count())
    }
  }

  claim if succeeds and breaches.controlling_party(council) is some(party) {
    every id, committee in council.committees { 2 * result.seats(id, party) > committee.size }
  }

  if why_not(council) is some(reason) { fail reason }

  var rows = Map<CommitteeId, Row>()
  for id, figures in proposal_search.best_figures(council) {
    rows[id] = Row { size: council.committees[id].size, figures }
  }

  found = Allotment.of(council.strengths(), rows) else panic("the figures don't add up")
  if not council.fits(found) or not is_sound(council, found) { panic("the figures aren't fair") }
  found
}

spec fn is_within_a_seat(council: Council, party: PartyId, allotted: Int, seats: Int) -> Bool {
  distance = allotted * council.voters() - council.strength(party) * seats
  -council.voters() < distance < council.voters()
}

fn is_sound(council: Council, found: Allotment) -> Bool {
  are_in_range = council.committees.all(
    (id, committee) => council.parties.all(
      (party, _) => balance.share_of(council, party, committee.size)
        .fair_range()
        .has(found.seats(id, party))
    )
  )
  if not are_in_range { return false }

  if breaches.controlling_party(council) is some(party) {
    return council.committees.all(
      (id, it) => found.seats(id, party) >= breaches.majority_of(it.size)
    )
  }

  council.parties.all(
    (party, _) => balance.share_of(council, party, council.seat_count())
      .fair_range()
      .has(found.total(party))
  )
}
