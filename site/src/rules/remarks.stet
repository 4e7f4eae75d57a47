// What's pointed out about a table of allotted seats. None of it is forbidden.
import ./allotment { Allotment }
import ./balance
import ./breaches
import ./council { CommitteeId, Council, PartyId }
import ./workload

pub type Remark =
  | figure_out(PartyId, CommitteeId)
  | total_out(PartyId)
  | no_majority(PartyId, CommitteeId)
  // These are all the parties of some strength.
  | unequal(List<PartyId>)
  | too_few_in_all(PartyId)
  | too_weak(PartyId, CommitteeId)
  | too_weak_for_both(PartyId, CommitteeId, CommitteeId)

pub fn on(council: Council, allotment: Allotment) -> List<Remark> {
  parties = council.parties.keys()
  parties.flat_map(party => on_share(council, allotment, party))
    + on_equals(council, allotment)
    + parties.flat_map(party => on_strength(council, allotment, party))
}

fn on_share(council: Council, allotment: Allotment, party: PartyId) -> List<Remark> {
  is_to_control = breaches.controlling_party(council) == party
  var found = List<Remark>()
  for id, committee in council.committees {
    seats = allotment.seats(id, party)
    if not balance.share_of(council, party, committee.size).fair_range().has(seats) {
      found.push(:figure_out(party, id))
    }

    if is_to_control and seats < breaches.majority_of(committee.size) {
      found.push(:no_majority(party, id))
    }
  }

  overall = balance.share_of(council, party, council.seat_count())
  if not overall.fair_range().has(allotment.total(party)) { found.push(:total_out(party)) }
  found
}

fn on_equals(council: Council, allotment: Allotment) -> List<Remark> {
  council.parties.keys()
    .group_by(party => council.strength(party))
    .values()
    .filter(equals => equals.any(it => allotment.total(it) != allotment.total(equals[0])))
    .map(equals => Remark.unequal(equals))
}

// A pair is left out if all the party's seats are on one of the two, since that one is listed.
fn on_strength(council: Council, allotment: Allotment, party: PartyId) -> List<Remark> {
  strength = council.strength(party)
  seated_on = council.committees.keys().filter(id => allotment.seats(id, party) > 0)
  var found = List<Remark>()
  if allotment.total(party) < strength * council.rules.fewest_seats {
    found.push(:too_few_in_all(party))
  }

  for at, one in seated_on {
    if allotment.seats(one, party) > strength { found.push(:too_weak(party, one)) }
    for other in seated_on[at + 1..] {
      if allotment.seats(one, party) + allotment.seats(other, party) > strength
          and workload.exclude_each_other(council, one, other) {
        found.push(:too_weak_for_both(party, one, other))
      }
    }
  }

  found
}
