// The vacant seats that no named councilor could take without a warning, and what's in the way.
//
// Previewing every name on every committee would hold the board up. So this asks about balance once
// for each party, and about the rest from each councilor's workload.
import ./breaches
import ./council { Committee, CommitteeId, Council, PartyId }
import ./finish { Tallies }
import ./placement
import ./quotas
import ./workload { Workload }

pub type Stop =
  | clash(CommitteeId)
  | bar
  | kept_apart(CommitteeId)
  | most_seats
  | others_fewest_seats
  | majority(PartyId)

// A party that could be given the seat, as far as balance or the allotment goes. If it has no
// stops, every councilor that it has named has a vote there already.
pub data Room { party: PartyId, stops: List<Stop> }

pub data Unfillable { committee: CommitteeId, rooms: List<Room> }

pub fn all(council: Council) -> List<Unfillable> {
  if council.vacancies() == 0 { return [] }

  var loads = Map<PartyId, List<Workload>>()
  for party, _ in council.parties {
    loads[party] = council.voters_in(party).map(member => workload.of(council, member))
  }

  board = Board {
    council,
    tallies: finish.tallies(council),
    loads,
    is_every_seat_promised: breaches.total_lacking(council) == council.vacancies(),
  }

  var found = List<Unfillable>()
  for id, committee in council.committees {
    if committee.vacancies() == 0 { continue }
    found.push(Unfillable {
      committee: id,
      rooms: board.rooms_if_nobody_fits(id, committee) else continue,
    })
  }

  found
}

data Board {
  council: read Council,
  tallies: Tallies,
  loads: Map<PartyId, List<Workload>>,
  // Whether it would take all the vacant seats to bring everyone up to the fewest.
  is_every_seat_promised: Bool,
}

fn Board.rooms_if_nobody_fits(self, id: CommitteeId, committee: Committee) -> List<Room>? {
  var stopped = List<Room>()
  for party, loads in @loads {
    shared = stops_for_party(@council, committee, party)
    own = loads
      .filter(it => not committee.has_voter(it.member))
      .map(it => @stops_for_member(it, id))
    if shared.is_empty() and own.any(it => it.is_empty()) {
      if @has_room(id, party) { return none }
    } else {
      stopped.push(Room { party, stops: own.flat_map(it => it) + shared })
    }
  }

  stopped.filter(it => @has_room(id, it.party))
}

fn Board.has_room(self, id: CommitteeId, party: PartyId) -> Bool {
  if @council.allotment_in_force() is some(allotment) {
    return quotas.of(@council, allotment, id, party).room() > 0
  }

  placement.balance_warnings(@tallies, @tallies.with_seats(id, party, 1)).is_empty()
}

fn stops_for_party(council: Council, committee: Committee, party: PartyId) -> List<Stop> {
  if council.is_allotted() { return [] }
  leader = breaches.controlling_party(council) else return []
  if leader == party or breaches.short_of_majority(council, committee, leader) < 0 { return [] }
  [:majority(leader)]
}

fn Board.stops_for_member(self, load: Workload, id: CommitteeId) -> List<Stop> {
  var found = List<Stop>()
  for other in load.committees {
    if other != id and workload.meet_together(@council, other, id) { found.push(:clash(other)) }
  }

  known = breaches.of_workload(@council, load)
  for breach in breaches.of_workload(@council, load.joining(id)) {
    if known.any(it => it.covers(breach)) { continue }
    found.push(match breach {
      :barred(_, _) => :bar
      :kept_apart(_, first, second) => :kept_apart(if first == id { second } else { first })
      :too_many(_, _) => :most_seats
      :too_few(_, _) | :no_control(_, _, _) => panic("one more seat can't break that rule")
    })
  }

  if @is_every_seat_promised and breaches.seats_lacking(@council, load) == 0 {
    found.push(:others_fewest_seats)
  }

  found
}
