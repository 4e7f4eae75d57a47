// The vacant seats that no named councilor could take without a warning, and what's in the way.
//
// Previewing every name on every committee would hold the board up. So this asks about room once
// for each party, and about the rest from each councilor's workload.
import ./breaches { Needs, Shift }
import ./council { Committee, CommitteeId, Council, PartyId }
import ./party_limits { PartyLimits }
import ./workload { Workload }

pub type Stop =
  | clash(CommitteeId)
  | bar
  | kept_apart(CommitteeId)
  | most_seats
  | others_fewest_seats
  | majority(PartyId)

// A party that has room for the seat, and what stops its councilors from taking it. If it has no
// stops, every councilor that it has named has a vote there already.
pub data Contender { party: PartyId, stops: List<Stop> }

pub data Unfillable { committee: CommitteeId, contenders: List<Contender> }

pub fn all(council: Council) -> List<Unfillable> {
  if council.vacancies() == 0 { return [] }

  var loads = Map<PartyId, List<Workload>>()
  for party, _ in council.parties {
    loads[party] = council.voters_in(party).map(member => workload.of(council, member))
  }

  board = Board { council, limits: party_limits.of(council), loads, needs: breaches.needs(council) }

  var found = List<Unfillable>()
  for id, committee in council.committees {
    if committee.vacancies() == 0 { continue }
    found.push(Unfillable {
      committee: id,
      contenders: board.contenders_if_nobody_fits(id, committee) else continue,
    })
  }

  found
}

data Board {
  council: read Council,
  limits: PartyLimits,
  loads: Map<PartyId, List<Workload>>,
  needs: Needs,
}

fn Board.contenders_if_nobody_fits(
  self,
  id: CommitteeId,
  committee: Committee,
) -> List<Contender>? {
  var stopped = List<Contender>()
  rivals = @limits.with_room_for_all(id)
  for party, loads in @loads {
    shared = @stops_for_party(committee, party)

    // Whether the seat is needed for others, if its taker has too few and if they have enough.
    (if_lacking, if_seated) = (@is_needed(rivals, party, 1), @is_needed(rivals, party, 0))
    own = loads.filter(it => not committee.has_voter(it.member)).map(load => {
      is_needed = if breaches.seats_lacking(@council, load) > 0 { if_lacking } else { if_seated }
      @stops_for_member(load, id, is_needed)
    })

    if shared.is_empty() and own.any(it => it.is_empty()) {
      if @limits.has_room(id, party) { return none }
    } else {
      stopped.push(Contender { party, stops: own.flat_map(it => it) + shared })
    }
  }

  stopped.filter(it => @limits.has_room(id, it.party))
}

// Whether someone would be left with too few seats, if the party took one that makes up this many.
fn Board.is_needed(self, rivals: [PartyId], party: PartyId, made_up: Int) -> Bool {
  shifts = rivals.filter(it => it != party).map(it => Shift { party: it, room: -1 })
    + [Shift { party, lacking: -made_up, room: -1 }]
  @needs.mended_by(shifts, filled: 1) is none
}

fn Board.stops_for_party(self, committee: Committee, party: PartyId) -> List<Stop> {
  leader = @limits.in_control else return []
  if leader == party or breaches.short_of_majority(@council, committee, leader) < 0 { return [] }
  [:majority(leader)]
}

fn Board.stops_for_member(self, load: Workload, id: CommitteeId, is_needed: Bool) -> List<Stop> {
  var found = List<Stop>()
  for other in load.committees {
    if other != id and workload.meet_together(@council, other, id) { found.push(:clash(other)) }
  }

  known = breaches.of_workload(@council, load)
  for breach in breaches.of_workload(@council, load.joining(id)) {
    if known.any(it => it.covers(breach)) { continue }
    found.push(match breach {
      :barred(_, _) => :bar
      :kept_apart(_, first, second) => :kept_apart(if first == id { second } else { first })
      :too_many(_, _) => :most_seats
      :too_few(_, _) | :no_control(_, _, _) => panic("one more seat can't break that rule")
    })
  }

  if is_needed { found.push(:others_fewest_seats) }
  found
}
