// Lists the exchanges that look worth making: one seat that changes hands, or two that are swapped.
import ./balance
import ./breaches
import ./council { Committee, CommitteeId, Council, Handover, MemberId, PartyId }
import ./estimates
import ./review { Benefit }
import ./workload { Workload }

pub data Exchange { handovers: List<Handover>, benefit: Benefit }

// What it would do for one party to pass a seat to another. A pair is left out if it would do harm.
type Passes = Map<(PartyId, PartyId), Benefit>

// What it would do for a member to join each committee that they could join without harm.
type Moves = Map<CommitteeId, Benefit>

data Councilor { party: PartyId, load: Workload, moves: Moves, has_too_few: Bool }

// A voting seat that isn't pinned. Its `moves` are its holder's, once they've given it up.
data Holding {
  member: MemberId,
  party: PartyId,
  committee: CommitteeId,
  moves: Moves,
  leaving: Benefit?,
}

data Search {
  councilors: List<Councilor>,
  holdings: List<Holding>,
  overall: Passes,
  by_committee: Map<CommitteeId, Passes>,
  making_up_a_seat: Benefit,
}

// The best come first, and among equals the simpler.
pub fn promising(council: Council) -> List<Exchange> {
  search = prepare(council)
  var found = List<Exchange>()
  for at, holding in search.holdings {
    found.append(search.councilors.filter_map(councilor => search.replacement(holding, councilor)))
    found.append(search.holdings[..at].filter_map(other => search.swap(other, holding)))
  }

  found.sorted_by(it => (-it.benefit.mended(), -it.benefit.wishes, it.handovers.size))
}

fn Search.replacement(self, holding: Holding, taker: Councilor) -> Exchange? {
  benefit = (try holding.leaving)
    .plus(try taker.moves.get(holding.committee))
    .plus(try @passing(holding, taker.party))
    .plus(try @overall.get((holding.party, taker.party)))
    .plus(if taker.has_too_few { @making_up_a_seat } else { Benefit {} })
  if not benefit.is_worthwhile() { return none }
  Exchange { handovers: [holding.handed_to(taker.load.member)], benefit }
}

// A swap leaves every party's total as it was, so overall balance doesn't come into it.
fn Search.swap(self, one: Holding, other: Holding) -> Exchange? {
  benefit = (try one.moves.get(other.committee))
    .plus(try other.moves.get(one.committee))
    .plus(try @passing(one, other.party))
    .plus(try @passing(other, one.party))
  if not benefit.is_worthwhile() { return none }
  Exchange { handovers: [one.handed_to(other.member), other.handed_to(one.member)], benefit }
}

fn Search.passing(self, holding: Holding, to: PartyId) -> Benefit? {
  (try @by_committee.get(holding.committee)).get((holding.party, to))
}

fn Holding.handed_to(self, to: MemberId) -> Handover {
  Handover { committee: @committee, from: @member, to }
}

fn prepare(council: Council) -> Search {
  // Other things being equal, a seat is offered to whoever has the fewest.
  councilors = council.members.keys()
    .filter_map(id => councilor(council, id))
    .sorted_by(it => it.load.voting_seats)
  overall = balance.overall(council)
  var by_committee = Map<CommitteeId, Passes>()
  for id, committee in council.committees {
    tally = balance.on_committee(council, committee)
    by_committee[id] =
      passes(council, (from, to) => estimates.for_committee(council, committee, tally, from, to))
  }

  Search {
    holdings: councilors.flat_map(it => holdings_of(council, it)),
    councilors,
    overall: passes(council, (from, to) => estimates.for_overall(overall, from, to)),
    by_committee,
    making_up_a_seat: estimates.for_making_up_a_seat(council),
  }
}

fn councilor(council: Council, id: MemberId) -> Councilor? {
  member = try council.members.get(id)
  if not member.has_vote { return none }
  load = workload.of(council, id)
  Councilor {
    party: try member.party,
    moves: moves_of(council, load, none),
    has_too_few: breaches.seats_lacking(council, load) > 0,
    load,
  }
}

fn holdings_of(council: Council, holder: Councilor) -> List<Holding> {
  member = holder.load.member
  holder.load.committees
    .filter(id => council.seat(id, member) is some(seat) and seat.has_vote and not seat.is_pinned)
    .map(committee => Holding {
      member,
      party: holder.party,
      committee,
      moves: moves_of(council, holder.load, committee),
      leaving: estimates.for_member(council, holder.load, committee, none),
    })
}

fn moves_of(council: Council, load: Workload, leaves: CommitteeId?) -> Moves {
  var found = Moves()
  for id, _ in council.committees {
    if load.committees.has(id) { continue }
    found[id] = estimates.for_member(council, load, leaves, id) else continue
  }

  found
}

fn passes(council: Council, estimate: fn(PartyId, PartyId) -> Benefit?) -> Passes {
  var found = Passes()
  for from, _ in council.parties {
    for to, _ in council.parties { found[(from, to)] = estimate(from, to) else continue }
  }

  found
}
