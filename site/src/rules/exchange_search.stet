// Lists the exchanges that look worth making: one seat that changes hands, or two that are swapped.
import ./breaches { Needs, Shift }
import ./council { CommitteeId, Council, Handover, MemberId, PartyId }
import ./estimates
import ./finish
import ./party_limits { PartyLimits }
import ./review { Benefit }
import ./workload { Workload }

pub data Exchange { handovers: List<Handover>, benefit: Benefit }

// What it would do for one party to pass a seat to another. A pair is left out if it would do harm.
type Passes = Map<(PartyId, PartyId), Benefit>

// What it would do for a member to join each committee that they could join without harm.
type Moves = Map<CommitteeId, Benefit>

// One party passes a seat on a committee to another, and in a swap gets one back elsewhere.
data Trade { committee: CommitteeId, from: PartyId, to: PartyId, back_on: CommitteeId? = none }

data Councilor { party: PartyId, load: Workload, moves: Moves, has_too_few: Bool }

// A voting seat that isn't pinned. Its `moves` are its holder's, once they've given it up.
data Holding {
  member: MemberId,
  party: PartyId,
  committee: CommitteeId,
  moves: Moves,
  leaving: Benefit?,
}

data Search {
  councilors: List<Councilor>,
  holdings: List<Holding>,
  overall: Passes,
  by_committee: Map<CommitteeId, Passes>,
  needs: Needs,
  limits: PartyLimits,
  // It's empty unless the board is at a dead end.
  toward_a_finish: Map<Trade, Benefit>,
}

// The best come first, and among equals the simpler. Any that reopens a fair finish leads, so that
// it's never passed over for another that takes the same seat.
pub fn promising(council: Council) -> List<Exchange> {
  search = prepare(council)
  var found = List<Exchange>()
  for at, holding in search.holdings {
    found.append(search.councilors.filter_map(councilor => search.replacement(holding, councilor)))
    found.append(search.holdings[..at].filter_map(other => search.swap(other, holding)))
  }

  found.sorted_by(
    it => (
      not it.benefit.reopens_finish,
      -it.benefit.mended(),
      -it.benefit.wishes,
      it.handovers.size,
    )
  )
}

fn Search.replacement(self, holding: Holding, taker: Councilor) -> Exchange? {
  benefit = (try holding.leaving)
    .plus(try taker.moves.get(holding.committee))
    .plus(try @passing(holding, taker.party))
    .plus(try @overall.get((holding.party, taker.party)))
    .plus(try estimates.for_fewest_seats(@needs, @shifts(holding, taker.party) + taker.made_up()))
    .plus(@looking_ahead(holding, taker.party, none))
  if not benefit.is_worthwhile() { return none }
  Exchange { handovers: [holding.handed_to(taker.load.member)], benefit }
}

// A swap leaves every party's total as it was, so overall balance doesn't come into it.
fn Search.swap(self, one: Holding, other: Holding) -> Exchange? {
  benefit = (try one.moves.get(other.committee))
    .plus(try other.moves.get(one.committee))
    .plus(try @passing(one, other.party))
    .plus(try @passing(other, one.party))
    .plus(
      try estimates.for_fewest_seats(@needs, @shifts(one, other.party) + @shifts(other, one.party))
    )
    .plus(@looking_ahead(one, other.party, other.committee))
  if not benefit.is_worthwhile() { return none }
  Exchange { handovers: [one.handed_to(other.member), other.handed_to(one.member)], benefit }
}

fn Search.passing(self, holding: Holding, to: PartyId) -> Benefit? {
  (try @by_committee.get(holding.committee)).get((holding.party, to))
}

fn Search.shifts(self, holding: Holding, to: PartyId) -> List<Shift> {
  @limits.shifts_of_room(holding.committee, holding.party, to)
}

fn Councilor.made_up(self) -> List<Shift> {
  if @has_too_few { [Shift { party: @party, lacking: -1 }] } else { [] }
}

fn Search.looking_ahead(self, holding: Holding, to: PartyId, back_on: CommitteeId?) -> Benefit {
  if @toward_a_finish.is_empty() { return Benefit {} }
  @toward_a_finish.get(Trade { committee: holding.committee, from: holding.party, to, back_on })
    else Benefit {}
}

fn Holding.handed_to(self, to: MemberId) -> Handover {
  Handover { committee: @committee, from: @member, to }
}

fn prepare(council: Council) -> Search {
  // Other things being equal, a seat is offered to whoever has the fewest.
  councilors = council.members.keys()
    .filter_map(id => councilor(council, id))
    .sorted_by(it => it.load.voting_seats)
  limits = party_limits.of(council)
  by_committee = Map.of(
    council.committees.keys(),
    id => (id, passes(council, (from, to) => limits.passing_on(id, from, to))),
  )
  holdings = councilors.flat_map(it => holdings_of(council, it))
  Search {
    toward_a_finish: trades_toward_a_finish(limits, holdings, by_committee),
    holdings,
    councilors,
    overall: passes(council, (from, to) => limits.passing_overall(from, to)),
    by_committee,
    needs: breaches.needs(council),
    limits,
  }
}

// The look-ahead only counts seats, so it's asked once for each trade, whoever makes it.
fn trades_toward_a_finish(
  limits: PartyLimits,
  holdings: [Holding],
  by_committee: Map<CommitteeId, Passes>,
) -> Map<Trade, Benefit> {
  var found = Map<Trade, Benefit>()
  now = limits.dead_end() else return found

  held = Set.of(holdings.map(it => (it.committee, it.party)))
  var single = List<Trade>()
  for committee, harmless in by_committee {
    for (from, to), _ in harmless {
      if from != to and held.has((committee, from)) { single.push(Trade { committee, from, to }) }
    }
  }

  before = now.misplaced_at_best()
  for at, one in single {
    after = one.made_on(now)
    found[one] = review.toward_a_finish(before, after.misplaced_at_best())
    for other in single[..at] {
      if other.from != one.to or other.to != one.from { continue }
      benefit = review.toward_a_finish(before, other.made_on(after).misplaced_at_best())
      found[Trade { ..one, back_on: other.committee }] = benefit
      found[Trade { ..other, back_on: one.committee }] = benefit
    }
  }

  found
}

fn Trade.made_on(self, tallies: finish.Tallies) -> finish.Tallies {
  tallies.with_seats(@committee, @from, -1).with_seats(@committee, @to, 1)
}

fn councilor(council: Council, id: MemberId) -> Councilor? {
  member = try council.members.get(id)
  if not member.has_vote { return none }
  load = workload.of(council, id)
  Councilor {
    party: try member.party,
    moves: moves_of(council, load, none),
    has_too_few: breaches.seats_lacking(council, load) > 0,
    load,
  }
}

fn holdings_of(council: Council, holder: Councilor) -> List<Holding> {
  member = holder.load.member
  holder.load.committees
    .filter(id => council.seat(id, member) is some(seat) and seat.has_vote and not seat.is_pinned)
    .map(committee => Holding {
      member,
      party: holder.party,
      committee,
      moves: moves_of(council, holder.load, committee),
      leaving: estimates.for_member(council, holder.load, committee, none),
    })
}

fn moves_of(council: Council, load: Workload, leaves: CommitteeId?) -> Moves {
  var found = Moves()
  for id, _ in council.committees {
    if load.committees.has(id) { continue }
    found[id] = estimates.for_member(council, load, leaves, id) else continue
  }

  found
}

fn passes(council: Council, estimate: fn(PartyId, PartyId) -> Benefit?) -> Passes {
  var found = Passes()
  for from, _ in council.parties {
    for to, _ in council.parties { found[(from, to)] = estimate(from, to) else continue }
  }

  found
}
