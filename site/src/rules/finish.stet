// How fair the finished board could still be.
//
// Each tally only counts its own vacant seats. So a party can be waiting for a seat overall, while
// the only vacant ones are on committees where it has no room. This looks at all the tallies at
// once. It only counts seats, and doesn't ask which councilors could take them.
import graph
import ./balance { Standing, Tally }
import ./council { CommitteeId, Council, PartyId }

// All that the look-ahead needs of a board. Seats can be tried out on it without naming anyone.
pub data Tallies { committees: Map<CommitteeId, Tally>, overall: Tally }

pub fn tallies(council: Council) -> Tallies {
  var committees = Map<CommitteeId, Tally>()
  for id, committee in council.committees {
    committees[id] = balance.on_committee(council, committee)
  }

  Tallies { committees, overall: balance.overall(council) }
}

pub fn Tallies.with_seats(self, committee: CommitteeId, party: PartyId, more: Int) -> Tallies {
  var committees = @committees
  edit tally = committees.get(committee) else panic("no such committee")
  tally = tally.with_seats(party, more)
  Tallies { committees, overall: @overall.with_seats(party, more) }
}

// Whether no party is out of its range yet, but some party will be however the rest is filled.
pub fn is_dead_end(council: Council) -> Bool {
  council.vacancies() > 0
    and council.committees.values()
      .all(it => balance.on_committee(council, it).out_of_range().is_empty())
    and balance.overall(council).out_of_range().is_empty()
    and misplaced_at_best(council) != 0
}

// The fairest ways to finish one committee. Each party ends with at least its `certain` seats, and
// the `spare` ones can go to any that have `room`. The lists are in the order of the parties.
pub data Endings { certain: List<Int>, room: List<Int>, spare: Int }

pub fn endings_of(tally: Tally) -> Endings {
  owed = tally.standings.map(it => it.range().shortfall(it.held))
  if owed.sum() > tally.vacancies {
    return Endings {
      certain: tally.standings.map(it => it.held),
      room: owed,
      spare: tally.vacancies,
    }
  }

  Endings {
    certain: tally.standings.map(made_up),
    room: tally.standings.map(it => max(it.range().high - made_up(it), 0)),
    spare: tally.vacancies - owed.sum(),
  }
}

fn made_up(standing: Standing) -> Int { max(standing.held, standing.range().low) }

// The fewest seats that would be misplaced overall, once every committee has been filled as fairly
// as it can be.
pub fn misplaced_at_best(council: Council) -> Int { tallies(council).misplaced_at_best() }

pub fn Tallies.misplaced_at_best(self) -> Int {
  endings = @committees.map((_, tally) => endings_of(tally))
  var owed = List<Int>(), allowed = List<Int>(), excess = 0
  for at, standing in @overall.standings {
    (range, certain) = (standing.range(), endings.sum(it => it.certain[at]))
    owed.push(range.shortfall(certain))
    allowed.push(max(range.high - certain, 0))
    excess += range.excess(certain)
  }

  never_given = owed.sum() - most_given(endings, owed)
  forced_over = endings.sum(it => it.spare) - most_given(endings, allowed)
  never_given + excess + forced_over
}

// How many of the spare seats can be given out, if no party takes more than its limit. It's a flow
// from a source, through the committees and then the parties, to a sink.
fn most_given(endings: [Endings], limits: [Int]) -> Int {
  (first_party, source) = (endings.size, endings.size + limits.size)
  sink = source + 1
  var ends = List<(Int, Int)>(), capacities = List<u32>()
  for committee, it in endings {
    ends.push((source, committee))
    capacities.push(u32(it.spare))
    for party, room in it.room {
      ends.push((committee, first_party + party))
      capacities.push(u32(room))
    }
  }

  for party, limit in limits {
    ends.push((first_party + party, sink))
    capacities.push(u32(limit))
  }

  network = graph.Network.from_edges(sink + 1, ends) else panic("an edge has no node")
  network.max_flow(source, sink, capacities).total
}
