// Shares out all the vacant seats at once.
//
// Rounding each committee by itself would favor the same parties every time, so this is solved as
// one flow, in which each unit is a seat:
//
//     source → party → councilor → that party's place on a committee → committee → sink
//
// The first edge is bounded by the party's allowance overall, and the fourth by its allowance on
// the committee. The cheapest flow gives the seats that are owed first, and then follows people's
// wishes.
import graph
import ./council { CommitteeId, Council, MemberId, PartyId }
import ./estimates
import ./party_limits { Allowance }
import ./review
import ./workload { Workload }

pub data Nomination { member: MemberId, committee: CommitteeId }

// A seat that nobody is owed costs more than any difference in wishes or workloads could.
pub const unowed_seat_cost = 1_000_000

// Each of a councilor's seats costs this much more than their last, which spreads the work.
pub const workload_cost = 3

type Node =
  | source
  | sink
  | party(PartyId)
  | member(MemberId)
  | place(PartyId, CommitteeId)
  | committee(CommitteeId)

pub type Edge { from: Node, to: Node, capacity: Int, cost: Int = 0, is_owed: Bool = false }

// `owed` counts the times that it gave a party or a councilor a seat that they were owed.
pub data Solution { nominations: List<Nomination> = [], owed: Int = 0 }

fn Edge.nomination(self) -> Nomination? {
  (:member(member), :place(_, committee)) = (@from, @to) else return none
  Nomination { member, committee }
}

pub fn can_join(council: Council, load: Workload, committee: CommitteeId) -> Bool {
  not load.committees.has(committee)
    and estimates.for_member(council, load, none, committee) is not none
}

pub fn all_edges(council: Council) -> List<Edge> {
  limits = party_limits.of(council)
  var edges = List<Edge>()
  for party, allowance in limits.overall() {
    edges.append(party_edges(:source, :party(party), allowance))
  }

  for id, member in council.members {
    if member.has_vote and member.party is some(party) {
      edges.append(member_edges(council, id, party))
    }
  }

  for id, committee in council.committees {
    edges.push(Edge { from: :committee(id), to: :sink, capacity: committee.vacancies() })
    for party, allowance in limits.on_committee(id) {
      edges.append(party_edges(:place(party, id), :committee(id), allowance))
    }
  }

  edges
}

// The seats that a party is owed cost nothing, so they're given out first.
fn party_edges(from: Node, to: Node, allowance: Allowance) -> List<Edge> {
  var edges: List<Edge> = [Edge { from, to, capacity: allowance.owed, is_owed: true }]
  if allowance.optional > 0 {
    edges.push(Edge { from, to, capacity: allowance.optional, cost: unowed_seat_cost })
  }

  edges
}

fn member_edges(council: Council, id: MemberId, party: PartyId) -> List<Edge> {
  load = workload.of(council, id)
  most = council.most_seats_each()
  var edges = List<Edge>()
  for held in load.voting_seats..most {
    is_owed = held < council.rules.fewest_seats
    cost = if is_owed { 0 } else { unowed_seat_cost + held * workload_cost }

    edges.push(Edge { from: :party(party), to: :member(id), capacity: 1, cost, is_owed })
  }

  for committee, _ in council.committees {
    if not can_join(council, load, committee) { continue }
    cost = wish_cost(council, id, committee)
    edges.push(Edge { from: :member(id), to: :place(party, committee), capacity: 1, cost })
  }

  edges
}

pub fn wish_cost(council: Council, member: MemberId, committee: CommitteeId) -> Int {
  review.first_choice_points - review.wish_points(council, member, committee)
}

// Fills as many seats as it can, at the least cost.
pub fn solve(all: [Edge], ruled_out: [Nomination]) -> Solution {
  edges = all.filter(edge => not (edge.nomination() is some(it) and ruled_out.has(it)))
  var numbers = Map<Node, Int>()
  source = number_of(edit numbers, :source)
  sink = number_of(edit numbers, :sink)
  ends = edges.map(edge => (number_of(edit numbers, edge.from), number_of(edit numbers, edge.to)))
  network = graph.Network.from_edges(numbers.size, ends) else panic("an edge has no node")
  flow = network.min_cost_flow(
    source,
    sink,
    edges.map(it => u32(it.capacity)),
    edges.map(it => u32(it.cost)),
    Int.max_value(),
  )

  var solution = Solution {}
  for at, edge in edges {
    carried = Int(flow.edge_flows[at])
    if edge.is_owed { solution.owed += carried }
    if carried > 0 and edge.nomination() is some(it) { solution.nominations.push(it) }
  }

  solution
}

fn number_of(edit numbers: Map<Node, Int>, node: Node) -> Int {
  next = numbers.size
  numbers.get_or_insert(node, next)
}
