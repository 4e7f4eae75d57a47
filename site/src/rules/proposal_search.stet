// Finds the best table of allotted seats.
//
// Every figure starts at the bottom of its range, and each committee then has some seats to spare.
// Sharing those out is a flow, in which each edge carries one seat or none:
//
//     committee → party → sink
//
// The first edge rounds a figure up. The second adds to a total, and a party has one of those for
// each seat that it might gain. Any table can be reached from any other by moving seats around
// cycles. So each aim in turn is met by taking every cycle that serves it, and the edges that then
// couldn't change without harming it are settled for good.
import graph
import ./allotment { Figure }
import ./balance
import ./breaches
import ./council { CommitteeId, Council, PartyId }

// What carrying a seat costs toward each aim. Amounts that are the same for every table are left
// out, and fractions are multiplied by the number of voters.
data Edge {
  from: Int,
  to: Int,
  is_carrying: Bool,
  for_totals: Int = 0,
  for_control: Int = 0,
  for_figures: Int = 0,
}

// `open` has the positions of the edges that aren't settled.
data Flow { node_count: Int, edges: List<Edge> = [], open: List<Int> = [] }

// `rounding_up` is the position of its edge, unless it has only one possible figure.
data Cell { committee: CommitteeId, party: PartyId, least: Int, rounding_up: Int? }

pub fn best_figures(council: Council) -> Map<CommitteeId, Map<PartyId, Figure>> {
  var flow = Flow { node_count: council.committees.size + council.parties.size + 1 }
  cells = council.committees.keys().flat_map(id => flow.add_committee(council, id))
  for party, _ in council.parties {
    flow.add_party(council, party, cells.filter(it => it.party == party))
  }

  flow.make_least((_, edge) => edge.for_totals)
  flow.make_least((_, edge) => edge.for_control)
  flow.make_least((_, edge) => edge.for_figures)
  for cell in cells {
    wanted = cell.rounding_up else continue
    if flow.open.has(wanted) { flow.make_least((at, _) => -Int(at == wanted)) }
  }

  var found = Map<CommitteeId, Map<PartyId, Figure>>()
  for cell in cells {
    found.get_or_insert(cell.committee, Map())[cell.party] = cell.least + Int(flow.rounds_up(cell))
  }

  found
}

fn party_node(council: Council, party: PartyId) -> Int {
  council.committees.size + (council.parties.position(party) else panic("no such party"))
}

fn Flow.add(edit self, edge: Edge) -> ignorable Int {
  @open.push(@edges.size)
  @edges.push(edge)
  @edges.size - 1
}

fn Flow.rounds_up(self, cell: Cell) -> Bool {
  cell.rounding_up is some(at) and @edges[at].is_carrying
}

// To begin with, the spare seats go to the largest remainders.
fn Flow.add_committee(edit self, council: Council, id: CommitteeId) -> List<Cell> {
  (size, leader) = (council.committees[id].size, breaches.controlling_party(council))
  var cells = List<Cell>()
  for party, _ in council.parties {
    share = balance.share_of(council, party, size)
    var range = share.fair_range()
    if party == leader { range.low = max(range.low, breaches.majority_of(size)) }

    edge = Edge {
      from: council.committees.position(id) else panic("no such committee"),
      to: party_node(council, party),
      is_carrying: false,
      for_control: Int(2 * share.strength <= share.voters and 2 * range.high > size),
      for_figures: share.gain(range.high).numerator,
    }

    rounding_up = if range.low < range.high { some(@add(edge)) } else { none }
    cells.push(Cell { committee: id, party, least: range.low, rounding_up })
  }

  by_remainder = cells.filter_map(it => it.rounding_up).sorted_by(at => @edges[at].for_figures)
  for at in by_remainder[..size - cells.sum(it => it.least)] { @edges[at].is_carrying = true }
  cells
}

// Each seat adds more to the square of the difference than the last did, so a party's edges are
// always used in order.
fn Flow.add_party(edit self, council: Council, party: PartyId, cells: [Cell]) {
  share = balance.share_of(council, party, council.seat_count())
  (least, gained) = (cells.sum(it => it.least), cells.count(it => @rounds_up(it)))
  for more in 1..=cells.count(it => it.rounding_up is not none) {
    @add(Edge {
      from: party_node(council, party),
      to: @node_count - 1,
      is_carrying: more <= gained,
      for_totals: share.gain(least + more).numerator,
    })
  }
}

// Brings this cost as low as the open edges allow, and leaves open only those that can keep it so.
// An edge that carries a seat is followed backward, which gives its cost back.
fn Flow.make_least(edit self, cost_of: fn(Int, Edge) -> Int) {
  loop {
    ends = @open.map(at => @edges[at].ends())
    costs =
      @open.map(at => i32(cost_of(at, @edges[at]) * if @edges[at].is_carrying { -1 } else { 1 }))
    network = graph.Network.from_edges(@node_count, ends) else panic("an edge has no node")
    paths = network.bellman_ford(List.filled_by(@node_count, node => node), costs) catch cycle {
      for step in cycle.edges {
        edit edge = @edges[@open[step]]
        edge.is_carrying = not edge.is_carrying
      }

      continue
    }

    // A cycle costs nothing just if each of its steps is on a cheapest path.
    var still_open = List<Int>()
    for step, (from, to) in ends {
      if paths.cost(from).map(it => it + costs[step]) == paths.cost(to) {
        still_open.push(@open[step])
      }
    }

    @open = still_open
    return
  }
}

fn Edge.ends(self) -> (Int, Int) {
  if @is_carrying { (@to, @from) } else { (@from, @to) }
}
