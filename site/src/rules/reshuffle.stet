// Fill's second search, which looks for a way to fill every vacant seat.
//
// It starts from the flow's slate, which is full but has clashes, and tries replacements and swaps
// among those names at random. It keeps a change that adds no fault, and now and then one that
// does, since the way out of one clash may lead through another. The seed and the number of steps
// are fixed, so a board always gives the same slate.
import random
import ./breaches { Needs }
import ./council { Council, PartyId }
import ./party_limits { Allowance }
import ./seat_flow { Nomination, can_join }
import ./share { Bounds }
import ./workload { Workload }

// After this many steps it gives up. Towns that can be finished seldom need a fifth of them.
const most_steps = 500_000

// The steps that are then spent on suiting people's wishes again.
const polishing_steps = 200_000

// A change is kept one time in this many for each fault that it adds.
const odds_against_a_fault = 1000

// It's empty if no full slate was found.
pub fn propose(council: Council) -> List<Nomination> {
  start = seat_flow.solve(seat_flow.all_edges(council), []).nominations
  if start.is_empty() or start.size < council.vacancies() { return [] }

  var draft = draft_of(council, start), rng = random.new(0)
  for _ in 0..most_steps {
    if draft.faults == 0 { break }
    change = draft.random_change(edit rng) else continue
    before = draft.faults
    draft.make(change)
    if not is_let_through(draft.faults - before, edit rng) { draft.undo(change) }
  }

  if draft.faults > 0 { return [] }
  for _ in 0..polishing_steps {
    change = draft.random_change(edit rng) else continue
    before = draft.cost
    draft.make(change)
    if draft.faults > 0 or draft.cost > before { draft.undo(change) }
  }

  draft.seats.map(at => draft.cells[at].nomination)
}

fn is_let_through(added_faults: Int, edit rng: random.Rng) -> Bool {
  for _ in 0..added_faults {
    if rng.below(odds_against_a_fault) != 0 { return false }
  }

  true
}

// Seats that are counted together, such as a party's on one committee, and how many there may be.
data Count { held: Int, allowed: Bounds }

fn Count.faults(self) -> Int { max(@allowed.low - @held, 0) + max(@held - @allowed.high, 0) }

// Returns the faults that this adds, which is negative if it mends some.
fn Count.add(edit self, more: Int) -> Int {
  before = @faults()
  @held += more
  @faults() - before
}

// A councilor's voting seats, of which the first `owed` come before anyone's wishes.
data Councilor { seats: Count, owed: Int }

// It's a fault to have too few seats only if they go round. If the party's are rationed, they
// should at least go first to those who lack one.
fn Councilor.new(council: Council, needs: Needs, party: PartyId, load: Workload) -> Councilor {
  fewest: Int = council.rules.fewest_seats
  allowed = Bounds {
    low: if needs.is_short(party) { 0 } else { fewest },
    high: max(council.most_seats_each(), load.voting_seats),
  }

  Councilor {
    seats: Count { held: load.voting_seats, allowed },
    owed: if needs.is_rationed(party) { fewest } else { 0 },
  }
}

fn Councilor.cost_of_seat(self, other_seats: Int) -> Int {
  for_workload = other_seats * seat_flow.workload_cost
  if other_seats < @owed { for_workload } else { for_workload + seat_flow.unowed_seat_cost }
}

// One councilor on one committee.
data Cell {
  nomination: Nomination,
  can_join: Bool,
  cost: Int,
  // Where its councilor is in the draft, and their party's counts on the committee and overall.
  councilor: Int,
  on_committee: Int,
  overall: Int,
  // The councilor's other cells that can't be taken along with this one.
  rivals: List<Int>,
}

// A name for every vacant seat, with running totals, so that a step needn't look at the rest.
data Draft {
  // There's a row for each councilor, and a column for each committee.
  cells: List<Cell>,
  columns: Int,
  is_taken: List<Bool>,
  // The cell that's taken for each vacant seat.
  seats: List<Int>,
  councilors: List<Councilor>,
  party_counts: List<Count>,
  faults: Int,
  // What these names cost at the flow's prices, by their wishes and their workloads.
  cost: Int = 0,
}

// A seat goes from one cell to another in the same column. A swap takes two of these.
data Move { seat: Int, from: Int, to: Int }
data Change { first: Move, second: Move? = none }

fn Draft.random_change(self, edit rng: random.Rng) -> Change? {
  seat = rng.below(@seats.size)
  if rng.below(2) == 0 {
    return Change { first: try @to_row(seat, rng.below(@councilors.size)) }
  }

  other = rng.below(@seats.size)
  Change {
    first: try @to_row(seat, @seats[other] / @columns),
    second: try @to_row(other, @seats[seat] / @columns),
  }
}

fn Draft.to_row(self, seat: Int, row: Int) -> Move? {
  from = @seats[seat]
  to = row * @columns + from % @columns
  if @cells[to].can_join and not @is_taken[to] { Move { seat, from, to } } else { none }
}

fn Draft.make(edit self, change: Change) {
  @give(change.first.seat, change.first.to)
  if change.second is some(it) { @give(it.seat, it.to) }
}

fn Draft.undo(edit self, change: Change) {
  @give(change.first.seat, change.first.from)
  if change.second is some(it) { @give(it.seat, it.from) }
}

fn Draft.give(edit self, seat: Int, cell: Int) {
  @set_taken(@seats[seat], false)
  @set_taken(cell, true)
  @seats[seat] = cell
}

fn Draft.set_taken(edit self, at: Int, is_taken: Bool) {
  cell = @cells[at]
  more = if is_taken { 1 } else { -1 }
  edit councilor = @councilors[cell.councilor]
  other_seats = councilor.seats.held - Int(not is_taken)
  @cost += more * (cell.cost + councilor.cost_of_seat(other_seats))
  @faults += councilor.seats.add(more)
  @faults += more * cell.rivals.count(rival => @is_taken[rival])
  @faults += @party_counts[cell.on_committee].add(more)
  @faults += @party_counts[cell.overall].add(more)
  @is_taken[at] = is_taken
}

// A fault that the board has already isn't counted, so long as it gets no worse.
fn draft_of(council: Council, start: [Nomination]) -> Draft {
  (limits, needs) = (party_limits.of(council), breaches.needs(council))
  committees = council.committees.keys()
  allowances = committees.map(id => limits.on_committee(id))
  rival_columns = committees.map(
    one => committees
      .filter(other => workload.exclude_each_other(council, one, other))
      .filter_map(other => committees.find(other))
  )
  var cells = List<Cell>(), councilors = List<Councilor>(), party_counts = List<Count>()
  for party, in_all in limits.overall() {
    overall = add_count(edit party_counts, in_all)
    on_each = allowances.map(it => add_count(edit party_counts, it[party]))
    for member in council.voters_in(party) {
      (load, row_start) = (workload.of(council, member), cells.size)
      councilors.push(Councilor(council, needs, party, load))
      for column, committee in committees {
        cells.push(Cell {
          nomination: Nomination { member, committee },
          can_join: can_join(council, load, committee),
          cost: seat_flow.wish_cost(council, member, committee),
          councilor: councilors.size - 1,
          on_committee: on_each[column],
          overall,
          rivals: rival_columns[column].map(it => row_start + it),
        })
      }
    }
  }

  var draft = Draft {
    is_taken: List.filled(cells.size, false),
    seats: start.map(
      it => cells.find_where(cell => cell.nomination == it) else panic("no such cell")
    ),
    cells,
    columns: committees.size,
    faults: party_counts.sum(it => it.faults()) + councilors.sum(it => it.seats.faults()),
    councilors,
    party_counts,
  }

  for at in copy draft.seats { draft.set_taken(at, true) }
  draft
}

// Starts a count of the vacant seats that a party is given, and returns its place in the list.
fn add_count(edit counts: List<Count>, allowance: Allowance) -> Int {
  counts.push(Count { held: 0, allowed: allowance.harmless })
  counts.size - 1
}
