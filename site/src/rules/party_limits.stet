// What each party may hold, on each committee and on all of them together.
//
// The fair ranges and the majority rule decide that, unless a table is in force, which takes their
// place. Fill, the search for exchanges and the warnings all ask here, so none of them has to know
// which it is. review.stet works it out for itself, since it checks what the searches propose.
import ./balance { Tally }
import ./breaches { Shift }
import ./council { CommitteeId, Council, PartyId }
import ./estimates
import ./finish { Tallies }
import ./quotas { Quota }
import ./review { Benefit }
import ./share { Bounds }

// One committee's line of the table, against the seats that are held there.
data Line { quotas: Map<PartyId, Quota>, vacancies: Int }

fn Line.room_for(self, party: PartyId) -> Int { @quotas[party].room(@vacancies) }

// A table binds committee by committee, so it has nothing for the parties' totals.
type Basis = by_ranges(Tallies) | by_table(Map<CommitteeId, Line>)

pub type PartyLimits {
  council: read Council,
  basis: Basis,
  // The party that has to be given a majority on every committee.
  pub readonly in_control: PartyId?,
}

pub fn of(council: Council) -> PartyLimits {
  allotment = council.allotment_in_force() else return PartyLimits {
    council,
    basis: :by_ranges(finish.tallies(council)),
    in_control: breaches.controlling_party(council),
  }

  var lines = Map<CommitteeId, Line>()
  for id, committee in council.committees {
    lines[id] = Line {
      quotas: Map.of(council.parties.keys(), it => (it, quotas.of(council, allotment, id, it))),
      vacancies: committee.vacancies(),
    }
  }

  PartyLimits { council, basis: :by_table(lines), in_control: none }
}

// How many of the vacant seats one party may be given, on one committee or on all together.
pub data Allowance {
  // It has first claim on the `owed` ones, and may have the `optional` ones as well.
  owed: Int,
  optional: Int = 0,
  // What it may have been given once every seat is filled, if no fault is to be new or worse.
  harmless: Bounds,
}

// A table gives every seat to some party, so none is optional.
fn Allowance.up_to(seats: Int) -> Allowance {
  Allowance { owed: seats, harmless: Bounds { low: 0, high: seats } }
}

pub fn PartyLimits.overall(self) -> Map<PartyId, Allowance> {
  match @basis {
    :by_ranges(tallies) => within_ranges(tallies.overall, none)
    :by_table(_) => {
      any_seat = Allowance.up_to(@council.vacancies())
      Map.of(@council.parties.keys(), party => (party, any_seat))
    }
  }
}

pub fn PartyLimits.on_committee(self, id: CommitteeId) -> Map<PartyId, Allowance> {
  match @basis {
    :by_ranges(tallies) => within_ranges(tallies.committees[id], @in_control)
    :by_table(lines) =>
      Map.of(lines[id].quotas.values(), it => (it.party, Allowance.up_to(it.shortfall())))
  }
}

fn within_ranges(tally: Tally, in_control: PartyId?) -> Map<PartyId, Allowance> {
  endings = finish.endings_of(tally)
  var found = Map<PartyId, Allowance>()
  for at, standing in tally.standings {
    (range, held) = (standing.range(), standing.held)
    for_control = if standing.party == in_control {
      breaches.majority_of(standing.share.seats) - held
    } else {
      0
    }

    owed = max(range.shortfall(held), for_control)
    certain = endings.certain[at] - held
    found[standing.party] = Allowance {
      owed,
      optional: max(range.high - held - owed, 0),
      harmless: Bounds {
        low: max(certain, min(for_control, tally.vacancies)),
        high: certain + endings.room[at],
      },
    }
  }

  found
}

// What it would do for one party to pass a seat to another, or none if that would do harm.
pub fn PartyLimits.passing_on(self, id: CommitteeId, from: PartyId, to: PartyId) -> Benefit? {
  match @basis {
    :by_ranges(tallies) =>
      estimates.for_committee(@council, @council.committees[id], tallies.committees[id], from, to)
    :by_table(lines) => estimates.for_allotment(lines[id].quotas[from], lines[id].quotas[to])
  }
}

pub fn PartyLimits.passing_overall(self, from: PartyId, to: PartyId) -> Benefit? {
  match @basis {
    :by_ranges(tallies) => estimates.for_overall(tallies.overall, from, to)
    :by_table(_) => Benefit {}
  }
}

// What passing a seat does to the parties' room. Only a table keeps vacant seats for each party.
pub fn PartyLimits.shifts_of_room(
  self,
  id: CommitteeId,
  from: PartyId,
  to: PartyId,
) -> List<Shift> {
  :by_table(lines) = @basis else return []
  line = lines[id]
  if line.vacancies == 0 { return [] }
  estimates.shifts_of_room(line.quotas[from], line.quotas[to], line.vacancies)
}

// The parties that a table allows every vacant seat here, so that they lose room whoever takes one.
pub fn PartyLimits.with_room_for_all(self, id: CommitteeId) -> List<PartyId> {
  :by_table(lines) = @basis else return []
  line = lines[id]
  line.quotas.keys().filter(party => line.room_for(party) == line.vacancies)
}

// The tallies, if the ranges bind and the board has no fair finish.
pub fn PartyLimits.dead_end(self) -> read Tallies? {
  if @basis is :by_ranges(tallies) and finish.is_dead_end(@council) { tallies } else { none }
}

// Whether a party is below its range, here or overall, or else below its figure here. A seat that
// only the majority rule asks for doesn't count.
pub fn PartyLimits.is_below_share(self, id: CommitteeId, party: PartyId) -> Bool {
  match @basis {
    :by_ranges(tallies) =>
      is_below_range(tallies.committees[id], party) or is_below_range(tallies.overall, party)
    :by_table(lines) => lines[id].quotas[party].shortfall() > 0
  }
}

fn is_below_range(tally: Tally, party: PartyId) -> Bool {
  tally.standings.any(it => it.party == party and it.held < it.range().low)
}

// A way in which a change of names takes the parties further from what they may hold.
pub type Upset = committee_balance | overall_balance | no_fair_finish | over_allotment

pub fn PartyLimits.upsets_in(self, after: Council) -> List<Upset> {
  match @basis {
    :by_ranges(tallies) => upsets_between(tallies, finish.tallies(after))
    :by_table(lines) => {
      is_further_above =
        quotas.exceeded(after).any(it => it.held > lines[it.committee].quotas[it.party].held)
      if is_further_above { [:over_allotment] } else { [] }
    }
  }
}

// Whether a party can take one of a committee's vacant seats with no upset.
pub fn PartyLimits.has_room(self, id: CommitteeId, party: PartyId) -> Bool {
  match @basis {
    :by_ranges(tallies) => upsets_between(tallies, tallies.with_seats(id, party, 1)).is_empty()
    :by_table(lines) => lines[id].room_for(party) > 0
  }
}

fn upsets_between(before: Tallies, after: Tallies) -> List<Upset> {
  var found = List<Upset>()
  unbalances_one = before.committees.any(
    (id, was) => after.committees.get(id) is some(now) and not now.is_no_worse_than(was)
  )
  if unbalances_one { found.push(:committee_balance) }
  if not after.overall.is_no_worse_than(before.overall) { found.push(:overall_balance) }
  if found.is_empty() and after.misplaced_at_best() > before.misplaced_at_best() {
    found.push(:no_fair_finish)
  }

  found
}
