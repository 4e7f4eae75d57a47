// Quick estimates of what each part of an exchange would do. A full review of every possible
// exchange would take seconds, so the search adds these up, and reviews only the best. Each
// estimate is none if that part would do harm.
import ./balance { Tally }
import ./breaches { Needs, Shift }
import ./council { Committee, CommitteeId, Council, PartyId }
import ./quotas { Quota }
import ./review { Benefit }
import ./workload { Workload }

// How many fewer seats are misplaced once one party has passed a seat to another.
fn passing_a_seat(before: Tally, from: PartyId, to: PartyId) -> Int? {
  if from == to { return 0 }

  after = before.with_seats(from, -1).with_seats(to, 1)
  if after.is_no_worse_than(before) { before.misplaced() - after.misplaced() } else { none }
}

pub fn for_overall(tally: Tally, from: PartyId, to: PartyId) -> Benefit? {
  Benefit { overall: try passing_a_seat(tally, from, to) }
}

pub fn for_committee(
  council: Council,
  committee: Committee,
  tally: Tally,
  from: PartyId,
  to: PartyId,
) -> Benefit? {
  var benefit = Benefit { committees: try passing_a_seat(tally, from, to) }
  if from != to and breaches.controlling_party(council) is some(party) {
    lacking = breaches.short_of_majority(council, committee, party)
    if party == from and lacking >= 0 { return none }
    if party == to and lacking > 0 { benefit.rules = 1 }
  }

  benefit
}

// Under a table, this takes the place of both the estimates above.
pub fn for_allotment(from: Quota, to: Quota) -> Benefit? {
  if from.party == to.party { return Benefit {} }
  if to.shortfall() > 0 { Benefit { allotment: min(from.excess(), 1) } } else { none }
}

// Nobody is reported for too few seats while the vacant ones could go round. So a seat for one of
// them, or more room for their party, may mend nothing, or several breaches at once.
pub fn for_fewest_seats(needs: Needs, shifts: [Shift]) -> Benefit? {
  if shifts.is_empty() { return Benefit {} }
  Benefit { rules: try needs.mended_by(shifts) }
}

// What it does to two parties' room, under a table, for one to pass the other a seat.
pub fn shifts_of_room(from: Quota, to: Quota, vacancies: Int) -> List<Shift> {
  if from.party == to.party { return [] }
  [(from, -1), (to, 1)]
    .map(((was, more)) => Shift {
      party: was.party,
      room: Quota { ..was, held: was.held + more }.room(vacancies) - was.room(vacancies),
    })
    .filter(it => it.room != 0)
}

pub fn for_member(
  council: Council,
  before: Workload,
  leaves: CommitteeId?,
  joins: CommitteeId?,
) -> Benefit? {
  var after = copy before, wishes = 0
  if leaves is some(committee) {
    after = after.leaving(committee)
    wishes -= review.wish_points(council, before.member, committee)
  }

  if joins is some(committee) {
    after = after.joining(committee)
    wishes += review.wish_points(council, before.member, committee)
  }

  Benefit {
    clashes: try clashes_ended(council, before, after),
    rules: try rules_mended(council, before, after),
    wishes,
  }
}

fn clashes_ended(council: Council, before: Workload, after: Workload) -> Int? {
  (known, now) = (before.clashes(council), after.clashes(council))
  if now.all(clash => known.has(clash)) { known.size - now.size } else { none }
}

// Nobody is taken below the fewest seats, since the vacant ones may all be owed to other parties.
fn rules_mended(council: Council, before: Workload, after: Workload) -> Int? {
  (known, now) = (breaches.of_workload(council, before), breaches.of_workload(council, after))
  if breaches.seats_lacking(council, after) > breaches.seats_lacking(council, before) {
    return none
  }

  if not now.all(breach => known.any(it => it.covers(breach))) { return none }
  known.sum(it => it.seats()) - now.sum(it => it.seats())
}
