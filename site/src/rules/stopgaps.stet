// Proposes single names for the seats that a slate has left vacant. Its search may have ruled out a
// name that fits after all, or proposed one that was dropped.
import ./breaches
import ./council { Council }
import ./review
import ./seat_flow { Nomination, can_join }
import ./workload

// Each party's likeliest name for each committee that still has a vacant seat.
pub fn propose(council: Council) -> List<Nomination> {
  var found = List<Nomination>()
  for id, committee in council.committees {
    if committee.vacancies() == 0 { continue }
    for party, _ in council.parties {
      free = council.voters_in(party)
        .map(member => workload.of(council, member))
        .filter(load => can_join(council, load, id))
      best = free.min_by(
        load => (
          -breaches.seats_lacking(council, load),
          -review.wish_points(council, load.member, id),
          load.voting_seats,
        )
      ) else continue
      found.push(Nomination { member: best.member, committee: id })
    }
  }

  found.sorted_by(it => -review.wish_points(council, it.member, it.committee))
}
