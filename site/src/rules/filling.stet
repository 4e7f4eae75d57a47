// Fills vacant seats, in these stages:
//
// 1. slate.stet proposes names for as many seats as it can. It gets them from seat_flow.stet, which
//    shares the seats out but can't see a clash, so it rules some names out and asks again.
// 2. Those names are placed one at a time, and any that the review finds harmful is dropped.
// 3. stopgaps.stet proposes names for the seats that are left. They're placed in the same way,
//    round after round, until none fits.
// 4. If a seat is still vacant, reshuffle.stet starts again from the flow, and looks at random for
//    a full slate. That goes through stages 2 and 3, and is used if it fills more seats.
//
// The searches only propose, so the claims rest on the review alone.
import ./council { Council }
import ./reshuffle
import ./review { Review }
import ./seat_flow { Nomination }
import ./slate
import ./stopgaps

// A seat is left vacant if every name that was found for it would cause a problem.
pub fn filled(council: Council) -> Council {
  claim result == council or review.of(result).is_no_worse_than(review.of(council))
  claim result == council or review.does_no_harm(council, result)
  claim result.has_setup_of(council)

  // Every name that the clerk has placed stays as it is.
  claim every id, committee in council.committees {
    every member, seat in committee.seats { result.seat(id, member) == seat }
  }

  usual = filled_from(council, slate.propose(council))
  if usual.vacancies() == 0 { return usual }

  full = reshuffle.propose(council)
  if full.is_empty() { return usual }
  reshuffled = filled_from(council, full)
  if reshuffled.vacancies() < usual.vacancies() { reshuffled } else { usual }
}

// Places a slate, and then stopgaps for as long as any fits.
fn filled_from(council: Council, nominations: [Nomination]) -> Council {
  claim is_safe_fill(council, result)

  before = review.of(council)
  var board = copy council
  place_harmless(edit board, nominations, council, before)
  loop {
    vacancies = board.vacancies()
    place_harmless(edit board, stopgaps.propose(board), council, before)
    if board.vacancies() == vacancies { return board }
  }
}

// Each name is judged against the council as it was at the start, whose review is `before`.
fn place_harmless(edit board: Council, nominations: [Nomination], start: Council, before: Review) {
  proved require review.of(start) returns _ and review.of(start) == before
  proved require is_safe_fill(start, board)
  claim is_safe_fill(start, board)

  for nomination in nominations {
    invariant is_safe_fill(start, board)

    if board.seat(nomination.committee, nomination.member) is not none { continue }

    var trial = copy board
    trial.appoint(nomination.committee, nomination.member) catch _ { continue }
    if review.of(trial).is_no_worse_than(before) {
      proof review.passing_means_no_harm(start, trial)
      board = trial
    }
  }
}

// What `filled` promises, which holds after each name that's placed.
spec fn is_safe_fill(start: Council, board: Council) -> Bool {
  (board == start
      or (review.of(board).is_no_worse_than(review.of(start))
        and review.does_no_harm(start, board)))
    and board.has_setup_of(start)
    and (every id, committee in start.committees {
      every member, seat in committee.seats { board.seat(id, member) == seat }
    })
}
