// Fills vacant seats. A proposed name is only placed if the review finds that it does no harm.
import ./council { Council }
import ./reshuffle
import ./review
import ./seat_flow { Nomination }
import ./slate

// A seat is left vacant if every name that was found for it would cause a problem.
pub fn filled(council: Council) -> Council {
  claim result == council or review.of(result).is_no_worse_than(review.of(council))
  claim result == council or review.does_no_harm(council, result)
  claim result.has_setup_of(council)

  // Every name that the clerk has placed stays as it is.
  claim every id, committee in council.committees {
    every member, seat in committee.seats { result.seat(id, member) == seat }
  }

  usual = with_names(council, slate.propose(council))
  if usual.vacancies() == 0 { return usual }

  full = reshuffle.propose(council)
  if full.is_empty() { return usual }
  reshuffled = with_names(council, full)
  if reshuffled.vacancies() < usual.vacancies() { reshuffled } else { usual }
}

// Places each of the nominations that does no harm, and then any other name that fits.
fn with_names(council: Council, nominations: [Nomination]) -> Council {
  claim result == council or review.of(result).is_no_worse_than(review.of(council))
  claim result == council or review.does_no_harm(council, result)
  claim result.has_setup_of(council)
  claim every id, committee in council.committees {
    every member, seat in committee.seats { result.seat(id, member) == seat }
  }

  before = review.of(council)
  var accepted = copy council
  for round in 0..=council.vacancies() {
    vacancies = accepted.vacancies()
    proposed = if round == 0 { nominations.list() } else { slate.stopgaps(accepted) }
    for nomination in proposed {
      if accepted.seat(nomination.committee, nomination.member) is not none { continue }

      var trial = copy accepted
      trial.appoint(nomination.committee, nomination.member) catch _ { continue }
      if review.of(trial).is_no_worse_than(before) {
        proof review.passing_means_no_harm(council, trial)
        accepted = trial
      }
    }

    if round > 0 and accepted.vacancies() == vacancies { break }
  }

  accepted
}
