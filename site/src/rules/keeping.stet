// Keeps the seats as they stand, by making a table of allotted seats from the board.
import ./allotment { Allotment, Figure, Row }
import ./balance
import ./council { Committee, Council, Refusal }
import ./proposal

// A table gives out every seat, and the board doesn't say whose a vacant one is.
pub fn why_not(council: Council) -> Refusal? {
  if proposal.why_not(council) is some(reason) { return reason }
  if council.vacancies() > 0 { :vacant_seats } else { none }
}

pub fn of(council: Council) -> Allotment {
  claim fails
    == (council.voters() == 0
      or council.committees.is_empty()
      or any _, committee in council.committees { committee.filled() < committee.size })
  claim if succeeds { council.fits(result) }

  // Each figure is the voting seats that the party holds there.
  claim if succeeds {
    every id, committee in council.committees {
      every party, _ in council.parties {
        result.seats(id, party) == balance.held_on(council, committee, party)
      }
    }
  }

  if why_not(council) is some(reason) { fail reason }

  strengths = Map.of(council.parties.keys(), party => (party, council.strength(party)))
  rows = Map.of(council.committees.keys(), id => (id, row_for(council, council.committees[id])))
  Allotment.of(strengths, rows) else panic("the seats don't add up")
}

fn row_for(council: Council, committee: Committee) -> Row {
  Row {
    size: committee.size,
    figures: Map.of(
      council.parties.keys(),
      party => (party, Figure(balance.held_on(council, committee, party))),
    ),
  }
}
