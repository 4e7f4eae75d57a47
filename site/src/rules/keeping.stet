// Keeps the seats as they stand, by making a table of allotted seats from the board.
import ./allotment { Allotment, Figure, Row }
import ./balance
import ./council { Committee, CommitteeId, Council, PartyId, Refusal }
import ./proposal
import ./quotas

// A table gives out every seat, and the board doesn't say whose a vacant one is.
pub fn why_not(council: Council) -> Refusal? {
  if proposal.why_not(council) is some(reason) { return reason }
  if council.vacancies() > 0 { :vacant_seats } else { none }
}

pub fn of(council: Council) -> Allotment {
  claim fails
    == (council.voters() == 0
      or council.committees.is_empty()
      or any _, committee in council.committees { committee.filled() < committee.size })
  claim if succeeds { council.fits(result) }

  // Each figure is the voting seats that the party holds there.
  claim if succeeds {
    every id, committee in council.committees {
      every party, _ in council.parties {
        result.seats(id, party) == balance.held_on(council, committee, party)
      }
    }
  }

  if why_not(council) is some(reason) { fail reason }

  Allotment.of(council.strengths(), rows_of(council)) else panic("the seats don't add up")
}

fn rows_of(council: Council) -> Map<CommitteeId, Row> {
  claim result.keys() == council.committees.keys()
  claim every id, row in result { is_as_seated(council, council.committees[id], row) }

  var rows = Map<CommitteeId, Row>()
  ids = council.committees.keys()
  for at, id in ids {
    invariant rows.keys() == ids[..at]
    invariant every done, row in rows { is_as_seated(council, council.committees[done], row) }

    rows[id] = row_for(council, council.committees[id])
  }

  rows
}

spec fn is_as_seated(council: Council, committee: Committee, row: Row) -> Bool {
  row.size == committee.size
    and (every party, _ in council.parties {
      row.figures.get(party) is some(figure)
        and figure == balance.held_on(council, committee, party)
    })
}

fn row_for(council: Council, committee: Committee) -> Row {
  claim is_as_seated(council, committee, result)

  var figures = Map<PartyId, Figure>()
  for party, _ in council.parties {
    invariant every done, _ in council.parties {
      _rest.has(done)
        or (figures.get(done) is some(figure)
          and figure == balance.held_on(council, committee, done))
    }

    figures[party] = balance.held_on(council, committee, party)
  }

  Row { size: committee.size, figures }
}

// Straight after the table is made it's in force, and no party is above its allotted seats.
pub proof fn keeping_leaves_no_fault(before: Council, made: Allotment) {
  require of(before) returns found and identical(found, made)

  spec after = balance.with_table(before, made)
  claim after.is_allotted() and quotas.exceeded(after).is_empty()

  prove identical(after.allotment_in_force(), made)
  prove every id, committee in after.committees {
    every party, _ in after.parties {
      balance.held_on(after, committee, party) == made.seats(id, party)
    }
  }

  prove every it in quotas.exceeded(after) { it.held > it.allotted and it.held == it.allotted }
}
