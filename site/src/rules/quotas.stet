// Compares the voting seats that each party holds on a committee with the number allotted to it.
import ./allotment { Allotment }
import ./balance
import ./council { CommitteeId, Council, PartyId }

pub data Quota { committee: CommitteeId, party: PartyId, held: Int, allotted: Int }

pub fn Quota.excess(self) -> Int { max(@held - @allotted, 0) }

pub fn Quota.room(self) -> Int { max(@allotted - @held, 0) }

pub fn of(council: Council, allotment: Allotment, committee: CommitteeId, party: PartyId) -> Quota {
  Quota {
    committee,
    party,
    held: balance.held_on(council, council.committees[committee], party),
    allotted: allotment.seats(committee, party),
  }
}

// Where a party holds more than the table in force allots it.
pub fn exceeded(council: Council) -> List<Quota> {
  claim every it: Quota {
    result.has(it)
      == (council.allotment_in_force() is some(allotment)
        and council.committees.get(it.committee) is some(committee)
        and council.parties.has(it.party)
        and it.held == balance.held_on(council, committee, it.party)
        and it.allotted == allotment.seats(it.committee, it.party)
        and it.held > it.allotted)
  }

  in_force = council.allotment_in_force() else return []
  council.committees.keys().flat_map(
    id => council.parties.keys().map(party => of(council, in_force, id, party)).filter(it => it.excess() > 0)
  )
}

// Whether a party holds just its allotted number, on one committee or else on all together.
pub fn is_as_allotted(council: Council, party: PartyId, committee: CommitteeId?) -> Bool {
  allotment = council.allotment_in_force() else return false
  if committee is some(id) {
    quota = of(council, allotment, id, party)
    return quota.held == quota.allotted
  }

  balance.held_overall(council, party) == allotment.total(party)
}

// Whether no party has been taken above its allotted seats, or further above.
pub fn are_no_worse(before: [Quota], after: [Quota]) -> Bool {
  after.all(
    now => before.any(was => was.committee == now.committee and was.party == now.party and now.held <= was.held)
  )
}
