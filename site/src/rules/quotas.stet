// Compares the voting seats that each party holds on a committee with the number allotted to it.
import ./allotment { Allotment }
import ./balance
import ./council { CommitteeId, Council, PartyId }

pub data Quota { committee: CommitteeId, party: PartyId, held: Int, allotted: Int }

pub fn Quota.excess(self) -> Int { max(@held - @allotted, 0) }

pub fn Quota.shortfall(self) -> Int { max(@allotted - @held, 0) }

// How many of the committee's vacant seats the party may take. That's less than its shortfall if
// another party is above its figure there.
pub fn Quota.room(self, vacancies: Int) -> Int { min(@shortfall(), vacancies) }

pub fn of(council: Council, allotment: Allotment, committee: CommitteeId, party: PartyId) -> Quota {
  Quota {
    committee,
    party,
    held: balance.held_on(council, council.committees[committee], party),
    allotted: allotment.seats(committee, party),
  }
}

// Where a party holds more than the table in force allots it.
pub fn exceeded(council: Council) -> List<Quota> {
  // No party is above its allotted seats without the clerk being told, and no other is faulted.
  claim every it: Quota {
    result.has(it)
      == (council.allotment_in_force() is some(allotment)
        and council.committees.get(it.committee) is some(committee)
        and council.parties.has(it.party)
        and it.held == balance.held_on(council, committee, it.party)
        and it.allotted == allotment.seats(it.committee, it.party)
        and it.held > it.allotted)
  }

  // The promise is the claim above. This follows from it, and adds which entry reports a given
  // party and committee, which the proof of findings.about needs.
  claim if council.allotment_in_force() is some(allotment) {
    every id, committee in council.committees {
      every party, _ in council.parties {
        balance.held_on(council, committee, party) <= allotment.seats(id, party)
          or result.has(of(council, allotment, id, party))
      }
    }
  }

  in_force = council.allotment_in_force() else return []
  council.committees.keys().flat_map(id => exceeded_on(council, in_force, id))
}

fn exceeded_on(council: Council, allotment: Allotment, id: CommitteeId) -> List<Quota> {
  require council.committees.has(id)

  claim every it: Quota {
    result.has(it)
      == (council.parties.has(it.party)
        and it == of(council, allotment, id, it.party)
        and it.held > it.allotted)
  }

  var found = List<Quota>()
  for party, _ in council.parties {
    invariant every it: Quota {
      found.has(it)
        == (council.parties.has(it.party)
          and not _rest.has(it.party)
          and it == of(council, allotment, id, it.party)
          and it.held > it.allotted)
    }

    quota = of(council, allotment, id, party)
    if quota.excess() > 0 { found.push(quota) }
  }

  found
}

// Whether a party holds just its allotted number, on one committee or else on all together.
pub fn is_as_allotted(council: Council, party: PartyId, committee: CommitteeId?) -> Bool {
  allotment = council.allotment_in_force() else return false
  if committee is some(id) {
    quota = of(council, allotment, id, party)
    return quota.held == quota.allotted
  }

  balance.held_overall(council, party) == allotment.total(party)
}

// Whether no party has been taken above its allotted seats, or further above.
pub fn are_no_worse(before: [Quota], after: [Quota]) -> Bool {
  after.all(
    now => before.any(
      was => was.committee == now.committee and was.party == now.party and now.held <= was.held
    )
  )
}

pub proof fn no_worse_means_no_further_above(
  before: Council,
  after: Council,
  allotment: Allotment,
  id: CommitteeId,
  party: PartyId,
) {
  require after.has_setup_of(before) and identical(before.allotment_in_force(), allotment)
  require before.committees.has(id) and before.parties.has(party)
  require are_no_worse(exceeded(before), exceeded(after))

  spec was = of(before, allotment, id, party)
  spec now = of(after, allotment, id, party)
  claim now.held <= max(allotment.seats(id, party), was.held)

  prove identical(after.allotment_in_force(), allotment)
  prove now.held <= now.allotted or exceeded(after).has(now)
  prove every it in exceeded(before) {
    if it.committee == id and it.party == party { it == was }
  }
}
