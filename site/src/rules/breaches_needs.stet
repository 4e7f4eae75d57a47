// The seats that councilors still need, to have their fewest, set against the vacant ones.
part of breaches

// What some councilors lack together, and the vacant seats that they could be given. Under a table
// they're one party's. With none, they're the whole council's, and there's no `party`.
data Need { party: PartyId?, lacking: Int, room: Int }

fn Need.is_of(self, party: PartyId?) -> Bool { @party is none or @party == party }

pub type Needs { groups: List<Need>, vacancies: Int }

pub fn needs(council: Council) -> Needs {
  claim every id, member in council.members {
    if votes_lacking(council, id) > 0 { result.is_short(member.party) == not can_wait(council, id) }
  }

  vacancies = council.vacancies()
  allotment = council.allotment_in_force() else {
    lacking = council.members.keys().sum(member => seats_lacking_now(council, member))
    return Needs { groups: [Need { party: none, lacking, room: vacancies }], vacancies }
  }

  var groups = List<Need>()
  parties = council.parties.keys()
  for at, party in parties {
    invariant groups.sum(it => min(it.lacking, it.room)) == parties[..at].sum(
      it => min(party_lacking(council, it), party_room(council, allotment, it))
    )
    invariant every own: PartyId {
      groups.any(it => it.is_of(own) and it.lacking > it.room)
        == (parties[..at].has(own)
          and party_lacking(council, own) > party_room(council, allotment, own))
    }

    prove party_lacking(council, party) >= 0 and party_room(council, allotment, party) >= 0
    lacking = lacking_in(council, party)
    if lacking > 0 {
      groups.push(Need { party, lacking, room: room_for(council, allotment, party) })
    }
  }

  prove vacancies == council.committees.values().sum(committee => vacant_on(committee))
  prove groups.sum(it => min(it.lacking, it.room)) == council.parties.keys()
    .sum(it => min(party_lacking(council, it), party_room(council, allotment, it)))
  prove every id, member in council.members {
    if votes_lacking(council, id) > 0 { member.party is some(own) and parties.has(own) }
  }

  Needs { groups, vacancies }
}

fn seats_lacking_now(council: Council, member: MemberId) -> Int {
  claim result == votes_lacking(council, member)

  seats_lacking(council, workload.of(council, member))
}

fn lacking_in(council: Council, party: PartyId) -> Int {
  claim result == party_lacking(council, party)

  council.members.keys()
    .sum(id => if council.party_of(id) == party { seats_lacking_now(council, id) } else { 0 })
}

fn room_for(council: Council, allotment: Allotment, party: PartyId) -> Int {
  claim result == party_room(council, allotment, party)

  council.committees.keys()
    .sum(id => quotas.of(council, allotment, id, party).room(council.committees[id].vacancies()))
}

// Whether those of a party's councilors who lack a seat are reported for it.
pub fn Needs.is_short(self, party: PartyId?) -> Bool {
  @are_overdrawn() or @groups.any(it => it.is_of(party) and it.lacking > it.room)
}

// Whether a party is short, and has seats of its own to share out, as it does under a table.
pub fn Needs.is_rationed(self, party: PartyId) -> Bool {
  @is_short(party) and @groups.any(it => it.party == party)
}

// Two parties have room for the same seat if a third is above its figure there. So each may have
// room enough, and the vacant seats still not go round.
fn Needs.are_overdrawn(self) -> Bool { @groups.sum(it => min(it.lacking, it.room)) > @vacancies }

// What a change of names adds to the seats that a party lacks, and to its room.
pub data Shift { party: PartyId, lacking: Int = 0, room: Int = 0 }

// How many fewer seats would be reported as lacking, after these shifts and with this many more
// seats filled. It's none if a councilor would be reported who isn't now.
pub fn Needs.mended_by(self, shifts: [Shift], filled: Int = 0) -> Int? {
  after = Needs {
    groups: @groups.map(need => Need {
      party: need.party,
      lacking: need.lacking + shifts.sum(it => if need.is_of(it.party) { it.lacking } else { 0 }),
      room: need.room + shifts.sum(it => if need.is_of(it.party) { it.room } else { 0 }),
    }),
    vacancies: @vacancies - filled,
  }

  (known, now) = (@reported(), after.reported())
  if any at in 0..known.size { now[at] > known[at] } { return none }
  known.sum() - now.sum()
}

fn Needs.reported(self) -> List<Int> {
  are_overdrawn = @are_overdrawn()
  @groups.map(it => if are_overdrawn or it.lacking > it.room { it.lacking } else { 0 })
}
