// Adding, changing and removing a council's parties, members, committees and rules.
part of council

// Returns a number that's larger than all of these.
fn next_number(taken: [Int]) -> Int {
  claim every number in taken { number < result }

  (taken.max() else 0) + 1
}

pub fn Council.add_party(edit self, take party: Party) -> ignorable PartyId {
  claim not (old @parties).has(result) and @parties.get(result) == party
  claim every other: PartyId {
    other == result or @parties.get(other) == (old @parties).get(other)
  }

  claim identical(self, Council { ..old self, parties: @parties })

  // It doesn't inherit the seats that were allotted to a party that has gone.
  claim if @allotment is some(kept) { not kept.strengths.has(result) }

  taken = @parties.keys() + (@allotment?.strengths.keys() else [])
  id = PartyId(next_number(taken.map(key => Int(key))))
  @parties[id] = party
  id
}

pub fn Council.change_party(edit self, id: PartyId, take party: Party) {
  claim succeeds == (old @parties).has(id)
  claim if fails { identical(self, old self) } else { @parties.get(id) == party }
  claim every other: PartyId {
    other == id or @parties.get(other) == (old @parties).get(other)
  }

  claim identical(self, Council { ..old self, parties: @parties })

  if not @parties.has(id) { fail Refusal.unknown }
  @parties[id] = party
}

pub fn Council.set_strength(edit self, id: PartyId, strength: Int) {
  claim if fails { self == old self } else { @strength(id) == strength }
  claim every other: PartyId {
    other == id or @parties.get(other) == (old @parties).get(other)
  }

  claim identical(self, Council { ..old self, parties: @parties })

  named = @named_voters(id)
  if strength < named or Strength.of(strength) is none { fail Refusal.impossible_strength }
  edit party = @parties.get(id) else fail Refusal.unknown
  party.unnamed = strength - named
}

// The party's members go with it, and their seats fall vacant.
pub fn Council.remove_party(edit self, id: PartyId) {
  claim not @parties.has(id)
  claim every other: PartyId {
    other == id or @parties.get(other) == (old @parties).get(other)
  }

  claim every who, member in old @members {
    if member.party == id { not @members.has(who) } else { @members.get(who) == member }
  }

  claim every committee: CommitteeId {
    every who, _ in @members { @seat(committee, who) == old @seat(committee, who) }
  }

  @members.retain((_, member) => member.party != id)
  @parties.retain((other, _) => other != id)
  vacate_lost_seats(edit @committees, @members)
}

// A councilor with a vote takes one of their party's unnamed places, or else adds to its strength.
pub fn Council.add_member(edit self, take member: Member) -> ignorable MemberId {
  claim if succeeds {
    not (old @members).has(result) and @members.get(result) == member
  }

  claim every other, was in old @members { @members.get(other) == was }
  claim identical(@committees, old @committees)

  if not has_known_party(member, @parties) { fail Refusal.needs_party }
  if not has_known_committees(member, @committees) { fail Refusal.unknown }
  if member.has_vote and member.party is some(party_id) {
    if edit @parties.get(party_id) is some(party) { party.unnamed = max(party.unnamed - 1, 0) }
  }

  id = MemberId(next_number(@members.keys().map(key => Int(key))))
  @members[id] = member
  id
}

// Someone who loses their vote also loses their voting seats.
pub fn Council.change_member(edit self, id: MemberId, take member: Member) {
  claim if fails { identical(self, old self) } else { @members.get(id) == member }
  claim every other: MemberId {
    other == id or @members.get(other) == (old @members).get(other)
  }

  claim every committee: CommitteeId {
    every who: MemberId {
      if succeeds
          and who == id
          and not member.has_vote
          and old @seat(committee, who)?.has_vote == true {
        @seat(committee, who) is none
      } else {
        @seat(committee, who) == old @seat(committee, who)
      }
    }
  }

  if not @members.has(id) { fail Refusal.unknown }
  if not has_known_party(member, @parties) { fail Refusal.needs_party }
  if not has_known_committees(member, @committees) { fail Refusal.unknown }
  @members[id] = member
  vacate_lost_seats(edit @committees, @members)
}

pub fn Council.remove_member(edit self, id: MemberId) {
  claim not @members.has(id)
  claim every other: MemberId {
    other == id or @members.get(other) == (old @members).get(other)
  }

  claim every committee: CommitteeId {
    every other: MemberId {
      other == id or @seat(committee, other) == old @seat(committee, other)
    }
  }

  @members.retain((other, _) => other != id)
  vacate_lost_seats(edit @committees, @members)
}

fn vacate_lost_seats(edit committees: Map<CommitteeId, Committee>, members: Map<MemberId, Member>) {
  for _, edit committee in committees {
    committee.seats.retain((id, seat) => may_hold(members, id, seat))
  }
}

pub spec fn Council.has_seats_of(self, other: Council) -> Bool {
  every id: CommitteeId {
    every member: MemberId { @seat(id, member) == other.seat(id, member) }
  }
}

pub fn Council.add_committee(
  edit self,
  name: Str,
  size: CommitteeSize,
  meeting: Meeting? = none,
) -> ignorable CommitteeId {
  claim @committees.get(result) is some(added) and added.size == size and added.meeting == meeting
  claim not (old @committees).has(result) and @has_seats_of(old self)

  // It doesn't inherit the allotment of a committee that has gone.
  claim if @allotment is some(kept) { not kept.rows.has(result) }

  taken = @committees.keys() + (@allotment?.rows.keys() else [])
  id = CommitteeId(next_number(taken.map(key => Int(key))))
  @committees[id] = Committee { name, size, meeting }
  id
}

// A committee can't shrink below the seats that are filled, since the clerk has to choose who goes.
pub fn Council.change_committee(
  edit self,
  id: CommitteeId,
  name: Str,
  size: CommitteeSize,
  meeting: Meeting?,
) {
  claim succeeds == ((old @committees).get(id) is some(was) and was.filled() <= size)
  claim if succeeds {
    @committees.get(id) is some(now) and now.size == size and now.meeting == meeting
  }

  claim @has_seats_of(old self)

  edit committee = @committees.get(id) else fail Refusal.unknown
  if size < committee.filled() { fail Refusal.committee_full }
  committee.name = name
  committee.size = size
  committee.meeting = meeting
}

// The id may be used again, so no pair, wish or bar that names it is left behind.
pub fn Council.remove_committee(edit self, id: CommitteeId) {
  claim not @committees.has(id)
  claim every other: CommitteeId {
    other == id or identical(@committees.get(other), (old @committees).get(other))
  }

  // No pair, wish or bar is lost that's only about other committees.
  claim every pair in old @rules.kept_apart {
    pair.0 == id or pair.1 == id or @rules.kept_apart.has(pair)
  }

  claim every who, was in old @members {
    @members.get(who) is some(now)
      and (every other in was.wishes { other == id or now.wishes.has(other) })
      and (every other in was.barred_from { other == id or now.barred_from.has(other) })
  }

  @committees.retain((other, _) => other != id)
  @rules.kept_apart.retain(pair => pair.0 != id and pair.1 != id)
  prove every _, member in @members {
    (every other in member.wishes { other == id or @committees.has(other) })
      and (every other in member.barred_from { other == id or @committees.has(other) })
  }

  for _, edit member in @members {
    invariant every who, now in @members {
      _rest.has(who) or has_known_committees(now, @committees)
    }

    member.wishes.retain(other => other != id)
    member.barred_from.retain(other => other != id)
  }
}

pub fn Council.set_rules(edit self, take rules: Rules) {
  claim succeeds == every pair in rules.kept_apart {
    pair.0 != pair.1 and @committees.has(pair.0) and @committees.has(pair.1)
  }

  claim if fails {
    identical(self, old self)
  } else {
    identical(self, Council { ..old self, rules })
  }

  if rules.kept_apart.any(pair => pair.0 == pair.1) { fail Refusal.same_committee }
  if not rules.kept_apart.all(pair => is_real_pair(pair, @committees)) { fail Refusal.unknown }
  @rules = rules
}
