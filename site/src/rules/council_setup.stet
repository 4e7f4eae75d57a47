// Adding, changing and removing a council's parties, members, committees and rules.
part of council

// Returns a number that's larger than all of these.
fn next_number(taken: [Int]) -> Int {
  claim every number in taken { number < result }

  (taken.max() else 0) + 1
}

pub fn Council.add_party(edit self, take party: Party) -> ignorable PartyId {
  id = PartyId(next_number(@parties.keys().map(key => Int(key))))
  @parties[id] = party
  id
}

pub fn Council.change_party(edit self, id: PartyId, take party: Party) {
  if not @parties.has(id) { fail Refusal.unknown }
  @parties[id] = party
}

pub fn Council.set_strength(edit self, id: PartyId, strength: Int) {
  claim if fails { self == old self } else { @strength(id) == strength }

  named = @named_voters(id)
  if strength < named or Strength.of(strength) is none { fail Refusal.impossible_strength }
  edit party = @parties.get(id) else fail Refusal.unknown
  party.unnamed = strength - named
}

// The party's members go with it, and their seats fall vacant.
pub fn Council.remove_party(edit self, id: PartyId) {
  @members.retain((_, member) => member.party != id)
  @parties.retain((other, _) => other != id)
  vacate_lost_seats(edit @committees, @members)
}

// A councilor with a vote takes one of their party's unnamed places, or else adds to its strength.
pub fn Council.add_member(edit self, take member: Member) -> ignorable MemberId {
  claim if succeeds { not (old @members).has(result) }

  if not has_known_party(member, @parties) { fail Refusal.needs_party }
  if not has_known_committees(member, @committees) { fail Refusal.unknown }
  if member.has_vote and member.party is some(party_id) {
    if edit @parties.get(party_id) is some(party) { party.unnamed = max(party.unnamed - 1, 0) }
  }

  id = MemberId(next_number(@members.keys().map(key => Int(key))))
  @members[id] = member
  id
}

// Someone who loses their vote also loses their voting seats.
pub fn Council.change_member(edit self, id: MemberId, take member: Member) {
  if not @members.has(id) { fail Refusal.unknown }
  if not has_known_party(member, @parties) { fail Refusal.needs_party }
  if not has_known_committees(member, @committees) { fail Refusal.unknown }
  @members[id] = member
  vacate_lost_seats(edit @committees, @members)
}

pub fn Council.remove_member(edit self, id: MemberId) {
  @members.retain((other, _) => other != id)
  vacate_lost_seats(edit @committees, @members)
}

fn vacate_lost_seats(edit committees: Map<CommitteeId, Committee>, members: Map<MemberId, Member>) {
  for _, edit committee in committees {
    committee.seats.retain((id, seat) => may_hold(members, id, seat))
  }
}

pub fn Council.add_committee(
  edit self,
  name: Str,
  size: CommitteeSize,
  meeting: Meeting? = none,
) -> ignorable CommitteeId {
  id = CommitteeId(next_number(@committees.keys().map(key => Int(key))))
  @committees[id] = Committee { name, size, meeting }
  id
}

// A committee can't shrink below the seats that are filled, since the clerk has to choose who goes.
pub fn Council.change_committee(
  edit self,
  id: CommitteeId,
  name: Str,
  size: CommitteeSize,
  meeting: Meeting?,
) {
  edit committee = @committees.get(id) else fail Refusal.unknown
  if size < committee.filled() { fail Refusal.committee_full }
  committee.name = name
  committee.size = size
  committee.meeting = meeting
}

// The id may be used again, so nothing that names it is left behind.
pub fn Council.remove_committee(edit self, id: CommitteeId) {
  @committees.retain((other, _) => other != id)
  @rules.kept_apart.retain(pair => pair.0 != id and pair.1 != id)
  for _, edit member in @members {
    invariant every who, now in @members {
      _rest.has(who) or has_known_committees(now, @committees)
    }

    member.wishes.retain(other => @committees.has(other))
    member.barred_from.retain(other => @committees.has(other))
  }
}

pub fn Council.set_rules(edit self, take rules: Rules) {
  claim succeeds == every pair in rules.kept_apart {
    pair.0 != pair.1 and @committees.has(pair.0) and @committees.has(pair.1)
  }

  claim if fails {
    identical(self, old self)
  } else {
    identical(self, Council { ..old self, rules })
  }

  if rules.kept_apart.any(pair => pair.0 == pair.1) { fail Refusal.same_committee }
  if not rules.kept_apart.all(pair => is_real_pair(pair, @committees)) { fail Refusal.unknown }
  @rules = rules
}
