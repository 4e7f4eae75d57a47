// Placing names on committees.
part of council

// One member gives up a voting seat, and another takes it.
pub data Handover { committee: CommitteeId, from: MemberId, to: MemberId }

pub spec fn Handover.names(self, committee: CommitteeId, member: MemberId) -> Bool {
  committee == @committee and (member == @from or member == @to)
}

pub fn Council.seat(self, committee: CommitteeId, member: MemberId) -> Seat? {
  (try @committees.get(committee)).seats.get(member)
}

// Whether two councils differ in nothing but who sits where.
pub spec fn Council.has_setup_of(self, other: Council) -> Bool {
  @name == other.name
    and identical(@rules, other.rules)
    and identical(@parties, other.parties)
    and identical(@members, other.members)
    and identical(@allotment, other.allotment)
    and @committees.keys() == other.committees.keys()
    and (every id, was in other.committees {
      @committees.get(id) is some(now)
        and now.name == was.name
        and now.size == was.size
        and now.meeting == was.meeting
    })
}

// Seats a member, or changes the kind of seat that they have. Balance, clashes and the council's
// own rules are reported and not enforced, since the council may resolve to depart from them.
pub fn Council.appoint(edit self, committee: CommitteeId, member: MemberId, seat: Seat = Seat {}) {
  claim succeeds
    == ((old @committees).get(committee) is some(was)
      and @members.get(member) is some(named)
      and (not seat.has_vote
        or (named.has_vote and (was.has_voter(member) or was.filled() < was.size))))
  claim if fails { self == old self } else { @seat(committee, member) == seat }
  claim @has_setup_of(old self)
  claim every id: CommitteeId {
    every other: MemberId {
      (id == committee and other == member) or @seat(id, other) == old @seat(id, other)
    }
  }

  edit chosen = @committees.get(committee) else fail Refusal.unknown
  if not @members.has(member) { fail Refusal.unknown }
  if not may_hold(@members, member, seat) { fail Refusal.has_no_vote }
  if seat.has_vote and not chosen.has_voter(member) and chosen.vacancies() == 0 {
    fail Refusal.committee_full
  }

  chosen.seats[member] = seat
}

pub fn Council.unseat(edit self, committee: CommitteeId, member: MemberId) {
  claim @seat(committee, member) is none
  claim @has_setup_of(old self)
  claim every id: CommitteeId {
    every other: MemberId {
      (id == committee and other == member) or @seat(id, other) == old @seat(id, other)
    }
  }

  edit chosen = @committees.get(committee) else return
  _ = chosen.seats.swap_remove(member)
}

// Someone who sits there without a vote can't take the seat, since only the clerk may change that.
pub fn Council.hand_over(edit self, handover: Handover) {
  claim succeeds
    == (old @seat(handover.committee, handover.from)?.has_vote == true
      and old @seat(handover.committee, handover.to) is none
      and @members.get(handover.to)?.has_vote == true)
  claim if fails { self == old self }
  claim if succeeds {
    @seat(handover.committee, handover.to) == Seat { has_vote: true, is_pinned: false }
      and @seat(handover.committee, handover.from) is none
  }

  claim every id: CommitteeId {
    every other: MemberId {
      handover.names(id, other) or @seat(id, other) == old @seat(id, other)
    }
  }

  claim @has_setup_of(old self)
  claim every id, before in old @committees {
    @committees.get(id) is some(after) and after.filled() == before.filled()
  }

  edit chosen = @committees.get(handover.committee) else fail Refusal.unknown
  if not chosen.has_voter(handover.from) { fail Refusal.unknown }
  if chosen.seats.has(handover.to) { fail Refusal.already_seated }
  if not may_hold(@members, handover.to, Seat {}) { fail Refusal.has_no_vote }

  _ = chosen.seats.swap_remove(handover.from)
  chosen.seats[handover.to] = Seat {}
}

// Empties every voting seat that isn't pinned.
pub fn Council.clear_seats(edit self) {
  claim @has_setup_of(old self)
  claim every id: CommitteeId {
    every member: MemberId {
      if old @seat(id, member) == Seat { has_vote: true, is_pinned: false } {
        @seat(id, member) is none
      } else {
        @seat(id, member) == old @seat(id, member)
      }
    }
  }

  for _, edit committee in @committees {
    committee.seats.retain((_, seat) => seat.is_pinned or not seat.has_vote)
  }
}

// The committees that someone sits on, with a vote or without.
pub fn Council.committees_of(self, member: MemberId) -> List<CommitteeId> {
  claim every id: CommitteeId { result.has(id) == (@seat(id, member) is not none) }

  var found = List<CommitteeId>()
  for id, committee in @committees {
    if committee.seats.has(member) { found.push(id) }
  }

  found
}

pub fn Council.voting_seats_of(self, member: MemberId) -> Int {
  @committees.count((_, committee) => committee.has_voter(member))
}

// A party's councilors with a vote, in the order of the council's roll.
pub fn Council.voters_in(self, party: PartyId) -> List<MemberId> {
  @members.keys().filter(id => @members.get(id) is some(it) and it.has_vote and it.party == party)
}

pub fn Council.voters_on(self, committee: Committee, party: PartyId) -> List<MemberId> {
  @voters_in(party).filter(member => committee.has_voter(member))
}

// Those who sit on a committee without a vote.
pub fn Council.observers_on(self, committee: Committee) -> List<MemberId> {
  @members.keys().filter(member => committee.seats.has(member) and not committee.has_voter(member))
}
