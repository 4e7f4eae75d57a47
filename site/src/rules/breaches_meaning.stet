// What the council's rules mean, for the claims. None of this calls the code that finds breaches,
// so a slip there can't change the rules too.
part of breaches

pub spec fn Breach.is_real(self, council: Council) -> Bool {
  match self {
    :barred(member, committee) => sits(council, member, committee)
      and council.members.get(member) is some(it)
      and it.barred_from.has(committee)
    :kept_apart(member, first, second) => sits(council, member, first)
      and sits(council, member, second)
      and council.rules.kept_apart.has((first, second))
    :too_many(member, extra) => extra > 0
      and council.members.has(member)
      and council.rules.most_seats is some(most)
      and votes_held(council, member) == most + extra
    :too_few(member, lacking) =>
      lacking > 0 and lacking == votes_lacking(council, member) and not can_seat_everyone(council)
    :no_control(party, id, lacking) => lacking > 0
      and is_to_control(council, party)
      and council.committees.get(id) is some(committee)
      and committee.size
        < 2 * (within_reach(council, committee, party) + lacking)
        <= committee.size + 2
  }
}

// The rule that's broken, and by whom and where, but not how badly.
pub spec fn Breach.subject(self) -> Breach {
  match self {
    :too_many(member, _) => :too_many(member, 0)
    :too_few(member, _) => :too_few(member, 0)
    :no_control(party, committee, _) => :no_control(party, committee, 0)
    else => self
  }
}

pub spec fn Breach.extent(self) -> Int {
  match self {
    :too_many(_, seats) | :too_few(_, seats) | :no_control(_, _, seats) => seats
    else => 1
  }
}

spec fn sits(council: Council, member: MemberId, committee: CommitteeId) -> Bool {
  council.committees.get(committee) is some(it) and it.seats.has(member)
}

spec fn votes_held(council: Council, member: MemberId) -> Int {
  council.committees.values().count(it => it.seats.get(member)?.has_vote == true)
}

spec fn votes_lacking(council: Council, member: MemberId) -> Int {
  if council.members.get(member)?.has_vote != true { return 0 }
  max(council.rules.fewest_seats - votes_held(council, member), 0)
}

spec fn vacant_on(committee: Committee) -> Int {
  committee.size - committee.seats.count((_, seat) => seat.has_vote)
}

spec fn can_seat_everyone(council: Council) -> Bool {
  council.members.keys().sum(member => votes_lacking(council, member))
    <= council.committees.values().sum(committee => vacant_on(committee))
}

spec fn is_to_control(council: Council, party: PartyId) -> Bool {
  council.rules.majority_keeps_control
    and council.parties.has(party)
    and 2 * council.strength(party) > council.voters()
}

// The seats that a party would hold if it were given every vacant one.
spec fn within_reach(council: Council, committee: Committee, party: PartyId) -> Int {
  vacant_on(committee)
    + committee.seats.count((id, seat) => seat.has_vote and council.members.get(id)?.party == party)
}

spec fn Breach.member(self) -> MemberId? {
  match self {
    :barred(who, _) | :kept_apart(who, _, _) | :too_many(who, _) | :too_few(who, _) => who
    :no_control(_, _, _) => none
  }
}

// Whether this is what the member has now, and not a seat that's being considered.
spec fn is_current(council: Council, load: Workload) -> Bool {
  load.voting_seats == votes_held(council, load.member)
    and every id: CommitteeId { load.committees.has(id) == sits(council, load.member, id) }
}

// No councilor counts for two parties, so only one can have a majority.
proof fn strengths_fit(council: Council, one: PartyId, other: PartyId) {
  claim one == other or council.strength(one) + council.strength(other) <= council.voters()

  prove one == other
    or council.named_voters(one) + council.named_voters(other)
      <= council.members.count((_, it) => it.has_vote)
}
