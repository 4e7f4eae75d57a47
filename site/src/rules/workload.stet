// The committees that one member sits on, and whether their meetings clash.
import ./council { CommitteeId, Council, MemberId }

// This needn't be what the member has now, so it can also describe a seat that's being considered.
pub data Workload { member: MemberId, committees: List<CommitteeId>, voting_seats: Int }

pub fn of(council: Council, member: MemberId) -> Workload {
  Workload {
    member,
    committees: council.committees_of(member),
    voting_seats: council.voting_seats_of(member),
  }
}

// The member takes a voting seat, perhaps where they already sit without a vote.
pub fn Workload.joining(self, committee: CommitteeId) -> Workload {
  committees = @committees.filter(other => other != committee) + [committee]
  Workload { member: @member, committees, voting_seats: @voting_seats + 1 }
}

// The member gives up a voting seat.
pub fn Workload.leaving(self, committee: CommitteeId) -> Workload {
  committees = @committees.filter(other => other != committee)
  Workload { member: @member, committees, voting_seats: @voting_seats - 1 }
}

pub data Clash { member: MemberId, first: CommitteeId, second: CommitteeId }

pub fn meet_together(council: Council, first: CommitteeId, second: CommitteeId) -> Bool {
  claim result
    == (council.committees.get(first)?.meeting is some(a)
      and council.committees.get(second)?.meeting is some(b)
      and a.clashes_with(b, council.rules.minutes_between_meetings))

  one = council.committees.get(first)?.meeting else return false
  other = council.committees.get(second)?.meeting else return false
  one.clashes_with(other, council.rules.minutes_between_meetings)
}

// The committees that nobody could attend as well as this one.
pub fn clashing_committees(council: Council, id: CommitteeId) -> List<CommitteeId> {
  council.committees.keys().filter(other => other != id and meet_together(council, id, other))
}

// Whether nobody may sit on both, because they clash or are kept apart.
pub fn exclude_each_other(council: Council, one: CommitteeId, other: CommitteeId) -> Bool {
  (one != other and meet_together(council, one, other)) or council.rules.keeps_apart(one, other)
}

// A seat without a vote can clash too, since its holder still has to be in the room. Each pair is
// reported once, with the lower id first.
pub fn Workload.clashes(self, council: Council) -> List<Clash> {
  claim every clash: Clash {
    result.has(clash)
      == (clash.member == @member
        and @committees.has(clash.first)
        and @committees.has(clash.second)
        and clash.first < clash.second
        and meet_together(council, clash.first, clash.second))
  }

  @committees.flat_map(
    first => @committees
      .filter(second => first < second and meet_together(council, first, second))
      .map(second => Clash { member: @member, first, second })
  )
}

pub fn all_clashes(council: Council) -> List<Clash> {
  // Nobody is expected in two places at once without the clerk being told, and she's told of no
  // clash that isn't real.
  claim every clash: Clash {
    result.has(clash)
      == (council.seat(clash.first, clash.member) is not none
        and council.seat(clash.second, clash.member) is not none
        and clash.first < clash.second
        and meet_together(council, clash.first, clash.second))
  }

  // Only members have seats, so going through them misses nobody.
  prove every clash: Clash {
    council.seat(clash.first, clash.member) is none or council.members.keys().has(clash.member)
  }

  council.members.keys().flat_map(member => of(council, member).clashes(council))
}
