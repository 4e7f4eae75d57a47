// Putting a name on a committee, and seeing beforehand what that would do.
import ./breaches { Breach }
import ./council { CommitteeId, Council, MemberId, Refusal, Seat }
import ./party_limits { PartyLimits, Upset }
import ./workload

// If the member both leaves a committee and replaces someone, the two trade places.
pub data Placement {
  member: MemberId,
  committee: CommitteeId,
  has_vote: Bool = true,
  replacing: MemberId? = none,
  leaving: CommitteeId? = none,
}

pub fn Placement.applied_to(self, take council: Council) -> Council {
  claim if succeeds {
    result.seat(@committee, @member) == Seat { has_vote: @has_vote }
      and result.has_setup_of(old council)
  }

  claim if succeeds and @replacing is some(other) { result.seat(@committee, other) is none }
  claim if succeeds and @leaving is some(origin) { result.seat(origin, @member) is none }

  // In a trade, the other member gives up a seat, and gets the kind that this one had.
  claim if succeeds and @replacing is some(other) and @leaving is some(origin) {
    (old council).seat(@committee, other) is not none
      and (old council).seat(origin, @member) is some(left)
      and result.seat(origin, other) == Seat { has_vote: left.has_vote }
  }

  // No other seat changes.
  claim if succeeds {
    every id: CommitteeId {
      every who: MemberId {
        ((id == @committee or @leaving == id) and (who == @member or @replacing == who))
          or result.seat(id, who) == (old council).seat(id, who)
      }
    }
  }

  refuse_repeat(council, @committee, @member, @has_vote)
  if @leaving == @committee or @replacing == @member { fail Refusal.already_seated }
  if @replacing is some(other) {
    if council.seat(@committee, other) is none { fail Refusal.unknown }
    council.unseat(@committee, other)
  }

  council.appoint(@committee, @member, seat: Seat { has_vote: @has_vote })

  origin = @leaving else return council
  has_vote = council.seat(origin, @member)?.has_vote else fail Refusal.unknown
  council.unseat(origin, @member)
  if @replacing is some(other) {
    refuse_repeat(council, origin, other, has_vote)
    council.appoint(origin, other, seat: Seat { has_vote })
  }

  council
}

// Someone who is already on a committee can only be placed there again to gain a vote.
fn refuse_repeat(council: Council, committee: CommitteeId, member: MemberId, has_vote: Bool) {
  seat = council.seat(committee, member) else return
  if seat.has_vote or not has_vote { fail Refusal.already_seated }
}

pub type Warning = upset(Upset) | clash(CommitteeId) | clash_for(MemberId) | breach(Breach)

pub data Preview {
  placement: Placement,
  // Where the committee comes in the member's wishes, counting from 0.
  wish: Int?,
  // Whether it gives another voting seat to a party that's below its share.
  is_owed: Bool,
  warnings: List<Warning>,
}

pub fn Placement.preview(self, council: Council) -> Preview {
  after = @applied_to(council)
  @preview_of(council, after, party_limits.of(council))
}

fn Placement.preview_of(self, council: Council, after: Council, limits: PartyLimits) -> Preview {
  member = council.members[@member]
  is_below = member.party is some(party) and limits.is_below_share(@committee, party)
  changes_party = @replacing.map(other => council.party_of(other) != member.party) else true

  Preview {
    placement: self,
    wish: member.wishes.find(@committee),
    is_owed: @has_vote and is_below and changes_party,
    warnings: limits.upsets_in(after).map(it => Warning.upset(it))
      + @member_warnings(council, after),
  }
}

fn Placement.member_warnings(self, before: Council, after: Council) -> List<Warning> {
  var found = List<Warning>()
  for other in after.committees_of(@member) {
    if other != @committee and workload.meet_together(after, other, @committee) {
      found.push(:clash(other))
    }
  }

  if @replacing is some(traded) and @leaving is some(origin) {
    clashes = workload.of(after, traded).clashes(after)
    if clashes.any(it => it.first == origin or it.second == origin) {
      found.push(:clash_for(traded))
    }
  }

  known = breaches.binding(before)
  for breach in breaches.binding(after) {
    if not known.any(it => it.covers(breach)) { found.push(:breach(breach)) }
  }

  found
}

// Everyone who could take this seat, with those who fit it best first.
pub fn candidates(
  council: Council,
  committee: CommitteeId,
  has_vote: Bool,
  replacing: MemberId?,
) -> List<Preview> {
  limits = party_limits.of(council)
  var found = List<Preview>()
  for member, _ in council.members {
    placement = Placement { member, committee, has_vote, replacing }
    after = placement.applied_to(copy council) catch _ { continue }
    found.push(placement.preview_of(council, after, limits))
  }

  found.sorted_by(
    it => (
      it.warnings.size,
      not it.is_owed,
      it.wish else Int.max_value(),
      council.voting_seats_of(it.placement.member),
    )
  )
}
