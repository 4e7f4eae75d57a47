// Compares the seats that each party holds with its share, on one committee or on all together.
import ./allotment { Allotment }
import ./council { Committee, CommitteeId, Council, Member, MemberId, PartyId, Seat }
import ./share { Bounds, Share }

// How one party stands.
pub data Standing { key party: PartyId, share: Share, held: Int }

pub fn Standing.range(self) -> Bounds {
  claim max(result.low - @held, 0) == @seats_below()
    and max(@held - result.high, 0) == @seats_above()

  @share.fair_range()
}

// The whole seats by which a party falls below its exact share, and by which it's above it.
pub spec fn Standing.seats_below(self) -> Int {
  max((@share.strength * @share.seats - @held * @share.voters).floor_div(@share.voters), 0)
}

pub spec fn Standing.seats_above(self) -> Int {
  max((@held * @share.voters - @share.strength * @share.seats).floor_div(@share.voters), 0)
}

// How every party stands, either on one committee or overall.
pub data Tally { standings: List<Standing>, vacancies: Int }

pub spec fn Tally.can_bring_all_up(self) -> Bool {
  @standings.sum(standing => standing.seats_below()) <= @vacancies
}

pub spec fn Tally.is_fair(self) -> Bool {
  every it in @standings { it.seats_below() == 0 and it.seats_above() == 0 }
}

// The seats that a party is to be faulted for.
pub spec fn Tally.imbalance(self, standing: Standing) -> Int {
  standing.seats_above() + if @can_bring_all_up() { 0 } else { standing.seats_below() }
}

pub spec fn Tally.wrongs_no_party(self, before: Tally) -> Bool {
  every now in @standings {
    any was in before.standings {
      was.party == now.party and @imbalance(now) <= before.imbalance(was)
    }
  }
}

// A party that's below its range is only `waiting` while the vacant seats could still bring every
// party up to its own.
pub type Verdict = fair | waiting | short | over

pub fn Tally.verdict(self, standing: Standing) -> Verdict {
  spec share = standing.share
  spec distance = standing.held * share.voters - share.strength * share.seats
  claim (result == :fair) == (-share.voters < distance < share.voters)
  claim (result == :over) == (distance >= share.voters)
  claim if result == :waiting { @owed() <= @vacancies }
  claim if result == :short { @owed() > @vacancies }
  claim (result is :over | :short) == (@imbalance(standing) > 0)

  if standing.range().has(standing.held) { return :fair }
  if standing.held > standing.range().high { return :over }
  if @owed() <= @vacancies { :waiting } else { :short }
}

// The parties that the clerk is told about.
pub fn Tally.out_of_range(self) -> List<Standing> {
  claim every standing: Standing {
    result.has(standing) == (@standings.has(standing) and @imbalance(standing) > 0)
  }

  // On a full board no party can be waiting, so nothing is reported just if every party is fair.
  claim if @vacancies == 0 { result.is_empty() == @is_fair() }

  @standings.filter(standing => @verdict(standing) is :over | :short)
}

// How many more seats it would take to bring every party up to its range.
fn Tally.owed(self) -> Int {
  claim result == @standings.sum(standing => standing.seats_below())

  @standings.sum(standing => standing.range().shortfall(standing.held))
}

// The seats that are held above a range, and those that are owed and can no longer be given.
pub fn Tally.misplaced(self) -> Int {
  // A committee is marked out of balance just if the report has a party to fault.
  claim if @vacancies >= 0 {
    (result == 0) == (every standing in @standings { @imbalance(standing) == 0 })
  }

  excess = @standings.sum(standing => standing.range().excess(standing.held))
  excess + max(@owed() - @vacancies, 0)
}

// How many seats from its range a party is reported to be.
pub fn Tally.distance(self, standing: Standing) -> Int {
  claim result == @imbalance(standing)

  match @verdict(standing) {
    :fair | :waiting => 0
    :short => standing.range().shortfall(standing.held)
    :over => standing.range().excess(standing.held)
  }
}

// Whether no more seats are misplaced than before, and no party is further from its range.
pub fn Tally.is_no_worse_than(self, before: Tally) -> Bool {
  claim result == (@wrongs_no_party(before) and @misplaced() <= before.misplaced())

  @misplaced() <= before.misplaced()
    and @standings.all(
      now => before.standings.any(
        was => was.party == now.party and @distance(now) <= before.distance(was)
      )
    )
}

// The tally once a party has taken this many of the vacant seats, or given some up if it's
// negative.
pub fn Tally.with_seats(self, party: PartyId, more: Int) -> Tally {
  Tally {
    standings: @standings.map(it => if it.party == party {
      Standing { ..it, held: it.held + more }
    } else {
      it
    }),
    vacancies: @vacancies - more,
  }
}

pub fn share_of(council: Council, party: PartyId, seats: Int) -> Share {
  spec with_a_vote = council.members.values().filter(member => member.has_vote)
  spec total = with_a_vote.size + council.parties.values().sum(it => Int(it.unnamed))
  claim result.strength
    == with_a_vote.count(member => member.party == party)
      + (council.parties.get(party)?.unnamed else 0)
  claim result.seats == seats and (total == 0 or result.voters == total)

  // In a council with no voters every strength is 0, and so is every share.
  Share { strength: council.strength(party), voters: max(council.voters(), 1), seats }
}

pub fn held_on(council: Council, committee: Committee, party: PartyId) -> Int {
  claim result == committee.seats.count(
    (id, seat) => seat.has_vote and council.members.get(id)?.party == party
  )

  committee.seats.count((member, seat) => seat.has_vote and council.party_of(member) == party)
}

pub fn on_committee(council: Council, committee: Committee) -> Tally {
  claim result.vacancies == committee.size - committee.seats.count((_, seat) => seat.has_vote)
  claim result.standings.map(standing => standing.party) == council.parties.keys()
  claim every standing in result.standings {
    standing.share == share_of(council, standing.party, committee.size)
      and standing.held == held_on(council, committee, standing.party)
  }

  standings = council.parties.keys().map(party => Standing {
    party,
    share: share_of(council, party, committee.size),
    held: held_on(council, committee, party),
  })

  Tally { standings, vacancies: committee.vacancies() }
}

// The overall share is taken from all the seats at once, and not by adding up the committees'
// ranges. That's what catches a party that's rounded up on every one of them.
pub fn overall(council: Council) -> Tally {
  claim result.vacancies == council.committees.values().sum(it => it.size - it.filled())
  claim every standing in result.standings {
    standing.share.seats == council.committees.values().sum(it => Int(it.size))
  }

  claim result.standings.map(standing => standing.party) == council.parties.keys()
  claim every standing in result.standings {
    standing.share == share_of(council, standing.party, council.seat_count())
      and standing.held == held_overall(council, standing.party)
  }

  standings = council.parties.keys().map(party => Standing {
    party,
    share: share_of(council, party, council.seat_count()),
    held: held_overall(council, party),
  })

  Tally { standings, vacancies: council.vacancies() }
}

pub fn held_overall(council: Council, party: PartyId) -> Int {
  claim result == council.committees.values().sum(it => held_on(council, it, party))

  council.committees.values().sum(committee => held_on(council, committee, party))
}

// A party that's faulted for too few seats couldn't have been spared: however the vacant seats are
// given out, some party stays a whole seat or more below its share.
pub proof fn no_party_is_faulted_too_soon(tally: Tally, given: fn(Standing) -> Int) {
  require not tally.can_bring_all_up() and tally.standings.sum(given) <= tally.vacancies
  require every standing in tally.standings { given(standing) >= 0 }

  claim any it in tally.standings {
    (it.held + given(it) + 1) * it.share.voters <= it.share.strength * it.share.seats
  }
}

// And the seats that a party is said to be owed are enough to leave it less than one seat below.
pub proof fn what_is_owed_is_enough(it: Standing) {
  claim (it.held + it.seats_below() + 1) * it.share.voters > it.share.strength * it.share.seats
}

spec fn with_observer(before: Council, committee: CommitteeId, member: MemberId) -> Council {
  var after = before
  after.appoint(committee, member, seat: Seat { has_vote: false }) catch _ { return before }
  after
}

spec fn with_member(before: Council, member: Member) -> Council {
  var after = before
  _ = after.add_member(member) catch _ { return before }
  after
}

// Seating someone without a vote changes no party's share, and not what any party holds.
pub proof fn a_seat_without_a_vote_never_counts(
  before: Council,
  committee: CommitteeId,
  member: MemberId,
  party: PartyId,
  seats: Size,
) {
  require before.seat(committee, member) is none

  spec after = with_observer(before, committee, member)
  claim share_of(after, party, seats) == share_of(before, party, seats)
  claim held_overall(after, party) == held_overall(before, party)
  claim every id, was in before.committees {
    after.committees.get(id) is some(now)
      and held_on(after, now, party) == held_on(before, was, party)
  }
}

// Nor does any share change when the council is joined by a member who has no vote.
pub proof fn a_member_without_a_vote_never_counts(
  before: Council,
  member: Member,
  party: PartyId,
  seats: Size,
) {
  require not member.has_vote

  spec after = with_member(before, member)
  claim share_of(after, party, seats) == share_of(before, party, seats)

  // A share is made from these two alone.
  prove after.strength(party) == before.strength(party)
  prove after.voters() == before.voters()
}

pub spec fn with_table(before: Council, allotment: Allotment?) -> Council {
  var after = before
  after.set_allotment(allotment)
  after
}

// Setting, replacing or removing a table of allotted seats changes no tally. So it changes no share
// or range, and not whether a party is called fair.
pub proof fn a_table_changes_no_tally(before: Council, allotment: Allotment?) {
  spec after = with_table(before, allotment)
  claim overall(after) == overall(before)
  claim every _, committee in before.committees {
    on_committee(after, committee) == on_committee(before, committee)
  }
}
