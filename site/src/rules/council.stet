// Everything that the clerk enters. Other modules can read a Council, but can only change it
// through its methods, and each of those has to keep the claims below.
import json { Json }
import ./allotment { Allotment }
import ./meeting { Meeting, Minute }

part council_allotment, council_seating, council_setup, council_upgrade

pub type PartyId = distinct Int
pub type MemberId = distinct Int
pub type CommitteeId = distinct Int

pub type Strength = Int where 0 <= it <= 999, "Enter a whole number from 0 to 999."
pub type CommitteeSize = Int where 1 <= it <= 99, "Enter a whole number from 1 to 99."
pub type SeatLimit = Int where 0 <= it <= 99, "Enter a whole number from 0 to 99."

pub type Color = blue | red | green | amber | purple | teal | pink | brown | olive | slate

pub data Party {
  name: Text,
  initials: Text,
  color: Color,
  // The seats that it won, for which no councilor's name has been entered yet.
  unnamed: Strength = 0,
}

pub data Member {
  name: Text,
  party: PartyId?,
  has_vote: Bool = true,
  // The committees that they asked for, with their first choice first.
  wishes: List<CommitteeId> = [],
  barred_from: List<CommitteeId> = [],
}

// Suggestions leave a pinned seat alone.
pub data Seat { has_vote: Bool = true, is_pinned: Bool = false }

// `size` counts voting seats. Anyone who sits without a vote is in addition to those.
pub data Committee {
  name: Text,
  size: CommitteeSize,
  meeting: Meeting? = none,
  seats: Map<MemberId, Seat> = Map(),
}

// The council's own rules.
pub data Rules {
  fewest_seats: SeatLimit = 0,
  most_seats: SeatLimit? = none,
  majority_keeps_control: Bool = false,
  minutes_between_meetings: Minute = 0,
  // Nobody may sit on both committees of a pair.
  kept_apart: List<(CommitteeId, CommitteeId)> = [],
}

// A pair is the same whichever way round it's written.
pub fn Rules.keeps_apart(self, one: CommitteeId, other: CommitteeId) -> Bool {
  @kept_apart.any(pair => pair == (one, other) or pair == (other, one))
}

pub fn Rules.add_pair(edit self, one: CommitteeId, other: CommitteeId) {
  if not @keeps_apart(one, other) { @kept_apart.push((one, other)) }
}

pub type Council {
  pub name: Text = "",
  pub readonly rules: Rules = Rules {},
  pub readonly parties: Map<PartyId, Party>,
  pub readonly members: Map<MemberId, Member>,
  pub readonly committees: Map<CommitteeId, Committee>,
  // It may be out of date, and then binds nothing.
  pub readonly allotment: Allotment? = none,
}
  // Everyone who has a vote is in a party, so the parties' strengths leave nobody out.
  claim every _, member in @members { has_known_party(member, @parties) }
  // No committee has more voting members than seats.
  claim every _, committee in @committees { committee.filled() <= committee.size }
  // Only members sit on committees, and one who has no vote in council has none in committee.
  claim every _, committee in @committees {
    every id, seat in committee.seats { may_hold(@members, id, seat) }
  }
  // Wishes, bars and pairs only name committees that exist, and none is kept apart from itself.
  // allow(slow-guard): it looks at each wish and bar just once.
  claim every _, member in @members { has_known_committees(member, @committees) }
  claim every pair in @rules.kept_apart { is_real_pair(pair, @committees) }

pub Council is Json {
  is_saved = true
  version = 2
  fn upgrade(take old: CouncilV1) -> Council { upgraded(old) }
}

pub type Refusal =
  | unknown
  | needs_party
  | impossible_strength
  | committee_full
  | already_seated
  | has_no_vote
  | same_committee
  | no_seat_to_move
  | no_voters
  | no_committees
  | vacant_seats

pub fn Council.new() -> Council {
  Council { parties: Map(), members: Map(), committees: Map() }
}

fn has_known_party(member: Member, parties: Map<PartyId, Party>) -> Bool {
  if member.party is some(party) { parties.has(party) } else { not member.has_vote }
}

fn has_known_committees(member: Member, committees: Map<CommitteeId, Committee>) -> Bool {
  member.wishes.all(id => committees.has(id)) and member.barred_from.all(id => committees.has(id))
}

fn is_real_pair(pair: (CommitteeId, CommitteeId), committees: Map<CommitteeId, Committee>) -> Bool {
  pair.0 != pair.1 and committees.has(pair.0) and committees.has(pair.1)
}

fn may_hold(members: Map<MemberId, Member>, id: MemberId, seat: Seat) -> Bool {
  members.get(id) is some(member) and (member.has_vote or not seat.has_vote)
}

pub fn Committee.filled(self) -> Int { @seats.count((_, seat) => seat.has_vote) }

pub fn Committee.vacancies(self) -> Int { @size - @filled() }

pub fn Committee.has_voter(self, member: MemberId) -> Bool {
  @seats.get(member) is some(seat) and seat.has_vote
}

pub fn Council.named_voters(self, party: PartyId) -> Int {
  @members.count((_, member) => member.has_vote and member.party == party)
}

// How many councilors with a vote the party has, whether or not they've been named.
pub fn Council.strength(self, party: PartyId) -> Int {
  @named_voters(party) + (@parties.get(party)?.unnamed else 0)
}

pub fn Council.strengths(self) -> Map<PartyId, Int> {
  claim result.keys() == @parties.keys()
  claim every party, strength in result { strength == @strength(party) }

  Map.of(@parties.keys(), party => (party, @strength(party)))
}

// How many councilors have a vote.
pub fn Council.voters(self) -> Int {
  @members.count((_, member) => member.has_vote)
    + @parties.values().sum(party => Int(party.unnamed))
}

// How many voting seats there are on all the committees together.
pub fn Council.seat_count(self) -> Int {
  @committees.values().sum(committee => Int(committee.size))
}

pub fn Council.vacancies(self) -> Int {
  claim (result == 0) == every _, committee in @committees { committee.filled() == committee.size }

  @committees.values().sum(committee => committee.vacancies())
}

// The most voting seats that one councilor could have within the rules.
pub fn Council.most_seats_each(self) -> Int {
  if @rules.most_seats is some(most) { min(Int(most), @committees.size) } else { @committees.size }
}

pub fn Council.party_name(self, id: PartyId) -> Text { @parties.get(id)?.name else "" }

pub fn Council.member_name(self, id: MemberId) -> Text { @members.get(id)?.name else "" }

pub fn Council.committee_name(self, id: CommitteeId) -> Text { @committees.get(id)?.name else "" }

pub fn Council.party_of(self, id: MemberId) -> PartyId? { (try @members.get(id)).party }
