fn with_party(strength: Strength) -> (Council, PartyId) {
  var council = Council()
  id = council.add_party(Party { name: "Oak", initials: "O", color: :green, unnamed: strength })
  (council, id)
}

test "naming councilors uses up a party's strength, and only then adds to it" {
  var (council, oak) = with_party(2)
  var strengths = List<Int>()
  for name in ["Ann", "Bo", "Cy"] {
    council.add_member(Member { name, party: oak })
    strengths.push(council.strength(oak))
  }

  expect strengths == [2, 2, 3]
}

test "a member without a vote adds nothing to their party or to the council" {
  var (council, oak) = with_party(2)
  council.add_member(Member { name: "The mayor", party: oak, has_vote: false })
  expect (council.strength(oak), council.voters()) == (2, 2)

  ann = council.add_member(Member { name: "Ann", party: oak })
  council.change_member(ann, Member { name: "Ann", party: oak, has_vote: false })
  expect (council.strength(oak), council.voters()) == (1, 1)
}

test "only someone without a vote can be in no party" {
  var council = Council()
  expect council.add_member(Member { name: "Ann", party: none }) fails Refusal.needs_party
  council.add_member(Member { name: "Ann", party: none, has_vote: false })
  expect council.members.size == 1
}

test "a party's members go with it" {
  var (council, oak) = with_party(2)
  council.add_member(Member { name: "Ann", party: oak })
  council.add_member(Member { name: "Bo", party: none, has_vote: false })
  council.remove_party(oak)
  expect council.members.values().map(member => member.name) == ["Bo"]
}

test "a new committee inherits no wishes or rules from one that was removed" {
  var (council, oak) = with_party(2)
  parks = council.add_committee("Parks", 3)
  roads = council.add_committee("Roads", 3)
  council.set_rules(Rules { kept_apart: [(parks, roads)] })
  ann = council.add_member(Member {
    name: "Ann",
    party: oak,
    wishes: [roads, parks],
    barred_from: [roads],
  })

  council.remove_committee(roads)
  expect council.members.get(ann) == Member { name: "Ann", party: oak, wishes: [parks] }
  expect council.rules.kept_apart.is_empty()
}

// Parks has one seat, which Ann holds.
data Town { council: Council, parks: CommitteeId, ann: MemberId, bo: MemberId, mayor: MemberId }

fn small_town() -> Town {
  var (council, oak) = with_party(2)
  parks = council.add_committee("Parks", 1)
  ann = council.add_member(Member { name: "Ann", party: oak })
  bo = council.add_member(Member { name: "Bo", party: oak })
  mayor = council.add_member(Member { name: "The mayor", party: oak, has_vote: false })
  council.appoint(parks, ann)
  Town { council, parks, ann, bo, mayor }
}

test "a full committee takes nobody else, except without a vote" {
  var town = small_town()
  expect town.council.appoint(town.parks, town.bo) fails Refusal.committee_full
  town.council.appoint(town.parks, town.bo, seat: Seat { has_vote: false })
  expect town.council.appoint(town.parks, town.bo) fails Refusal.committee_full
  expect town.council.committees_of(town.bo) == [town.parks]
  expect town.council.voting_seats_of(town.bo) == 0
}

test "a member without a vote can't be given a voting seat in any way" {
  var town = small_town()
  handover = Handover { committee: town.parks, from: town.ann, to: town.mayor }
  expect town.council.hand_over(handover) fails Refusal.has_no_vote
  town.council.unseat(town.parks, town.ann)
  expect town.council.appoint(town.parks, town.mayor) fails Refusal.has_no_vote
}

test "losing the vote or leaving the council vacates a seat" (leaves: Bool) {
  var town = small_town()
  if leaves {
    town.council.remove_member(town.ann)
  } else {
    town.council.change_member(town.ann, Member { name: "Ann", party: none, has_vote: false })
  }

  expect town.council.seat(town.parks, town.ann) is none
}

test "a committee can't shrink below its filled seats, and clearing it spares a pinned one" {
  var town = small_town()
  town.council.change_committee(town.parks, "Parks", 2, none)
  town.council.appoint(town.parks, town.bo, seat: Seat { is_pinned: true })
  expect town.council.change_committee(town.parks, "Parks", 1, none) fails Refusal.committee_full
  town.council.clear_seats()
  expect town.council.committees.get(town.parks)?.seats.keys() == [town.bo]
}

test "a saved council reads back, unless it has been edited to break a rule" {
  council = small_town().council
  saved = json.encode(council)
  expect json.try_decode<Council>(saved) == council
  voteless = saved.replace(`"Ann","party":1,"has_vote":true`, `"Ann","party":1,"has_vote":false`)
  expect json.try_decode<Council>(voteless) is none
}

test "a wish, a bar or a pair has to name committees that exist" {
  var town = small_town()
  gone = CommitteeId(9)
  cy = each(
    Member { name: "Cy", party: PartyId(1), wishes: [town.parks, gone] },
    Member { name: "Cy", party: PartyId(1), barred_from: [gone] },
  )
  expect town.council.add_member(cy) fails Refusal.unknown
  expect town.council.change_member(town.bo, cy) fails Refusal.unknown
  expect town.council.set_rules(Rules { kept_apart: [(town.parks, gone)] }) fails Refusal.unknown
  expect town.council.set_rules(Rules {
    kept_apart: [(town.parks, town.parks)],
  }) fails Refusal.same_committee
}

test "a saved council isn't read if it names a missing committee, or keeps one apart from itself" {
  var council = small_town().council
  council.add_committee("Roads", 1)
  saved = json.encode(council)
  (field, good, bad) = each(
    ("kept_apart", "[1,2]", "[1,9]"),
    ("kept_apart", "[2,1]", "[9,1]"),
    ("kept_apart", "[1,2]", "[1,1]"),
    ("wishes", "1,2", "1,9"),
    ("barred_from", "2", "9"),
  )
  empty = "\"{field}\":[]"
  expect json.try_decode<Council>(saved.replace(empty, "\"{field}\":[{good}]")) is not none
  expect json.try_decode<Council>(saved.replace(empty, "\"{field}\":[{bad}]")) is none
}

test "a handover doesn't give a vote to someone whom the clerk seated without one" {
  var town = small_town()
  town.council.appoint(town.parks, town.bo, seat: Seat { has_vote: false })
  handover = Handover { committee: town.parks, from: town.ann, to: town.bo }
  expect town.council.hand_over(handover) fails Refusal.already_seated
}
