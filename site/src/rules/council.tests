fn with_party(strength: Strength) -> (Council, PartyId) {
  var council = Council()
  id = council.add_party(Party { name: "Oak", initials: "O", color: :green, unnamed: strength })
  (council, id)
}

test "naming councilors uses up a party's strength, and only then adds to it" {
  var (council, oak) = with_party(2)
  var strengths = List<Int>()
  for name in ["Ann", "Bo", "Cy"] {
    council.add_member(Member { name, party: oak })
    strengths.push(council.strength(oak))
  }

  expect strengths == [2, 2, 3]
}

test "a member without a vote adds nothing to their party or to the council" {
  var (council, oak) = with_party(2)
  council.add_member(Member { name: "The mayor", party: oak, has_vote: false })
  expect (council.strength(oak), council.voters()) == (2, 2)

  ann = council.add_member(Member { name: "Ann", party: oak })
  council.change_member(ann, Member { name: "Ann", party: oak, has_vote: false })
  expect (council.strength(oak), council.voters()) == (1, 1)
}

test "only someone without a vote can be in no party" {
  var council = Council()
  expect council.add_member(Member { name: "Ann", party: none }) fails Refusal.needs_party
  council.add_member(Member { name: "Ann", party: none, has_vote: false })
  expect council.members.size == 1
}

test "a party's members go with it" {
  var (council, oak) = with_party(2)
  council.add_member(Member { name: "Ann", party: oak })
  council.add_member(Member { name: "Bo", party: none, has_vote: false })
  council.remove_party(oak)
  expect council.members.values().map(member => member.name) == ["Bo"]
}

test "a new committee inherits no wishes or rules from one that was removed" {
  var (council, oak) = with_party(2)
  parks = council.add_committee("Parks", 3)
  roads = council.add_committee("Roads", 3)
  council.rules.kept_apart.push((parks, roads))
  ann = council.add_member(Member {
    name: "Ann",
    party: oak,
    wishes: [roads, parks],
    barred_from: [roads],
  })

  council.remove_committee(roads)
  expect council.members.get(ann) == Member { name: "Ann", party: oak, wishes: [parks] }
  expect council.rules.kept_apart.is_empty()
}
