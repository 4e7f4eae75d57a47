import ./council { Council, Member, Party }
import ./helpers { allot, allotted, change_member, change_rules, meet_at, unnamed_council_of }

const first = CommitteeId(1)
const a = PartyId(1)
const b = PartyId(2)

fn small_town() -> Council {
  var town = unnamed_council_of([4, 2], [3, 3])
  allot(edit town, "2 1; 3 0")
  town
}

test "a seat moves from one party to another, so long as there's one to move" {
  var town = small_town()
  town.move_allotted_seat(first, b, a)
  expect allotted(town) == "3 0; 3 0"
  expect town.move_allotted_seat(first, b, a) fails Refusal.no_seat_to_move
  expect town.move_allotted_seat(first, a, a) fails Refusal.no_seat_to_move
  expect town.move_allotted_seat(first, a, PartyId(3)) fails Refusal.unknown
  expect allotted(town) == "3 0; 3 0"
}

test "names, meetings and rules leave a table in force" {
  var town = small_town()
  town.appoint(first, town.add_member(Member { name: "A1", party: a }))
  town.add_member(Member { name: "Mayor", party: a, has_vote: false })
  town.change_party(b, Party { name: "Birch", initials: "BI", color: :red, unnamed: 2 })
  town.change_committee(first, "Planning", 3, none)
  meet_at(edit town, 2, 18)
  change_rules(edit town, rules => rules.majority_keeps_control = true)
  expect allotted(town) == "2 1; 3 0"
}

test "a table is out of date for just as long as a strength or a size differs" {
  var town = small_town()
  town.set_strength(b, 3)
  expect town.has_outdated_allotment()
  expect town.move_allotted_seat(first, a, b) fails Refusal.unknown
  town.set_strength(b, 2)
  expect allotted(town) == "2 1; 3 0"

  town.change_committee(first, "Planning", 4, none)
  expect town.has_outdated_allotment()
  town.change_committee(first, "Planning", 3, none)
  expect allotted(town) == "2 1; 3 0"

  town.add_member(Member { name: "A1", party: a })
  change_member(edit town, "A1", it => it.has_vote = false)
  expect town.has_outdated_allotment()
}

test "a table is out of date for just as long as there's another party or committee" {
  var town = small_town()
  party = town.add_party(Party { name: "C", initials: "C", color: :red })
  expect town.has_outdated_allotment()
  town.remove_party(party)
  committee = town.add_committee("Parks", 3)
  expect town.has_outdated_allotment()
  town.remove_committee(committee)
  expect allotted(town) == "2 1; 3 0"
}

test "a newcomer doesn't inherit the figures of a party or a committee that was removed" {
  var town = small_town()
  if each("party", "committee") == "party" {
    town.remove_party(b)
    town.add_party(Party { name: "C", initials: "C", color: :red, unnamed: 2 })
  } else {
    town.remove_committee(CommitteeId(2))
    town.add_committee("Parks", 3)
  }

  expect town.has_outdated_allotment()
}

test "a saved table reads back, in force or not, unless it has been edited so as not to add up" {
  var town = small_town()
  town.set_strength(b, each(2, 3))
  saved = json.encode(town)
  expect json.try_decode<Council>(saved) == town

  figures = each(
    "[[1,3],[2,1]]",
    "[[1,1],[2,1]]",
    "[[1,4],[2,-1]]",
    "[[1,2],[3,1]]",
    "[[1,3]]",
    "[[1,9223372036854775807],[2,1]]",
  )
  expect json.try_decode<Council>(saved.replace("[[1,2],[2,1]]", figures)) is none
}

test "a council that was saved before there were tables opens without one" {
  saved = `{"stet_version":2,"name":"Elmby","parties":[],"members":[],"committees":[]}`
  expect json.try_decode<Council>(saved) is some(town) and town.allotment is none
}
