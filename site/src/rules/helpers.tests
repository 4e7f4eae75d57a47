// Small councils for the rules' tests.
import ./council { CommitteeId, Council, Member, MemberId, Party }
import ./meeting { Meeting }

// The parties are A, B, C and so on, and A's members are A1, A2 and so on. The committees are
// numbered from 1.
pub fn council_of(strengths: [Int], sizes: [Int]) -> Council {
  var made = Council()
  for index, strength in strengths {
    name = "{Char(u8(65 + index))}"
    party = made.add_party(Party { name, initials: name, color: :blue })
    for number in 1..=strength { made.add_member(Member { name: "{name}{number}", party }) }
  }

  for index, size in sizes { made.add_committee("Committee {index + 1}", size) }
  made
}

pub fn id_of(council: Council, name: Str) -> MemberId {
  council.members.keys().first_where(id => council.member_name(id) == name)
    else panic("no such member")
}

// Gives a voting seat to each of the members in a text such as "A1 B2".
pub fn seat(edit council: Council, committee: Int, names: Str) {
  for name in names.words() {
    council.appoint(CommitteeId(committee), id_of(council, name))
  }
}

pub fn change_member(edit council: Council, name: Str, change: fn(edit Member)) {
  id = id_of(council, name)
  var member = council.members.get(id) else panic("no such member")
  change(edit member)
  council.change_member(id, member)
}

// The committee meets for two hours on the first Monday.
pub fn meet_at(edit council: Council, number: Int, hour: Int) {
  committee = council.committees.get(CommitteeId(number)) else panic("no such committee")
  meeting = Meeting { day: :monday, weeks: [:first], starts: hour * 60, ends: (hour + 2) * 60 }
  council.change_committee(CommitteeId(number), committee.name, committee.size, meeting)
}
