// Small councils for the rules' tests.
import random
import ./allotment { Allotment, Figure, Row }
import ./council { CommitteeId, Council, Member, MemberId, Party, PartyId, Rules, Seat }
import ./meeting { Day, Meeting, Week }

// The parties are A, B, C and so on, and A's members are A1, A2 and so on. The committees are
// numbered from 1.
pub fn council_of(strengths: [Int], sizes: [Int]) -> Council {
  var made = Council()
  for index, strength in strengths {
    name = "{Char(u8(65 + index))}"
    party = made.add_party(Party { name, initials: name, color: :blue })
    for number in 1..=strength { made.add_member(Member { name: "{name}{number}", party }) }
  }

  for index, size in sizes { made.add_committee("Committee {index + 1}", size) }
  made
}

// The same, with no names entered.
pub fn unnamed_council_of(strengths: [Int], sizes: [Int]) -> Council {
  var made = council_of(strengths.map(_ => 0), sizes)
  for at, party in made.parties.keys() { made.set_strength(party, strengths[at]) }
  made
}

// Gives the council a table that's written a committee at a time, such as "2 1; 1 2".
pub fn allot(edit council: Council, written: Str) {
  parties = council.parties.keys()
  var rows = Map<CommitteeId, Row>()
  for at, line in written.split(';').list() {
    var figures = Map<PartyId, Figure>()
    for column, word in line.words().list() {
      figures[parties[column]] = word.to_int() else panic("that isn't a number")
    }

    rows[council.committees.keys()[at]] = Row {
      size: council.committees.values()[at].size,
      figures,
    }
  }

  council.set_allotment(Allotment.of(council.strengths(), rows) else panic("it doesn't add up"))
}

// The table that's in force, written in that way.
pub fn allotted(council: Council) -> Text? {
  (try council.allotment_in_force()).rows.values()
    .map(row => row.figures.values().map(it => "{it}").join(" "))
    .join("; ")
}

// Each committee has a name, a size and the members who are seated on it.
pub fn board_of(strengths: [Int], committees: [(Str, Int, Str)]) -> Council {
  var made = council_of(strengths, [])
  for at, (name, size, members) in committees {
    made.add_committee(name, size)
    seat(edit made, at + 1, members)
  }

  made
}

// Strengths are 4 and 2, and both committees are full and fair.
pub fn fair_board() -> Council {
  board_of([4, 2], [("Planning", 3, "A1 A2 B1"), ("Finance", 3, "A3 A4 B2")])
}

pub fn id_of(council: Council, name: Str) -> MemberId {
  council.members.keys().first_where(id => council.member_name(id) == name)
    else panic("no such member")
}

// Gives a voting seat to each of the members in a text such as "A1 B2".
pub fn seat(edit council: Council, committee: Int, names: Str) {
  for name in names.words() {
    council.appoint(CommitteeId(committee), id_of(council, name))
  }
}

pub fn change_member(edit council: Council, name: Str, change: fn(edit Member)) {
  id = id_of(council, name)
  var member = council.members.get(id) else panic("no such member")
  change(edit member)
  council.change_member(id, member)
}

pub fn change_rules(edit council: Council, change: fn(edit Rules)) {
  var rules = council.rules
  change(edit rules)
  council.set_rules(rules)
}

// The committee meets for two hours.
pub fn meet_at(
  edit council: Council,
  number: Int,
  hour: Int,
  day: Day = :monday,
  weeks: List<Week> = [:first],
) {
  committee = council.committees.get(CommitteeId(number)) else panic("no such committee")
  meeting = Meeting { day, weeks, starts: hour * 60, ends: (hour + 2) * 60 }
  council.change_committee(CommitteeId(number), committee.name, committee.size, meeting)
}

// A small council with no rules, and committees that it's large enough to fill.
pub fn random_council(edit rng: random.Rng) -> Council {
  strengths = List.filled_by(2 + rng.below(3), _ => 1 + rng.below(5))
  sizes = List.filled_by(2 + rng.below(3), _ => 1 + rng.below(min(strengths.sum(), 5)))
  var made = council_of(strengths, sizes)
  for member in made.members.values() {
    var wishes = made.committees.keys()
    rng.shuffle(edit wishes)
    wishes.truncate(rng.below(4))
    change_member(edit made, member.name, it => it.wishes = wishes)
  }

  made
}

pub fn add_random_rules(edit council: Council, edit rng: random.Rng) {
  council.set_rules(Rules {
    fewest_seats: rng.below(2),
    most_seats: 1 + rng.below(3),
    majority_keeps_control: rng.below(2) == 0,
    kept_apart: if rng.below(2) == 0 { [(CommitteeId(1), CommitteeId(2))] } else { [] },
  })

  change_member(edit council, "A1", it => it.barred_from = [CommitteeId(1)])
  for number in 1..=council.committees.size { meet_at(edit council, number, 12 + rng.below(9)) }
}

// Fills seats with no regard to fairness, and pins a few.
pub fn seat_at_random(edit council: Council, edit rng: random.Rng, vacancies_each: Int) {
  for id in council.committees.keys() {
    var members = council.members.keys()
    rng.shuffle(edit members)
    members.truncate(max((council.committees.get(id)?.size else 0) - vacancies_each, 0))
    for member in members {
      council.appoint(id, member, seat: Seat { is_pinned: rng.below(6) == 0 })
    }
  }
}
