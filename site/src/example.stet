// An invented town, for a first visit. Its draft shows what the page is for: every committee is
// within range, but one party has been rounded up too often, and one councilor has a clash.
import ./rules/council { Color, CommitteeId, Council, Member, Party, PartyId, Rules, Seat }
import ./rules/meeting { Day, Meeting, Week }

pub const name = "Alderwick Town Council"

table Group | title: Str       | initials: Str | color: Color {
  civic     | "Civic Alliance" | "CIV"         | :blue
  progress  | "Progress"       | "PRO"         | :purple
  green     | "Green Town"     | "GRN"         | :green
  riverside | "Riverside"      | "RIV"         | :amber
}

table Body  | title: Str     | size: Int {
  planning  | "Planning"     | 11
  finance   | "Finance"      | 9
  works     | "Public Works" | 8
  parks     | "Parks"        | 7
  licensing | "Licensing"    | 6
  audit     | "Audit"        | 5
  personnel | "Personnel"    | 4
  ethics    | "Ethics"       | 3
}

// Ids are given out in order, from 1.
fn Body.id(self) -> CommitteeId { CommitteeId(Int(self) + 1) }

fn Group.id(self) -> PartyId { PartyId(Int(self) + 1) }

// The times are written as on a 24-hour clock, so 1730 is half past five.
fn meets(weeks: List<Week>, day: Day, from: Int, to: Int) -> Meeting {
  Meeting { day, weeks, starts: from / 100 * 60 + from % 100, ends: to / 100 * 60 + to % 100 }
}

fn Body.meeting(self) -> Meeting {
  match self {
    :planning => meets([:first, :third], :tuesday, 1800, 2030)
    :finance => meets([:second], :monday, 1800, 2000)
    :works => meets([:second, :fourth], :wednesday, 1730, 1930)
    :parks => meets([:last], :wednesday, 1830, 2030)
    :licensing => meets([:third], :tuesday, 1700, 1830)
    :audit => meets([:first], :thursday, 1600, 1730)
    :personnel => meets([:second], :monday, 1600, 1730)
    :ethics => meets([:first], :thursday, 1800, 1930)
  }
}

// Each councilor's name, party, wishes and seats.
const councilors: List<(Text, Group, List<Body>, List<Body>)> = [
  ("Margaret Okafor", :civic, [:finance, :personnel], [:finance, :personnel, :planning]),
  ("Tom Hallworth", :civic, [:planning, :works], [:planning, :licensing]),
  ("Priya Raman", :civic, [:finance, :planning], [:finance, :works]),
  ("Gordon Leith", :civic, [:planning, :audit], [:planning, :audit]),
  ("Helen Voss", :civic, [:parks, :ethics], [:parks, :licensing, :ethics]),
  ("Daniel Achebe", :civic, [:planning, :finance], [:finance, :planning]),
  ("Ruth Calloway", :civic, [:parks, :licensing], [:parks, :personnel, :licensing]),
  ("Victor Szabo", :civic, [:works, :audit], [:works, :audit]),
  ("Anne Whitlock", :civic, [:parks, :planning], [:planning, :parks]),
  ("Samir Haddad", :civic, [:licensing, :finance, :works], [:finance, :works]),
  ("Joan Mercer", :progress, [:finance, :personnel], [:finance, :personnel]),
  ("Luis Ortega", :progress, [:works, :planning], [:planning, :works]),
  ("Keisha Bell", :progress, [:planning, :parks], [:planning, :parks]),
  ("Owen Pritchard", :progress, [:planning, :works, :licensing], [:works, :licensing]),
  ("Mei Tanaka", :progress, [:ethics, :finance], [:finance, :ethics]),
  ("Frank Doyle", :progress, [:works, :audit], [:planning, :audit]),
  ("Nadia Karim", :progress, [:licensing, :parks], [:parks]),
  ("Iris Lindqvist", :green, [:planning, :finance], [:planning, :finance]),
  ("Ben Adeyemi", :green, [:works, :planning], [:planning, :works]),
  ("Clara Moreau", :green, [:parks, :ethics, :audit], [:parks, :audit]),
  ("Hugo Brandt", :green, [:finance, :works], [:finance, :works]),
  ("Tess Nakamura", :green, [:parks, :personnel], [:licensing, :personnel]),
  ("Walter Finch", :riverside, [:planning, :works], [:planning, :works]),
  ("Rosa Delgado", :riverside, [:parks, :finance], [:finance]),
  ("Colin Ames", :riverside, [:audit, :licensing], [:licensing]),
]

pub fn town() -> Council {
  build() catch _ { panic("the example breaks a rule") }
}

fn build() -> Council {
  var made = Council()
  made.name = name
  for group in Group.all {
    made.add_party(Party { name: group.title, initials: group.initials, color: group.color })
  }

  for body in Body.all {
    made.add_committee(body.title, body.size, meeting: body.meeting())
  }

  made.set_rules(Rules {
    fewest_seats: 1,
    most_seats: 3,
    minutes_between_meetings: 15,
    kept_apart: [(Body.finance.id(), Body.audit.id())],
  })

  for (person, group, wishes, seats) in councilors {
    enroll(
      edit made,
      Member { name: person, party: group.id(), wishes: wishes.map(body => body.id()) },
      seats,
    )
  }

  enroll(
    edit made,
    Member { name: "Mayor Edith Marsh", party: Group.civic.id(), has_vote: false },
    [:finance, :personnel],
  )
  enroll(edit made, Member { name: "Zoe Park (youth)", party: none, has_vote: false }, [:parks])
  made
}

fn enroll(edit made: Council, member: Member, seats: [Body]) {
  id = made.add_member(member)
  for body in seats {
    made.appoint(body.id(), id, seat: Seat { has_vote: member.has_vote })
  }
}
