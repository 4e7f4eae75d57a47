// A slow, plain judge of a slate, written from README.md. It reads a council's fields, and calls
// none of the code that works out shares, clashes or breaches.
import ./council { Committee, CommitteeId, Council, MemberId, PartyId }
import ./meeting { Meeting }

pub type Fault =
  | unfair_on(CommitteeId, PartyId)
  | unfair_overall(PartyId)
  | clash(MemberId, CommitteeId, CommitteeId)
  | barred(MemberId, CommitteeId)
  | kept_apart(MemberId, CommitteeId, CommitteeId)
  | too_many(MemberId)
  | too_few(MemberId)
  | no_control(PartyId, CommitteeId)
  | over_allotted(CommitteeId, PartyId)

// `faults` has the size of each in seats, and `to_mend` is what an exchange should bring down.
// `beyond_filling` has, for each tally, the seats that are owed and can no longer be given.
// `out_at_best` is the seats by which the parties would be out overall, at the fairest finish.
pub data Judgment {
  faults: Map<Fault, Int> = Map(),
  to_mend: Int = 0,
  beyond_filling: List<Int> = [],
  out_at_best: Int = 0,
  wish_points: Int = 0,
}

pub fn Judgment.is_no_worse_than(self, before: Judgment) -> Bool {
  @faults.all((fault, size) => size <= (before.faults.get(fault) else 0))
    and @out_at_best <= before.out_at_best
    and every at in 0..@beyond_filling.size { @beyond_filling[at] <= before.beyond_filling[at] }
}

pub fn Judgment.has_party_out(self) -> Bool {
  @faults.any((fault, _) => fault is :unfair_on(_, _) | :unfair_overall(_))
}

// The lack of a fair finish is a fault to mend only while no party is out of its range.
pub fn Judgment.mended_since(self, before: Judgment) -> Int {
  before.to_mend
    - @to_mend
    + if before.has_party_out() { 0 } else { before.out_at_best - @out_at_best }
}

// A table in force takes the place of the ranges, the fair finish and the majority rule.
pub fn judge(council: Council) -> Judgment {
  var found = Judgment {}
  strengths = strengths_in(council)
  if council.allotment is some(kept)
      and kept.strengths == strengths
      and kept.rows.map((id, it) => (id, it.size))
        == council.committees.map((id, it) => (id, it.size)) {
    var rooms = Map<PartyId, Int>()
    for id, row in kept.rows {
      committee = council.committees[id]
      for party, figure in row.figures {
        left = figure - held(council, committee, party)
        found.note(:over_allotted(id, party), -left)
        rooms.get_or_insert(party, 0) += left.clamp(0, vacant(committee))
      }
    }

    found.weigh_members(council, rooms)
    return found
  }

  for id, committee in council.committees {
    found.weigh_balance(council, strengths, [committee], party => :unfair_on(id, party))
    for party, strength in strengths {
      if council.rules.majority_keeps_control and 2 * strength > strengths.values().sum() {
        others = committee.size - vacant(committee) - held(council, committee, party)
        found.note(:no_control(party, id), others - (committee.size - 1) / 2)
      }
    }
  }

  found.weigh_balance(
    council,
    strengths,
    council.committees.values(),
    party => :unfair_overall(party),
  )
  found.weigh_members(council, Map())
  found.out_at_best = out_at_best(council, strengths)
  found
}

fn Judgment.note(edit self, fault: Fault, size: Int) {
  if size <= 0 { return }
  @faults[fault] = size
  @to_mend += size
}

fn strengths_in(council: Council) -> Map<PartyId, Int> {
  var found = Map<PartyId, Int>()
  for id, party in council.parties {
    found[id] = party.unnamed + council.members.count((_, it) => it.has_vote and it.party == id)
  }

  found
}

fn vacant(committee: Committee) -> Int {
  committee.size - committee.seats.count((_, it) => it.has_vote)
}

fn held(council: Council, committee: Committee, party: PartyId) -> Int {
  committee.seats.count((id, seat) => seat.has_vote and council.members.get(id)?.party == party)
}

fn Judgment.weigh_balance(
  edit self,
  council: Council,
  strengths: Map<PartyId, Int>,
  committees: [Committee],
  fault: fn(PartyId) -> Fault,
) {
  (seats, vacancies) = (committees.sum(it => Int(it.size)), committees.sum(vacant))
  voters = max(strengths.values().sum(), 1)
  var below = List<(PartyId, Int)>()
  for party, strength in strengths {
    whole_seats_over =
      (committees.sum(it => held(council, it, party)) * voters - strength * seats) / voters
    @note(fault(party), whole_seats_over)
    if whole_seats_over < 0 { below.push((party, -whole_seats_over)) }
  }

  @beyond_filling.push(max(below.sum(it => it.1) - vacancies, 0))
  if below.sum(it => it.1) > vacancies {
    for (party, size) in below { @note(fault(party), size) }
    @to_mend -= vacancies  // Filling can still mend that many.
  }
}

// The fewest and the most seats that a party may have.
data Span { least: Int, most: Int }

fn fair_spans(strengths: Map<PartyId, Int>, seats: Int) -> List<Span> {
  voters = max(strengths.values().sum(), 1)
  strengths.values()
    .map(it => Span { least: it * seats / voters, most: (it * seats + voters - 1) / voters })
}

// Tries every way to give the vacant seats to parties, for one that meets every range.
pub fn has_fair_finish(council: Council) -> Bool {
  strengths = strengths_in(council)
  var totals = Set.of([List.filled(strengths.size, 0)])
  for _, committee in council.committees {
    var next = Set<List<Int>>()
    for ending in fair_endings(council, strengths, committee) {
      for total in totals {
        next.add(List.filled_by(total.size, at => total[at] + ending[at]))
      }
    }

    totals = next
  }

  fair = fair_spans(strengths, council.committees.values().sum(it => Int(it.size)))
  totals.any(total => every at in 0..fair.size { fair[at].least <= total[at] <= fair[at].most })
}

// Each way in which the parties could fairly share a committee, with the seats that they hold.
fn fair_endings(
  council: Council,
  strengths: Map<PartyId, Int>,
  committee: Committee,
) -> List<List<Int>> {
  var endings: List<List<Int>> = [[]]
  for at, span in fair_spans(strengths, committee.size) {
    least = max(span.least, held(council, committee, strengths.keys()[at]))
    var longer = List<List<Int>>()
    for seats in least..=span.most { longer.append(endings.map(it => it + [seats])) }
    endings = longer
  }

  endings.filter(it => it.sum() == committee.size)
}

// What each party could end with, if the committee is finished as fairly as it can be.
fn final_spans(council: Council, strengths: Map<PartyId, Int>, committee: Committee) -> List<Span> {
  now = strengths.keys().map(party => held(council, committee, party))
  fair = fair_spans(strengths, committee.size)
  made_up = List.filled_by(now.size, at => max(now[at], fair[at].least))
  List.filled_by(now.size, at => if made_up.sum() <= committee.size {
    Span { least: made_up[at], most: max(now[at], fair[at].most) }
  } else {
    Span { least: now[at], most: made_up[at] }
  })
}

// A group has a bit for each party that's in it.
fn together(spans: [Span], group: Int) -> Span {
  var total = Span { least: 0, most: 0 }
  for at, span in spans {
    if ((group >> at) & 1) == 0 { continue }
    total.least += span.least
    total.most += span.most
  }

  total
}

// This tries every group of parties, for the one that's bound to end furthest below its range and
// the one that's bound to end furthest above it.
fn out_at_best(council: Council, strengths: Map<PartyId, Int>) -> Int {
  finals =
    council.committees.values().map(it => (Int(it.size), final_spans(council, strengths, it)))
  fair = fair_spans(strengths, finals.sum(it => it.0))
  var below = 0, above = 0
  for group in 0..(1 << strengths.size) {
    var least = 0, most = 0
    for (size, spans) in finals {
      (own, others) = (together(spans, group), together(spans, ~group))
      least += max(own.least, size - others.most)
      most += min(own.most, size - others.least)
    }

    below = max(below, together(fair, group).least - most)
    above = max(above, least - together(fair, group).most)
  }

  below + above
}

// `rooms` has the vacant seats that a table still allows each party, and is empty if there's none.
fn Judgment.weigh_members(edit self, council: Council, rooms: Map<PartyId, Int>) {
  var lacking = List<(MemberId, Int)>()
  for id, member in council.members {
    var sits_on = List<CommitteeId>(), votes = 0
    for here, committee in council.committees {
      seat = committee.seats.get(id) else continue
      if member.barred_from.has(here) { @note(:barred(id, here), 1) }
      for there in sits_on {
        if clash(council, here, there) { @note(:clash(id, min(here, there), max(here, there)), 1) }
      }

      sits_on.push(here)
      if not seat.has_vote { continue }
      votes += 1
      if member.wishes.find(here) is some(rank) { @wish_points += [4, 2, 1][min(rank, 2)] }
    }

    for (a, b) in council.rules.kept_apart {
      if sits_on.has(a) and sits_on.has(b) { @note(:kept_apart(id, a, b), 1) }
    }

    if council.rules.most_seats is some(most) { @note(:too_many(id), votes - most) }
    if member.has_vote {
      lacking.push((id, max(council.rules.fewest_seats - votes, 0)))
    }
  }

  var counted = lacking.sum(it => it.1)
  for party, room in rooms {
    own = lacking.filter(it => council.members[it.0].party == party)
    no_room_for = own.sum(it => it.1) - room
    if no_room_for <= 0 { continue }
    counted -= no_room_for
    for (id, size) in own { @note(:too_few(id), size) }
    lacking.retain(it => council.members[it.0].party != party)
  }

  if counted > council.committees.values().sum(vacant) {
    for (id, size) in lacking { @note(:too_few(id), size) }
  }
}

// The random towns meet in the daytime, with short gaps. meeting.tests tries longer ones.
fn clash(council: Council, first: CommitteeId, second: CommitteeId) -> Bool {
  a = council.committees.get(first)?.meeting else return false
  b = council.committees.get(second)?.meeting else return false
  gap = council.rules.minutes_between_meetings
  if a.day != b.day or a.ends + gap <= b.starts or b.ends + gap <= a.starts { return false }
  [4, 5].any(weeks => weeks_of(a, weeks).any(week => weeks_of(b, weeks).has(week)))
}

fn weeks_of(meeting: Meeting, weeks_in_month: Int) -> List<Int> {
  meeting.weeks.map(week => if week == :last { weeks_in_month } else { Int(week) + 1 })
}
