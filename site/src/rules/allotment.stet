// The voting seats that each party is to have on each committee, as agreed before anyone is named.
import json { Json }
import ./council { CommitteeId, CommitteeSize, PartyId, Refusal }

// No committee has more seats than this.
pub type Figure = Int where 0 <= it <= 99

pub data Row { size: CommitteeSize, figures: Map<PartyId, Figure> }

// It records the strengths and the sizes that it was made for, since the council's may change.
pub type Allotment {
  pub readonly strengths: Map<PartyId, Int>,
  pub readonly rows: Map<CommitteeId, Row>,
}
  // Each committee's seats are all given out, among just those parties.
  // allow(slow-guard): it looks at each figure just once.
  claim every _, row in @rows { row.is_shared_among(@strengths) }

pub Allotment is Json

fn Row.is_shared_among(self, strengths: Map<PartyId, Int>) -> Bool {
  @figures.keys() == strengths.keys() and @figures.values().sum(it => Int(it)) == @size
}

pub fn Allotment.of(
  take strengths: Map<PartyId, Int>,
  take rows: Map<CommitteeId, Row>,
) -> Allotment? {
  if not rows.all((_, row) => row.is_shared_among(strengths)) { return none }
  Allotment { strengths, rows }
}

pub fn Allotment.seats(self, committee: CommitteeId, party: PartyId) -> Int {
  @rows.get(committee)?.figures.get(party) else 0
}

pub fn Allotment.total(self, party: PartyId) -> Int {
  @rows.keys().sum(committee => @seats(committee, party))
}

pub fn Allotment.move_seat(edit self, committee: CommitteeId, from: PartyId, to: PartyId) {
  claim succeeds == (old @seats(committee, from) > 0 and @strengths.has(to) and from != to)
  claim if fails { self == old self }
  claim if succeeds {
    @seats(committee, from) == old @seats(committee, from) - 1
      and @seats(committee, to) == old @seats(committee, to) + 1
  }

  claim every id: CommitteeId {
    every party: PartyId {
      (id == committee and (party == from or party == to))
        or @seats(id, party) == old @seats(id, party)
    }
  }

  edit row = @rows.get(committee) else fail Refusal.unknown
  giver = row.figures.get(from) else fail Refusal.unknown
  taker = row.figures.get(to) else fail Refusal.unknown
  if giver == 0 or from == to { fail Refusal.no_seat_to_move }
  row.figures[from] = giver - 1
  row.figures[to] = taker + 1
}
