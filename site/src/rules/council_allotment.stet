// Keeping a table of allotted seats with the council. No change to it moves a name.
part of council

// The table, while the parties, committees, strengths and sizes are those that it was made for.
pub fn Council.allotment_in_force(self) -> read Allotment? {
  claim (result is not none)
    == (@allotment is some(kept)
      and kept.strengths.keys() == @parties.keys()
      and kept.rows.keys() == @committees.keys()
      and (every party, _ in @parties { kept.strengths.get(party) == @strength(party) })
      and (every id, committee in @committees { kept.rows.get(id)?.size == committee.size }))

  claim if result is some(allotment) { @allotment == allotment }

  // It gives out exactly each committee's seats.
  claim if result is some(allotment) {
    every id, committee in @committees {
      @parties.keys().sum(party => allotment.seats(id, party)) == committee.size
    }
  }

  if @allotment is some(kept) and @fits(kept) { kept } else { none }
}

pub fn Council.is_allotted(self) -> Bool { @allotment_in_force() is not none }

pub fn Council.has_outdated_allotment(self) -> Bool {
  @allotment is not none and not @is_allotted()
}

pub fn Council.fits(self, allotment: Allotment) -> Bool {
  allotment.strengths.keys() == @parties.keys()
    and allotment.rows.keys() == @committees.keys()
    and allotment.strengths.all((party, strength) => @strength(party) == strength)
    and allotment.rows.all((id, row) => @committees.get(id)?.size == row.size)
}

pub fn Council.set_allotment(edit self, take allotment: Allotment?) {
  claim identical(self, Council { ..old self, allotment })

  @allotment = allotment
}

pub fn Council.move_allotted_seat(edit self, committee: CommitteeId, from: PartyId, to: PartyId) {
  claim identical(self, Council { ..old self, allotment: @allotment })
  claim if fails { self == old self } else { @is_allotted() }
  claim if succeeds and old @allotment is some(was) and @allotment is some(now) {
    now.seats(committee, from) == was.seats(committee, from) - 1
      and now.seats(committee, to) == was.seats(committee, to) + 1
      and (every id: CommitteeId {
        every party: PartyId {
          (id == committee and (party == from or party == to))
            or now.seats(id, party) == was.seats(id, party)
        }
      })
  }

  var allotment: Allotment = copy (@allotment_in_force() else fail Refusal.unknown)
  allotment.move_seat(committee, from, to)
  @allotment = allotment
}
