// The table of allotted seats, with each figure against its exact share.
import fields
import extra/data_table
import ../desk
import ../rules/allotment { Allotment }
import ../rules/balance
import ../rules/council { CommitteeId, PartyId }
import ./parts { Exact, party_field }

// The line of totals has no id.
data Line { id: Int?, committee: Text, seats: Int }
pub Line is fields.Fields

pub view AllotmentTable(allotment: Allotment, parties: [PartyId], shows_working: Bool = false) {
  live lines = allotment.rows.map((id, row) => Line {
    id: Int(id),
    committee: desk.council.committees.get(id)?.name else "(removed)",
    seats: row.size,
  })
    + [
      Line { id: none, committee: "Total", seats: allotment.rows.values().sum(it => Int(it.size)) },
    ]

  live columns = [
    data_table.column(
      "committee",
      "Committee",
      sortable: false,
      width: if shows_working { 140 } else { 170 },
      cell_class: "wrap",
    ),
    data_table.column("seats", "Seats", width: 60, has_data: false),
  ]
    + parties.map(
      id => data_table.column(
        party_field(id),
        desk.council.parties.get(id)?.name else "(removed)",
        width: if shows_working { 122 } else { 160 },
        has_data: false,
      )
    )
  live table = data_table.table(@lines, row_id, @columns, is_paged: false)

  <data_table.Table table={@table} label="Allotment" class="allotment-table pin-first">
    view cell(line, field) {
      if parties.first_where(it => party_field(it) == field) is some(party) {
        <Figure allotment={allotment} line={line} party={party} shows_working={shows_working}/>
      } else {
        <span class.total={line.id is none}>
          if field == "seats" { "{line.seats}" } else { {line.committee} }
        </span>
      }
    }
  </data_table.Table>
}

fn row_id(line: Line) -> Text {
  if line.id is some(id) { "{id}" } else { "total" }
}

// A table that's out of date isn't set against shares that it wasn't made for.
view Figure(allotment: Allotment, line: Line, party: PartyId, shows_working: Bool) {
  seats = if line.id is some(id) {
    allotment.seats(CommitteeId(id), party)
  } else {
    allotment.total(party)
  }

  share = balance.share_of(desk.council, party, line.seats)
  is_in_force = desk.allotment is not none
  is_out = is_in_force and not share.fair_range().has(seats)

  <div class="figure" class.worked={shows_working}>
    <b class.danger={is_out}>"{seats}"</b>
    if is_in_force {
      <div>
        if shows_working {
          <small>" {share.seats} × {share.strength} ÷ {share.voters}"</small>
        }
        <small>" share "<Exact text={share.exact().text()}/></small>
        <small>" range {share.fair_range().text()}"</small>
        if is_out { <small class="danger">" out of range"</small> }
      </div>
    }
  </div>
}
