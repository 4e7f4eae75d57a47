// Every party's seats on every committee, each against its exact share.
import fields
import extra/data_table
import ../desk
import ../findings
import ../rules/balance { Tally }
import ../rules/council { CommitteeId }
import ./parts { Exact, Held, is_party_field, party_field }

data Line { id: Int, committee: Text, seats: Int, vacant: Int }
pub Line is fields.Fields

pub view CommitteeGrid() {
  live lines = desk.council.committees.map((id, it) => Line {
    id: Int(id),
    committee: it.name,
    seats: it.size,
    vacant: it.vacancies(),
  })

  live columns = [
    data_table.column("committee", "Committee", cell_class: "wrap"),
    data_table.column("seats", "Seats", width: 90),
    data_table.column("vacant", "Vacant", width: 90),
  ]
    + desk.council.parties.map(
      (id, party) => data_table.column(
        party_field(id),
        party.name,
        width: 200,
        cell_class: "wrap",
        has_data: false,
      )
    )
  live table = data_table.table(@lines, line => "{line.id}", @columns, is_paged: false)

  <data_table.Table
    table={@table}
    label="Committee balance"
    class="committee-grid pin-first"
    empty="There are no committees yet."
  >
    view cell(line, field) {
      if is_party_field(field)
          and desk.council.committees.get(CommitteeId(line.id)) is some(committee) {
        <PartyCell
          id={CommitteeId(line.id)}
          tally={balance.on_committee(desk.council, committee)}
          field={field}
        />
      } else {
        "{@table.cell_text(line, field)}"
      }
    }
  </data_table.Table>
}

view PartyCell(id: CommitteeId, tally: Tally, field: Str) {
  standing = tally.standings.first_where(it => party_field(it.party) == field) else return

  <Held standing={standing} verdict={tally.verdict(standing)}/>
  if tally.verdict(standing) is :short | :over { {findings.mark(desk.council, standing.party, id)} }
  <small class="muted">" · share "<Exact text={standing.share.exact().text()}/></small>
}
