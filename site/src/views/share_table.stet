// The arithmetic behind one committee's tally or the overall one, with a row for each party.
import fields
import extra/data_table
import ../desk
import ../findings
import ../rules/balance { Standing, Tally }
import ../rules/council { CommitteeId }
import ./parts { Exact, PartyTag }

data Line { party: Text, position: Int }
pub Line is fields.Fields

const columns = [
  data_table.column("party", "Party", sortable: false, width: 180, cell_class: "wrap"),
  data_table.column("working", "Working", width: 130, has_data: false),
  data_table.column("share", "Exact share", width: 105, numeric: true, has_data: false),
  data_table.column("range", "Fair range", width: 95, numeric: true, has_data: false),
  data_table.column("held", "Seats held", width: 95, numeric: true, has_data: false),
  data_table.column("gain", "Difference", width: 100, numeric: true, has_data: false),
  data_table.column("verdict", "Result", width: 145, cell_class: "wrap", has_data: false),
]

pub view ShareTable(tally: Tally, label: Str, committee: CommitteeId? = none) {
  live lines = List.filled_by(tally.standings.size, position => Line {
    party: desk.council.party_name(tally.standings[position].party),
    position,
  })

  live table = data_table.table(@lines, line => "{line.position}", columns, is_paged: false)

  <data_table.Table
    table={@table}
    label={label}
    class="share-table"
    empty="There are no parties yet."
  >
    view cell(line, field) {
      if tally.standings.get(line.position) is some(standing) {
        <Cell committee={committee} tally={tally} standing={standing} field={field}/>
      }
    }
  </data_table.Table>
}

view Cell(committee: CommitteeId?, tally: Tally, standing: Standing, field: Str) {
  share = standing.share

  match field {
    "party" => <span class="tagged">
      <PartyTag party={standing.party}/>
      {desk.council.party_name(standing.party)}
    </span>
    "working" => "{share.seats} × {share.strength} ÷ {share.voters}"
    "share" => <Exact text={share.exact().text()}/>
    "range" => "{standing.range().text()}"
    "held" => <b>"{standing.held}"</b>
    "gain" => <Exact text={share.gain(standing.held).signed_text()}/>
    else => <Result committee={committee} tally={tally} standing={standing}/>
  }
}

view Result(committee: CommitteeId?, tally: Tally, standing: Standing) {
  match tally.verdict(standing) {
    :fair => <span class="success">"Within range"</span>
    :waiting => <span class="muted">"Owed {standing.range().shortfall(standing.held)}"</span>
    :short => <b class="danger">"{tally.distance(standing)} short"</b>
    :over => <b class="danger">"{tally.distance(standing)} over"</b>
  }
  if tally.verdict(standing) is :short | :over {
    {findings.mark(desk.council, standing.party, committee)}
  }
}
