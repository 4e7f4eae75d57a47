// The two kinds of balance, each reported by itself.
import ../desk
import ../words
import ./committee_grid { CommitteeGrid }
import ./parts { Panel }
import ./rounding_chart { RoundingCharts }
import ./share_table { ShareTable }

pub view BalanceScreen() {
  <div class="sheet">
    <Panel
      title="Overall balance"
      note="Each party's share of all {words.seats(desk.council.seat_count())}: the seats, times its strength, divided by the councilors with a vote."
    >
      <ShareTable tally={desk.overall} label="Overall balance"/>
    </Panel>
    <Panel
      title="Where the rounding went"
      note="Nobody can hold part of a seat, so each committee gives a party a little more or less than its share. When every seat is filled, those gains and losses have to add up to less than one seat, inside the shaded band."
    >
      <RoundingCharts/>
    </Panel>
    <Panel
      title="Committee balance"
      note="The seats that each party holds, against the whole numbers just below and above its share."
    >
      <CommitteeGrid/>
    </Panel>
  </div>
}
