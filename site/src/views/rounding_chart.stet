// How each party's roundings add up. Each bar starts where the one above it ended.
import ../desk
import ../findings
import ../rules/council { PartyId }
import ../rules/fraction { Fraction }
import ../rules/rounding
import ./parts { Exact, PartyTag, color_class }

pub view RoundingCharts() {
  live parties = desk.council.parties.keys()

  // All the charts have one scale, with a little room beyond the longest bar.
  live furthest = @parties
    .flat_map(party => rounding.of(desk.council, party))
    .map(it => it.running.approximate().abs())
    .max()
  live reach = max((@furthest else 0.0) * 1.1, 2.0)

  <div class="charts">
    for party in @parties { <Chart party={party} reach={@reach}/> }
  </div>
}

view Chart(party: PartyId, reach: F64) {
  live steps = rounding.of(desk.council, party)

  <figure class="chart {color_class(party)}">
    <figcaption>
      <b class="tagged"><PartyTag party={party}/>{desk.council.party_name(party)}</b>
      <small>{findings.describe_rounding(desk.council, party)}</small>
    </figcaption>
    for id, committee in desk.council.committees key id {
      <div class="step">
        <span>{committee.name}</span>
        if @steps.first_where(it => it.committee == id) is some(step) {
          <Bar length={step.gain} end={step.running} reach={reach}/>
        } else {
          <Track reach={reach}/>
          <span class="amount muted">"open"</span>
        }
      </div>
    }
    if @steps.last() is some(last) {
      <div class="step total">
        <span>
          if @steps.size == desk.council.committees.size { "In all" } else { "So far" }
        </span>
        <Bar length={last.running} end={last.running} reach={reach}/>
      </div>
    }
    <div class="step" aria-hidden="true">
      <div class="axis">
        for (seats, label) in [(-1, "−1"), (0, "0"), (1, "+1")] key seats {
          <span style.left="{percent(F64(seats), reach)}%">{label}</span>
        }
      </div>
    </div>
  </figure>
}

view Bar(length: Fraction, end: Fraction, reach: F64) {
  from = percent(end.approximate() - length.approximate(), reach)
  to = percent(end.approximate(), reach)

  <Track reach={reach}>
    <div
      class="bar"
      class.loss={length.numerator < 0}
      style.left="{min(from, to)}%"
      style.width="{(to - from).abs()}%"
    ></div>
  </Track>
  <span class="amount"><Exact text={length.signed_text()}/></span>
}

view Track(reach: F64, children: view()) {
  <div class="track">
    <div
      class="band"
      style.left="{percent(-1.0, reach)}%"
      style.right="{percent(-1.0, reach)}%"
    ></div>
    children()
  </div>
}

// How far across the track a gain of this many seats comes.
fn percent(seats: F64, reach: F64) -> F64 { 50.0 + 50.0 * seats / reach }
