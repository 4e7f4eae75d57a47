// A party's seats across all committees: a mark for each, with its fair range underlined.
import ../rules/balance { Standing }
import ./parts { color_class }

pub view Gauge(standing: Standing) {
  range = standing.range()

  <div
    class="gauge {color_class(standing.party)}"
    role="img"
    aria-label="Holds {standing.held}, and its fair range is {range.text()}"
  >
    for number in 1..=max(range.high, standing.held) {
      <span
        class.taken={number <= standing.held}
        class.in-range={range.has(number)}
        class.extra={number > range.high}
      ></span>
    }
  </div>
}
