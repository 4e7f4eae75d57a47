// A party's seats across all committees: a mark for each, with its fair range underlined, or else
// its allotted number.
import ../rules/balance { Standing }
import ../rules/share { Bounds }
import ./parts { color_class }

pub view Gauge(standing: Standing, allotted: Int?) {
  range = if allotted is some(total) {
    Bounds { low: total, high: total }
  } else {
    standing.range()
  }

  measure = if allotted is none { "its fair range is" } else { "is allotted" }

  <div
    class="gauge {color_class(standing.party)}"
    role="img"
    aria-label="Holds {standing.held}, and {measure} {range.text()}"
  >
    for number in 1..=max(range.high, standing.held) {
      <span
        class.taken={number <= standing.held}
        class.in-range={range.has(number)}
        class.extra={number > range.high}
      ></span>
    }
  </div>
}
