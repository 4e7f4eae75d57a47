import test_tabs { css }
import ./steps { open_screen }

with test_tabs

test "a party's roundings add up to its overall difference" {
  tab = open_screen("Balance")
  expect tab.texts(css(".chart.party-blue .amount"))
    == ["+3/5", "+2/5", "−1/5", "+1/5", "+3/5", "0", "+2/5", "open", "+2"]
}

test "the bars are drawn end to end, to the scale of the band" {
  tab = open_screen("Balance")
  band = tab.bounding_boxes(css(".chart.party-blue .band"))[0]
  bars = tab.bounding_boxes(css(".chart.party-blue .bar"))

  // The band is two seats wide, so each of these is in fifths of a seat from its middle.
  ends = bars.map(
    bar => [bar.x, bar.x + bar.width].map(x => ((x - band.x) / band.width * 10.0).round() - 5.0)
  )
  expect ends[..3] == [[0.0, 3.0], [3.0, 5.0], [4.0, 5.0]]
  expect ends.last() == [0.0, 10.0]
}
