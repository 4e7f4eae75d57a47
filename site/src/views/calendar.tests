import test_tabs { css }
import ./steps { open_screen }

test "a clash is shown only on the day that it happens" with test_tabs {
  tab = open_screen("Committees")
  expect tab.texts(css("#on-first-tuesday b")) == ["Planning"]
  expect tab.texts(css("#on-third-tuesday b")) == ["Licensing", "Planning"]
  expect tab.texts(css("#on-third-tuesday small")) == List.filled(2, "A clash for Tom Hallworth")
  expect tab.count(css(".sitting")) == 10 and tab.count(css(".clashing")) == 2
}
