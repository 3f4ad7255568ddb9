import test_tabs { css }
import ../driving { chart_x, open_small_day }

with test_tabs

test "hovering traces a minute's orders back to the last product's pitch" {
  tab = open_small_day()
  tab.point_at(css("#chart"), chart_x(tab, 24.5 / 60.0), 200.0)
  expect tab.texts(css(".readout p")) == ["09:24 10 orders came in, with Quilt on air"]
  expect tab.texts(css(".readout li")) == ["10 from the 09:20 Kettle demonstration"]
  expect tab.count(css(".thread")) == 1
}

test "the slider scrubs too, over background orders and empty minutes" {
  tab = open_small_day()
  tab.type("Playhead", "{9 * 3600 + 21 * 60}")
  expect tab.texts(css(".readout li")) == ["10 from the 09:20 Kettle demonstration", "2 background"]
  tab.type("Playhead", "{9 * 3600 + 10 * 60}")
  expect tab.texts(css(".readout p")) == ["09:10 0 orders came in, with no pitch on air"]
  expect tab.count(css(".thread")) == 0
}

test "the playhead stays on the chart as it zooms" {
  tab = open_small_day()
  expect tab.texts(css(".readout strong")) == ["09:01"]
  tab.click("Zoom in")
  expect tab.texts(css(".readout strong")) == ["09:15"]
}
