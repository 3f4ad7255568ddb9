import test_tabs { css }
import ../testing/lists { rush }
import ../testing/page_steps { chart_x, open_day, open_partly_listed_day }
import ../testing/small_day { open_small_day }

with test_tabs

test "hovering traces a minute's orders back to the last product's pitch" {
  tab = open_small_day()
  tab.point_at(css("#chart"), chart_x(tab, 24.5 / 60.0), 200.0)
  expect tab.texts(css(".readout p")) == ["09:24 10 orders came in, with Quilt on air"]
  expect tab.texts(css(".readout li")) == ["10 from the 09:20 Kettle demonstration"]

  // The thread runs from the middle of the demonstration to the playhead.
  (frame, thread) = (tab.bounding_box(css("#chart")), tab.bounding_box(css(".thread")))
  playhead = tab.attribute(css(".playhead"), "x1")?.to_float() else panic("it's a number")
  places = [thread.x - frame.x, thread.x + thread.width - frame.x, playhead]
  expect places.map(x => (x / frame.width * 60.0).to_fixed(1)) == ["22.0", "24.5", "24.5"]
}

test "the slider scrubs too, over background orders and empty minutes" {
  tab = open_small_day()
  tab.type("Playhead", "{9 * 3600 + 21 * 60}")
  expect tab.texts(css(".readout li")) == ["10 from the 09:20 Kettle demonstration", "1 background"]
  tab.type("Playhead", "{9 * 3600 + 10 * 60}")
  expect tab.texts(css(".readout p")) == ["09:10 0 orders came in, with no pitch on air"]
  expect tab.count(css(".thread")) == 0
}

test "the playhead stays on the chart as it zooms" {
  tab = open_small_day()
  expect tab.texts(css(".readout strong")) == ["09:01"]
  tab.click("Zoom in")
  expect tab.texts(css(".readout strong")) == ["09:15"]
}

test "outside the list it doesn't say that no orders came in" {
  tab = open_partly_listed_day()
  readouts = [10, 23, 42, 50].flat_map(minutes => {
    tab.type("Playhead", "{9 * 3600 + minutes * 60}")
    tab.texts(css(".readout p"))
  })

  expect readouts == [
    "09:10 The list of orders hasn't begun, with Mop on air",
    "09:23 6 orders came in, with Mop on air",
    "09:42 6 orders came in, with Quilt on air",
    "09:50 The list of orders has ended, with Quilt on air",
  ]
}

// The list has just two orders, at the edges of the show or of a minute. Between is a real silence.
test "a minute has a count just when the list covers some of it, and the rest is marked" {
  set_time_limit(120s)
  times = [each(0, 119, 120), each(179, 240, 299)]
  tab = open_day("9:00, Mop, demo\n9:05, end", times.map(time => rush("Mop", 1, time, 1)).join(""))
  for now in 0..5 {
    tab.type("Playhead", "{9 * 3600 + now * 60}")
    count = times.count(time => time / 60 == now).with_noun("order", "orders")
    said: Text = if now < times[0] / 60 {
      "The list of orders hasn't begun"
    } else if now > times[1] / 60 {
      "The list of orders has ended"
    } else {
      "{count} came in"
    }

    expect tab.texts(css(".readout p")) == ["09:0{now} {said}, with Mop on air"]
  }

  expect tab.count(css(".unlisted")) == [times[0] > 0, times[1] < 299].count(is_cut => is_cut)
}
