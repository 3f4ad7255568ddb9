import test_tabs { BrowserTab, css }
import ../testing/lists { rush }
import ../testing/page_steps { chart_x, open_at_3m, open_partly_listed_day, shown_times }
import ../testing/small_day { open_small_day }

with test_tabs

fn number(tab: BrowserTab, selector: Str, name: Str) -> F64 {
  tab.attribute(css(selector), name)?.to_float() else panic("it's a number")
}

// Reads each box back off the screen, as its minutes after nine and its height on the scale.
fn boxes(tab: BrowserTab, selector: Str) -> List<Text> {
  chart = tab.bounding_box(css("#chart"))
  tab.bounding_boxes(css(selector)).map(box => {
    start = (box.x - chart.x) / chart.width * 60.0
    end = start + box.width / chart.width * 60.0
    "{start.abs().to_fixed(0)}-{end.to_fixed(0)}: {(box.height / geometry.lane_height * 40.0).to_fixed(0)}"
  })
}

test "each bar stands over its airtime, as high as its rate" {
  tab = open_small_day()
  expect tab.texts(css(".scale")) == ["20", "20", "40", "40"]
  expect boxes(tab, ".credited rect")
    == ["0-1: 31", "20-24: 10", "24-30: 5", "40-42: 30", "42-43: 20"]
  expect tab.texts(css(".credited.kind-testimonial text")) == ["5.0"]
  expect tab.texts(css(".pitch.kind-testimonial text")) == ["Maureen"]
}

test "orders hang where they came in, in the color of their cause, one lag along the ribbon" {
  tab = open_small_day()
  expect boxes(tab, ".received.kind-demonstration")
    == ["21-22: 10", "22-23: 10", "23-24: 10", "24-25: 10", "43-44: 20"]
  expect boxes(tab, ".received.kind-background") == ["0-1: 1", "21-22: 1", "59-60: 1"]
  expect boxes(tab, ".kind-countdown .ribbon")[0].starts_with("40-43:")
}

test "a column that's several minutes wide still shows orders per minute" {
  tab = open_at_3m("9:00, Mop, demo\n19:00, end", "9:00, Mop\n{rush("Mop", 150, 600, 2)}")
  tab.click("Whole day")
  expect tab.texts(css(".readout p")) == ["09:10–09:15 150 orders came in, with Mop on air"]
  expect tab.texts(css(".scale")) == ["15", "15", "30", "30"]
  height = tab.bounding_boxes(css(".received")).sum(box => box.height)
  expect (height / geometry.lane_height * 30.0).to_fixed(0) == "30"
}

test "the buttons zoom in, out and to the whole day" {
  tab = open_small_day()
  expect shown_times(tab) == "09:00 to 10:00" and tab.is_disabled("Zoom out")
  tab.click("Zoom in")
  expect shown_times(tab) == "09:15 to 09:45"
  expect number(tab, ".frame", "x") == 250.0 and number(tab, ".frame", "width") == 500.0
  for _ in 0..3 { tab.click("Zoom in") }
  expect tab.is_disabled("Zoom in")
  tab.click("Zoom out")
  expect shown_times(tab) == "09:25 to 09:35"
  tab.click("Whole day")
  expect shown_times(tab) == "09:00 to 10:00"
}

test "dragging and the keys move the chart, but a plain scroll is left to the page" {
  tab = open_small_day()
  tab.press_in(css("#chart"), "+")
  tab.point_at(css("#chart"), chart_x(tab, 0.5), 200.0)
  tab.pointer_down()
  tab.point_at(css("#chart"), chart_x(tab, 0.3), 200.0)
  tab.pointer_up()
  expect shown_times(tab) == "09:21 to 09:51"
  tab.press("left")
  tab.scroll_by(css("#chart"), 2.0, 100.0)
  expect shown_times(tab) == "09:18 to 09:48"
}

test "a pinch zooms, and one that's interrupted leaves nothing held" {
  tab = open_small_day()
  tab.finger_down(css("#chart"), chart_x(tab, 0.5), 200.0)
  tab.finger_down(css("#chart"), chart_x(tab, 0.6), 200.0, finger: 2)
  tab.finger_move(css("#chart"), chart_x(tab, 0.7), 200.0, finger: 2)
  tab.cancel_touch()
  tab.point_at(css("#chart"), 20.0, 200.0)
  expect shown_times(tab) == "09:15 to 09:45"
}

test "the overview's frame follows a drag, and stays when it's let go" {
  tab = open_small_day()
  tab.click("Zoom in")
  tab.point_at(css("#overview"), 300.0, 20.0)
  tab.pointer_down()
  tab.point_at(css("#overview"), 400.0, 20.0)
  tab.pointer_up()
  tab.point_at(css("#overview"), 100.0, 20.0)
  expect shown_times(tab) == "09:21 to 09:51"
}

test "airtime with nothing to sell is hatched" {
  tab = open_small_day()
  expect tab.count(css(".sellout")) == 1 and boxes(tab, ".sellout rect")[0].starts_with("50-60:")
}

test "the time before and after the list is marked on the orders received, and not as a sellout" {
  tab = open_partly_listed_day()
  expect tab.texts(css(".unlisted text")) == ["List not yet begun", "List has ended"]
  expect tab.count(css(".sellout")) == 0

  // In seconds after nine, these are 09:23:00 and 09:42:51.
  chart = tab.bounding_box(css("#chart"))
  marks = tab.bounding_boxes(css(".unlisted rect"))
  edges = marks.flat_map(box => [box.x, box.x + box.width])
  expect edges.map(x => ((x - chart.x) / chart.width * 3600.0).abs().to_fixed(0))
    == ["0", "1380", "2571", "3600"]
  expect marks.all(box => (box.y - chart.y).round() == geometry.received_base)
}

test "those marks follow the zoom, and not the product that's shown" {
  tab = open_partly_listed_day()
  tab.type("Product to show", "Quilt")
  tab.click("Zoom in")
  expect shown_times(tab) == "09:15 to 09:45" and tab.count(css(".unlisted text")) == 2
  tab.click("Zoom in")
  tab.click("Zoom in")
  expect tab.count(css(".unlisted")) == 0
}
