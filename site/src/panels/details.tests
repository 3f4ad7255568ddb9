import test_tabs { BrowserTab, css }
import ../testing/lists { rush }
import ../testing/page_steps { chart_x, open_at_3m }
import ../testing/small_day { open_small_day }

with test_tabs

fn point(tab: BrowserTab, minutes: F64, y: F64 = 200.0) {
  tab.point_at(css("#chart"), chart_x(tab, minutes / 60.0), y)
}

fn click(tab: BrowserTab, minutes: F64, y: F64 = 200.0) {
  point(tab, minutes, y: y)
  tab.pointer_down()
  tab.pointer_up()
}

fn title(tab: BrowserTab) -> Text { tab.texts(css(".details h2")).join("") }

test "the panel follows the playhead" {
  tab = open_small_day()
  point(tab, 22.0)
  expect tab.texts(css(".details hgroup")) == ["Boiling Demonstration · Kettle · 09:20–09:24"]
  expect tab.texts(css(".details .rate")) == ["10.0 ±4.0 orders a minute"]
  expect tab.texts(css(".details dd")) == ["40", "10", "4m"]
  expect tab.texts(css(".details .fine")) == ["Demonstrations averaged 12.0 over the whole day."]
  point(tab, 55.0)
  expect tab.texts(css(".details .rate")) == ["Not rated Too little airtime with stock"]
  expect tab.texts(css(".details dd")) == ["0", "0", "0s", "10m"]
  point(tab, 10.0)
  expect tab.is_visible("No pitch is on air here.")
}

// The lag is set to 3 minutes, which makes its mean 3m 28s.
test "a sellout partway through is taken off, with the time whose callers it turned away" {
  orders = "9:00, Pan\n{rush("Mop", 270, 180, 6)}9:59, Mop"
  tab = open_at_3m("9:00, Mop, demo\n9:30, Mop, sold out\n10:00, end", orders)
  expect tab.texts(css(".details dd")) == ["270", "0", "26m 32s", "30m", "3m 28s"]
  expect tab.texts(css(".details b")) == ["10.2"]
}

test "a click pins a moment and picks out its orders, and a second click lets go" {
  tab = open_small_day()
  click(tab, 22.0)
  point(tab, 41.0)
  expect title(tab) == "Boiling" and tab.count(css(".received:not(.faded)")) == 4
  click(tab, 22.0)
  point(tab, 41.0)
  expect title(tab) == "Hurry" and tab.count(css(".faded")) == 0
}

test "a click on some orders pins their cause, and not what was on air" {
  tab = open_small_day()
  click(tab, 24.5, y: 310.0)
  expect title(tab) == "Boiling"
}

test "the arrows step through one product's moments, and bring each into view" {
  tab = open_small_day()
  tab.type("Product to show", "Kettle")
  for _ in 0..2 { tab.click("Zoom in") }
  tab.click("Next moment")
  expect title(tab) == "Pouring" and tab.is_disabled("Next moment")
  expect tab.texts(css(".standing b")) == ["20.0"]
  tab.click("Previous moment")
  expect title(tab) == "Boiling"
}

test "a pin doesn't carry over to a day that has fewer moments" {
  tab = open_small_day()
  tab.click("Saturday at home")
  tab.click("Next moment")
  expect tab.is_visible("Unpin")
  tab.click("Your day")
  expect tab.count(css(".faded")) == 0 and not tab.is_visible("Unpin")
}

test "one product's average isn't passed off as the day's" {
  tab = open_small_day()
  tab.type("Product to show", "Kettle")
  point(tab, 55.0)
  expect title(tab) == "Folding"
  expect tab.texts(css(".details .fine"))
    == ["Demonstrations for Kettle averaged 12.0 over the whole day."]
}

test "every sentence about the whole day names the product that it's limited to" {
  tab = open_small_day()
  tab.type("Usual lag", "70")
  for (product, moment) in [("Kettle", "Boiling"), ("Quilt", "Hurry")] {
    tab.type("Product to show", product)
    tab.click(css(".row-link", text: moment))
    sentences = tab.texts(css("p")).filter(text => text.contains("whole day"))
    expect sentences.size == 2 and sentences.all(text => text.contains("for {product}"))
  }
}
