import test_tabs { css }
import ../testing/small_day { open_small_day }

with test_tabs

test "each kind is rated by its pooled airtime, without the sold-out minutes" {
  tab = open_small_day()
  expect tab.texts(css("#verdict")) == ["Countdowns moved viewers most."]
  expect tab.texts(css(".standing")) == [
    "Countdowns 60 in 2.0 min 30.0 ±9.7",
    "Demonstrations 60 in 5.0 min 12.0 ±3.9",
    "Testimonials 30 in 6.0 min 5.0 ±2.3",
    "Price reveals 31 in 1.0 min 31.0 ±13.9",
  ]
  bars = tab.bounding_boxes(css(".standing .bar"))
  expect bars.map(bar => (30.0 * bar.width / bars[0].width).to_fixed(0)) == ["30", "12", "5", "31"]
  dots = tab.bounding_boxes(css(".kind-demonstration .dot")).map(dot => dot.x + dot.width / 2.0)
  expect dots.map(x => (30.0 * (x - bars[0].x) / bars[0].width).to_fixed(0)) == ["10", "20"]
}

test "the comparison follows the zoom" {
  tab = open_small_day()
  tab.click("Zoom in")
  tab.click("Zoom in")
  expect tab.texts(css(".standing b")) == ["10.0", "5.0"]
  expect tab.texts(css("#verdict")) == ["Demonstrations moved viewers most."]
}

test "one product can be looked at alone, until another day is opened" {
  tab = open_small_day()
  tab.type("Product to show", "Quilt")
  expect tab.texts(css(".standing b")) == ["30.0", "5.0", "Not rated"]
  expect tab.count(css(".credited")) == 2 and tab.count(css(".received.kind-demonstration")) == 0
  tab.click("Saturday at home")
  expect tab.value("Product to show") == ""
}
