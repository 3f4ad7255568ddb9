// Two pitches and 92 orders, for tests of how a list's columns are read. The mop's orders all come
// while the quilt is on air, so a wrong column changes the winner.
import test_tabs { BrowserTab, css }
import ../rules/clock { minute, time_text }
import ./lists { Line, at, rush }
import ./page_steps { headline_of, totals }

pub const show = "9:00, Mop, demo\n9:04, Quilt, countdown\n9:08, end"

pub const dated_show = """
  Date, Time, Product, Kind
  2027-01-08, 9:00, Mop, demo
  2027-01-08, 9:04, Quilt, countdown
  2027-01-08, 9:08, end
  """

pub const usual_figures: List<Text> = [
  "92 = 90 + 2",
  "Demonstrations 20.0",
  "Countdowns 2.5",
  "Demonstrations moved viewers most.",
]

pub fn expect_usual_figures(tab: BrowserTab) {
  expect totals(tab)[..3] == ["92", "90", "2"]
  expect tab.texts(css(".standing b")) == ["20.0", "2.5"]
  expect headline_of(tab) == ["Demonstrations moved viewers most."]
}

fn lines() -> List<Line> {
  List.filled(1, Line { time: at(-30), product: "Mop" })
    + List.filled_by(80, i => Line { time: at(4) + 3 * i, product: "Mop" })
    + List.filled_by(10, i => Line { time: at(8) + 24 * i, product: "Quilt" })
    + [Line { time: at(120), product: "Mop" }]
}

// Each row has its order's time in place of "@time", and its product in place of "@name".
pub fn orders(header: Str, row: fn(Line) -> Text) -> Text {
  var text = "{header}\n"
  for line in lines() {
    text.add("{row(line).replace("@time", time_text(line.time)).replace("@name", line.product)}\n")
  }

  text
}

// The orders under the plainest header.
pub fn usual_orders() -> Text { orders("Time, Product", _ => "@time, @name") }

// With these orders, the countdown wins instead. Ten come from 9:03, and eighty from 9:07. Each
// group takes its names in turn.
pub fn countdown_orders(ten: [Str], eighty: [Str]) -> Text {
  var text = "8:30:00, Mop\n"
  for i in 0..10 { text.add(rush(ten[i % ten.size], 1, 3 * minute + i * 24, 0)) }
  for i in 0..80 {
    text.add(rush(eighty[i % eighty.size], 1, 7 * minute + i * 3, 0))
  }

  "{text}11:00:00, Mop"
}
