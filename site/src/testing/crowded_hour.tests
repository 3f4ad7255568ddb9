// Shows in which every price is revealed among its product's other pitches, so the lag has to be
// fitted. Each product has 20 minutes from nine o'clock, and Mop, Quilt and Ring make the hour.
import test_tabs { BrowserTab }
import ../reading/paste
import ../rules/clock { hour, minute, time_text }
import ../rules/day { Day, Kind }
import ./lists { Line }
import ./page_steps { open_day }

const products: List<Text> = ["Mop", "Quilt", "Ring"]

// Each kind, with its minutes.
const show: List<(Kind, Int)> = [
  (:demonstration, 6), (:price_reveal, 1), (:testimonial, 4), (:demonstration, 6), (:countdown, 3),
]

pub fn moments_for(names: [Text]) -> Text {
  var text = "", now = 9 * hour
  for name in names {
    for (kind, minutes) in show {
      text.add("{time_text(now)}, {name}, {kind.label}\n")
      now += minutes * minute
    }
  }

  "{text}{time_text(now)}, end\n"
}

pub fn moments() -> Text { moments_for(products) }

// A pitch prompts a caller at its start, and then at even gaps of so many seconds.
pub fn callers(demo_gap: Int, countdown_gap: Int, true_lag: Int) -> List<Line> {
  var lines = List<Line>(), now = 9 * hour
  for product in products {
    for (kind, minutes) in show {
      gap = match kind {
        :price_reveal => 2
        :testimonial => 10
        :countdown => countdown_gap
        else => demo_gap
      }

      for i in 0..minutes * minute / gap {
        delay = true_lag * [50, 75, 100, 130, 200][i % 5] / 100
        lines.push(Line { time: now + i * gap + delay, product })
      }

      now += minutes * minute
    }
  }

  lines + [8 * hour + 30 * minute, 11 * hour].map(time => Line { time, product: "Mop" })
}

pub fn quick_callers() -> List<Line> { callers(5, 3, minute) }

pub fn slow_callers() -> List<Line> { callers(4, 6, 5 * minute) }

// An order for each product every 20 seconds, from 8:30:00 to 11:00:00.
pub fn trickle() -> List<Line> {
  products.flat_map(product => {
    List.filled_by(451, i => Line { time: 8 * hour + 30 * minute + i * 20, product })
  })
}

pub fn orders(lines: [Line]) -> Text {
  lines.sorted_by(it => it.time).map(it => "{time_text(it.time)}, {it.product}\n").join("")
}

pub fn day_with(lines: [Line], stock_lines: Str = "") -> Day {
  paste.parse("{moments()}{stock_lines}", orders(lines)).day else panic("the lists are valid")
}

pub fn open_hour(lines: [Line]) -> BrowserTab { open_day(moments(), orders(lines)) }
