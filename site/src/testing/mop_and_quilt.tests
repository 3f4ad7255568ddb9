// Two pitches and 92 orders, for tests of how a list's columns are read. The mop's orders all come
// while the quilt is on air, so a wrong column changes the winner.
import ../reading/paste { Reading }
import ../rules/clock { hour, minute, time_text }
import ../rules/comparison
import ../rules/headline
import ../rules/report { Report }
import ../rules/timing { Timing }
import ./crowded_hour { Line }

pub const show = "9:00, Mop, demo\n9:04, Quilt, countdown\n9:08, end"

pub const usual_figures: List<Text> = [
  "92 = 90 + 2",
  "Demonstrations 20.0",
  "Countdowns 2.5",
  "Demonstrations moved viewers most.",
]

// This is so many minutes after nine o'clock.
pub fn at(minutes: Int) -> Int { 9 * hour + minutes * minute }

pub fn lines() -> List<Line> {
  List.filled(1, Line { time: at(-30), product: "Mop" })
    + List.filled_by(80, i => Line { time: at(4) + 3 * i, product: "Mop" })
    + List.filled_by(10, i => Line { time: at(8) + 24 * i, product: "Quilt" })
    + [Line { time: at(120), product: "Mop" }]
}

// Each row has its order's time in place of "@time", and its product in place of "@name".
pub fn orders(header: Str, row: fn(Line) -> Text) -> Text {
  var text = "{header}\n"
  for line in lines() {
    text.add("{row(line).replace("@time", time_text(line.time)).replace("@name", line.product)}\n")
  }

  text
}

// The totals, each kind's rate and the headline, for the whole day.
pub fn figures(reading: Reading) -> List<Text> {
  day = reading.day else return []
  timing = Timing(day)
  report = Report(day, timing.lag)
  positions = comparison.pitches_in(report, day.span, none)
  ranked = comparison.standings(report, positions)
  var found: List<Text> = ["{day.orders.size} = {report.credited()} + {report.background}"]
  for standing in ranked {
    found.push("{standing.kind.plural} {standing.score.rate()?.to_fixed(1) else "unrated"}")
  }

  found + [headline.of_pitches(ranked, positions, headline.ends_of(day, timing)).text()]
}
