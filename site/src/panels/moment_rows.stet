// The pitches as rows, for the table and for a spreadsheet.
import csv
import fields
import ../rules/clock { time_text }
import ../rules/day { Kind }
import ../rules/report { Report }

pub data MomentRow {
  position: Int,
  start: Int,
  title: Text,
  product: Text,
  kind: Kind,
  aired_minutes: F64,
  counted_minutes: F64,
  orders: Int,
  rate: F64?,
  margin: F64?,
}

pub MomentRow is fields.Fields

pub fn of_pitch(report: Report, position: Size) -> MomentRow {
  (pitch, score) = (report.day.pitches[position], report.scores[position])
  MomentRow {
    position,
    start: pitch.span.start,
    title: pitch.title(),
    product: report.day.products[pitch.product],
    kind: pitch.kind,
    aired_minutes: F64(pitch.span.seconds()) / 60.0,
    counted_minutes: score.minutes(),
    orders: score.orders,
    rate: score.rate(),
    margin: score.margin(),
  }
}

// The background has the last row, so that the orders add up to those received.
pub fn to_csv(report: Report) -> Text {
  var sheet = csv.Writer.for_people(',')
  sheet.write_row([
    "Time", "Product", "Kind", "Moment", "Orders", "Minutes aired", "Minutes counted",
    "Orders per minute", "Give or take",
  ])
  for position in 0..report.scores.size {
    row = of_pitch(report, position)
    for cell in [time_text(row.start), row.product, row.kind.label, row.title, "{row.orders}"] {
      sheet.write_cell(cell)
    }

    for number in [some(row.aired_minutes), some(row.counted_minutes), row.rate, row.margin] {
      sheet.write_cell(number?.to_fixed(2) else "")
    }

    sheet.end_row()
  }

  sheet.write_row(["", "", "Background", "", "{report.background}", "", "", "", ""])

  // Excel reads a file as UTF-8 only if it begins with this mark.
  "\u{feff}{sheet.take_text()}"
}
