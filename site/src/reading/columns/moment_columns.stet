// Decides which column of the running order is which. It goes by their headings, or else their
// places, and only the times are chosen by what they hold.
import ./heading
import ./sheet { Sheet }
import ./time_columns { TimeColumns }

pub data MomentColumns {
  start: TimeColumns,
  product: Size?,
  kind: Size?,
  note: Size?,
  end: Size? = none,
  length: Size? = none,
  // If it isn't, a length in two parts is minutes and seconds.
  is_length_in_hours: Bool = false,
}

pub fn choose(rows: Sheet) -> MomentColumns {
  start = time_columns.choose(rows)
  if not rows.has_header() { return MomentColumns { start, product: 1, kind: 2, note: 3 } }

  length = heading.find(rows.headings, [:length])
  MomentColumns {
    start,
    product: heading.find(rows.headings, [:product, :item]),
    kind: heading.find(rows.headings, [:kind]),
    note: heading.find(rows.headings, [:note]),
    end: heading.find(rows.headings, [:end]),
    length,
    is_length_in_hours: length is some(column) and rows.headings[column].says_hours_and_minutes(),
  }
}
