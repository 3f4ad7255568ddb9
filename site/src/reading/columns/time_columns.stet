// Decides which columns of either list say when each row happened.
import ../row { Row }
import ../stamp { Stamp }
import ./heading { Heading }
import ./sheet { Sheet, has_dates }

// A row's time is in one column, and its date may be in another.
pub data TimeColumns { time: Size?, date: Size? }

// Of several columns that hold times, it's the one with the plainest heading.
pub fn choose(rows: Sheet) -> TimeColumns {
  if not rows.has_header() { return TimeColumns { time: 0, date: none } }

  headings = with_days_as_dates(rows)
  candidates = List
    .filled_by(headings.size, column => Size(column))
    .filter(it => headings[it].is_about(:time) and not headings[it].is_about(:other_event))
    .sorted_by(it => headings[it].time_rank())
  timed = candidates.first_where(column => first_stamp(rows, column) is not none)
  time = if timed is none { heading.find(headings, [:time]) } else { timed }
  if first_stamp(rows, time)?.date is not none { return TimeColumns { time, date: none } }
  TimeColumns { time, date: candidates.first_where(it => it != time and headings[it].is_date()) }
}

// A column such as Day counts as Date if it holds dates, and not the days of the week. Beside a
// real Date it doesn't, since a broadcast day runs on past midnight.
fn with_days_as_dates(rows: Sheet) -> List<Heading> {
  if rows.headings.any(it => it.is_plain_date()) { return rows.headings }
  List.filled_by(rows.headings.size, column => {
    own = rows.headings[column]
    if own.is_day() and has_dates(rows.rows, column) { heading.plain_date } else { own }
  })
}

// The first few rows show what a column holds, even if one of them has a mistake. A column of
// dates may have midnight after each, so that time shows nothing.
fn first_stamp(rows: Sheet, column: Size?) -> Stamp? {
  rows.rows[..min(rows.rows.size, 10)]
    .filter_map(row => stamp.parse_either_way(row.cell(column)))
    .first_where(when => when.date is none or when.seconds > 0)
}

// A row's date and time, as one text.
pub fn TimeColumns.text_in(self, row: Row) -> Text {
  time = row.cell(@time)
  "{without_spare_time(row.cell(@date), time)} {time}".trim()
}

// An export may write midnight after each date, or the row's time once more.
fn without_spare_time(date: Str, time: Str) -> Str {
  start = stamp.clock_start(date) else return date
  own = stamp.parse_either_way(date) else return date
  is_spare = own.seconds == 0 or own.seconds == stamp.parse_either_way(time)?.seconds
  if is_spare { date[..start] } else { date }
}

// The columns that hold dates, and that for all their headings say could be the rows' own.
pub fn possible_dates(rows: Sheet) -> List<Size> {
  rows.columns().filter(column => {
    is_other_event = rows.headings.get(column) is some(own) and own.is_about(:other_event)
    not is_other_event and has_dates(rows.rows, column)
  })
}
