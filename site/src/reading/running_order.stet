// Reads the list of on-air moments. Each line has a time, a product, a kind and perhaps a note, and
// lasts until the next line unless a column gives its end or its length.
import time { Date }
import ../rules/clock { Span, Time, full_day, hour }
import ../rules/day { Kind, Pitch, Sellout, are_apart, run_in_turn }
import ./catalog { Catalog }
import ./columns/moment_columns { MomentColumns }
import ./columns/sheet { Sheet }
import ./cue { Cue }
import ./row { Problem, Row, quoted }
import ./stamp { DateStyle, Stamp }
import ./stock { Notice }

// A sellout that's never restocked lasts until this time.
const forever = 3 * full_day

// A time this near to the show belongs with it, even if it's on another date.
const margin = 2 * hour

pub type RunningOrder {
  // The date of time zero, if the lines have dates.
  pub date: Date? = none,
  // The number of the line that opens the show.
  first_line: Int = 0,
  pub readonly catalog: Catalog = Catalog(),
  pub readonly pitches: List<Pitch> = [],
  pub readonly notices: List<Notice> = [],
  pub readonly sellouts: List<Sellout> = [],
  // The kinds that weren't recognized, and so were taken as talk.
  pub readonly unknown_kinds: Set<Text> = Set(),
  pub readonly problems: List<Problem> = [],
}
  claim run_in_turn(@pitches) and are_apart(@sellouts)
  claim stock.are_announced(@sellouts, @notices)
  claim every pitch in @pitches { pitch.product < @catalog.names.size }
  claim every sellout in @sellouts { sellout.product < @catalog.names.size }

type Line {
  number: Int,
  stamp: Stamp,
  length: Int?,
  product: Text,
  cue: Cue,
  note: Text,
  unknown_kind: Text?,
}

// Every "sold out" and "back in stock" row is among the notices, and nothing else is.
pub spec fn are_stock_lines(
  notices: [Notice],
  names: [Text],
  rows: Sheet,
  style: DateStyle,
) -> Bool {
  columns = moment_columns.choose(rows)
  is_none_lost = every row in rows.rows {
    parse_line(row, columns, style) returns line
      and (line.cue is not :sold_out | :restocked
        or any notice in notices { says(line, notice, names) })
  }

  is_none_lost and every notice in notices {
    any row in rows.rows {
      parse_line(row, columns, style) returns line and says(line, notice, names)
    }
  }
}

// The notice has the line's product, time of day and length. Which date it's on is only tested.
spec fn says(line: Line, notice: Notice, names: [Text]) -> Bool {
  length = line.length else 0
  has_end = match notice.end {
    none => line.cue == :restocked
    some(end) => line.cue == :sold_out
      and end == if length > 0 { min(notice.time + length, forever) } else { forever }
  }

  has_end
    and notice.line == line.number
    and catalog.is_called(names, notice.product, line.product)
    and (notice.time - line.stamp.seconds) % full_day == 0
}

pub fn parse(rows: Sheet, style: DateStyle) -> RunningOrder {
  claim if result.problems.is_empty() {
    are_stock_lines(result.notices, result.catalog.names, rows, style)
  }

  columns = moment_columns.choose(rows)
  var order = RunningOrder {}, lines = List<Line>()
  for done, row in rows.rows {
    invariant if order.problems.is_empty() {
      lines.size == done and every i in 0..done {
        parse_line(rows.rows[i], columns, style) returns line and line == lines[i]
      }
    }

    lines.push(parse_line(row, columns, style)) catch problem { order.problems.push(problem) }
  }

  order.unknown_kinds = Set.of(lines.filter_map(line => line.unknown_kind))

  // A line that's missing would make its neighbors look wrong too.
  if not order.problems.is_empty() { return order }
  order.add_pitches(lines.filter(line => line.cue is :pitch(_) | :off_air))
  if not order.problems.is_empty() { return order }
  order.add_sellouts(lines.filter(line => line.cue is :sold_out | :restocked))
  prove every notice in order.notices {
    any line in lines { says(line, notice, order.catalog.names) }
  }

  prove every line in lines {
    if order.problems.is_empty() and line.cue is :sold_out | :restocked {
      any notice in order.notices { says(line, notice, order.catalog.names) }
    }
  }

  order
}

fn parse_line(row: Row, columns: MomentColumns, style: DateStyle) -> Line {
  start = row.stamp(columns.start.text_in(row), style)
  (product, kind) = (row.cell(columns.product), row.cell(columns.kind))
  if stamp.is_time(product) {
    fail Problem { line: row.line, message: "End times need a header: Start, End, Product, Kind." }
  }

  // A break or the end of the show needs no product, so its word may come straight after the time.
  known = cue.parse(if kind.is_empty() { product } else { kind })
  if known != :off_air and (product.is_empty() or kind.is_empty()) {
    fail Problem { line: row.line, message: "This needs a product and a kind of moment." }
  }

  // As talk, a sellout would be lost, and "nearly sold out" isn't one, so neither can be guessed.
  if known is none and cue.speaks_of_stock(kind) {
    fail Problem {
      line: row.line,
      message: "{quoted(kind)} is unclear about the stock. Write just “sold out” or “back in stock”, or another kind.",
    }
  }

  unknown_kind: Text? = if known is none { kind } else { none }
  length = parse_length(row, columns, start, style)
  Line {
    number: row.line,
    stamp: start,
    length,
    product,
    cue: known else :pitch(:talk),
    note: row.cell(columns.note),
    unknown_kind,
  }
}

fn parse_length(row: Row, columns: MomentColumns, start: Stamp, style: DateStyle) -> Int? {
  end = row.cell(columns.end)
  if not end.is_empty() { return length_until(row, start, row.stamp(end, style)) }

  length = row.cell(columns.length)
  if length.is_empty() { return none }
  seconds = if columns.is_length_in_hours {
    stamp.parse_clock(length)
  } else {
    stamp.parse_length(length)
  }

  seconds
    else fail Problem { line: row.line, message: "{quoted(length)} isn't a length, such as 2:30." }
}

// An end with no date is the next time that the clock shows it.
fn length_until(row: Row, start: Stamp, end: Stamp) -> Int {
  on_clock = end.seconds - start.seconds
  end_date = end.date else return on_clock.floor_mod(full_day)
  start_date = start.date
    else fail Problem { line: row.line, message: "The end has a date, so the start needs one too." }

  length = time.days_between(start_date, end_date) * full_day + on_clock
  if length < 0 {
    fail Problem { line: row.line, message: "This ends before it starts." }
  }

  length
}

fn RunningOrder.add_pitches(edit self, lines: [Line]) {
  proved require @pitches.is_empty()

  @date = lines.first()?.stamp.date
  @first_line = lines.first()?.number else 0
  var starts = List<Time>()
  for line in lines {
    invariant every i in 1..starts.size { starts[i - 1] <= starts[i] }

    starts.push(@start_of(line, starts)) catch problem {
      @problems.push(problem)
      return
    }
  }

  for i, line in lines {
    invariant every pitch in @pitches { i == starts.size or pitch.span.end <= starts[i] }

    :pitch(kind) = line.cue else continue
    @add_pitch(line, kind, starts[i], starts.get(i + 1)) catch problem { @problems.push(problem) }
  }
}

fn RunningOrder.start_of(self, line: Line, earlier: [Time]) -> Time {
  earliest = earlier.last() else 0
  seconds = line.stamp.seconds

  // A clock that goes back by half a day or more has passed midnight.
  undated = if seconds <= earliest - 12 * hour { seconds + full_day } else { seconds }
  start = @dated(line.stamp) else undated
  if start < earliest { fail line.problem("This is earlier than the line above it.") }
  if start >= 2 * full_day or start - (earlier.first() else start) > full_day {
    fail line.problem("This is on a later day. Chart one day at a time.")
  }

  start
}

fn RunningOrder.add_pitch(edit self, line: Line, kind: Kind, start: Time, next: Time?) {
  proved require every pitch in @pitches { pitch.span.end <= start }

  end = line.length.map(length => start + length)
    else next
    else fail line.problem("When does this end? Add a last line such as “21:00, end”.")
  if end == start { fail line.problem("This ends as soon as it starts.") }
  if end - start > 12 * hour {
    fail line.problem("This lasts over 12 hours, or ends before it starts.")
  }

  if end > (next else end) {
    fail line.problem("This ends after the next line has started.")
  }

  product = @catalog.find_or_add(line.product)
  @pitches.push(Pitch { span: Span { start, end }, product, kind, note: line.note })
}

// These lines don't interrupt what's on air, so they may be anywhere in the list.
fn RunningOrder.add_sellouts(edit self, lines: [Line]) {
  proved require every line in lines { line.cue is :sold_out | :restocked }
  claim if @problems.is_empty() {
    every line in lines {
      any notice in @notices { says(line, notice, @catalog.names) }
    }
  }

  claim every notice in @notices {
    any line in lines { says(line, notice, @catalog.names) }
  }

  var notices = List<Notice>()
  for line in lines {
    notices.push(@notice_of(line)) catch problem { @problems.push(problem) }
  }

  followed = stock.follow(notices)
  (@notices, @sellouts) = (notices, followed.sellouts)
  for notice in followed.unmatched {
    name = quoted(@catalog.names[notice.product])
    @problems.push(Problem { line: notice.line, message: "{name} hadn't sold out by then." })
  }
}

fn RunningOrder.notice_of(self, line: Line) -> Notice {
  proved require line.cue is :sold_out | :restocked
  claim if succeeds { says(line, result, @catalog.names) }

  product =
    @catalog.find(line.product) else fail line.problem("{quoted(line.product)} is never on air.")
  if line.stamp.date is not none and @date is none {
    fail line.problem("This has a date, so line {@first_line} needs one too.")
  }

  now = @stock_time(line)
  if not (-full_day <= now < 2 * full_day) { fail line.problem("This is on another day.") }
  if line.cue == :restocked {
    return Notice { line: line.number, product, time: now, end: none }
  }

  length = line.length else 0
  end = if length > 0 { min(now + length, forever) } else { forever }
  Notice { line: line.number, product, time: now, end }
}

// Far from the show, 22:00 could be the night before or the night after. It's taken to be on the
// day that the show starts, unless another is nearer and the line is written on that side.
fn RunningOrder.stock_time(self, line: Line) -> Int {
  nearest = @place(line.stamp)
  is_near = @span() is some(aired) and aired.start - margin <= nearest < aired.end + margin
  is_on_its_side = (nearest < 0) == (line.number < @first_line)
  if line.stamp.date is not none or is_near or is_on_its_side {
    nearest
  } else {
    line.stamp.seconds
  }
}

// From the start of the first pitch to the end of the last.
pub fn RunningOrder.span(self) -> Span? {
  Span { start: (try @pitches.first()).span.start, end: (try @pitches.last()).span.end }
}

// A time with no date is put on whichever day brings it nearest to the show, unless it names
// the next day itself, as 25:30 does.
pub fn RunningOrder.place(self, when: Stamp) -> Int {
  if when.seconds >= full_day { return @dated(when) else when.seconds }
  middle = @span()?.middle() else 0
  @dated(when)
    else (when.seconds + (middle - when.seconds + 12 * hour - 1).floor_div(full_day) * full_day)
}

// This is like `place`, but a time with no date is never put outside the day of the show.
pub fn RunningOrder.place_on_day(self, when: Stamp) -> Int {
  nearest = @place(when)
  if when.date is none and not @is_on_day(nearest) { when.seconds } else { nearest }
}

pub fn RunningOrder.is_on_day(self, placed: Int) -> Bool {
  aired = @span() else return false
  earliest = min(aired.start - margin, 0)
  latest = max(aired.end + margin, aired.end.ceil_div(full_day) * full_day)
  earliest <= placed < latest
}

fn RunningOrder.dated(self, when: Stamp) -> Int? {
  time.days_between(try @date, try when.date) * full_day + when.seconds
}

fn Line.problem(self, message: Str) -> Problem { Problem { line: @number, message } }
