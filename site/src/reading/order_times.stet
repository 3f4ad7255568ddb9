// Decides which day each order's time is on.
import time { Date }
import ../rules/clock { Span, Time, full_day, hour }
import ./catalog { Naming }
import ./order_list { OrderLine }
import ./row { Problem }
import ./running_order { RunningOrder }
import ./stamp { Stamp }

// Two lines that are further apart than this on the clock could be either way round.
const longest_step = 8 * hour

// If only the orders have dates, the show was on the day when most of them came in during it.
pub fn likeliest_date(show: RunningOrder, aired: Span, lines: [OrderLine]) -> Date? {
  var votes = Map<Date, Int>()
  for line in lines {
    placed = show.place(line.stamp)
    written = line.stamp.date else continue
    date = written.plus_days((line.stamp.seconds - placed) / full_day) else continue
    votes.get_or_insert(date, 0) += if aired.has(placed) { 1 } else { 0 }
  }

  votes.keys().max_by(date => votes.get(date) else 0)
}

// An order that's on the day of the show, with its product as it was written.
pub data Sale { time: Time, name: Text, naming: Naming }

pub data Placed {
  sales: List<Sale>,
  // There's one for each order from another day.
  problems: List<Problem>,
  // Some of the orders could as well be a day earlier or later.
  is_guess: Bool,
}

pub fn place(show: RunningOrder, aired: Span, lines: [OrderLine]) -> Placed {
  claim result.sales.size + result.problems.size == lines.size

  found = date_together(show, aired, lines.map(line => line.stamp))
  var sales = List<Sale>(), problems = List<Problem>()
  for i, line in lines {
    if show.is_on_day(found.times[i]) {
      sales.push(Sale { time: found.times[i], name: line.name, naming: line.naming })
    } else {
      date = show.date.map(it => " ({it})") else ""
      problems.push(Problem {
        line: line.number,
        message: "This isn't on the day of the show{date}.",
      })
    }
  }

  Placed { sales, problems, is_guess: found.is_guess }
}

// Each time is counted from the midnight that begins the day of the show.
type Dating { times: List<Int>, is_guess: Bool }

// Whether 00:05 is before a late show or after it can be told only from the lines around it. So a
// list with no dates is kept in one piece if it can be, and moved whole onto the show.
fn date_together(show: RunningOrder, aired: Span, stamps: [Stamp]) -> Dating {
  singly = date_singly(show, stamps)
  stretch = as_one_stretch(stamps) else return singly

  choices = [-1, 0, 1, 2].map(days => stretch.map(time => time + days * full_day))
  best = choices.max_by(times => {
    agree = List.filled_by(times.size, i => times[i] == singly.times[i])
    (times.count(time => aired.has(time)), agree.count(is_same => is_same))
  }) else panic("there are four choices")

  Dating { times: best, is_guess: choices.count(times => times.any(time => aired.has(time))) > 1 }
}

fn date_singly(show: RunningOrder, stamps: [Stamp]) -> Dating {
  times = stamps.map(when => show.place_on_day(when))
  is_long = (times.max() else 0) - (times.min() else 0) >= full_day - longest_step
  any_moved = stamps.any(when => when.date is none and show.place_on_day(when) != when.seconds)
  Dating { times, is_guess: is_long and any_moved }
}

// Follows the clock from each line to the next, forward or back, and across midnight. Returns none
// if a line names its own day, or the lines jump about, or they cover a day or more.
fn as_one_stretch(stamps: [Stamp]) -> List<Int>? {
  var times = List<Int>()
  for when in stamps {
    previous = times.last() else when.seconds
    step = (when.seconds - previous + 12 * hour).floor_mod(full_day) - 12 * hour
    if when.date is not none or when.seconds >= full_day or step.abs() > longest_step {
      return none
    }

    times.push(previous + step)
  }

  if (try times.max()) - (try times.min()) < full_day { times } else { none }
}
