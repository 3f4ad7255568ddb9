// Decides which day each order's time is on.
import ../rules/clock { Span, full_day, hour }
import ./running_order { RunningOrder }
import ./stamp { Stamp }

// Two lines that are further apart than this on the clock could be either way round.
const longest_step = 8 * hour

// `is_guess` is true if some of the orders could as well be a day earlier or later.
pub data Placed { times: List<Int>, is_guess: Bool }

// Whether 00:05 is before a late show or after it can be told only from the lines around it. So a
// list with no dates is kept in one piece if it can be, and moved whole onto the show.
pub fn place(show: RunningOrder, aired: Span, stamps: [Stamp]) -> Placed {
  singly = place_singly(show, stamps)
  stretch = as_one_stretch(stamps) else return singly

  choices = [-1, 0, 1, 2].map(days => stretch.map(time => time + days * full_day))
  best = choices.max_by(times => {
    agree = List.filled_by(times.size, i => times[i] == singly.times[i])
    (times.count(time => aired.has(time)), agree.count(is_same => is_same))
  }) else panic("there are four choices")

  Placed { times: best, is_guess: choices.count(times => times.any(time => aired.has(time))) > 1 }
}

fn place_singly(show: RunningOrder, stamps: [Stamp]) -> Placed {
  times = stamps.map(when => show.place_on_day(when))
  is_long = (times.max() else 0) - (times.min() else 0) >= full_day - longest_step
  any_moved = stamps.any(when => when.date is none and show.place_on_day(when) != when.seconds)
  Placed { times, is_guess: is_long and any_moved }
}

// Follows the clock from each line to the next, forward or back, and across midnight. Returns none
// if a line names its own day, or the lines jump about, or they cover a day or more.
fn as_one_stretch(stamps: [Stamp]) -> List<Int>? {
  var times = List<Int>()
  for when in stamps {
    previous = times.last() else when.seconds
    step = (when.seconds - previous + 12 * hour).floor_mod(full_day) - 12 * hour
    if when.date is not none or when.seconds >= full_day or step.abs() > longest_step {
      return none
    }

    times.push(previous + step)
  }

  if (try times.max()) - (try times.min()) < full_day { times } else { none }
}
