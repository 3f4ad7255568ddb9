// Made-up days to explore. Their running orders are written out, and their callers are simulated,
// so tests can compare what the page finds with what really prompted each order.
import random { Rng }
import ../reading/columns/sheet
import ../reading/paste { Reading }
import ../reading/running_order { RunningOrder }
import ../rules/clock { minute, time_text }
import ../rules/credit { Source }
import ../rules/day { Kind, Order, Product }

const saturday_moments: Str = embed "saturday.csv"
const late_night_moments: Str = embed "late_night.csv"

pub table Sample | title: Str           | true_lag: F64 {
  saturday       | "Saturday at home"   | 170.0
  late_night     | "Late-night jewelry" | 260.0
}

// The orders that a minute of airtime prompts, for an average pitch of an average product.
table true_rate(sample: Sample, kind: Kind) -> F64 {
  _           | :talk          => 2.0
  _           | :price_reveal  => 30.0
  :saturday   | :demonstration => 15.0
  :saturday   | :testimonial   => 8.0
  :saturday   | :countdown     => 24.0
  :late_night | :demonstration => 6.0
  :late_night | :testimonial   => 19.0
  :late_night | :countdown     => 11.0
}

const background_per_minute = 0.25

pub fn Sample.moments(self) -> Text {
  match self {
    :saturday => saturday_moments
    :late_night => late_night_moments
  }
}

pub fn Sample.orders(self) -> Text {
  show = running_order.parse(sheet.parse(@moments()), :day_first) catch _ {
    panic("a sample is valid")
  }

  var text = "Time,Product\n"
  for call in simulate_calls(self, show, @true_lag, Int(self) + 1) {
    text.add("{time_text(call.order.time)},{show.catalog.names[call.order.product]}\n")
  }

  text
}

// A sample is read in the same way as a producer's own lists.
pub fn Sample.reading(self) -> Reading { paste.parse(@moments(), @orders()) }

type Call { order: Order, source: Source }

fn simulate_calls(sample: Sample, show: RunningOrder, true_lag: F64, seed: Int) -> List<Call> {
  aired = show.span() else panic("a sample has pitches")
  var rng = random.new(seed), calls = List<Call>()
  for product in 0..show.catalog.names.size {
    for time in random_times(
      edit rng,
      aired.start - 10 * minute,
      aired.end + 20 * minute,
      background_per_minute,
    ) {
      calls.push(Call { order: Order { time, product }, source: :background })
    }

    calls.append(prompted_calls(edit rng, sample, show, true_lag, product))
  }

  // Whoever gets through during a sellout leaves no order.
  calls.retain(call => not show.sellouts.any(sellout => {
    sellout.product == call.order.product and sellout.span.has(call.order.time)
  }))

  calls.sorted_by(call => call.order.time)
}

fn prompted_calls(
  edit rng: Rng,
  sample: Sample,
  show: RunningOrder,
  true_lag: F64,
  product: Product,
) -> List<Call> {
  popularity = 0.7 + 0.6 * rng.float()
  var calls = List<Call>()
  for position, pitch in show.pitches {
    if pitch.product != product { continue }
    rate = true_rate(sample, pitch.kind) * popularity * (0.55 + 0.9 * rng.float())
    for prompted in random_times(edit rng, pitch.span.start, pitch.span.end, rate) {
      // These delays are log-normal, so the page isn't handed the very curve that it assumes.
      delay = (true_lag * (0.45 * rng.normal()).exp()).to_int_clamped(1, 30 * minute)
      calls.push(Call {
        order: Order { time: prompted + delay, product },
        source: :pitch(position),
      })
    }
  }

  calls
}

fn random_times(edit rng: Rng, start: Int, end: Int, per_minute: F64) -> List<Int> {
  var times = List<Int>(), now = F64(start)
  loop {
    now -= (1.0 - rng.float()).ln() * F64(minute) / per_minute
    if now >= F64(end) { return times }
    times.push(now.to_int_clamped(start, end))
  }
}
