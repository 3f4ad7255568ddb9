// How long callers take to order. The delay follows a log-logistic curve, which rises quickly and
// has a long tail of slow callers.
import ./clock { Span, length_text }

pub const shortest_usual = 15
pub const longest_usual = 900

pub type Usual = Int where shortest_usual <= it <= longest_usual

// The usual lags that a day leaves open.
pub data Range { shortest: Usual, longest: Usual } where shortest <= longest

pub fn Range.has(self, usual: Int) -> Bool { @shortest <= usual <= @longest }

pub fn Range.text(self) -> Text { "{length_text(@shortest)} to {length_text(@longest)}" }

// Shares of callers are whole millionths, so that sums of them are exact.
pub const everyone = 1_000_000
pub type Share = Int where 0 <= it <= everyone

// Nobody is taken to need more than this many times the usual lag.
pub const patience = 5

pub const typical_sharpness = 3.0

pub type Lag {
  // Half of the callers order within this many seconds.
  pub readonly usual: Usual,
  // The higher this is, the closer callers keep to the usual lag.
  pub readonly sharpness: F64,
  // The share that has ordered after each whole second.
  shares: List<Share>,
}
  claim @shares.size == @usual * patience
  claim every later in 0..@shares.size {
    every earlier in 0..later { @shares[earlier] <= @shares[later] }
  }

pub fn Lag.new(usual: Usual, sharpness: F64 = typical_sharpness) -> Lag {
  claim result.usual == usual

  at_cutoff = curve(F64(patience), sharpness)
  var shares = List<Share>()
  for delay in 0..usual * patience {
    share = curve(F64(delay) / F64(usual), sharpness) / at_cutoff

    // The curve only rises, and no rounding of floats may make it dip.
    shares.push((share * F64(everyone)).to_int_clamped(shares.last() else 0, everyone))
  }

  Lag { usual, sharpness, shares }
}

fn curve(times_usual: F64, sharpness: F64) -> F64 {
  odds = times_usual.pow(sharpness)
  odds / (1.0 + odds)
}

pub fn Lag.longest(self) -> Size { @shares.size }

// The share of callers who have ordered within `delay` seconds of being prompted.
pub fn Lag.within(self, delay: Int) -> Share {
  // Nobody orders before being prompted, and nobody needs over five times the usual lag.
  claim if delay <= 0 { result == 0 }
  claim if delay >= 5 * @usual { result == everyone }

  if delay <= 0 { 0 } else if delay < @shares.size { @shares[delay] } else { everyone }
}

// If a span of airtime prompts one order a second, they arrive at this rate at `time`.
pub fn Lag.echo(self, aired: Span, time: Int) -> F64 {
  F64(@within(time - aired.start) - @within(time - aired.end)) / F64(everyone)
}
