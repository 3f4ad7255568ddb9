// Finds the usual lag that best explains a whole day's orders, and the lags that do about as well.
import ./day { Day }
import ./evidence { Evidence }
import ./lag { Lag, Range, Usual, longest_usual, shortest_usual }
import ./likelihood { Curve }

// These are tried first. They include both ends of the guess's range.
const ladder: List<Usual> = [
  shortest_usual,
  20,
  30,
  45,
  60,
  80,
  105,
  135,
  180,
  240,
  320,
  420,
  540,
  700,
  longest_usual,
]

// Each lag is tried with each of these, or callers who keep close to it would pass for quick ones.
const sharpnesses: List<F64> = [2.0, 3.0, 4.5, 7.0]

pub data Trial { usual: Usual, likelihood: F64 }

pub data Fit {
  best: Trial,
  range: Range,
  // The lags that were tried, from the shortest.
  trials: List<Trial>,
  // A lag does about as well as the best if its likelihood is lower by no more than this.
  leeway: F64,
}

// How well a lag explains the day: 1 for the best, and a half for one that only just does as well.
pub fn Fit.merit(self, trial: Trial) -> F64 {
  @leeway / (@leeway + @best.likelihood - trial.likelihood)
}

pub fn of_day(day: Day) -> Fit {
  claim result.range.has(result.best.usual)

  seen = evidence.of_day(day)
  pitches = seen.sum(product => product.pitches.size)
  var trials = ladder.map(usual => try_lag(seen, usual))
  loop {
    found = weigh(trials, pitches)
    untried = found.lags_to_try()
    if untried.is_empty() { return found }
    for usual in untried { trials.push(try_lag(seen, usual)) }
    trials.sort_by(trial => trial.usual)
  }
}

fn try_lag(seen: [Evidence], usual: Usual) -> Trial {
  likelihoods = sharpnesses.map(sharpness => {
    curve = Curve(Lag(usual, sharpness: sharpness))
    seen.sum(product => likelihood.of_product(product, curve))
  })

  Trial { usual, likelihood: likelihoods.max() else panic("there are sharpnesses") }
}

fn weigh(trials: [Trial], pitches: Int) -> Fit {
  (some(best), some(worst)) = (
    trials.max_by(it => it.likelihood),
    trials.min_by(it => it.likelihood),
  ) else panic("the ladder has been tried")

  // The first part is for luck. The second is because each pitch's own pull can follow that luck,
  // more closely at a short lag. The third is because no real callers follow a curve exactly, which
  // shows on a busy day. samples.tests checks the factors.
  leeway = 3.0 + F64(pitches) / 5.0 + (best.likelihood - worst.likelihood) / 500.0
  var range = Range { shortest: best.usual, longest: best.usual }
  for trial in trials {
    if best.likelihood - trial.likelihood > leeway { continue }
    range = Range {
      shortest: min(range.shortest, trial.usual),
      longest: max(range.longest, trial.usual),
    }
  }

  Fit { best, range, trials, leeway }
}

// Halves the gaps beside the best lag, and just outside the range, down to a second or about 2%.
fn Fit.lags_to_try(self) -> List<Usual> {
  var untried = List<Usual>()
  for i in 1..@trials.size {
    (low, high) = (@trials[i - 1].usual, @trials[i].usual)
    matters =
      low == @best.usual or high == @best.usual or low == @range.longest or high == @range.shortest
    if matters and high - low > max(low / 50, 1) { untried.push((low + high) / 2) }
  }

  untried
}
