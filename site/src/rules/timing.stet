// Decides which lag a day gets: the one that its reveals measure, or else the fit, or else a guess.
import ./clock { minute }
import ./day { Day }
import ./evidence
import ./fit { Fit }
import ./lag { Lag, Range, Usual }
import ./reveals { Survey }

// The fit needs this many orders that are evidence.
const fewest_to_fit = 100

const guessed_usual = 3 * minute
const guessed_range = Range { shortest: minute, longest: 7 * minute }

pub table Doubt  | reason: Str {
  too_few_orders | "there are too few orders to fit it to the day"
  lags_fit_alike | "the orders fit quick and slow callers alike"
}

// Where the lag came from.
pub type Basis = measured | fitted(Fit) | guessed(Doubt)

// The estimate, which is the lag in use until the producer sets another.
pub type Timing { pub readonly survey: Survey, pub readonly basis: Basis, pub readonly lag: Lag }
  // A lag that isolated reveals measure is never replaced by the fit.
  claim (@basis is :measured) == (@survey.lag() is not none)
  claim if @survey.lag() is some(measured) { identical(@lag, measured) }
  // A fitted lag lies within its range, and that doesn't take in all of 1 to 7 minutes.
  claim if @basis is :fitted(found) {
    @lag.usual == found.best.usual
      and found.range.shortest <= @lag.usual <= found.range.longest
      and (found.range.shortest > 60 or found.range.longest < 420)
  }
  claim if @basis is :guessed(_) { @lag.usual == 180 }

pub fn Timing.new(day: Day) -> Timing {
  claim identical(result.survey, reveals.survey(day))
  claim (result.basis is :guessed(:too_few_orders))
    == (result.survey.lag() is none
      and day.orders.count(order => evidence.is_evidence(day, order)) < 100)

  // With enough orders, the fit is given up only if its range takes in all of 1 to 7 minutes.
  claim if result.basis is :fitted(found) { identical(found, fit.of_day(day)) }
  claim if result.basis is :guessed(:lags_fit_alike) {
    fit.of_day(day).range.shortest <= 60 and fit.of_day(day).range.longest >= 420
  }

  survey = reveals.survey(day)
  if survey.lag() is some(measured) { return Timing { survey, basis: :measured, lag: measured } }
  basis = fit_or_guess(day)
  usual = if basis is :fitted(found) { found.best.usual } else { guessed_usual }
  Timing { survey, basis, lag: Lag(usual) }
}

fn fit_or_guess(day: Day) -> Basis {
  if evidence.orders(day).size < fewest_to_fit { return :guessed(:too_few_orders) }
  found = fit.of_day(day)
  if found.range.has(guessed_range.shortest) and found.range.has(guessed_range.longest) {
    return :guessed(:lags_fit_alike)
  }

  :fitted(found)
}

// The lags that the day leaves open.
pub fn Timing.range(self) -> Range {
  claim result.shortest <= @lag.usual <= result.longest
  claim if @basis is :fitted(found) { result == found.range }
  claim if @basis is :guessed(_) { result == Range { shortest: 60, longest: 420 } }

  match @basis {
    :measured => @survey.range_around(@lag.usual)
    :fitted(found) => found.range
    :guessed(_) => guessed_range
  }
}

// Another usual lag on the day's own curve, for the slider and for the ends of the range.
pub fn Timing.lag_at(self, usual: Usual) -> Lag {
  claim result.usual == usual

  Lag(usual, sharpness: @lag.sharpness)
}
