// Decides which lag a day gets: the one that its reveals measure, or else the fit, or else a guess.
import ./clock { minute }
import ./day { Day }
import ./evidence
import ./fit { Fit }
import ./lag { Lag, Range, Usual }
import ./reveals { Survey, assumed_usual }

pub const fewest_to_fit = 100
pub const guessed_range = Range { shortest: minute, longest: 7 * minute }

pub table Doubt  | reason: Str {
  too_few_orders | "there are too few orders to fit it to the day"
  lags_fit_alike | "the orders fit quick and slow callers alike"
}

pub type Basis = measured | fitted(Fit) | guessed(Doubt)

pub type Timing { pub readonly survey: Survey, pub readonly basis: Basis, pub readonly lag: Lag }
  // A lag that isolated reveals measure is never replaced by the fit.
  claim (@basis is :measured) == @survey.is_measured
  claim if @survey.is_measured { identical(@lag, @survey.lag) }
  // A fitted lag lies within its range, and that doesn't take in all of 1 to 7 minutes.
  claim if @basis is :fitted(found) {
    @lag.usual == found.best.usual
      and found.range.shortest <= @lag.usual <= found.range.longest
      and (found.range.shortest > 60 or found.range.longest < 420)
  }
  claim if @basis is :guessed(_) { @lag.usual == 180 }

pub fn Timing.new(day: Day) -> Timing {
  claim identical(result.survey, reveals.survey(day))
  claim (result.basis is :guessed(:too_few_orders))
    == (not result.survey.is_measured
      and day.orders.count(order => evidence.is_evidence(day, order)) < 100)

  // With enough orders, the fit is given up only if its range takes in all of 1 to 7 minutes.
  claim if result.basis is :fitted(found) { identical(found, fit.of_day(day)) }
  claim if result.basis is :guessed(:lags_fit_alike) {
    fit.of_day(day).range.shortest <= 60 and fit.of_day(day).range.longest >= 420
  }

  survey = reveals.survey(day)
  basis = if survey.is_measured { Basis.measured } else { fit_or_guess(day) }
  usual_lag = match basis {
    :measured => survey.lag
    :fitted(found) => Lag(found.best.usual)
    :guessed(_) => Lag(assumed_usual)
  }

  Timing { survey, basis, lag: usual_lag }
}

fn fit_or_guess(day: Day) -> Basis {
  if evidence.orders(day).size < fewest_to_fit { return :guessed(:too_few_orders) }
  found = fit.of_day(day)
  if found.range.has(guessed_range.shortest) and found.range.has(guessed_range.longest) {
    return :guessed(:lags_fit_alike)
  }

  :fitted(found)
}

// The lags that the day leaves open.
pub fn Timing.range(self) -> Range {
  claim result.shortest <= @lag.usual <= result.longest
  claim if @basis is :fitted(found) { result == found.range }
  claim if @basis is :guessed(_) { result == Range { shortest: 60, longest: 420 } }

  match @basis {
    :measured => @survey.range()
    :fitted(found) => found.range
    :guessed(_) => guessed_range
  }
}

// Another usual lag on the day's own curve, for the slider and for the ends of the range.
pub fn Timing.lag_at(self, usual: Usual) -> Lag {
  claim result.usual == usual

  Lag(usual, sharpness: @lag.sharpness)
}
