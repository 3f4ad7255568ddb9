// The day that's open, and all that's worked out from it.
import ../rules/lag { Lag, Usual }
import ../rules/report { Report }
import ../rules/reveals
import ./shelf

pub live day = shelf.reading.day else panic("the shelf opens only a day that could be read")

// This is a lag that the producer is trying in place of the estimate.
pub var tried_lag: Usual? = none

pub live estimate = reveals.estimate(@day)

pub live report =
  Report(@day, Lag(@tried_lag else @estimate.lag.usual, sharpness: @estimate.lag.sharpness))

pub fn try_lag(usual: Usual?) { @tried_lag = usual }
