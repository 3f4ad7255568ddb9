// The day that's open, and all that's worked out from it.
import ../rules/report { Report }
import ../rules/reveals
import ../samples/samples { Sample }

pub var day = Sample.saturday.day()

pub live estimate = reveals.estimate(@day)
pub live report = Report(@day, @estimate.lag)
