// The day that's open, and all that's worked out from it.
import ../rules/report { Report }
import ../rules/reveals
import ./shelf

pub live day = shelf.reading.day else panic("the shelf opens only a day that could be read")

pub live estimate = reveals.estimate(@day)
pub live report = Report(@day, @estimate.lag)
