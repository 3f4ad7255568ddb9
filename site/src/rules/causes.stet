// Which pitches could have prompted an order. The statistics only ever choose among these, so no
// slip in them can credit a later moment or another product.
import ./airtime
import ./clock { Span }
import ./day { Day, Order, Product }
import ./lag { Lag }

// A part of a pitch during which its product was in stock.
pub data Cause { pitch: Size, product: Product, span: Span }

pub spec fn is_part_of(cause: Cause, day: Day) -> Bool {
  pitch = day.pitches.get(cause.pitch) else return false
  pitch.product == cause.product
    and pitch.span.has(cause.span.start)
    and not day.is_sold_out(cause.product, cause.span.start)
}

pub fn of_day(day: Day) -> List<Cause> {
  claim every cause in result { is_part_of(cause, day) }

  var causes = List<Cause>()
  for position, pitch in day.pitches {
    for span in airtime.stocked_spans(day, pitch) {
      causes.push(Cause { pitch: position, product: pitch.product, span })
    }
  }

  causes
}

// The causes have to be in order of time, as a day's are.
pub fn of_order(causes: [Cause], order: Order, lag: Lag) -> List<Cause> {
  claim every cause in result {
    causes.has(cause) and cause.product == order.product and cause.span.start < order.time
  }

  recent = causes[causes.partition_point(cause => cause.span.end + lag.longest() <= order.time)..]
  var found = List<Cause>()
  for cause in recent {
    if cause.span.start >= order.time { break }
    if cause.product == order.product { found.push(cause) }
  }

  found
}
