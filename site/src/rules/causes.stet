// Which pitches could have prompted an order. The statistics only ever choose among these, so no
// slip in them can credit a later moment or another product.
import ./airtime
import ./clock { Span }
import ./day { Day, Order, Product }
import ./lag { Lag }

// A part of a pitch during which its product was in stock.
pub data Cause { pitch: Size, product: Product, span: Span }

pub spec fn is_part_of(cause: Cause, day: Day) -> Bool {
  pitch = day.pitches.get(cause.pitch) else return false
  pitch.product == cause.product and airtime.is_stocked_part(cause.span, day, pitch)
}

pub spec fn are_in_turn(causes: [Cause]) -> Bool {
  every later in 0..causes.size {
    every earlier in 0..later { causes[earlier].span.end <= causes[later].span.start }
  }
}

pub fn of_day(day: Day) -> List<Cause> {
  claim every cause in result { is_part_of(cause, day) }
  claim are_in_turn(result)

  // No airtime with stock is left out.
  claim every position, pitch in day.pitches {
    every time in pitch.span.start..pitch.span.end {
      day.is_sold_out(pitch.product, time)
        or any cause in result { cause.pitch == position and cause.span.has(time) }
    }
  }

  var causes = List<Cause>()
  for position, pitch in day.pitches {
    invariant every cause in causes { cause.pitch < position and is_part_of(cause, day) }

    for span in airtime.stocked_spans(day, pitch) {
      invariant are_in_turn(causes)

      causes.push(Cause { pitch: position, product: pitch.product, span })
    }
  }

  causes
}

pub spec fn could_prompt(cause: Cause, order: Order, lag: Lag) -> Bool {
  cause.product == order.product and cause.span.start < order.time < cause.span.end + 5 * lag.usual
}

pub fn of_order(causes: [Cause], order: Order, lag: Lag) -> List<Cause> {
  proved require are_in_turn(causes)
  claim every cause in result { causes.has(cause) and could_prompt(cause, order, lag) }

  // The search skips no pitch that could have prompted the order.
  claim every cause in causes {
    if could_prompt(cause, order, lag) { result.has(cause) }
  }

  recent = causes[causes.partition_point(cause => cause.span.end + lag.longest() <= order.time)..]
  var found = List<Cause>()
  for cause in recent {
    if cause.span.start >= order.time { break }
    if cause.product == order.product { found.push(cause) }
  }

  found
}
