import ../testing/fixtures {
  closing_order, day_of, kettle, minutes, opening_order, pitch_of, quilt, sellout_of,
}
import ./day { Order, Sellout }

// The counted, sold-out and turned-away seconds of a pitch from minute 10 to minute 20.
fn parts(sellouts: [Sellout]) -> List<Int> {
  pitch = pitch_of(kettle, :demonstration, 10, 20)
  day = day_of([pitch], orders: opening_order() + closing_order(), sellouts: sellouts)
  airtime = of_pitch(day, pitch, Lag(60))
  [airtime.counted, airtime.sold_out, airtime.turned_away].map(whole_seconds)
}

test "all of the airtime counts while there's stock" {
  expect parts([]) == [600, 0, 0]
  expect parts([sellout_of(quilt, 0, 60)]) == [600, 0, 0]
  expect parts([sellout_of(kettle, 0, 10), sellout_of(kettle, 25, 60)]) == [600, 0, 0]
}

test "none of it counts while the product is sold out" {
  expect parts([sellout_of(kettle, 10, 20)]) == [0, 600, 0]
}

// With a usual lag of a minute, the mean is 69 seconds.
test "a sellout also takes off the time whose callers came too late" {
  expect parts([sellout_of(kettle, 16, 60)]) == [291, 240, 69]
  expect parts([sellout_of(kettle, 20, 60)]) == [531, 0, 69]
}

test "a sellout hours later takes nothing more off" {
  brief = sellout_of(kettle, 16, 18)
  expect parts([sellout_of(kettle, 200, 300)]) == [600, 0, 0]
  expect parts([sellout_of(kettle, 200, 300), brief]) == parts([brief])
}

test "a sellout splits a pitch into the parts that had stock" {
  pitch = pitch_of(kettle, :demonstration, 10, 20)
  day = day_of([pitch], sellouts: [sellout_of(kettle, 12, 15), sellout_of(kettle, 19, 30)])
  expect stocked_spans(day, pitch) == [minutes(10, 12), minutes(15, 19)]
}

// Follows each second's callers to the second in which they get through.
fn follow_callers(day: Day, pitch: Pitch, lag: Lag) -> Airtime {
  var airtime = Airtime {}
  for prompted in pitch.span.start..pitch.span.end {
    for delay in 0..lag.longest() {
      callers = lag.within(delay + 1) - lag.within(delay)
      if day.is_sold_out(pitch.product, prompted) {
        airtime.sold_out += callers
      } else if day.is_sold_out(pitch.product, prompted + delay) {
        airtime.turned_away += callers
      } else if day.orders.all(order => order.time > prompted + delay) {
        airtime.before_list += callers
      } else if day.orders.all(order => order.time < prompted + delay) {
        airtime.after_list += callers
      } else {
        airtime.counted += callers
      }
    }
  }

  airtime
}

type Second = Int where 0 <= it <= 160
type Gap = Int where 0 <= it <= 50
type Shortage { stocked_for: Gap, length: Gap, is_kettle: Bool }
type Shortages = List<Shortage> where it.size <= 4

test "every caller is counted or taken off exactly once" (
  times: (Second, Second),
  shortages: Shortages,
) {
  var sellouts = List<Sellout>()
  for shortage in shortages {
    start = (sellouts.last()?.span.end else 0) + shortage.stocked_for
    sellouts.push(Sellout {
      span: Span { start, end: start + 1 + shortage.length },
      product: if shortage.is_kettle { kettle } else { quilt },
    })
  }

  pitch = Pitch { span: Span { start: 20, end: 80 }, product: kettle, kind: :demonstration }
  orders = [Order { time: times.0, product: quilt }, Order { time: times.1, product: kettle }]
  day = day_of([pitch], orders: orders, sellouts: sellouts)
  expect of_pitch(day, pitch, Lag(15)) == follow_callers(day, pitch, Lag(15))
}
