// Values for tests of the rules, built without any text. A day's times are in minutes.
import ../rules/airtime { Airtime }
import ../rules/clock { Span, minute }
import ../rules/comparison { Standing }
import ../rules/day { Day, Kind, Order, Pitch, Product, Sellout }
import ../rules/lag { everyone }
import ../rules/report { Score }

pub const kettle = 0
pub const quilt = 1

pub fn minutes(start: Int, end: Int) -> Span { Span { start: start * minute, end: end * minute } }

pub fn pitch_of(product: Product, kind: Kind, start: Int, end: Int) -> Pitch {
  Pitch { span: minutes(start, end), product, kind }
}

pub fn sellout_of(product: Product, start: Int, end: Int) -> Sellout {
  Sellout { span: minutes(start, end), product }
}

// Spreads orders evenly between two times.
pub fn orders_of(product: Product, count: Size, start: Int, end: Int) -> List<Order> {
  span = minutes(start, end)
  List.filled_by(count, i => Order { time: span.start + span.seconds() * i / count, product })
}

// An order in the day's first second, which shows that the silence after it was real.
pub fn opening_order() -> List<Order> { orders_of(quilt, 1, 0, 1) }

// An order in the day's last minute, which shows that the silence before it was real.
pub fn closing_order() -> List<Order> { orders_of(quilt, 1, 299, 300) }

pub fn day_of(
  pitches: [Pitch],
  orders: [Order] = [],
  sellouts: [Sellout] = [],
  start: Int = 0,
  end: Int = 300,
) -> Day {
  in_turn = pitches.sorted_by(pitch => pitch.span.start)
  Day(minutes(start, end), ["Kettle", "Quilt"], in_turn, orders, sellouts)
}

// Every one of its orders is certain.
pub fn standing_of(kind: Kind, orders: Int, seconds: Int) -> Standing {
  score = Score { orders, airtime: Airtime { counted: seconds * everyone }, chances: F64(orders) }
  Standing { kind, pitches: [], score }
}
