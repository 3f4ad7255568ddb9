import ../testing/fixtures {
  closing_order, day_of, kettle, opening_order, orders_of, pitch_of, quilt, sellout_of,
}
import ./day { Order, Sellout }
import ./timing { Timing }

// Its middle is at minute 61.
fn price_reveal() -> Pitch { pitch_of(kettle, :price_reveal, 60, 62) }

// Another product's orders make the list cover the whole day.
fn listed_day(pitches: [Pitch], orders: [Order] = [], sellouts: [Sellout] = []) -> Day {
  day_of(pitches, orders: opening_order() + orders + closing_order(), sellouts: sellouts)
}

fn survey_with(orders: [Order]) -> Survey { survey(listed_day([price_reveal()], orders: orders)) }

fn Survey.measured(self) -> Lag { @lag() else panic("the reveals measure a lag") }

fn status_beside(other: Pitch) -> Status {
  status_of(listed_day([price_reveal(), other]), price_reveal())
}

fn status_during(sellout: Sellout) -> Status {
  status_of(listed_day([price_reveal()], sellouts: [sellout]), price_reveal())
}

test "the usual lag is the median delay of that product's orders" {
  found = survey_with(orders_of(kettle, 120, 62, 64) + orders_of(quilt, 500, 68, 70))
  expect found.isolated() == 1 and found.delays.size == 120
  expect found.measured().usual == 119

  // The quartiles are at 90 and 150 seconds, and ln 9 / ln (150 / 90) is 4.3.
  expect found.measured().sharpness.to_fixed(1) == "4.3"
}

test "background orders don't drag the estimate later" {
  found = survey_with(orders_of(kettle, 120, 62, 64) + orders_of(kettle, 3000, 0, 300))
  expect found.background.to_fixed(1) == "150.0"
  expect found.measured().usual == 119  // This is what the rush gives by itself.
}

test "nothing is measured when no rush follows the reveals, and the lag is guessed" {
  for orders in [List<Order>(), orders_of(kettle, 19, 62, 64), orders_of(kettle, 3000, 0, 300)] {
    expect survey_with(orders).lag() is none
    expect Timing(listed_day([price_reveal()], orders: orders)).lag.usual == 180
  }
}

test "orders that all come in one second still give a curve" {
  found = survey_with(List.filled(30, Order { time: 61 * minute, product: kettle }))
  expect found.measured().usual == 15 and found.measured().sharpness == 8.0
}

test "a reveal is isolated by fifteen minutes from its own product's other pitches" {
  expect status_beside(pitch_of(kettle, :talk, 40, 45)) == :isolated
  expect status_beside(pitch_of(kettle, :talk, 40, 46)) == :crowded
  expect status_beside(pitch_of(kettle, :countdown, 76, 80)) == :crowded
  expect status_beside(pitch_of(kettle, :countdown, 77, 80)) == :isolated
  expect status_beside(pitch_of(quilt, :countdown, 62, 65)) == :isolated
}

test "a reveal isn't used if it's long, or if the stock ran out" {
  expect status_during(sellout_of(kettle, 70, 90)) == :sold_out
  expect status_during(sellout_of(quilt, 70, 90)) == :isolated
  found = survey(
    listed_day([pitch_of(kettle, :price_reveal, 60, 64)], orders: orders_of(kettle, 99, 63, 66))
  )
  expect found.reveals == [Reveal { pitch: 0, status: :too_long }] and found.lag() is none
}

test "the list is blamed for a reveal only if no other reason fits" {
  (long, talk) = (pitch_of(kettle, :price_reveal, 60, 64), pitch_of(kettle, :talk, 62, 65))
  expect status_of(day_of([price_reveal()]), price_reveal()) == :not_covered
  expect status_of(day_of([long]), long) == :too_long
  expect status_of(day_of([price_reveal(), talk]), price_reveal()) == :crowded
  sold_out = day_of([price_reveal()], sellouts: [sellout_of(kettle, 70, 90)])
  expect status_of(sold_out, price_reveal()) == :sold_out
}

test "the counts that are drawn, and those that the lag expects, cover the same orders" {
  found = survey_with(orders_of(kettle, 120, 62, 64) + orders_of(kettle, 3000, 0, 300))
  expect found.counts(minute)[..4] == [10, 70, 70, 10]
  expect found.expected_counts(found.measured(), minute).sum().to_fixed(0) == "270"
  expect found.expected_counts(Lag(60), minute)[0].to_fixed(0) == "70"
}

test "quick callers who order in the first half of a long reveal are timed too" {
  orders = orders_of(kettle, 180, 60, 63).map(order => Order { ..order, time: order.time + 30 })
  found = survey(listed_day([pitch_of(kettle, :price_reveal, 60, 63)], orders: orders))
  expect 29 <= found.measured().usual <= 30
}

type RevealMinutes = Int where 1 <= it <= 3
type TrueLag = Int where 15 <= it <= 780
type Trickle = Int where 0 <= it <= 10

// The longest of these lags just fits in the window.
test "callers who all take the same time are timed truly, however long the reveal" (
  length: RevealMinutes,
  true_lag: TrueLag,
  trickle: Trickle,
) {
  prompted = orders_of(kettle, 240 * length, 60, 60 + length)
  orders = prompted.map(order => Order { ..order, time: order.time + true_lag })
    + orders_of(kettle, 300 * trickle, 0, 300)
  found = survey(listed_day([pitch_of(kettle, :price_reveal, 60, 60 + length)], orders: orders))
  expect (found.measured().usual - true_lag).abs() <= 1
}

type Overhang = Int where -600 <= it <= 600

// The reveal needs the list from minute 60 to minute 77, and it runs this many seconds past each.
// The trickle is one order a second, so any quiet time at all shows its true rate.
test "wherever the list is cut, a lag that's measured is true, and a trickle has none" (
  before: Overhang,
  after: Overhang,
  true_lag: TrueLag,
  has_rush: Bool,
) {
  rush = orders_of(kettle, if has_rush { 480 } else { 0 }, 60, 62)
  orders = rush.map(order => Order { ..order, time: order.time + true_lag })
    + orders_of(kettle, 60 * minute, 40, 100)
  (start, end) = (60 * minute - before, 77 * minute + after)
  found = survey(day_of([price_reveal()], orders: orders.filter(it => start <= it.time < end)))

  // A list with no quiet time can't show a background, as README.md says.
  if before == 0 and after == 0 {
    expect found.lag() is not none and found.background == 0.0
    return
  }

  expect (found.lag() is not none) == (has_rush and before >= 0 and after >= 0)
  expect found.lag() is none or (found.measured().usual - true_lag).abs() <= 1
}

type Missed = Int where 1 <= it <= 15

// The list runs from minute 20 to minute 120, and misses some minutes of the other reveal's time.
test "a reveal that the list doesn't cover leaves the lag as it is" (
  missed: Missed,
  other_lag: TrueLag,
) {
  (start, product) = (each(20 - missed, 104 + missed), each(kettle, quilt))
  rush = orders_of(product, 500, start, start + 1)
    .map(order => Order { ..order, time: order.time + other_lag })
    .filter(order => 20 * minute <= order.time < 120 * minute)
  orders = orders_of(kettle, 120, 62, 64) + orders_of(quilt, 100 * minute, 20, 120)
  other = pitch_of(product, :price_reveal, start, start + 1)
  found = survey(day_of([price_reveal(), other], orders: orders + rush))
  expect found.isolated() == 1
  expect found.measured() == survey(day_of([price_reveal()], orders: orders)).measured()
}
