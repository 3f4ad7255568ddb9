import random
import ../testing/fixtures {
  closing_order, day_of, kettle, opening_order, orders_of, pitch_of, quilt, sellout_of,
}
import ../testing/simulated_callers { Slot }
import ./day { Order }

test "a rate is the credited orders over the minutes on air" {
  pitches = [pitch_of(kettle, :countdown, 10, 12), pitch_of(quilt, :countdown, 12, 20)]
  orders =
    opening_order() + orders_of(kettle, 30, 13, 16) + orders_of(quilt, 20, 15, 23) + closing_order()
  report = Report(day_of(pitches, orders: orders), Lag(180))
  expect report.scores.map(score => score.rate()) == [some(15.0), some(2.5)]
  expect report.credited() == 50 and report.background == 2
  expect report.pooled([0, 1]).rate() == 5.0
  expect report.pooled([]).rate() is none
}

// Their own luck is 25 orders, and the crowd's is 50. With 3 more, that's 15.6 a minute.
test "orders that are half as certain have twice the margin, up to the luck of their crowd" {
  aired = Airtime { counted: 5 * minute * everyone }
  margins = [100.0, 50.0, 0.01, 0.0].map(chances => {
    Score { orders: 100, airtime: aired, chances, crowd: 400 }.margin()
  })

  expect margins == [some(5.0), some(10.0), some(15.6), some(15.6)]
}

// The talk's callers are due from 11:30 to 21:00. A trickle of two a minute puts 19 orders there.
test "a moment with no orders has a margin, which is wider among its product's other orders" {
  margins = [quilt, kettle].map(product => {
    day = day_of([pitch_of(kettle, :talk, 10, 15)], orders: orders_of(product, 600, 0, 300))
    score = Report(day, Lag(180)).pooled([0])
    "{score.orders} of {score.crowd}: {score.margin()?.to_fixed(1) else "none"}"
  })

  expect margins == ["0 of 0: 0.6", "0 of 19: 2.8"]
}

test "talking on after a sellout doesn't lower the rate" {
  rates = [20, 25, 60].map(end => {
    day = day_of(
      [pitch_of(kettle, :demonstration, 10, end)],
      orders: opening_order() + orders_of(kettle, 88, 11, 20) + closing_order(),
      sellouts: [sellout_of(kettle, 20, 300)],
    )
    Report(day, Lag(60)).scores[0].rate()?.to_fixed(1) else "none"
  })

  // 531 of the 600 seconds count, as airtime.tests shows.
  expect rates == ["9.9", "9.9", "9.9"]
}

// The pitch prompts 60 orders a minute, and they come after the lag's mean of 69 seconds.
test "a pitch keeps its rate wherever a sellout cuts off its callers" {
  sold_out_at = each(15, 18, 20, 21, 100)
  prompted = orders_of(kettle, 600, 10, 20).map(order => Order { ..order, time: order.time + 69 })
  day = day_of(
    [pitch_of(kettle, :countdown, 10, 20)],
    orders: opening_order()
      + prompted.filter(order => order.time < sold_out_at * minute)
      + closing_order(),
    sellouts: [sellout_of(kettle, sold_out_at, 300)],
  )
  expect 59.5 < (Report(day, Lag(60)).scores[0].rate() else 0.0) < 61.5
}

type Minutes = Int where 1 <= it <= 40
type ShortUsual = Int where 15 <= it <= 240

// The orders of a pitch that prompts one a second, from callers who follow the lag exactly.
fn steady_orders(pitch: Pitch, lag: Lag) -> List<Order> {
  var orders = List<Order>(), due = 0.5
  for time in pitch.span.start..pitch.span.end + lag.longest() {
    due += lag.echo(pitch.span, time)
    while F64(orders.size + 1) <= due { orders.push(Order { time, product: pitch.product }) }
  }

  orders
}

test "a pitch keeps its rate wherever the list is cut" (
  length: Minutes,
  cut: Minutes,
  usual: ShortUsual,
) {
  (pitch, lag) = (pitch_of(kettle, :countdown, 0, 2 + length), Lag(usual))
  orders = opening_order()
    + steady_orders(pitch, lag).filter(order => order.time < 2 * usual + cut * minute)
  expect 57.0 < (Report(day_of([pitch], orders: orders), lag).scores[0].rate() else 0.0) < 63.0
}

test "a pitch keeps its rate wherever the list begins" (
  missed: Minutes,
  left: Minutes,
  usual: ShortUsual,
) {
  (pitch, lag) = (pitch_of(kettle, :countdown, 0, missed + left + 1), Lag(usual))
  orders = steady_orders(pitch, lag).filter(order => order.time >= missed * minute)
  expect 57.0 < (Report(day_of([pitch], orders: orders), lag).scores[0].rate() else 0.0) < 63.0
}

// The talk's callers are all through by minute 60, when the list begins.
test "however long the show ran before the list, no order moves and no rate changes" (
  earlier: Minutes,
  usual: ShortUsual,
) {
  orders = orders_of(kettle, 240, 60, 120) + orders_of(kettle, 100, 72, 82)
  (talk, demo) =
    (pitch_of(kettle, :talk, 40 - earlier, 40), pitch_of(kettle, :demonstration, 70, 80))
  short = Report(day_of([demo], orders: orders, start: 60), Lag(usual))
  long = Report(day_of([talk, demo], orders: orders, start: 40 - earlier), Lag(usual))
  expect long.scores.map(it => it.rate()) == [none, short.scores[0].rate()]
  expect long.credits.map(it => it.chance) == short.credits.map(it => it.chance)
  expect long.background == short.background
}

// The trickle is there so that the background has a share to lose.
test "whatever airs after the last order, no order moves and no rate changes" (
  cut: Minutes,
  overrun: Minutes,
  usual: ShortUsual,
) {
  end = 20 + cut
  orders = orders_of(kettle, 4 * end, 0, end) + orders_of(kettle, 10 * (end - 12), 12, end)
  opening = pitch_of(kettle, :demonstration, 10, 20)
  on_time = [opening, pitch_of(kettle, :countdown, 20, end)]
  running_on = [
    opening,
    pitch_of(kettle, :countdown, 20, end + overrun),
    pitch_of(kettle, :talk, end + overrun, 300),
  ]
  short = Report(day_of(on_time, orders: orders, end: end), Lag(usual))
  long = Report(day_of(running_on, orders: orders), Lag(usual))
  expect long.scores.map(it => it.rate()) == short.scores.map(it => it.rate()) + [none]
  expect long.credits == short.credits
}

// The parts are in seconds.
fn shortfall_of(
  counted: Int,
  sold_out: Int,
  turned_away: Int,
  before_list: Int,
  after_list: Int,
) -> Text {
  aired = Airtime {
    counted: counted * everyone,
    sold_out: sold_out * everyone,
    turned_away: turned_away * everyone,
    before_list: before_list * everyone,
    after_list: after_list * everyone,
  }

  Score { orders: 0, airtime: aired }.shortfall()?.name else "rated"
}

test shortfall_of {
  10, 60, 60, 60, 60 => "rated"
  9, 0, 0, 0, 0      => "too_short"
  0, 0, 0, 0, 9      => "too_short"
  0, 0, 0, 9, 0      => "too_short"
  9, 0, 0, 0, 1      => "list_ended"
  0, 200, 90, 0, 10  => "list_ended"
  0, 0, 0, 5, 5      => "list_ended"
  0, 0, 0, 6, 5      => "list_began_late"
  9, 0, 0, 1, 0      => "list_began_late"
  0, 200, 90, 10, 0  => "list_began_late"
  9, 0, 1, 0, 0      => "no_stock"
  4, 200, 0, 0, 5    => "no_stock"
  4, 200, 0, 3, 2    => "no_stock"
}

// The list begins at minute 30. The lag's mean is 69 seconds, so a pitch from minute 20 loses 531.
test "a list begins late if it takes over half of any one pitch" {
  begins_late = [37, 38].map(end => {
    pitches = [pitch_of(kettle, :talk, 20, end), pitch_of(kettle, :countdown, end, 100)]
    orders = orders_of(quilt, 1, 30, 31) + closing_order()
    Report(day_of(pitches, orders: orders), Lag(60)).begins_late()
  })

  expect begins_late == [true, false]
}

// The list ends at minute 30:01. The lag's mean is 69 seconds, so a pitch up to minute 30 loses 68.
test "a list is cut short if it takes over a tenth of any one pitch" {
  cut_short = [18, 19].map(start => {
    pitches = [pitch_of(kettle, :talk, 0, start), pitch_of(kettle, :countdown, start, 30)]
    Report(day_of(pitches, orders: orders_of(quilt, 1, 30, 31)), Lag(60)).is_cut_short()
  })

  expect cut_short == [false, true]
}

type TurnMinutes = Int where 2 <= it <= 8
type StrongRate = Int where 5 <= it <= 100
type WeakOrders = Int where 1 <= it <= 12

// One product's turn, with a weak pitch among strong ones, whose few orders could as well be its
// neighbors'. The testimonial prompts this many orders in all.
type Turn {
  minutes: TurnMinutes,
  rate: StrongRate,
  weak_minutes: TurnMinutes,
  weak_orders: WeakOrders,
}

fn Turn.slots(self, product: Size) -> List<Slot> {
  weak_rate = F64(@weak_orders) / F64(@weak_minutes)
  [
    Slot { product, kind: :demonstration, minutes: @minutes, rate: F64(@rate) },
    Slot { product, kind: :testimonial, minutes: @weak_minutes, rate: weak_rate },
    Slot { product, kind: :countdown, minutes: 3, rate: F64(@rate) },
  ]
}

// Both are in orders.
type Finding { error: F64, margin: F64 }

// Plays a show to 60 sets of callers, and scores these of its pitches together.
fn replay(slots: [Slot], positions: [Size]) -> List<Finding> {
  var rng = random.new(1), findings = List<Finding>()
  for _ in 0..60 {
    played = simulated_callers.play(edit rng, slots, trickle: 20)
    score = Report(played.day, Lag(180)).pooled(positions)
    error = F64(score.orders - positions.sum(position => played.truths[position])).abs()
    margin = score.margin() else panic("the list covers the show")
    findings.push(Finding { error, margin: margin * score.minutes() })
  }

  findings
}

test "a ± covers the luck of replays, and is never many times the worst of it" (a: Turn, b: Turn) {
  set_time_limit(120s)
  one_moment_and_its_kind: List<List<Size>> = [[1], [1, 4]]
  for positions in one_moment_and_its_kind {
    findings = replay(a.slots(0) + b.slots(1), positions)
    worst = findings.map(it => it.error).max() else panic("there are replays")
    expect findings.count(it => it.error <= it.margin) >= 54
    expect findings.all(it => it.margin <= 5.0 * worst)
  }
}
