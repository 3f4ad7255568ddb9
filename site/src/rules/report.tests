import ./day { Order }
import ./fixtures { day_of, kettle, orders_of, pitch_of, quilt, sellout_of }

test "a rate is the credited orders over the minutes on air" {
  pitches = [pitch_of(kettle, :countdown, 10, 12), pitch_of(quilt, :countdown, 12, 20)]
  orders = orders_of(kettle, 30, 13, 16) + orders_of(quilt, 20, 15, 23) + orders_of(quilt, 1, 0, 1)
  report = Report(day_of(pitches, orders: orders), Lag(180))
  expect report.scores.map(score => score.rate()) == [some(15.0), some(2.5)]
  expect report.credited() == 50 and report.background == 1
  expect report.pooled([0, 1]).rate() == 5.0
  expect report.pooled([]).rate() is none
}

test "talking on after a sellout doesn't lower the rate" {
  rates = [20, 25, 60].map(end => {
    day = day_of(
      [pitch_of(kettle, :demonstration, 10, end)],
      orders: orders_of(kettle, 88, 11, 20),
      sellouts: [sellout_of(kettle, 20, 300)],
    )
    Report(day, Lag(60)).scores[0].rate()?.to_fixed(1) else "none"
  })

  // 531 of the 600 seconds count, as airtime.tests shows.
  expect rates == ["9.9", "9.9", "9.9"]
}

// The pitch prompts 60 orders a minute, and they come after the lag's mean of 69 seconds.
test "a pitch keeps its rate wherever a sellout cuts off its callers" {
  sold_out_at = each(15, 18, 20, 21, 100)
  prompted = orders_of(kettle, 600, 10, 20).map(order => Order { ..order, time: order.time + 69 })
  day = day_of(
    [pitch_of(kettle, :countdown, 10, 20)],
    orders: prompted.filter(order => order.time < sold_out_at * minute),
    sellouts: [sellout_of(kettle, sold_out_at, 300)],
  )
  expect 59.5 < (Report(day, Lag(60)).scores[0].rate() else 0.0) < 61.5
}
