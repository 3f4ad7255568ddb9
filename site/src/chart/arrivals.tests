import ../rules/lag { Lag }
import ../testing/fixtures { day_of, kettle, orders_of, pitch_of, quilt }

fn small_report() -> Report {
  orders = orders_of(kettle, 6, 13, 15) + orders_of(quilt, 2, 14, 15) + orders_of(quilt, 1, 90, 91)
  Report(day_of([pitch_of(kettle, :countdown, 10, 12)], orders: orders), Lag(180))
}

test "a column stacks its background first, and then its pitches" {
  found = columns(small_report(), 60, none)
  expect found.map(column => (column.start, column.orders)) == [(780, 3), (840, 5), (5400, 1)]
  expect found[1].parts == [
    Part { source: :background, orders: 2, below: 0 },
    Part { source: :pitch(0), orders: 3, below: 2 },
  ]
}

test "every order is drawn once, whatever the width of the columns" {
  seconds = each(30, 60, 420, 3600)
  expect columns(small_report(), seconds, none).sum(column => column.orders) == 9
  expect columns(small_report(), seconds, quilt).sum(column => column.orders) == 3
}

test "the busiest time is in the minute with the most orders" {
  expect busiest_time(small_report()) == 870
}
