import ../testing/crowded_hour { day_with, quick_callers, slow_callers, trickle }
import ../testing/lists { Line }
import ./clock { hour, minute }

fn Fit.is_near(self, true_lag: Int) -> Bool {
  4 * (@best.usual - true_lag).abs() <= true_lag and @range.has(true_lag)
}

test "quick callers and slow ones are each fitted to within a quarter" {
  (lines, orders, true_lag) = each((quick_callers(), 776, 60), (slow_callers(), 794, 300))
  day = day_with(lines)
  found = of_day(day)
  expect day.orders.size == orders and found.is_near(true_lag)

  // A range that was very wide would hold any truth.
  expect 2 * found.range.shortest > true_lag and 2 * found.range.longest < 3 * true_lag
}

test "orders for a product that's never on air change neither the lag nor its range" {
  lamps = List.filled_by(200, i => Line { time: 9 * hour + 30 * minute + i, product: "Lamp" })
  expect of_day(day_with(slow_callers() + lamps)) == of_day(day_with(slow_callers()))
}

test "the drop in orders at a sellout doesn't pass for quick callers" {
  stock = "9:19, Mop, sold out\n9:39, Quilt, sold out\n9:59, Ring, sold out"
  lines = slow_callers().filter(it => {
    it.time
      < 9 * hour
        + minute * match it.product {
          "Mop" => 19
          "Quilt" => 39
          else => 59
        }
  })

  day = day_with(lines, stock_lines: stock)
  expect day.orders.size == 556 and of_day(day).is_near(300)
}

test "nor do the ends of a list that's cut short" {
  day = day_with(slow_callers().filter(it => 9 * hour + 10 * minute <= it.time < 10 * hour))
  expect day.orders.size == 655 and of_day(day).is_near(300)
}

test "every lag explains an even trickle about as well, or no orders at all" {
  lines = each(trickle(), [Line { time: 8 * hour, product: "Mop" }])
  expect of_day(day_with(lines)).range == Range { shortest: 15, longest: 900 }
}

test "the search finds the lag and the range that trying every second would" {
  set_time_limit(120s)
  day = day_with(each(quick_callers(), slow_callers()))
  (found, seen) = (of_day(day), evidence.of_day(day))
  var trials = List<Trial>()
  for usual in shortest_usual..=longest_usual { trials.push(try_lag(seen, usual)) }
  full = weigh(trials, 15)
  for (near, exact) in [
    (found.best.usual, full.best.usual),
    (found.range.shortest, full.range.shortest),
    (found.range.longest, full.range.longest),
  ] {
    expect 50 * (near - exact).abs() <= exact
  }
}

test "the shortest and the longest lags can be fitted" {
  true_lag = each(15, 900)
  expect of_day(day_with(crowded_hour.callers(5, 3, true_lag))).is_near(true_lag)
}
