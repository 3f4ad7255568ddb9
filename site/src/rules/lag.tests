test "about half of the callers order within the usual lag" (usual: Usual) {
  expect 500_000 <= Lag(usual).within(usual) <= 505_000
}

test "the share that has ordered climbs from nobody to everyone" {
  lag = Lag(each(15, 180, 900), sharpness: each(2.0, 3.0, 8.0))
  expect lag.within(-1) == 0 and lag.within(0) == 0
  expect lag.within(lag.longest()) == everyone
  for delay in 0..lag.longest() { expect lag.within(delay) <= lag.within(delay + 1) }
}

test "a minute of airtime echoes as sixty orders, none of them early" {
  lag = Lag(120)
  aired = Span { start: 600, end: 660 }
  var orders = 0.0
  for time in 0..2000 {
    if time <= 600 { expect lag.echo(aired, time) == 0.0 }
    orders += lag.echo(aired, time)
  }

  expect orders.to_fixed(3) == "60.000"
}
