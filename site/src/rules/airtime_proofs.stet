// The code adds up the callers that each sellout catches, and the claims follow each caller. These
// lemmas show that the two agree, which they do only because a product's sellouts don't overlap.
part of airtime

spec fn caught(sellouts: [Sellout], product: Product, lag: Lag, time: Time, cutoff: Delay) -> Int {
  sellouts.sum(sellout => caught_by(sellout, product, lag, time, cutoff))
}

spec fn caught_by(sellout: Sellout, product: Product, lag: Lag, time: Time, cutoff: Delay) -> Int {
  if sellout.product != product { return 0 }
  lag.within(min(sellout.span.end - time, cutoff))
    - lag.within(min(sellout.span.start - time, cutoff))
}

// Waiting one second longer adds that second's callers, once, if there's no stock then.
proof fn one_delay(sellouts: [Sellout], product: Product, lag: Lag, time: Time, delay: Int) {
  require are_apart(sellouts) and 0 <= delay < 5 * lag.usual
  claim caught(sellouts, product, lag, time, delay + 1)
      - caught(sellouts, product, lag, time, delay)
    == if is_covered(sellouts, product, time + delay) { callers(lag, delay) } else { 0 }

  if sellouts.size > 0 {
    one_delay(sellouts[..sellouts.size - 1], product, lag, time, delay)
  }
}

// The two agree on the callers who take under `count` seconds.
proof fn first_delays(
  sellouts: [Sellout],
  product: Product,
  lag: Lag,
  time: Time,
  cutoff: Delay,
  count: Int,
) {
  require are_apart(sellouts) and 0 <= count <= 5 * lag.usual

  spec lost = caught(sellouts, product, lag, time, min(cutoff, count))
  claim lost == range_list(0, count).sum(delay => {
    if delay < cutoff and is_covered(sellouts, product, time + delay) {
      callers(lag, delay)
    } else {
      0
    }
  })

  claim lag.within(min(cutoff, count)) - lost == range_list(0, count).sum(delay => {
    if delay < cutoff and not is_covered(sellouts, product, time + delay) {
      callers(lag, delay)
    } else {
      0
    }
  })

  claim 0 <= lost <= lag.within(min(cutoff, count))

  if count > 0 {
    first_delays(sellouts, product, lag, time, cutoff, count - 1)
    one_delay(sellouts, product, lag, time, count - 1)
  }
}

proof fn caught_by_caller(
  sellouts: [Sellout],
  product: Product,
  lag: Lag,
  time: Time,
  cutoff: Delay,
) {
  require are_apart(sellouts)
  claim caught(sellouts, product, lag, time, cutoff)
    == caught(sellouts, product, lag, time, min(cutoff, 5 * lag.usual))
  claim 0 <= caught(sellouts, product, lag, time, cutoff) <= lag.within(cutoff)

  first_delays(sellouts, product, lag, time, cutoff, 5 * lag.usual)
}

// Those who find stock within the list are those who do by its end, less those who do by its start.
proof fn between_cutoffs(day: Day, product: Product, lag: Lag, time: Time, count: Int) {
  require 0 <= count <= 5 * lag.usual and are_apart(day.sellouts)

  spec by_start = min(day.list_start() - time, count)
  spec by_end = min(day.list_end() - time, count)
  claim range_list(0, count).sum(delay => {
    is_served = day.list_start() <= time + delay < day.list_end()
      and not is_covered(day.sellouts, product, time + delay)
    if is_served { callers(lag, delay) } else { 0 }
  })
    == lag.within(by_end)
      - caught(day.sellouts, product, lag, time, by_end)
      - lag.within(by_start)
      + caught(day.sellouts, product, lag, time, by_start)

  if count > 0 {
    between_cutoffs(day, product, lag, time, count - 1)
    one_delay(day.sellouts, product, lag, time, count - 1)
  }
}

proof fn one_second(day: Day, product: Product, lag: Lag, time: Time) {
  require not is_covered(day.sellouts, product, time)

  spec until_start = day.list_start() - time
  spec until_end = day.list_end() - time
  claim too_early(day, product, lag, time)
    == lag.within(until_start) - caught(day.sellouts, product, lag, time, until_start)
  claim too_early(day, product, lag, time) + served(day, product, lag, time)
    == lag.within(until_end) - caught(day.sellouts, product, lag, time, until_end)
  claim disappointed(day, product, lag, time)
    == caught(day.sellouts, product, lag, time, 5 * lag.usual)

  between_cutoffs(day, product, lag, time, 5 * lag.usual)
  first_delays(day.sellouts, product, lag, time, until_start, 5 * lag.usual)
  caught_by_caller(day.sellouts, product, lag, time, until_end)
  first_delays(day.sellouts, product, lag, time, 5 * lag.usual, 5 * lag.usual)
}

// The share of a second's callers who'd get through within the list, whatever the stock.
pub spec fn share_listed(day: Day, lag: Lag, time: Int) -> Int {
  lag.within(day.list_end() - time) - lag.within(day.list_start() - time)
}

// The limits on a whole pitch, in report_consequences.stet, are sums of these.
pub proof fn limits_of_second(day: Day, product: Product, lag: Lag, time: Time) {
  spec in_time = share_listed(day, lag, time)
  claim 0 <= served(day, product, lag, time) <= in_time
  claim if is_stocked(day, product, time, time + 5 * lag.usual) {
    served(day, product, lag, time) == in_time and disappointed(day, product, lag, time) == 0
  }

  if not is_covered(day.sellouts, product, time) {
    one_second(day, product, lag, time)
    caught_by_caller(day.sellouts, product, lag, time, day.list_start() - time)
    caught_by_caller(day.sellouts, product, lag, time, day.list_end() - time)
  }
}
