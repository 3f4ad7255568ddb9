// A weak pitch among strong ones, whose few orders could as well be its neighbors'.
import random
import test_tabs { css }
import ./rules/clock { minute }
import ./rules/lag { Lag }
import ./rules/report { Report }
import ./testing/lists { rush }
import ./testing/page_steps { open_day, totals }
import ./testing/simulated_callers { Slot }

test "one doubtful order doesn't hide a clear winner" with test_tabs {
  set_time_limit(120s)
  rushes = rush("Mop", 24, 2 * minute, 15)
    + rush("Mop", 4, 8 * minute, 60)
    + rush("Mop", 150, 12 * minute, 2)
  tab = open_day(
    "9:00, Mop, demo\n9:06, Mop, testimonial\n9:10, Mop, countdown\n9:15, end",
    "8:30:00, Mop\n{rushes}11:00:00, Mop",
  )
  expect totals(tab)[..3] == ["180", "178", "2"]
  expect tab.texts(css(".standing b")) == ["30.0", "4.5", "0.3"]
  margins = tab.texts(css(".standing b + small")).filter_map(it => it.strip_prefix("±")?.to_float())
  expect margins[0] == 6.1 and margins[2] < 15.0
  expect tab.texts(css("#verdict")) == ["Countdowns moved viewers most."]
}

type Minutes = Int where 2 <= it <= 8
type StrongRate = Int where 5 <= it <= 100
type WeakOrders = Int where 1 <= it <= 12

// One product's turn. The testimonial prompts this many orders in all.
type Turn { minutes: Minutes, rate: StrongRate, weak_minutes: Minutes, weak_orders: WeakOrders }

fn Turn.slots(self, product: Size) -> List<Slot> {
  weak_rate = F64(@weak_orders) / F64(@weak_minutes)
  [
    Slot { product, kind: :demonstration, minutes: @minutes, rate: F64(@rate) },
    Slot { product, kind: :testimonial, minutes: @weak_minutes, rate: weak_rate },
    Slot { product, kind: :countdown, minutes: 3, rate: F64(@rate) },
  ]
}

// Both are in orders.
type Finding { error: F64, margin: F64 }

// Plays a show to 60 sets of callers, and scores these of its pitches together.
fn replay(slots: [Slot], positions: [Size]) -> List<Finding> {
  var rng = random.new(1), findings = List<Finding>()
  for _ in 0..60 {
    played = simulated_callers.play(edit rng, slots, trickle: 20)
    score = Report(played.day, Lag(180)).pooled(positions)
    error = F64(score.orders - positions.sum(position => played.truths[position])).abs()
    margin = score.margin() else panic("the list covers the show")
    findings.push(Finding { error, margin: margin * score.minutes() })
  }

  findings
}

test "a ± covers the luck of replays, and is never many times the worst of it" (a: Turn, b: Turn) {
  set_time_limit(120s)
  one_moment_and_its_kind: List<List<Size>> = [[1], [1, 4]]
  for positions in one_moment_and_its_kind {
    findings = replay(a.slots(0) + b.slots(1), positions)
    worst = findings.map(it => it.error).max() else panic("there are replays")
    expect findings.count(it => it.error <= it.margin) >= 54
    expect findings.all(it => it.margin <= 5.0 * worst)
  }
}
