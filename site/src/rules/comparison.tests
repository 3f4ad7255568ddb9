import ../testing/fixtures {
  closing_order, day_of, kettle, minutes, opening_order, orders_of, pitch_of, quilt, sellout_of,
  standing_of,
}
import ./lag { Lag, everyone }

// The demonstration has ten minutes and the countdown has two. The testimonial has no stock.
fn report_with(demonstration_orders: Size, countdown_orders: Size) -> Report {
  pitches = [
    pitch_of(kettle, :demonstration, 0, 10),
    pitch_of(quilt, :countdown, 10, 12),
    pitch_of(quilt, :testimonial, 60, 65),
  ]
  orders = opening_order()
    + orders_of(kettle, demonstration_orders, 3, 13)
    + orders_of(quilt, countdown_orders, 13, 15)
    + closing_order()
  Report(day_of(pitches, orders: orders, sellouts: [sellout_of(quilt, 50, 70)]), Lag(180))
}

fn verdict_on(report: Report) -> Text { judge(standings(report, [0, 1, 2])).text() }

test "kinds rank by rate and not by orders, with the unrated last" {
  ranked = standings(report_with(100, 80), [0, 1, 2])
  expect ranked.map(it => it.kind) == [Kind.countdown, Kind.demonstration, Kind.testimonial]
  expect ranked.map(it => it.score.rate()) == [some(40.0), some(10.0), none]
}

// The two demonstrations differ in length and in rate, and one of them meets a sellout.
test "a kind's figures are the totals of its own pitches" {
  pitches = [
    pitch_of(kettle, :demonstration, 0, 10),
    pitch_of(quilt, :countdown, 10, 12),
    pitch_of(kettle, :demonstration, 60, 68),
  ]
  orders = opening_order()
    + orders_of(kettle, 100, 1, 11)
    + orders_of(quilt, 7, 11, 13)
    + orders_of(kettle, 20, 61, 65)
    + closing_order()
  day = day_of(pitches, orders: orders, sellouts: [sellout_of(kettle, 66, 80)])
  [first, second] = standings(Report(day, Lag(60)), [0, 1, 2]) else panic("there are two kinds")
  expect first.pitches == [0, 2] and first.score.orders == 120 and second.score.orders == 7
  expect first.score.chances.to_fixed(0) == "120"

  // That's 600 seconds, and then 360 less the lag's mean of 69.
  expect first.score.minutes().to_fixed(2) == "14.85"
}

test "a winner is named only if its lead is more than luck" {
  expect verdict_on(report_with(100, 80)) == "Countdowns moved viewers most."
  expect verdict_on(report_with(100, 22)) == "Countdowns and demonstrations are too close to call."
  expect verdict_on(report_with(0, 0)) == "No way of selling moved viewers here."
  expect judge(standings(report_with(100, 80), [1, 2])).text()
    == "Too few kinds of moment to compare."
}

test "a pitch is in a span if any of it is" {
  report = report_with(0, 0)
  expect pitches_in(report, minutes(9, 60), none) == [0, 1]
  expect pitches_in(report, minutes(9, 61), quilt) == [1, 2]
}

// A countdown that sold as well as the demonstration would get no order one time in three.
test "a short moment with no orders isn't taken to be certainly worse" {
  pitches = [pitch_of(kettle, :demonstration, 0, 30), pitch_of(quilt, :countdown, 30, 31)]
  day = day_of(pitches, orders: opening_order() + orders_of(kettle, 30, 3, 33) + closing_order())
  expect judge(standings(Report(day, Lag(180)), [0, 1])).text()
    == "Demonstrations and countdowns are too close to call."
}

// These are 10.0 ± 1.4, 6.7 ± 1.2 and 6.0 ± 8.7.
test "a winner has to be clear of third place too" {
  ranked = [
    standing_of(:demonstration, 300, 1800),
    standing_of(:testimonial, 200, 1800),
    standing_of(:countdown, 3, 30),
  ]
  expect judge(ranked).text() == "Demonstrations and countdowns are too close to call."
}

type Rate = Int where 1 <= it <= 20
type Doublings = Int where 0 <= it <= 7
type Showing { rate: Rate, doublings: Doublings }

fn Showing.standing(self, kind: Kind) -> Standing {
  standing_of(kind, @rate * 2.pow(@doublings), 60 * 2.pow(@doublings))
}

test "a kind is named just when its lead over every other is more than luck" (
  a: Showing,
  b: Showing,
  c: Showing,
) {
  var ranked: List<Standing> = [
    a.standing(:demonstration), b.standing(:testimonial), c.standing(:countdown),
  ]
  ranked.sort_by(it => -it.score.orders * 60 * everyone / it.score.airtime.counted)
  for own in ranked {
    beaten = ranked.count(other => {
      lead = (own.score.rate() else 0.0) - (other.score.rate() else 0.0)
      lead > (own.score.margin() else 0.0).hypot(other.score.margin() else 0.0)
    })

    expect (judge(ranked).text() == "{own.kind.plural} moved viewers most.") == (beaten == 2)
  }
}
