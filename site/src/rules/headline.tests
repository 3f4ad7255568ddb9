import ../testing/fixtures {
  closing_order, day_of, kettle, opening_order, orders_of, pitch_of, quilt, standing_of,
}
import ../testing/outcome { outcome_of }
import ../testing/simulated_callers { measured_days }

test "the way of selling with the highest rate leads, however narrowly" {
  ranked = [standing_of(:demonstration, 100, 600), standing_of(:countdown, 21, 120)]
  expect leader(ranked) == Kind.countdown
  expect leader(ranked + [standing_of(:price_reveal, 99, 60), standing_of(:talk, 99, 60)])
    == Kind.countdown
}

test "a tie has no leader, even if its rates round differently" {
  (demo, countdown) = (standing_of(:demonstration, 7, 14), standing_of(:countdown, 21, 42))
  expect leader([demo, countdown, standing_of(:testimonial, 1, 60)]) is none
  for seconds in 10..600 {
    tied = [standing_of(:demonstration, 7, seconds), standing_of(:countdown, 21, 3 * seconds)]
    expect leader(tied) is none
  }
}

test "a kind that's unrated neither leads nor stops another from leading" {
  unrated = standing_of(:countdown, 50, 9)
  expect leader([unrated]) is none and leader([]) is none
  expect leader([unrated, standing_of(:demonstration, 5, 60)]) == Kind.demonstration
}

fn lines_for(day: Day) -> (Text, Text?) {
  found = outcome_of(day).headline
  (found.text(), found.detail())
}

// At 7 minutes, almost none of the countdown's callers would have ordered when the list ends.
test "a winner that's unrated at one end isn't named" {
  pitches = [pitch_of(kettle, :demonstration, 10, 20), pitch_of(quilt, :countdown, 60, 63)]
  orders = opening_order() + orders_of(kettle, 5, 13, 23) + orders_of(quilt, 80, 61, 63)
  expect lines_for(day_of(pitches, orders: orders))
    == ("The winner depends on the lag.", "Countdowns lead at 1m, and demonstrations at 7m.")
}

// The rush comes over five minutes after the demonstration, too late for callers who take one.
test "an end at which every way of selling got no orders has no leader" {
  pitches = [pitch_of(kettle, :demonstration, 10, 12), pitch_of(quilt, :countdown, 60, 62)]
  orders = opening_order() + orders_of(kettle, 60, 17, 19) + closing_order()
  expect lines_for(day_of(pitches, orders: orders))
    == (
      "The winner depends on the lag.",
      "No way of selling leads at 1m, and demonstrations lead at 7m.",
    )
}

test "a headline that names no winner stays as it is" {
  pitches = [pitch_of(kettle, :demonstration, 10, 14), pitch_of(kettle, :countdown, 14, 18)]
  orders = opening_order() + orders_of(kettle, 40, 13, 21) + closing_order()
  (text, detail) = lines_for(day_of(pitches, orders: orders))
  expect text.ends_with("are too close to call.") and detail is none
}

test "the line beneath says so if nothing leads at the longest lag, or at either" {
  details = [some(Kind.testimonial), none].map(kind => {
    Headline.depends(Lead { usual: 45, kind }, Lead { usual: 75, kind: none }).detail() else ""
  })

  expect details == [
    "Testimonials lead at 45s, and no way of selling leads at 1m 15s.",
    "No way of selling leads at 45s or at 1m 15s.",
  ]
}

fn winner_of(day: Day) -> Kind? {
  if outcome_of(day).headline is :plain(:winner(kind)) { kind } else { none }
}

test "a small reveal seldom gets a winner named when every way of selling pulls equally" {
  set_time_limit(120s)
  expect measured_days(100.0, 30.0).filter_map(winner_of).size <= 10
}

test "countdowns that pull twice as hard are named, more often after a larger reveal" {
  set_time_limit(120s)
  (reveal_orders, fewest) = each((30.0, 32), (300.0, 76))
  expect measured_days(200.0, reveal_orders).count(day => winner_of(day) == Kind.countdown)
    >= fewest
}

test "the ends are credited on the measured curve, as the slider would have them" {
  day = measured_days(100.0, 30.0)[0]
  timing = Timing(day)
  ends = ends_of(day, timing)
  expect timing.lag.sharpness != 3.0
  expect [ends.shortest, ends.longest].all(end => end.lag.sharpness == timing.lag.sharpness)
}
