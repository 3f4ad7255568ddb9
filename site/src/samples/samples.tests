import ../rules/comparison
import ../rules/day { Day }
import ../rules/fit { Fit }
import ../rules/report { Report, Score }
import ../rules/timing { Timing }
import ../testing/crowded_hour

fn day_of(sample: Sample) -> Day { sample.reading().day else panic("a sample is valid") }

test "every line of a sample is read without a guess" {
  sample = each(Sample.saturday, Sample.late_night)
  reading = sample.reading()
  expect reading.order_problems.is_empty() and reading.cautions.is_empty()
}

test "the estimated lag is within a tenth of the true one" {
  sample = each(Sample.saturday, Sample.late_night)
  found = Timing(day_of(sample))
  expect found.basis == :measured
  expect (F64(found.lag.usual) - sample.true_lag).abs() < sample.true_lag / 10.0
}

// What the page finds for one kind or one moment, beside the orders that it really prompted.
type Finding { kind: Kind, score: Score, truth: Int }

// `rightly_credited` counts the orders that went to the very pitch that prompted them.
type Trial { kinds: List<Finding> = [], moments: List<Finding> = [], rightly_credited: Int = 0 }

// Plays a running order to a new set of callers, who behave like the sample's but for their lag.
fn simulate_day(sample: Sample, moments: Str, true_lag: F64, seed: Int) -> (Day, List<Call>) {
  show = running_order.parse(sheet.parse(moments), :day_first)
  (some(aired), true) = (show.span(), show.problems.is_empty()) else panic("the show is valid")
  calls = simulate_calls(sample, show, true_lag, seed)
  day = Day(aired, show.catalog.names, show.pitches, calls.map(call => call.order), show.sellouts)
  (day, calls)
}

fn Trial.play(edit self, sample: Sample, moments: Str, seed: Int) {
  (day, calls) = simulate_day(sample, moments, sample.true_lag, seed)
  report = Report(day, Timing(day).lag)

  var truths = List.filled(day.pitches.size, 0)
  for i, call in calls {
    :pitch(position) = call.source else continue
    truths[position] += 1
    if report.credits[i].source == call.source { @rightly_credited += 1 }
  }

  for position, pitch in day.pitches {
    @moments.push(Finding {
      kind: pitch.kind,
      score: report.scores[position],
      truth: truths[position],
    })
  }

  for standing in comparison.standings(report, comparison.pitches_in(report, day.span, none)) {
    truth = standing.pitches.sum(position => truths[position])
    @kinds.push(Finding { kind: standing.kind, score: standing.score, truth })
  }
}

// Plays a sample twenty times, with other callers each time.
fn replay(sample: Sample) -> List<Finding> {
  var trial = Trial {}
  for seed in 0..20 { trial.play(sample, sample.moments(), seed) }
  trial.kinds
}

fn Finding.is_within_margin(self) -> Bool {
  (some(rate), some(margin)) = (@score.rate(), @score.margin()) else return false
  (rate - F64(@truth) / @score.minutes()).abs() <= margin
}

// One quiet night can be out by a quarter through luck alone, so this looks at many.
test "each kind gets within 5% of its true orders on average, and the margin covers the luck" {
  set_time_limit(120s)
  all_findings = replay(each(Sample.saturday, Sample.late_night))
  for kind in [Kind.demonstration, Kind.testimonial, Kind.countdown] {
    findings = all_findings.filter(it => it.kind == kind)
    expect 95 <= 100 * findings.sum(it => it.score.orders) / findings.sum(it => it.truth) <= 105
    expect findings.count(it => it.is_within_margin()) >= 18
  }
}

const ways_of_selling: List<Kind> = [:demonstration, :testimonial, :countdown]

fn percent_covered(findings: [Finding]) -> Int {
  100 * findings.count(it => it.is_within_margin())
    / findings.count(it => it.score.rate() is not none)
}

fn percent_credited(findings: [Finding]) -> Int {
  100 * findings.sum(it => it.score.orders) / findings.sum(it => it.truth)
}

// Twenty replays once passed a margin that covered the late countdowns only 88 times in 100.
test "the margin covers the luck over hundreds of replays" {
  set_time_limit(120s)
  var trial = Trial {}
  for seed in 0..200 { trial.play(:late_night, Sample.late_night.moments(), seed) }
  for kind in Kind.all {
    expect percent_covered(trial.kinds.filter(it => it.kind == kind)) >= 90
  }
}

// Three to five products take turns, from any time of day, and some come back. A turn has the kinds
// in any order, perhaps a sellout, and then a glimpse of another product's price.
fn random_moments(seed: Int, shortest: Int, longest: Int) -> Text {
  var rng = random.new(seed), text = "", now = rng.below(24 * 60) * minute
  products = 3 + rng.below(3)
  for turn in 0..products + rng.below(3) {
    (name, start) = ("Product {turn % products}", now)
    var kinds = Kind.all.map(kind => kind)
    rng.shuffle(edit kinds)
    for kind in kinds {
      text.add("{time_text(now)},{name},{kind.label}\n")
      now += if kind == :price_reveal {
        45 + rng.below(45)
      } else {
        shortest + rng.below(longest - shortest)
      }
    }

    if rng.below(4) == 0 {
      gone = start + rng.below(now - start)
      text.add("{time_text(gone)},{name},sold out\n")
      text.add("{time_text(gone + minute + rng.below(15 * minute))},{name},back in stock\n")
    }

    text.add("{time_text(now)},Product {(turn + 2) % products},price reveal\n")
    now += minute
    if rng.below(2) == 0 {
      text.add("{time_text(now)},,break\n")
      now += 4 * minute
    }
  }

  "{text}{time_text(now)},,end"
}

// Apart from the price reveals, each moment lasts between these numbers of minutes.
fn play_random_shows(sample: Sample, shortest: Int, longest: Int) -> Trial {
  var trial = Trial {}
  for seed in 0..200 {
    trial.play(sample, random_moments(1000 + seed, shortest * minute, longest * minute), seed)
  }

  trial
}

test "on random running orders, the credit goes to the right pitch and the margins hold" {
  set_time_limit(120s)
  trial = play_random_shows(each(Sample.saturday, Sample.late_night), 2, 9)
  for kind in ways_of_selling {
    findings = trial.kinds.filter(it => it.kind == kind)
    expect 95 <= percent_credited(findings) <= 105
  }

  for kind in Kind.all {
    expect percent_covered(trial.kinds.filter(it => it.kind == kind)) >= 90
  }

  // A kind's total would hide orders that went to the wrong one of its moments.
  prompted = trial.moments.sum(it => it.truth)
  expect 100 * trial.moments.sum(it => (it.score.orders - it.truth).abs()) <= 20 * prompted
  expect 3 * trial.rightly_credited >= 2 * prompted
  for kind in ways_of_selling {
    expect percent_covered(trial.moments.filter(it => it.kind == kind)) >= 90
  }

  // The weakest moments are too few to show in those figures.
  for orders in 0..=2 {
    expect percent_covered(trial.moments.filter(it => it.score.orders == orders)) >= 90
  }

  // The margins rest on the page's own guess at how many it credited rightly.
  expect 0.95 < trial.moments.sum(it => it.score.chances) / F64(trial.rightly_credited) < 1.05
}

// The late callers take over four minutes, which is longer than most of these moments last.
test "moments that are shorter than the lag blur together, but only so far" {
  set_time_limit(120s)
  (sample, error, covered) = each((Sample.saturday, 5, 90), (Sample.late_night, 15, 85))
  trial = play_random_shows(sample, 1, 5)
  for kind in ways_of_selling {
    findings = trial.kinds.filter(it => it.kind == kind)
    expect 100 - error <= percent_credited(findings) <= 100 + error
    expect percent_covered(findings) >= covered
  }
}

// Each product gets 20 minutes, with its reveal inside its own show.
fn shows_for(products: Size) -> Text {
  crowded_hour.moments_for(List.filled_by(products, i => "Product {i}"))
}

// How many fits were within a quarter of the true lag, and how many of their ranges held it.
type Tally { true_lag: Int, near: Int = 0, held: Int = 0 }

fn Tally.add(edit self, found: Fit) {
  if 4 * (found.best.usual - @true_lag).abs() <= @true_lag { @near += 1 }
  if found.range.has(@true_lag) { @held += 1 }
}

test "where no reveal is isolated, the fitted lag is near the truth and its range holds it" {
  set_time_limit(120s)
  var tally = Tally { true_lag: each(60, 90, 300) }
  for seed in 0..20 {
    (day, _) = simulate_day(:saturday, shows_for(6), F64(tally.true_lag), seed)
    if Timing(day).basis is :fitted(found) { tally.add(found) }
  }

  expect tally.near == 20 and tally.held == 20
}

// These days have 150 and 300 moments, so their orders are weighed in coarser batches.
test "so it is on a long day" {
  set_time_limit(120s)
  var tally = Tally { true_lag: each(20, 60, 300) }
  for products in [30, 60] {
    tally.add(fit.of_day(simulate_day(:saturday, shows_for(products), F64(tally.true_lag), 0).0))
  }

  expect tally.near == 2 and tally.held == 2
}

// These callers are prompted by sold-out airtime too, and some get through once the stock is back.
test "and on random running orders, with sellouts and restocks" {
  set_time_limit(120s)
  var tally = Tally { true_lag: each(60, 300) }
  for seed in 0..200 {
    moments = random_moments(1000 + seed, minute, 9 * minute)
    tally.add(fit.of_day(simulate_day(:late_night, moments, F64(tally.true_lag), seed).0))
  }

  expect tally.near == 200 and tally.held == 200
}

// One order in six is kept, which leaves about 170.
test "a quiet hour is fitted more roughly, and its range still holds the truth" {
  set_time_limit(120s)
  var tally = Tally { true_lag: each(60, 90, 300) }
  for seed in 0..100 {
    var rng = random.new(seed), orders = List<Order>()
    (day, _) = simulate_day(:saturday, shows_for(3), F64(tally.true_lag), seed)
    for order in day.orders {
      if rng.below(6) == 0 { orders.push(order) }
    }

    tally.add(fit.of_day(Day(day.span, day.products, day.pitches, orders, day.sellouts)))
  }

  expect tally.near >= 70 and tally.held >= 95
}

// With a pull for each pitch, a short lag can always follow some of the luck.
test "orders that come at random seldom get a fitted lag, however many pitches there are" {
  set_time_limit(120s)
  (day, _) = simulate_day(:saturday, shows_for(each(1, 3, 12)), 60.0, 0)
  var fitted = 0
  for seed in 0..100 {
    var rng = random.new(seed), orders = List<Order>()
    for product in 0..day.products.size {
      for time in random_times(edit rng, day.span.start, day.span.end, 8.0) {
        orders.push(Order { time, product })
      }
    }

    basis = Timing(Day(day.span, day.products, day.pitches, orders, [])).basis
    if basis != :guessed(:lags_fit_alike) { fitted += 1 }
  }

  expect fitted <= 5
}
