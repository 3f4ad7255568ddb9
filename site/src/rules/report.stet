// A day with its orders credited. Every figure on the page is read from a Report, and the rules
// are claims on its type, so they hold for any that the page can have. What follows from them is
// proved in report_consequences.stet.
import ./airtime { Airtime }
import ./clock { minute }
import ./credit { Credit }
import ./day { Day, Pitch, Product }
import ./lag { Lag, everyone }

part report_consequences

// A rate from less airtime than this would be mostly luck.
pub const fewest_seconds = 10

// The orders and the airtime of one pitch, or of several together.
pub data Score {
  orders: Int,
  airtime: Airtime,
  // The sum of those orders' chances of being credited rightly.
  chances: F64 = 0.0,
  // Its product's orders that came while most of its callers were due, whoever got the credit.
  crowd: Int = 0,
}

pub fn Score.minutes(self) -> F64 { F64(@airtime.counted) / F64(minute * everyone) }

// Orders per minute of counted airtime.
pub fn Score.rate(self) -> F64? {
  claim (result is none) == (@airtime.counted < 10 * everyone)

  if @airtime.counted < fewest_seconds * everyone { return none }
  F64(@orders) / @minutes()
}

pub table Shortfall | reason: Str {
  too_short         | "Too little airtime"
  no_stock          | "Too little airtime with stock"
  list_began_late   | "The list of orders begins too late"
  list_ended        | "The list of orders ends too soon"
}

// Why a score has no rate. The stock is blamed only if no longer list could have made up for it,
// and otherwise it's whichever end of the list took more.
pub fn Score.shortfall(self) -> Shortfall? {
  claim (result is none) == (@rate() is not none)

  if @rate() is not none { return none }
  with_stock = @airtime.counted + @airtime.before_list + @airtime.after_list
  aired = with_stock + @airtime.sold_out + @airtime.turned_away
  if aired < fewest_seconds * everyone { return :too_short }
  if with_stock < fewest_seconds * everyone { return :no_stock }
  if @airtime.before_list > @airtime.after_list { :list_began_late } else { :list_ended }
}

// Roughly how far luck alone could have moved the rate. It's wider when orders are few, and when
// they could as well have come from a neighboring pitch. samples.tests and report.tests check
// the factors.
pub fn Score.margin(self) -> F64? {
  // No rate is given as if it were certain.
  claim (result is none) == (@rate() is none)

  if @rate() is none { return none }
  own_luck = 2.5 * F64(@orders).sqrt()

  // However doubtful its orders are, its neighbors can lend or take only about the luck of the
  // crowd that they share. And a pitch that's worth 3 orders gets none one time in 20.
  widest = own_luck + 2.5 * F64(@crowd).sqrt() + 3.0
  if @chances <= 0.0 { return widest / @minutes() }
  certainty = @chances / F64(@orders)
  min(own_luck / certainty, widest) / @minutes()
}

pub type Report {
  pub readonly day: Day,
  pub readonly lag: Lag,
  // There's one credit for each order, and one score for each pitch.
  pub readonly credits: List<Credit>,
  pub readonly scores: List<Score>,
  pub readonly background: Int,
}
  claim @credits.size == @day.orders.size and @scores.size == @day.pitches.size
  // Each total is the number of orders that were credited there.
  claim @background == @credits.count(given => given.source == :background)
  claim every position, score in @scores {
    score.orders == @credits.count(given => given.source == :pitch(position))
  }
  // SPEC.md: An order is never credited to a later moment or to another product's pitch.
  claim every i in 0..@credits.size {
    credit.is_fair(@day, @lag, @day.orders[i], @credits[i].source)
  }
  // SPEC.md: Credited and background orders add up to the orders received.
  claim @scores.sum(score => score.orders) + @background == @day.orders.size
  // SPEC.md: Minutes when the product was sold out never count against a pitch.
  claim every position, pitch in @day.pitches {
    @scores[position].airtime.counted <= airtime.seconds_with_stock(@day, pitch) * everyone
  }
  // An order that's taken while its product is sold out is background.
  claim every i, order in @day.orders {
    if @day.is_sold_out(order.product, order.time) { @credits[i].source == :background }
  }
  // Each second counts by exactly the share of its callers who'd find stock and be on the list.
  claim every position, pitch in @day.pitches {
    airtime.is_exact(@scores[position].airtime, @day, pitch, @lag)
  }

pub fn Report.new(take day: Day, take lag: Lag) -> Report {
  claim result.day == day and identical(result.lag, lag)

  airtimes = day.pitches.map(pitch => airtime.of_pitch(day, pitch, lag))
  credits = credit.assign(day, lag, airtimes)
  var scores = List.filled_by(airtimes.size, position => Score {
    orders: 0,
    airtime: airtimes[position],
    crowd: crowd_after(day, day.pitches[position], lag),
  })

  var background = 0
  for given in credits {
    match given.source {
      :background => background += 1
      :pitch(position) => {
        scores[position].orders += 1
        scores[position].chances += given.chance
      }
    }
  }

  Report { day, lag, credits, scores, background }
}

fn crowd_after(day: Day, pitch: Pitch, lag: Lag) -> Int {
  first = day.orders.partition_point(order => order.time < pitch.span.start + lag.usual / 2)
  end = day.orders.partition_point(order => order.time < pitch.span.end + 2 * lag.usual)
  day.orders[first..end].count(order => order.product == pitch.product)
}

pub fn Report.credited(self) -> Int {
  claim result + @background == @day.orders.size

  @scores.sum(score => score.orders)
}

// Whether any pitch loses over half of its airtime because the list of orders hadn't begun.
pub fn Report.begins_late(self) -> Bool {
  for position, pitch in @day.pitches {
    if @scores[position].airtime.before_list * 2 > pitch.span.seconds() * everyone { return true }
  }

  false
}

// Whether any pitch loses over a tenth of its airtime because the list of orders ends.
pub fn Report.is_cut_short(self) -> Bool {
  for position, pitch in @day.pitches {
    if @scores[position].airtime.after_list * 10 > pitch.span.seconds() * everyone { return true }
  }

  false
}

// How many of a pitch's orders came in after it had gone off the air.
pub fn Report.late_orders(self, position: Size) -> Int {
  claim result == range_list(0, @credits.size).count(i => is_late(self, position, i))

  first_late = @day.orders.partition_point(order => order.time < @day.pitches[position].span.end)
  prove every end in first_late..=@credits.size {
    @credits[first_late..end].count(given => given.source == :pitch(position))
      == range_list(0, end).count(i => is_late(self, position, i))
  }

  @credits[first_late..].count(given => given.source == :pitch(position))
}

spec fn is_late(report: Report, position: Size, i: Int) -> Bool {
  pitch = report.day.pitches.get(position) else return false
  order = report.day.orders.get(i) else return false
  report.credits[i].source == :pitch(position) and order.time >= pitch.span.end
}

// Several pitches are rated by their total orders and total airtime, and not by the mean of their
// rates, which one short and lucky pitch could swing.
pub fn Report.pooled(self, positions: [Size]) -> Score {
  proved require every position in positions { position < @scores.size }
  claim is_sum(result, positions.map(position => @scores[position]))

  var total = Score { orders: 0, airtime: Airtime {} }
  for position in positions {
    score = @scores[position]
    total.orders += score.orders
    total.chances += score.chances
    total.crowd += score.crowd
    total.airtime.counted += score.airtime.counted
    total.airtime.sold_out += score.airtime.sold_out
    total.airtime.turned_away += score.airtime.turned_away
    total.airtime.before_list += score.airtime.before_list
    total.airtime.after_list += score.airtime.after_list
  }

  total
}

pub spec fn is_sum(total: Score, scores: [Score]) -> Bool {
  total.orders == scores.sum(score => score.orders)
    and total.airtime.counted == scores.sum(score => score.airtime.counted)
    and total.airtime.sold_out == scores.sum(score => score.airtime.sold_out)
    and total.airtime.turned_away == scores.sum(score => score.airtime.turned_away)
    and total.airtime.before_list == scores.sum(score => score.airtime.before_list)
    and total.airtime.after_list == scores.sum(score => score.airtime.after_list)
}
