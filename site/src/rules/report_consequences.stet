// None of these is a rule of its own. Each follows from Report's claims about airtime, and is
// proved for every pitch of every Report, to show that those claims do no pitch a wrong.
part of report

// A pitch that had nothing to sell is left unrated, and is never shown as having sold nothing.
pub proof fn sold_out_pitch_is_unrated(report: Report, position: Size) {
  require position < report.scores.size
  require airtime.seconds_with_stock(report.day, report.day.pitches[position]) == 0
  claim report.scores[position].rate() is none
}

// Airtime whose callers would have come before the first order, or after the last, never counts.
pub proof fn unlisted_time_never_counts(report: Report, position: Size) {
  require position < report.scores.size

  spec pitch = report.day.pitches[position]
  spec counted = report.scores[position].airtime.counted
  claim 0 <= counted <= answered_within_list(report.day, pitch, report.lag)

  prove every time in pitch.span.start..pitch.span.end {
    0
      <= airtime.served(report.day, pitch.product, report.lag, time)
      <= airtime.share_listed(report.day, report.lag, time)
  } by {
    airtime.limits_of_second(report.day, pitch.product, report.lag, time)
  }
}

// Each second, by the share of its callers who'd order from the first order's second to the last's.
spec fn answered_within_list(day: Day, pitch: Pitch, lag: Lag) -> Int {
  (some(first), some(last)) = (day.orders.first(), day.orders.last()) else return 0
  range_list(pitch.span.start, pitch.span.end)
    .sum(time => lag.within(last.time + 1 - time) - lag.within(first.time - time))
}

// A pitch that began after the last order is left unrated.
pub proof fn pitch_after_list_is_unrated(report: Report, position: Size) {
  require position < report.scores.size
  require every order in report.day.orders { order.time < report.day.pitches[position].span.start }
  claim report.scores[position].rate() is none

  unlisted_time_never_counts(report, position)
}

// A pitch whose callers were all through before the first order is left unrated.
pub proof fn pitch_before_list_is_unrated(report: Report, position: Size) {
  require position < report.scores.size

  spec through = report.day.pitches[position].span.end + 5 * report.lag.usual

  require every order in report.day.orders { through <= order.time }

  claim report.scores[position].rate() is none

  unlisted_time_never_counts(report, position)
}

// A sellout can't flatter a pitch by taking off time whose callers were all through by then.
pub proof fn clear_time_counts_in_full(report: Report, position: Size) {
  require position < report.scores.size

  spec pitch = report.day.pitches[position]
  spec counted = report.scores[position].airtime.counted
  claim counted >= clear_seconds(report.day, pitch, report.lag) * everyone

  prove every time in pitch.span.start..pitch.span.end {
    airtime.served(report.day, pitch.product, report.lag, time)
      >= if is_clear(report.day, pitch.product, report.lag, time) { everyone } else { 0 }
  } by {
    airtime.limits_of_second(report.day, pitch.product, report.lag, time)
  }
}

spec fn clear_seconds(day: Day, pitch: Pitch, lag: Lag) -> Int {
  range_list(pitch.span.start, pitch.span.end)
    .count(time => is_clear(day, pitch.product, lag, time))
}

// From this second, both the stock and the list last for five times the usual lag.
spec fn is_clear(day: Day, product: Product, lag: Lag, time: Int) -> Bool {
  through = time + 5 * lag.usual
  airtime.is_stocked(day, product, time, through)
    and day.list_start() <= time
    and through <= day.list_end()
}

// If the stock lasts for all of a pitch's callers, only the list's ends take time off it, and it's
// never said to have lacked stock.
pub proof fn stocked_pitch_loses_only_unlisted_time(report: Report, position: Size) {
  require position < report.scores.size

  spec pitch = report.day.pitches[position]
  spec aired = report.scores[position].airtime

  require is_stocked_for_callers(report.day, pitch, report.lag)

  claim aired.counted == answered_within_list(report.day, pitch, report.lag)
  claim aired.sold_out == 0 and aired.turned_away == 0
  claim report.scores[position].shortfall() != Shortfall.no_stock

  prove every time in pitch.span.start..pitch.span.end {
    airtime.disappointed(report.day, pitch.product, report.lag, time) == 0
      and airtime.served(report.day, pitch.product, report.lag, time)
        == airtime.share_listed(report.day, report.lag, time)
  } by {
    airtime.limits_of_second(report.day, pitch.product, report.lag, time)
  }
}

// There's stock from the start of the pitch until its slowest caller is through.
spec fn is_stocked_for_callers(day: Day, pitch: Pitch, lag: Lag) -> Bool {
  airtime.is_stocked(day, pitch.product, pitch.span.start, pitch.span.end + 5 * lag.usual)
}

// If both the stock and the list last for all of a pitch's callers, all of its airtime counts.
pub proof fn undisturbed_pitch_counts_in_full(report: Report, position: Size) {
  require position < report.scores.size

  spec pitch = report.day.pitches[position]

  require is_stocked_for_callers(report.day, pitch, report.lag)
  require is_listed_for_callers(report.day, pitch, report.lag)

  claim report.scores[position].airtime.counted == (pitch.span.end - pitch.span.start) * everyone

  stocked_pitch_loses_only_unlisted_time(report, position)
}

// The list runs from the start of the pitch until its slowest caller is through.
spec fn is_listed_for_callers(day: Day, pitch: Pitch, lag: Lag) -> Bool {
  (some(first), some(last)) = (day.orders.first(), day.orders.last()) else return false
  first.time <= pitch.span.start and last.time + 1 >= pitch.span.end + 5 * lag.usual
}

// However much time a sellout or the list's ends take, the rate is that of the time which is left.
pub proof fn rate_ignores_lost_time(
  score: Score,
  sold_out: Int,
  turned_away: Int,
  before_list: Int,
  after_list: Int,
) {
  spec longer = Airtime {
    counted: score.airtime.counted,
    sold_out,
    turned_away,
    before_list,
    after_list,
  }

  claim identical(Score { ..score, airtime: longer }.rate(), score.rate())
}
