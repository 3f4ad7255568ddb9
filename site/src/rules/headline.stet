// The sentence above the comparison. A lag that isn't known could be anywhere in its range, so a
// winner is named only if it's first at both ends too.
import ./clock { length_text }
import ./comparison { Standing, Verdict }
import ./day { Day, Kind }
import ./lag { Usual, everyone }
import ./report { Report, Score }
import ./timing { Timing }

// The day as it would be credited at each end of the range.
pub data Ends { shortest: Report, longest: Report }

pub fn ends_of(day: Day, timing: Timing) -> Ends {
  claim result.shortest.lag.usual == timing.range().shortest and result.shortest.day == day
  claim result.longest.lag.usual == timing.range().longest and result.longest.day == day

  range = timing.range()
  Ends {
    shortest: Report(day, timing.lag_at(range.shortest)),
    longest: Report(day, timing.lag_at(range.longest)),
  }
}

// The way of selling that's first at one end, if any is.
pub data Lead { usual: Usual, kind: Kind? }

pub type Headline = plain(Verdict) | depends(shortest: Lead, longest: Lead)

// It's a way of selling with a rate, and every other that has one has a lower.
spec fn is_first(ranked: [Standing], kind: Kind) -> Bool {
  any own in ranked {
    own.kind == kind and is_in_the_running(own) and every other in ranked {
      other.kind == kind
        or not is_in_the_running(other)
        or own.score.orders * other.score.airtime.counted
          > other.score.orders * own.score.airtime.counted
    }
  }
}

spec fn is_in_the_running(standing: Standing) -> Bool {
  standing.kind is :demonstration | :testimonial | :countdown
    and standing.score.airtime.counted >= 10 * everyone
}

spec fn is_first_at_both(ends: Ends, positions: [Size], kind: Kind) -> Bool {
  is_first(comparison.standings(ends.shortest, positions), kind)
    and is_first(comparison.standings(ends.longest, positions), kind)
}

// `ranked` has the standings of these pitches at the lag in use. One that she sets has no ends.
pub fn of_pitches(ranked: [Standing], positions: [Size], ends: Ends?) -> Headline {
  // No winner is named that isn't first at both ends of the range.
  claim if result is :plain(:winner(kind)) and ends is some(both) {
    is_first_at_both(both, positions, kind)
  }

  // No other winner is held back, and no other headline changes.
  claim if result is :plain(verdict) {
    verdict == comparison.judge(ranked)
  } else {
    comparison.judge(ranked) is :winner(kind)
      and ends is some(both)
      and not is_first_at_both(both, positions, kind)
  }

  verdict = comparison.judge(ranked)
  (:winner(kind), some(both)) = (verdict, ends) else return :plain(verdict)
  (shortest, longest) = (lead_in(both.shortest, positions), lead_in(both.longest, positions))
  if shortest.kind == kind and longest.kind == kind { return :plain(verdict) }
  :depends(shortest, longest)
}

fn lead_in(report: Report, positions: [Size]) -> Lead {
  Lead { usual: report.lag.usual, kind: leader(comparison.standings(report, positions)) }
}

fn leader(ranked: [Standing]) -> Kind? {
  claim every kind: Kind { (result == kind) == is_first(ranked, kind) }

  for own in ranked {
    beats_all = ranked.all(other => {
      other.kind == own.kind or not other.is_rival() or is_ahead(own.score, other.score)
    })

    if own.is_rival() and beats_all { return own.kind }
  }

  none
}

// This uses whole numbers, since rounding could make two equal rates differ.
fn is_ahead(own: Score, other: Score) -> Bool {
  own.orders * other.airtime.counted > other.orders * own.airtime.counted
}

pub fn Headline.text(self) -> Text {
  match self {
    :plain(verdict) => verdict.text()
    :depends(_, _) => "The winner depends on the lag."
  }
}

// The line beneath it.
pub fn Headline.detail(self) -> Text? {
  :depends(shortest, longest) = self else return none
  (early, late) = (length_text(shortest.usual), length_text(longest.usual))
  match (shortest.kind, longest.kind) {
    (some(a), some(b)) => "{a.plural} lead at {early}, and {b.plural.lower_ascii()} at {late}."
    (some(a), none) => "{a.plural} lead at {early}, and no way of selling leads at {late}."
    (none, some(b)) =>
      "No way of selling leads at {early}, and {b.plural.lower_ascii()} lead at {late}."
    (none, none) => "No way of selling leads at {early} or at {late}."
  }
}
