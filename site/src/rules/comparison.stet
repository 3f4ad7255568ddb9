// Ranks the kinds of moment by orders per minute of airtime.
import ./clock { Span }
import ./day { Kind, Product }
import ./report { Report, Score, is_sum }

pub data Standing { key kind: Kind, pitches: List<Size>, score: Score }

// The positions of the pitches that are at least partly inside a span, for one product or for all.
pub fn pitches_in(report: Report, span: Span, product: Product?) -> List<Size> {
  claim every position in result { position < report.day.pitches.size }
  claim every i in 1..result.size { result[i - 1] < result[i] }
  claim every position, pitch in report.day.pitches {
    is_in_view = pitch.span.start < span.end and span.start < pitch.span.end
    result.has(position) == (is_in_view and (product else pitch.product) == pitch.product)
  }

  var positions = List<Size>()
  for position, pitch in report.day.pitches {
    is_wanted = product is none or product == pitch.product
    if is_wanted and pitch.span.overlaps(span.start, span.end) { positions.push(position) }
  }

  positions
}

// The best kind comes first, and one that can't be rated comes last.
pub fn standings(report: Report, positions: [Size]) -> List<Standing> {
  require positions.all(position => position < report.scores.size)

  // A kind's score is the sum of its own pitches' scores.
  claim every standing in result {
    standing.pitches
        == positions.filter(position => report.day.pitches[position].kind == standing.kind)
      and is_sum(standing.score, standing.pitches.map(position => report.scores[position]))
  }

  // No pitch is left out of the comparison, or is in it twice.
  claim every position in positions {
    result.count(standing => standing.kind == report.day.pitches[position].kind) == 1
  }

  var found = List<Standing>()
  for done, kind in Kind.all {
    invariant every position in positions {
      own = report.day.pitches[position].kind
      found.count(standing => standing.kind == own) == if Int(own) < done { 1 } else { 0 }
    }

    pitches = positions.filter(position => report.day.pitches[position].kind == kind)
    if not pitches.is_empty() {
      found.push(Standing { kind, score: report.pooled(pitches), pitches })
    }
  }

  found.sort_with((a, b) => (a.score.rate() else -1.0) > (b.score.rate() else -1.0))
  found
}

// A price reveal is over in a minute and can't be stretched, so it doesn't compete for airtime with
// the ways of selling, and nor does talk.
pub fn Standing.competes(self) -> Bool { @kind is not :price_reveal | :talk }

pub fn Standing.is_rival(self) -> Bool { @competes() and @score.rate() is not none }

pub type Verdict = too_few | unmoved | close(Kind, Kind) | winner(Kind)

// Finds which way of selling did best, if the lag is right.
pub fn judge(ranked: [Standing]) -> Verdict {
  rivals = ranked.filter(it => it.is_rival())
  [first, _, ..] = rivals else return :too_few
  if first.score.orders == 0 { return :unmoved }
  close = rivals[1..].first_where(other => not is_clearly_ahead(first.score, other.score))
    else return :winner(first.kind)
  :close(first.kind, close.kind)
}

pub fn Verdict.text(self) -> Text {
  match self {
    :too_few => "Too few kinds of moment to compare."
    :unmoved => "No way of selling moved viewers here."
    :close(first, other) => "{first.plural} and {other.plural.lower_ascii()} are too close to call."
    :winner(kind) => "{kind.plural} moved viewers most."
  }
}

fn is_clearly_ahead(leader: Score, other: Score) -> Bool {
  (some(high), some(high_margin), some(low), some(low_margin)) =
    (leader.rate(), leader.margin(), other.rate(), other.margin()) else panic("both are rated")
  high - low > high_margin.hypot(low_margin)
}
