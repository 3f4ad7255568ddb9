// Turns the running order's "sold out" and "back in stock" lines into spans of time.
import ../rules/clock { Span, Time }
import ../rules/day { Product, Sellout, are_apart, is_covered }

// One such line. A sellout lasts until its end, unless it's restocked first. A restock has no end.
pub data Notice { line: Int, product: Product, time: Time, end: Time? }
  where time < (end else time + 1)

// A product is sold out at just those times that a notice announces.
pub spec fn are_announced(sellouts: [Sellout], notices: [Notice]) -> Bool {
  every product: Product {
    every time: Int {
      is_covered(sellouts, product, time) == is_announced(notices, product, time)
    }
  }
}

spec fn is_announced(notices: [Notice], product: Product, time: Int) -> Bool {
  any notice in notices {
    notice.product == product
      and notice.end is some(end)
      and notice.time <= time < end
      and every other in notices { not restocks(other, notice) or time < other.time }
  }
}

// Of two lines with the same time, the lower one has the last word.
spec fn restocks(later: Notice, notice: Notice) -> Bool {
  later.end is none
    and later.product == notice.product
    and (later.time > notice.time or (later.time == notice.time and later.line >= notice.line))
}

// `unmatched` has the restocks of a product that hadn't sold out. One at the very end that a
// sellout's own line gives only repeats it, and isn't among them.
pub data Stock { sellouts: List<Sellout>, unmatched: List<Notice> }

pub fn follow(notices: [Notice]) -> Stock {
  claim are_announced(result.sellouts, notices)
  claim are_apart(result.sellouts)
  claim every sellout in result.sellouts {
    any notice in notices { notice.product == sellout.product }
  }

  in_turn = notices.sorted_by(notice => (notice.time, notice.line, notice.end is none))
  var sellouts = List<Sellout>(), unmatched = List<Notice>()
  for at, notice in in_turn {
    invariant are_apart(sellouts)
    invariant every sellout in sellouts { at > 0 and sellout.span.start <= in_turn[at - 1].time }
    invariant are_announced(sellouts, in_turn[..at])

    prove every product: Product {
      every time: Int {
        is_announced(in_turn[..at + 1], product, time)
          == is_out_after(notice, is_announced(in_turn[..at], product, time), product, time)
      }
    } by {
      one_more_notice(in_turn, at, product, time)
    }

    if notice.end is some(end) {
      sell_out(edit sellouts, notice.product, Span { start: notice.time, end })
    } else if not restock(edit sellouts, notice.product, notice.time) {
      is_at_end = notices.any(it => it.product == notice.product and it.end == notice.time)
      if not is_at_end { unmatched.push(notice) }
    }
  }

  prove every sellout in sellouts { is_covered(sellouts, sellout.product, sellout.span.start) }
  Stock { sellouts, unmatched }
}

// A sellout that's announced during another is joined to it.
fn sell_out(edit sellouts: List<Sellout>, product: Product, span: Span) {
  proved require are_apart(sellouts) and have_begun(sellouts, span.start)
  claim are_apart(sellouts) and have_begun(sellouts, span.start)
  claim every other: Product {
    every time: Int {
      is_covered(sellouts, other, time)
        == (is_covered(old sellouts, other, time) or (other == product and span.has(time)))
    }
  }

  if find_current(sellouts, product, span.start) is some(position) {
    sellouts[position].span.end = max(sellouts[position].span.end, span.end)
  } else {
    sellouts.push(Sellout { span, product })
  }
}

// Returns false if the product wasn't sold out.
fn restock(edit sellouts: List<Sellout>, product: Product, now: Time) -> Bool {
  proved require are_apart(sellouts) and have_begun(sellouts, now)
  claim are_apart(sellouts) and have_begun(sellouts, now)
  claim every other: Product {
    every time: Int {
      is_covered(sellouts, other, time)
        == (is_covered(old sellouts, other, time) and (other != product or time < now))
    }
  }

  position = find_current(sellouts, product, now) else return false
  if sellouts[position].span.start < now {
    sellouts[position].span.end = now
  } else {
    sellouts.remove(position)
  }

  true
}

fn find_current(sellouts: [Sellout], product: Product, now: Time) -> Size? {
  sellouts.find_where(sellout => sellout.product == product and sellout.span.has(now))
}

spec fn have_begun(sellouts: [Sellout], now: Int) -> Bool {
  every sellout in sellouts { sellout.span.start <= now }
}

spec fn is_out_after(notice: Notice, was_out: Bool, product: Product, time: Int) -> Bool {
  if notice.product != product or time < notice.time { return was_out }
  notice.end is some(end) and (was_out or time < end)
}

// Taken in order of time, each notice changes only what comes after it.
proof fn one_more_notice(in_turn: [Notice], at: Int, product: Product, time: Int) {
  require 0 <= at < in_turn.size
  require every earlier in in_turn[..at] {
    if earlier.product == in_turn[at].product
        and (earlier.end is none) != (in_turn[at].end is none) {
      if earlier.end is none {
        not restocks(earlier, in_turn[at])
      } else {
        restocks(in_turn[at], earlier)
      }
    }
  }

  claim is_announced(in_turn[..at + 1], product, time)
    == is_out_after(in_turn[at], is_announced(in_turn[..at], product, time), product, time)
}
