// Gives each order to one pitch or to the background. Orders stay whole, so every total is exact.
import ./airtime { Airtime }
import ./causes { Cause }
import ./day { Day, Order, Product }
import ./lag { Lag }
import ./pull { Echo, Pulls }

pub type Source = background | pitch(Size)

// `chance` is how likely the source is to be the true one, from 0 to 1.
pub data Credit { source: Source, chance: F64 }

// A pitch may be credited only with orders for its own product, and only if it had been on air
// with something to sell before the order came, by no more than five times the usual lag.
pub spec fn is_fair(day: Day, lag: Lag, order: Order, source: Source) -> Bool {
  :pitch(position) = source else return true
  pitch = day.pitches.get(position) else return false
  pitch.product == order.product and any time in pitch.span.start..pitch.span.end {
    time < order.time <= time + 5 * lag.usual and not day.is_sold_out(pitch.product, time)
  }
}

pub fn assign(day: Day, lag: Lag, airtimes: [Airtime]) -> List<Credit> {
  claim result.size == day.orders.size
  claim every i in 0..result.size { is_fair(day, lag, day.orders[i], result[i].source) }
  claim every i, order in day.orders {
    if day.is_sold_out(order.product, order.time) { result[i].source == :background }
  }

  all_causes = causes.of_day(day)
  var dealer = Dealer(pull.fit(day, lag, all_causes, airtimes))
  var credits = List<Credit>()
  for order in day.orders {
    if day.is_sold_out(order.product, order.time) {
      // The airtime behind this order isn't counted, so crediting it would flatter the pitch.
      credits.push(Credit { source: :background, chance: 1.0 })
    } else {
      prove every cause in all_causes {
        if causes.could_prompt(cause, order, lag) { is_fair(day, lag, order, :pitch(cause.pitch)) }
      } by {
        cause_is_fair(day, lag, order, cause)
      }

      credits.push(dealer.deal(order.product, pull.echoes(all_causes, order, lag)))
    }
  }

  credits
}

proof fn cause_is_fair(day: Day, lag: Lag, order: Order, cause: Cause) {
  require causes.is_part_of(cause, day) and causes.could_prompt(cause, order, lag)
  claim is_fair(day, lag, order, :pitch(cause.pitch))

  // The cause's last second before the order is near enough.
  prove not day.is_sold_out(cause.product, min(cause.span.end, order.time) - 1)
}

// Giving every order to its likeliest source would rob a weak pitch that's next to a strong one.
// So each source is owed its chance of each order, and the order goes to the one that's owed most.
type Dealer { pulls: Pulls, owed_pitches: List<F64>, owed_backgrounds: List<F64> }

fn Dealer.new(take pulls: Pulls) -> Dealer {
  owed_pitches = List.filled(pulls.pitches.size, 0.0)
  owed_backgrounds = List.filled(pulls.backgrounds.size, 0.0)
  Dealer { pulls, owed_pitches, owed_backgrounds }
}

fn Dealer.deal(edit self, product: Product, echoes: [Echo]) -> Credit {
  claim if result.source is :pitch(position) {
    any echo in echoes { echo.pitch == position }
  }

  expected = @pulls.from_all(product, echoes)
  if expected <= 0.0 { return Credit { source: :background, chance: 1.0 } }

  var best = Credit { source: :background, chance: @pulls.backgrounds[product] / expected }
  @owed_backgrounds[product] += best.chance
  var most_owed = @owed_backgrounds[product]
  for echo in echoes {
    chance = @pulls.from_pitch(echo) / expected
    @owed_pitches[echo.pitch] += chance
    if @owed_pitches[echo.pitch] > most_owed {
      best = Credit { source: :pitch(echo.pitch), chance }
      most_owed = @owed_pitches[echo.pitch]
    }
  }

  match best.source {
    :background => @owed_backgrounds[product] -= 1.0
    :pitch(position) => @owed_pitches[position] -= 1.0
  }

  best
}
