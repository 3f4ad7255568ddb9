# Sales Pitch Response Chart

Orders reach a shopping channel minutes after the pitch that prompted them, often during the next
product. This page lays a day's orders beneath its running order, shifts them back by the time that
callers take, and compares demonstrations, testimonials and countdowns by orders per minute of airtime.

It runs in the browser, with no server. It's written in Stet, whose pages are experimental, and has
been tried only in Chromium.

    stet run --watch    # serves the page
    stet prove          # proves the claims
    stet test           # runs the tests, which need Node 22.15 or later, and Chromium

## Using it

It opens on a made-up sample day. Hover over the chart, or use the slider under it, to trace any
minute's orders back to their pitches. Drag to move, pinch or Ctrl-scroll to zoom, and click a moment
to pin it. The comparison beside the chart covers every moment that's at least partly in view. Below
are a table with a CSV download, and the evidence for the lag, with a slider to try another. For a
fitted lag, that's a picture of how well each lag explains the day.

The time before and after the list of orders is marked among the orders received, and there the scrubber
says that the list hasn't begun or has ended. A column that's partly within the list gives its count.

**Paste your day** takes two lists, which can be typed, pasted from a spreadsheet or dropped as files.

    14:00, Air fryer, demo, Chips          14:03:12, Air fryer
    14:06, Air fryer, price reveal         14:04:40, Air fryer
    14:07, Air fryer, countdown            14:13:05, Duvet
    14:09, Air fryer, sold out
    14:10, Duvet, testimonial
    14:15, end

- A moment lasts until the next moment, `break` or `end`, unless an End or Duration column says
  otherwise. `sold out` and `back in stock` don't interrupt it.
- A Duration in two parts is minutes and seconds, for moments and sellouts alike. But under a heading that says
  h:mm or hh:mm, it's hours and minutes, up to 47:59. No other wording counts, such as "hours" or h:mm:ss.
  One in three parts is always hours, minutes and seconds.
- An unknown kind counts as talk, with a caution. But it's refused if it has the words "sold out",
  "sellout", "out of stock", "back in stock" or "restock", in any case or punctuation, or a form such as
  "restocking". Only whole words count, so "upsell outro" is talk. Notes aren't read for stock.
- A sellout lasts until `back in stock`, or its own End or Duration. Two that overlap are joined, and
  if two stock lines have the same time, the lower one has the last word. A length of zero counts as none.
  A restock of a product that has stock is refused, but one at a sellout's very End just changes nothing.
- A stock line with no date is put on the day that's nearest to the show. If that isn't the day when
  the show starts, and is over two hours from it, the line also has to be written on that side of the
  first moment. So above a morning show, `22:00, sold out` is the night before, and below it, it's that
  evening. A stock line can have a date only if the first moment has one, and an End only if its start has.
- Each line of orders is one order. It needs a product, unless the two lists have only one between
  them.
- **With a header, the orders' products** are in the first of these that there is:
  1. A column headed just Product or Product name, whatever it says. But one that's blank throughout gives way to
     another with such a heading, and for a show of one product to the steps below, since blanks would all go to it.
  2. One headed just Item or SKU, with or without "name", if it names a product on air. Item comes first.
  3. The one that names products on air on the most lines, the leftmost on a tie, with a caution. But the list is
     refused if another does so on at least a tenth as many lines, and the two give different products on some
     line. A name that's never on air is a different product too, except in a column that's mostly blank, where
     it's taken for a note. Heading the right column Product mends the list.
  4. One whose heading has the word Product, Item or SKU, in that order, unless it's blank.
- **Those steps can be misled.** A column such as "Product on air" is used, with only the caution, if the true
  one has codes, or names products on air on under a tenth as many lines. Heading the true one Product settles it.
- With no header, the products are in the second column. If that's blank throughout, they're in the most varied
  of those that name a product on air, with a caution, and a product's variants count as that one product.
- **An order for a variant counts as an order for its product,** everywhere, under the running order's name
  for it. A variant is the name of a product that's on air that day, a space, either a hyphen and a space or
  an opening round bracket, and more text, as in `Mop - Blue` or `Quilt (King)`. Capitals and extra spaces
  don't matter. `Quilt cover` and `Quilt-King` are other products. A caution counts the charted orders for
  variants, and names them. The running order has no variants, and the saved lists stay as they were pasted.
- A name that's on air itself is never a variant, and a variant that fits two products goes to the longer name.
  So if `Mop` and `Mop - Pro` are both on air, `Mop - Pro` and `Mop - Pro (Blue)` are orders for the second.
- A variant also names its product in the search for the column of products, and when the two lists' products
  are counted. A note such as `Mop - call back` reads as a variant too.
- A list's separator is guessed before its names are read. So one with no header may be refused if its names are
  full of another separator, as in `9:01,Mop - Blue; Large; Soft`. A header row mends that.
- Orders with no dates are read as one stretch of time, if each is within 8 hours of the line above
  and they cover less than a day. Otherwise each is put as near to the show as it can be, which may be
  a day out. A caution asks for dates if that moves a long list's orders to another day, or if a
  stretch meets the show's hours at both of its ends.
- Export the orders from well before the show until well after it, so that the opening and closing
  pitches' callers are among them.
- With a header row, columns can be in any order. Of several that hold times, the one with the plainest
  heading is used, such as Time, Start or Created at. Times may have dates and am/pm, and a show may run
  past midnight. Time zones are ignored, so both lists have to use the same clock.
- **A heading's words count the same when they're run together,** in either list, so `OrderDate` is `Order date`
  and `EndTime` is `End time`. With no capital between them, as in `orderdate`, they all have to be among the
  usual ones that `reading/columns/heading.stet` lists.
- A column headed Day, Order day or Ordered on counts as Date if it holds any dates, unless there's a plain Date too.
  Beside a column of times, a date may have midnight after it, or that same time.
- **If no order has a date but a column holds some, a caution names it.** There's none for a heading about shipping,
  delivery, dispatch, a due date, a birth, an end or a wait. Only dates in figures are known, such as 2027-01-08
  or 8/1/27, so "8 Jan" or "Friday" under Day is ignored in silence.
- A mistake in the running order has to be mended. An order that can't be read, or is from another
  day, is left out only if you say so, and the page goes on saying that it was.
- The latest day that you charted is kept in this browser, until you choose Forget my day. The browser
  asks before you leave lists that aren't kept: a draft, or a day that didn't fit or that another tab replaced.

## How it decides

- **The lag** is the median delay of the orders after isolated price reveals, less the background. A
  reveal is isolated if it lasts 3 minutes at most, its product has no other pitch or sellout within
  15, and the list of orders covers it from its start until 15 minutes after its end. It takes a clear
  rush of 20 orders to measure the lag. Callers who usually take over 7 minutes are timed too short.
- **A measured lag has a range,** of the lags that luck could as well have given. It's wider where the reveals
  prompted few orders, or the background is heavy: about 25% to each side for 30 orders, and 7% for
  300. It allows only for luck, so not for slow callers who are timed too short, times with no seconds, a
  background that's misjudged, or a reveal whose callers are unlike the rest. The curve's shape is measured too,
  and is kept at both ends of the range and on the slider.
- **A lag that the reveals can't measure is fitted.** It's the one from 15 seconds to 15 minutes that best
  explains when each product's orders came, given its pitches and background. There's one for the day,
  whatever is in view, and its range runs from the shortest to the longest lag that does about as well.
  Sold-out time and time outside the list are no evidence. Nor is an order that's taken during its
  product's sellout, or for a product that's never on air, though it can set the list's ends.
- **For the fit,** each pitch and background gets the pull that suits each lag best, and callers may keep
  close to the lag or spread widely. The lag and its range are found to about 2%. "About as well" allows
  for luck, and for more on a day with many pitches or many orders. Orders are then credited on the
  same shape of curve as for a guess.
- **The page guesses 3 minutes,** with a range of 1 to 7, if fewer than 100 orders are evidence, or else
  if the fit's range takes in all of 1 to 7 minutes. It says which was the reason.
- **A winner also has to rank first at both ends of the lag's range,** for the same moments. A tie, or
  being unrated, isn't first. If it doesn't, "The winner depends on the lag", and a line says what leads
  at each end. A lag that you set with the slider is taken as known.
- **The background of a reveal's rush** is judged from the time within the list when its product had
  stock, and hadn't been pitched for 15 minutes. With little such time it's rough, and with none it's
  taken as zero, so a steady trickle can then pass for a rush.
- **Each order goes whole** to one pitch or to the background, in proportion to how well each explains
  its timing. Nobody is taken to need over five times the usual lag.
- **A sellout** takes off a pitch's sold-out airtime, and also the share of its earlier airtime whose
  callers would have found the stock gone. Orders taken during a sellout are background.
- **The list of orders runs** from the second of its earliest charted order to that of its latest,
  whatever the product, and nothing is known outside it. Each second of a pitch counts only by the share
  of its callers who, at the lag in use, would have ordered within the list and found stock. Orders are
  shared out on the same footing. The time that's lost shows as "Not counted: before the first order"
  or "after the last order", unless a sellout takes it anyway. A caution suggests an earlier export if
  a moment loses over half of its airtime to the start, and a longer one if over a tenth to the end.
- **A real silence at the very start or end looks like a cut,** since a list can't say when it was cut.
  So an opening or closing pitch that truly sold nothing may go unrated, or be rated too well. And a list
  that holds only a few minutes of a rush may look like a steady trickle, and go mostly to the background.
- **A pitch with under 10 seconds counted isn't rated.** Its figures give the first reason that fits:
  it was that short, a sellout alone left that little, or the list begins too late or ends too soon.
  Of those two, it names the end that took more, and "ends too soon" on a tie.
- **A ± is a rough margin for luck,** which is wider where orders are few or could be a neighbor's.
  However doubtful they are, it stops at the luck of those orders and of all that their product got while
  the pitch's callers were due. It errs on the wide side, most of all for a long pitch that sold next to nothing.
  A winner is named only if its lead over every other way of selling is wider than that. These are
  estimates from timing alone, and have been checked against simulated callers but no real ones.
- **Moments that are shorter than the lag blur together,** and a weak one then gains from its neighbors.
  In the simulations, talk gets 5 to 12% too many orders, and 31 to 58% if moments last under 5 minutes.

## The rules, and what's proved

The proofs share two gaps. They're about the day as it was read, so if the wrong column is taken for the
time or the product, the chart can be wrong while every rule holds. And they don't cover the page itself:
that it hands each rule the right things, such as the moments in view, and shows the answer, is only tested.

These are proved for every day and every lag, in `site/src/rules/report.stet`.

1. **An order is never credited to a later moment or to another product's pitch.** Its pitch is for
   the same product, and was on air with stock before the order came, by at most five times the usual lag.
2. **Credited and background orders add up to the orders received,** and each pitch's total is the
   number of orders that were credited to it. An order taken during its product's sellout is background.
3. **Minutes when the product was sold out never count against a pitch.** The airtime that's counted is
   at most the time with stock, and a pitch with none is unrated, and not rated zero.
4. **Time before the first order or after the last never counts against a pitch.** The airtime that's
   counted is at most the share whose callers would have ordered between them. A pitch is unrated if its
   callers were all through before the first order, or if it begins after the last.
5. **No other airtime is taken off.** Each second with stock counts by exactly the share of its callers
   who'd find stock and be on the list. So a second counts in full if the list has begun by then, and
   neither the list nor the stock runs out within five times the usual lag. A pitch that has stock from
   its start until that long after its end is never said to have lacked stock.

These are proved of the steps before and after the orders are credited.

6. **Every row that's read as `sold out` reaches the day, and nothing else sells a product out**
   (`reading/paste.stet`). If a day is charted, the product is sold out from that row's time of day
   until its end or the next restock, however the rows are ordered or overlap. Its date is only tested.
7. **The orders that are charted and those reported as left out add up to the rows read** (the same file).
8. **A day is in order** (`rules/day.stet`). Its orders and pitches are in order of time, its pitches
   don't overlap, nor do one product's sellouts, and every product is on its list. The list of orders
   begins with its earliest order, and ends with its latest.
9. **No pitch that could have prompted an order is skipped** in the search for its causes
   (`rules/causes.stet`, `rules/pull.stet`).
10. **A kind's orders and airtime are the sums of its own pitches'** (`rules/comparison.stet`), and each
    pitch that's in view is in the comparison once.
11. **No zoom or drag can take the chart outside the day** (`chart/viewport.stet`).
12. **Every rate has a ±,** even a rate of zero (`rules/report.stet`). Its size is only tested.
13. **No caller is timed from a reveal that the list doesn't cover** (`rules/reveals.stet`). Such a reveal
    is never called isolated, and if the list covers none, no lag is measured. The fit still uses it, like
    any other pitch. The other conditions for being isolated are only tested, and so are telling a rush
    from the background and working out the lag from it.
14. **A lag that isolated reveals measure is never replaced by the fit** (`rules/timing.stet`). Any other
    day gets the fitted lag, which is within its range. The exceptions are a day when under 100 orders are
    evidence, and one whose range takes in all of 1 to 7 minutes. Those get the guess of 3 minutes, with a
    range of 1 to 7. If both apply, the reason given is too few orders.
15. **An order is evidence for the fit just when its product is on air that day and isn't sold out,** and a
    product's time is evidence just when it's within the list and has stock (`rules/evidence.stet`). That the
    fit is given only this evidence, and what it makes of it, are only tested.
16. **Every day's estimated lag lies within its range** (`rules/timing.stet`), **and no winner is named that isn't
    first at both ends** (`rules/headline.stet`). This check changes no other headline. These are only tested:
    that the page skips it just for a lag that you set, that a measured range is wide enough to hold the true lag,
    and that the ends keep the measured curve. So is picking the winner to begin with: that it has the highest
    rate at the lag in use, and that its lead isn't "too close to call".
17. **A name that's on air always stands for its own product** (`reading/catalog.stet`). Any other is a
    variant just when it's written as one, and then of the longest name that fits. Which capitals and spaces
    are ignored is only tested. So is that the order is then charted under that product.

The proofs don't rule out the page stopping with an error. Indexes, overflow and the ranges of times are
checked as it runs.

The rest is only tested:

- **That the credit goes to the right pitch.** Calling every order background would keep the rules
  above. So simulated callers, with usual lags of about 3 and 4 minutes, are played these running orders.
  The figures are for each of demonstrations, testimonials and countdowns.

  | Running orders | Orders credited, against the truth | The ± covers the truth |
  |-|-|-|
  | Each sample, 20 times | within 5% overall | at least 18 times in 20 |
  | 200 random ones, with moments of 2 to 9 minutes | within 5% | at least 18 in 20 |
  | 200 with moments of 1 to 5 minutes, at the shorter lag | within 5% | at least 18 in 20 |
  | The same at the longer lag | within 15% | at least 17 in 20 |

  In the second row, a single such moment's ± also covers the truth 18 times in 20, and two in three
  prompted orders go to the very pitch that prompted them. The ± does as well for moments with no
  orders, or one or two. On generated shows with weak testimonials among strong pitches, replayed 60 times,
  a testimonial's ± and its kind's cover the truth as often, and are never over five times the worst error.
- **That the list's ends don't skew the credit.** On generated days, a steady pitch keeps its rate to
  within 5% when the list is cut at either end, with a minute or more of its orders left. At a given lag,
  nothing that airs after the last order, or whose callers were through before the first, moves an order
  or a rate.
- **Reading the text.** Rules 6 and 7 take as given how it's split into rows, and what each cell's time,
  length, name or word means. Also only tested are which column is which, which date a time falls on, each
  pitch's and order's time and product, and that a valid day is accepted. Generated lists try dates, spare
  columns, rival columns of products, run-together headings, units of length, quotes, spacing and the wording of kinds.
- **That variants change nothing but the caution.** Generated exports, in six layouts, are read with variants
  and with plain names, and give the same day. The caution's count and names are tested on examples.
- **The lag's estimate and its curve.** The proofs know only that the curve rises from nobody to
  everyone by five times the usual lag. On generated days with an even trickle, a lag that's measured is
  true however the list is cut, if it has some quiet time. A reveal that it doesn't cover changes nothing.
- **A measured lag's range.** Each figure is of 80 simulated days, with a true lag of 3 minutes and one reveal.
  The range holds the truth on at least 70. If the reveal prompts about 30 orders and every way of selling
  pulls equally, a winner is named on at most 10. That care has a price: countdowns that pull twice as hard are
  named on as few as 32, against at least 76 after a reveal of about 300.
- **How near the fit comes.** Its sums are compared with a slow model, and its search with trying every
  second. Simulated callers are played these running orders, at each of the true lags.

  | Running orders | True lags | Within 25% of the truth | The range holds the truth |
  |-|-|-|-|
  | Six shows of 20 minutes, with about 2,100 orders, 20 times | 1m, 1m 30s, 5m | every time | every time |
  | 200 random ones, with sellouts and restocks | 1m, 5m | every time | every time |
  | Three such shows, with about 170 orders, 100 times | 1m, 1m 30s, 5m | at least 14 times in 20 | at least 19 in 20 |

  Orders that come at random get the guess at least 19 times in 20. These were measured by hand:
  - On 200 days like the first row's, over 9 in 10 fits were within 10%, and the range was about 20% to
    each side. At a true lag of 10 minutes, two in three were within 10%.
  - **The fit is weak** where orders are few, as above, or where the background outnumbers the prompted
    orders. Its range is then wide. Callers who spread very widely are fitted 5 to 15% too slow. Times
    with no seconds make it about half a minute short, which the range doesn't allow for.
  - It takes a pitch's pull and a product's background to be steady, and every product's callers to be
    alike. A rush that the running order doesn't explain, such as an email's, can mislead it.
  - A day of 470 moments and 47,000 orders took about a second longer to open in Chromium, and the
    hardest that was tried took a little over 2.
- **The arithmetic** of the rates, the ± (a kind's too), the ranking and the cautions.
- **What's drawn.** Page tests read the figures, bars and download back from a day worked out by hand,
  the scrubber and the marks from lists that are cut at either end, and the fit's picture and headline.

## The code

In `site/src`, `rules/` has the method, `reading/` turns text into a day, and `samples/` has the
made-up days. None of those has a var or a view. `state/` has what's open and in focus, and `chart/`
and `panels/` draw it.

The page uses Stet's look, icons, data_table, code_view, gestures, uploads, dialog, tooltips and
shortcuts. These parts might have fitted, and were left:

- **zoomable** scales a picture both ways, where this chart stretches only time and redraws its labels.
- **range_slider** is two thumbs on a track, where the overview needs a frame that's dragged whole.
- **panes** fill a parent of fixed size, where these columns scroll with the page and stack on a phone.
- **tabs, menus and toasts** have no job here. Choosing a day changes the whole page, a plain select
  picks the product, and a caution about the data should stay on screen.
