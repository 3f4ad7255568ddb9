# Sales Pitch Response Chart

This page shows the producer of a shopping channel which moments moved viewers. Orders come in minutes
after the pitch that prompted them, often during the next product. The page estimates that lag, credits
each order to a likely pitch, and compares demonstrations, testimonials and countdowns by orders per
minute of airtime. It runs in the browser with no server, and has been tried only in Chromium.

## Chart a day

Serve the page with `stet run --watch`, and open the address that it prints. It opens on a made-up day.
To chart your own, choose **Paste your day**. You can type each list, paste it from a spreadsheet or drop
it as a CSV file. To try it, paste this into **Running order**:

```
9:00, Mop, demo
9:10, Quilt, countdown
9:11, end
```

Then paste this into **Orders**, and choose **Chart it**:

```
Time, Product
8:30:00, Mop
9:04:10, Mop
9:08:45, Mop
9:11:30, Mop
9:11:40, Quilt
9:12:05, Quilt
9:12:20, Quilt
9:12:45, Quilt
9:13:00, Quilt
9:13:15, Quilt
9:13:40, Quilt
9:14:10, Quilt
9:15:00, Quilt
10:00:00, Mop
```

The totals are **14 orders received = 12 credited to moments + 2 background**, which are the orders that
would have come anyway. With so few orders, the lag is a guess of 3 minutes. Countdowns get 9.0 orders a
minute and demonstrations 0.3, and the headline is **"Countdowns moved viewers most."**

For a real day, export the orders from well before the show until well after it, with their dates and
seconds. Head their columns Date, Time and Product, and read any cautions above the chart.

Hover over the chart, or use the slider under it, to trace a minute's orders back to their pitches. Drag
to move, pinch or Ctrl-scroll to zoom, and click a moment to pin it. The comparison covers every moment
that's at least partly in view. Below are a table with a CSV download, and the evidence for the lag, with
a slider to try another.

Your latest day is kept in this browser, as you pasted it, until you choose **Forget my day**. The browser
asks before you leave a draft, or a day that didn't fit in storage or that another tab replaced.

## How the lists are read

A mistake in the running order has to be mended. An order that can't be read, or is from another day, is
left out only if you say so, and the page goes on saying that it was.

### The running order

- Each line has a time, a product, a kind and perhaps a note. The kinds are demo, testimonial, countdown,
  price reveal and talk, and each such moment is a *pitch*. It lasts until its End, or else for its
  Duration, or else until the next moment, `break` or `end`.
- A Duration in three parts is hours, minutes and seconds. One in two parts is minutes and seconds, unless
  its heading says exactly h:mm or hh:mm. Then it's hours and minutes, up to 47:59.
- An unknown kind counts as talk, with a caution. But it's refused if it has the whole words "sold out",
  "sellout", "out of stock", "back in stock" or "restock", in any case or punctuation, or a form such as
  "restocking". So "upsell outro" is talk.
- `sold out` and `back in stock` lines don't interrupt a moment. A sellout lasts until the restock, or its
  own End or Duration, and a length of zero counts as none. Sellouts that overlap are joined, and of two
  stock lines with one time, the lower has the last word. A restock of a product that has stock is
  refused, unless it's at a sellout's very End.
- A stock line with no date goes on the day that's nearest to the show. If that isn't the day when the
  show starts, and is over two hours from the show, the line also has to be written on that side of the
  first moment. So `22:00, sold out` is the night before if it's above a morning show, and that evening
  if it's below.
- A stock line can have a date only if the first moment has one, and an End only if its start has.

### The orders' products

Each line is one order. It needs a product, unless the two lists have only one between them. With a header,
the products are in the first of these columns that there is:

1. One headed just Product or Product name, whatever it says. If it's blank throughout, it gives way to
   another so headed, and for a show of one product, to the steps below.
2. One headed just Item or else SKU, with or without "name", if it names a product on air.
3. The one that names products on air on the most lines, or the leftmost on a tie, with a caution. The list
   is refused if another does so on at least a tenth as many lines, and the two differ on some line. A name
   that's never on air differs too, even a stray "Web", but in a mostly blank column it's taken for a note.
4. One whose heading has the word Product, Item or SKU, in that order, unless it's blank.

With no header, they're in the second column. If that's blank throughout, they're in the most varied column
that names a product on air, with a caution.

**A variant counts as its product everywhere,** even in choosing that column, and is charted under the
running order's name. It's written as the name of a product on air, a space, either a hyphen and a space
or an opening round bracket, and more text. So `Mop - Blue`, `Quilt (King)` and even `Mop - call back` are
variants, but `Quilt cover` and `Quilt-King` aren't. Capitals and extra spaces don't matter. A name that's
on air itself is never a variant, and a variant that fits two products goes to the longer name. Only orders
have variants, and a caution counts and names those that are charted.

### Headings, times and dates

- With a header, columns can be in any order. Of several that hold times, the one with the plainest heading
  is used, such as Time, Start or Created at.
- A heading's words count the same when they're run together, as in `OrderDate`. With no capital between
  them, they all have to be among those in [heading.stet](site/src/reading/columns/heading.stet).
- Times may have dates and am/pm, and a show may run past midnight. Time zones are ignored, so both lists
  have to use the same clock.
- A column headed Day, Order day or Ordered on counts as Date if it holds any dates, unless there's a plain
  Date too. Beside a column of times, a date may have midnight or that same time after it.
- If no order has a date but a column holds some, a caution names it, unless its heading is about shipping,
  delivery, dispatch, a due date, a birth, an end or a wait.
- Orders with no dates are read as one stretch of time, if each is within 8 hours of the line above and
  they cover less than a day. Otherwise each is put as near to the show as it can be. A caution asks for
  dates if that moves a long list's orders to another day, or if a stretch meets the show at both its ends.

## How the figures are worked out

**The list of orders runs** from the second of its earliest charted order to that of its latest, whatever
the product. Nothing is known outside it, and the chart and the scrubber say so. A column that's partly
within the list gives its count.

### The lag

The day has one estimate, which is the first of these that applies. Each has a range.

1. **It's measured** if isolated price reveals prompt a clear rush of 20 orders. A reveal is isolated if it
   lasts 3 minutes at most, its product has no other pitch or sellout within 15, and the list covers it
   from its start until 15 minutes after its end. The lag is the median delay of their orders, less the
   background. That's judged from listed time when the product had stock and hadn't been pitched for 15
   minutes, and is zero if there's none. The range allows only for luck: about 25% to each side for 30
   orders and 7% for 300, and more in a heavy background. The shape of the curve of delays is measured
   too, and is kept on the slider and at the ends of the range.
2. **It's fitted** if at least 100 orders are evidence, and the fit's range doesn't take in all of 1 to 7
   minutes. The evidence is the listed time when a product that's pitched that day had stock, and its
   orders then. The fit finds the lag from 15 seconds to 15 minutes that best explains them, to about 2%,
   with the pulls and the spread of callers that suit each lag best. Its range has the lags that do about
   as well, allowing for luck, and for more on a busy day. Orders are credited on the same curve as a guess.
3. **It's guessed** to be 3 minutes, with a range of 1 to 7. The page says why, and if both reasons apply,
   that there are too few orders.

### Credit

- **An order is never credited to a later moment or to another product's pitch.** Its pitch was on air with
  stock before the order came, by at most five times the lag.
- **Credited and background orders add up to the orders received.** Each goes whole to one pitch or to the
  background, in proportion to how well each explains its timing. One taken during a sellout is background.

### Airtime

- **Minutes when the product was sold out never count against a pitch.** Every other second counts by
  exactly the share of its callers who, at the lag in use, would find stock and order within the list.
  Orders are shared out on the same footing.
- A moment's figures show the time that's "Not counted", and blame the list only for what no sellout takes.
  A caution suggests an earlier export if a moment loses over half of its airtime to the list's start, and
  a longer one if it loses over a tenth to the end.
- A pitch with under 10 seconds counted isn't rated. The reason given is the first that fits: it was that
  short, a sellout alone left that little, or the list begins too late or ends too soon. Of those two, it's
  the end that took more, and "ends too soon" on a tie.

### The winner

- Every rate has a ±, which is a rough margin for luck. It's wider where orders are few or could be a
  neighbor's. It stops at the luck of those orders, and of all that their product got while the pitch's
  callers were due.
- A winner has to lead every other way of selling by more than their margins. It also has to be first at
  both ends of the lag's range, for the same moments, and neither a tie nor being unrated is first. If it
  isn't, "The winner depends on the lag", and a line says what leads at each end. A lag that you set with
  the slider is taken as known.

## What is proved, and what is only tested

`stet prove` proves the left column for every day and every lag. The proofs are about the day as it was
read, so a chart from the wrong column can be wrong while they all hold. They don't rule out the page
stopping with an error, since indexes, overflow and the ranges of times are checked as it runs.

| Proved | Only tested |
|-|-|
| The three rules in bold under Credit and Airtime, and that an order's pitch had stock within five times the lag before it. An order during a sellout is background, each pitch's total counts its own orders, and no pitch that could have prompted an order is skipped. | That the credit goes to the right pitch. Calling every order background would keep these rules. |
| Each second counts by exactly the share that Airtime gives. So a pitch is unrated if it's wholly sold out, if it begins after the last order, or if its callers were through before the first. One whose stock lasts for its callers is never said to have lacked it, and counts in full if the list lasts too. | The lag's curve, apart from its rising from nobody to everyone by five times the lag. Which reason an unrated pitch is given. |
| Every row that's read as a sellout reaches the day, from its time of day until its end or restock, and nothing else sells a product out. The orders charted and those reported add up to the rows read. | Splitting the text, choosing columns, what each cell means, dates, each pitch's and order's time and product, and that a valid day is accepted. |
| A day's orders and pitches are in order of time, and every product is on its list. Its pitches don't overlap, nor do one product's sellouts. The list runs from its earliest order to its latest. | The cautions. |
| Which names are variants, and of which product. | Which capitals and spaces are ignored, and that the order is then charted under that product. |
| No caller is timed from a reveal that the list doesn't cover, and if it covers none, no lag is measured. | The other conditions for being isolated, telling a rush from the background, and the lag that it gives. |
| The choice between a measured, a fitted and a guessed lag, and that the lag is within its range. Which orders and times are evidence. | That the fit gets only that evidence, what it makes of it, and that a range holds the true lag. |
| No winner is named that isn't first at both ends of the range, and that check changes no other headline. | Picking the winner to begin with, that the ends keep the measured curve, and that only a lag which you set skips the check. |
| A kind's orders and airtime are the sums of its pitches', and each pitch in view is compared once. Every rate has a ±. | The arithmetic of the rates and the ranking, and the size of a ±. |
| No zoom or drag takes the chart outside the day. | All that's drawn or downloaded, and that the page hands each rule the right things. |

The tests use days that were worked out by hand, generated lists, slow models and simulated callers, but
no real callers. The simulations hold demonstrations, testimonials and countdowns to these bounds, or better.

| Simulated days | What the tests require |
|-|-|
| Each sample 20 times, and 200 random shows with moments of 2 to 9 minutes | Each kind gets within 5% of its true orders, and its ± covers the truth 18 times in 20. In the random shows, so does a single moment's, and two in three prompted orders go to the very pitch. |
| 200 shows with moments of 1 to 5 minutes | The same 5% and 18 in 20 at a lag of about 3 minutes, and 15% and 17 in 20 at about 4. |
| Weak testimonials among strong pitches, 60 times | The ± covers the truth 18 times in 20, and is never over five times the worst error. |
| A steady pitch, with the list cut at either end | It keeps its rate to within 5%, if a minute of its orders is left. |
| 80 days with one isolated reveal | The range holds the true lag on 70. After a reveal of 30 orders, at most 10 get a false winner, and countdowns that pull twice as hard are named on 32. After one of 300, they're named on 76. |
| 20 days of about 2,100 orders with no isolated reveal, and 200 random ones | The fit is always within 25% of lags from 1 to 5 minutes, and its range always holds the truth. |
| 100 such days of about 170 orders | The fit is that near 14 times in 20, and its range holds the truth 19 times. |
| 100 days of orders that come at random | They get the guess 19 times in 20. |

## Known limits

Many of these get no caution.

| Limit | What you can do |
|-|-|
| "Ordered at" isn't known as the time, so beside Delivery date every order is refused. A Dispatch time or Wait time is used in its place, Air time beats Created at, and the leftmost of Planned start and Actual start wins. | Head the right column Time, or Start in a running order. |
| If the orders have a Time and no date of their own, a SignupDate is taken for their date. | Delete that column, or add a Date. |
| In a running order, ProductCode is preferred to Item, and ProductType to Segment. | Head the right ones Product and Kind. |
| OfferEnd is taken for End, and Break length for Duration. Ends and Finish are ignored, and End date beside End time gets every line refused. | Head the right one End or Duration, and delete the others. |
| "Product on air" or an order number can pass for what was ordered. A one-product show gets all the orders if no column names it. A list with no header may be refused if its names have semicolons. | Put a header on the very first line, with Product over the right column. |
| Undated orders can be a day out, and two days of them are laid on one. An undated running order can get the wrong day of a long export, and a 24-hour one can put a sellout a day late. | Give both lists dates. |
| Dates such as "8 Jan" and a separate AM/PM column aren't read. | Write dates in figures, and put am or pm in the time's own cell. |
| A sellout in a note is ignored. | Give it a line of its own. |
| A bare comma cuts a name or a note short. A note such as `"Urgent" she said` gets the list refused. | Quote a cell that has commas, and take out other quotes. |
| A line that's typed with commas is refused among rows from a spreadsheet. | Add it in the spreadsheet, and paste again. |
| A dropped file replaces what's in its box, with no undo. Of two dropped together, only the last is kept. | Keep a copy, and join files first. |
| A real silence at either end of the list looks like a cut, so a pitch there may be unrated or flattered. A few minutes of a rush may pass for background. | Export well beyond both ends of the show. |
| A steady trickle can pass for a reveal's rush, if the list has little quiet time or takes in a quieter night. | Export an hour or so to each side, and check that the lag's bars show a rush. |
| Callers who take over 7 minutes are measured too short. Times with no seconds make a measured or fitted lag about half a minute short. The range allows for neither. | Export seconds, and try a longer lag on the slider. |
| The fit is rough with few orders or a heavy background, and 5 to 15% too slow if callers spread widely. It takes pulls to be steady, so an email's rush can mislead it. Any estimate takes all callers to be alike. | See whether the winner holds as you move the slider. |
| Moments that are shorter than the lag blur together. Simulated talk gets 5 to 12% too many orders, or 31 to 58% among moments of under 5 minutes. If callers keep close to the lag, short moments are rated too low. | Trust longer moments more, and doubt a narrow win over a short one. |
| A pitch just after a restock gets the callers of the sold-out pitch before it. | Discount its rate. |
| A ± errs on the wide side, most of all for a long pitch that sold next to nothing. | Compare kinds over the whole day. |

## The code

It's written in Stet, whose pages are experimental. `stet test` runs the tests, which need Node 22.15 or
later, and Chromium. These folders are in `site/src`, and the first three have no vars or views.

- `reading/` turns text into a day, starting from `paste.stet`. Every column is chosen in `reading/columns/`.
- `rules/` has the method. `timing.stet` picks the lag, and the rules of SPEC.md are claims in `report.stet`.
- `samples/` has the made-up days.
- `state/` has what's open and in focus, and `chart/` and `panels/` draw it.
- `testing/` has the helpers that tests share. The tests themselves lie beside the code that they check.

Spec functions, slow models and simulated callers are kept apart from the code that they check, however
alike they look, so that one slip can't change both.

The page uses Stet's look, icons, data_table, code_view, gestures, uploads, dialog, tooltips and
shortcuts. These parts might have fitted, and were left:

- **zoomable** scales a picture both ways, where this chart stretches only time and redraws its labels.
- **range_slider** is two thumbs on a track, where the overview needs a frame that's dragged whole.
- **panes** fill a parent of fixed size, where these columns scroll with the page and stack on a phone.
- **tabs, menus and toasts** have no job here. Choosing a day changes the whole page, a plain select
  picks the product, and a caution about the data should stay on screen.
