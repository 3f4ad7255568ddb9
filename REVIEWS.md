# Reviews

## 2027-01-08, at 50f55a5

Six bugs were found, and none of them breaks a claim. All were seen on the built page, in Chromium.

**What was tried**
- About 70 hand-made days: variants, header layouts, dates and midnight, odd text, and lists that are
  doubled, swapped or reversed. Also 150 simulated days, and several hundred with evenly spaced orders.
- The proved rules, on 120 random days with sellouts, restocks and cut lists. The totals added up, the
  counted airtime matched a separate model, and variants gave the same download. On 40 of them the
  scrubber was read minute by minute, and no credit went to a later moment or another product.
- Changing days with a pin and a product chosen, zooming and panning to the ends, reloading with a draft,
  two tabs, a day too large to save, and Forget my day. Nothing was lost without a warning.
- Days of about 50,000 orders, with 470 to 2,800 moments. They opened in 4 to 9 seconds.

A slash separates lines. "The show" is `9:00, Mop, demo` / `9:04, Quilt, countdown` / `9:08, end`. "The
orders" are Mop at 8:30:00, 80 for Mop, one every 3 seconds from 9:04:00, 10 for Quilt, one every 24
seconds from 9:08:00, and Mop at 11:00:00. Headed `Time, Item`, they rightly give 92 = 90 + 2, with
demonstrations at 20.0, countdowns at 2.5, and "Demonstrations moved viewers most."

### Bugs, worst first

**1. One order can give a pitch a ± of thousands, and hide a clear winner.**
- Input: `9:00, Mop, demo` / `9:06, Mop, testimonial` / `9:10, Mop, countdown` / `9:15, end`. All orders are
  for Mop: one at 8:30:00, 24 every 15 seconds from 9:02:00, 4 every minute from 9:08:00, 150 every 2 seconds
  from 9:12:00, and one at 11:00:00.
- Right: "Countdowns moved viewers most", as it says without the order at 9:11:00, when testimonials are
  0.0 ±5.7. A ± is how far luck could have moved a rate, and all 180 orders would give the testimonial
  only 45 a minute.
- Seen: countdowns 30.0 ±6.1, testimonials **0.3 ±5136.1**, and "Countdowns and testimonials are too close
  to call."
- It isn't rare. Of 150 simulated days with weak testimonials, 14 had a moment whose ± came to over half
  of the day's orders. On 4, testimonials with a single order were "too close to call" with the winner,
  once at 0.1 ±339.7 against 155.0 ±7.2.

**2. A column such as "Product on air" is taken for what was ordered, so orders go to another product's pitch.**
- Input: the show and the orders, headed `Time, Item, Product on air`. The third column says Mop before
  9:04, and Quilt from then on.
- Right: the figures above. A column is headed just Item, and SPEC.md says that an order is never credited
  to another product's pitch.
- Seen: 92 = 77 + 15, countdowns 19.3, demonstrations 0.0, and "**Countdowns** moved viewers most", with no
  caution. Quilt had only 10 orders. `Time, Product on air, Product ordered` does the same.
- `Time, Item, Product code` and `Time, Description, Item price` also use the last column. Every order is
  then background, though a caution does list the codes or prices as never on air.

**3. The orders' times are taken from a column about something else, and nothing says so.**
- Input: the show and the orders, headed `Ordered at, Product, Dispatch time`, each dispatched 20 minutes
  after it was ordered.
- Right: the figures above, or a refusal. A dispatch isn't when a viewer ordered.
- Seen: 92 = 0 + 92 and "No way of selling moved viewers here", with no caution. A `Wait time` column, with
  lengths such as `2:30`, does the same.
- With `Created at, Product, Air time` or `Air time, Order time, Product`, where Air time is when that product
  was pitched, it's also 92 = 0 + 92. The only caution says that the last order is at 09:04, and asks for
  a longer export.

**4. If nights are quieter than days, a whole day's export measures a lag from no rush, and credits the trickle.**
- Input: `14:00, Mop, price reveal` / `14:01, break` / `15:00, Mop, demo` / `15:05, end`. There's an order for
  Mop every 10 seconds from 8:00:00 to 19:59:50, one at 0:01:00 and one at 23:59:00.
- Right: no measured lag, and next to no credit, since neither pitch changed the pace of orders at all.
  README.md says that it takes a clear rush, and warns only of days with little quiet time. Without the two
  night orders, the lag is guessed and 1 order is credited.
- Seen: "Half of the orders prompted by 1 isolated price reveal came within 7m", which is then taken as
  known. 129 orders are credited, the reveal is rated 62.0 ±43.7 and the demonstration 13.4 ±9.0, and there's
  no caution. An order every 10 minutes through the night gives much the same.

**5. Any heading with the word "length" sets how long a moment lasts.**
- Input: the orders, and `Time, Product, Kind, Break length` / `9:00, Mop, demo,` /
  `9:04, Quilt, countdown, 0:15` / `9:08, end,,`.
- Right: the figures above. README.md says that a moment lasts until the next unless an End or Duration
  column says otherwise, and this is the length of something else.
- Seen: the countdown gets 15 seconds and is rated 40.0, above the demonstration, with no caution.

**6. Two ordinary ways of giving dates are refused.**
- Input: orders headed `Date, Time, Product`, with lines such as `2027-01-08 00:00:00, 8:30:00, Mop`. Or a
  running order headed `Start date, Start time, End date, End time, Product, Kind`, with lines such as
  `8/1/27, 9:00, 8/1/27, 9:04, Mop, demo`.
- Right: a chart. README.md allows dates, and columns in any order.
- Seen: every line is refused, with "“2027-01-08 00:00:00 8:30:00” isn't a time" or "“8/1/27” isn't a time".

### For the owner to decide

README.md or a caution names each of these, or its rules allow it, but each could hurt a producer.

- **One note can take over the column of products.** Head the orders `Time, Description, Notes`, with just
  three notes: `Mop - call back`, `gift` and `new caller`. The notes are used, and it's 92 = 1 + 91, with
  cautions. The ticket for variants says that a day with no orders for them is charted as before.
- **One semicolon in each variant's name gets a list with no header refused,** as in `9:04:00,Mop - Blue; Large`.
  Plain names are accepted, though that ticket wants the same answers. The message blames the time.
- **A sellout in the notes is ignored, with no caution.** With `9:04, Quilt, countdown, sold out` and no orders
  for Quilt, the countdown is rated 0.0 over 4 minutes.
- **A 24-hour show can put a sellout a day late.** With `5:50, Quilt, sold out` above a show from 6:00 to 6:00,
  the opening pitch for Quilt is rated 0.0 over all of its 10 minutes, with no caution.
- **A one-product show can get other products' orders.** If they're headed `Time, Description`, and say
  `Steam mop` or `Quilt` where the show says Mop, all are taken to be for Mop. A caution says so.
- **An undated running order can get the wrong day of a longer export.** If the day before had more orders in
  the show's hours, even for a product that's never on air, the page offers to leave out the show's own orders.
  Its message does give the date.
- **A measured lag is taken as known, even where it's too short.** True lags of 10 and 13 minutes were measured
  as 8m 56s and 9m 57s. With no seconds in the orders' times, 1 minute was measured as 30s, and the reveal got
  309 orders in place of 395. README.md gives that second limit only for the fit.
- **A real silence at the end flatters the last pitch that sold.** If the show's only orders are Mop at 8:30:00 and
  60 more, one every 3 seconds from 9:01:00, the demonstration is rated 54.9, though they come to 15 for each
  minute that it aired. A caution asks for a longer export.
