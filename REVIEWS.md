# Reviews

What has been fixed since is taken out, and the other bugs keep their numbers.

## 2027-01-08, at 50f55a5

Six bugs were found, and none of them breaks a claim. All were seen on the built page, in Chromium.

**What was tried**
- About 70 hand-made days: variants, header layouts, dates and midnight, odd text, and lists that are
  doubled, swapped or reversed. Also 150 simulated days, and several hundred with evenly spaced orders.
- The proved rules, on 120 random days with sellouts, restocks and cut lists. The totals added up, the
  counted airtime matched a separate model, and variants gave the same download. On 40 of them the
  scrubber was read minute by minute, and no credit went to a later moment or another product.
- Changing days with a pin and a product chosen, zooming and panning to the ends, reloading with a draft,
  two tabs, a day too large to save, and Forget my day. Nothing was lost without a warning.
- Days of about 50,000 orders, with 470 to 2,800 moments. They opened in 4 to 9 seconds.

A slash separates lines. "The show" is `9:00, Mop, demo` / `9:04, Quilt, countdown` / `9:08, end`. "The
orders" are Mop at 8:30:00, 80 for Mop, one every 3 seconds from 9:04:00, 10 for Quilt, one every 24
seconds from 9:08:00, and Mop at 11:00:00. Headed `Time, Item`, they rightly give 92 = 90 + 2, with
demonstrations at 20.0, countdowns at 2.5, and "Demonstrations moved viewers most."

### Bugs, worst first

**3. The orders' times are taken from a column about something else, and nothing says so.**
- Input: the show and the orders, headed `Ordered at, Product, Dispatch time`, each dispatched 20 minutes
  after it was ordered.
- Right: the figures above, or a refusal. A dispatch isn't when a viewer ordered.
- Seen: 92 = 0 + 92 and "No way of selling moved viewers here", with no caution. A `Wait time` column, with
  lengths such as `2:30`, does the same.
- With `Created at, Product, Air time` or `Air time, Order time, Product`, where Air time is when that product
  was pitched, it's also 92 = 0 + 92. The only caution says that the last order is at 09:04, and asks for
  a longer export.
- Run-together headings count as these do, so `OrderedAt, Product, DispatchTime` is misread too.

**4. If nights are quieter than days, a whole day's export measures a lag from no rush, and credits the trickle.**
- Input: `14:00, Mop, price reveal` / `14:01, break` / `15:00, Mop, demo` / `15:05, end`. There's an order for
  Mop every 10 seconds from 8:00:00 to 19:59:50, one at 0:01:00 and one at 23:59:00.
- Right: no measured lag, and next to no credit, since neither pitch changed the pace of orders at all.
  README.md says that it takes a clear rush, and warns only of days with little quiet time. Without the two
  night orders, the lag is guessed and 1 order is credited.
- Seen: "Half of the orders prompted by 1 isolated price reveal came within 7m", and 129
  orders are credited. The reveal is rated 62.0 and the demonstration 13.4, and there's
  no caution. An order every 10 minutes through the night gives much the same.

**5. Any heading with the word "length" sets how long a moment lasts.**
- Input: the orders, and `Time, Product, Kind, Break length` / `9:00, Mop, demo,` /
  `9:04, Quilt, countdown, 0:15` / `9:08, end,,`.
- Right: the figures above. README.md says that a moment lasts until the next unless an End or Duration
  column says otherwise, and this is the length of something else.
- Seen: the countdown gets 15 seconds and is rated 40.0, above the demonstration, with no caution. `BreakLength`
  does the same.

**6. An ordinary way of giving dates is refused.**
- Input: a running order headed `Start date, Start time, End date, End time, Product, Kind`, with lines such as
  `8/1/27, 9:00, 8/1/27, 9:04, Mop, demo`.
- Right: a chart. README.md allows dates, and columns in any order.
- Seen: every line is refused, with "“8/1/27” isn't a time".

### For the owner to decide

README.md or a caution names each of these, or its rules allow it, but each could hurt a producer.

- **One semicolon in each variant's name gets a list with no header refused,** as in `9:04:00,Mop - Blue; Large`.
  Plain names are accepted, though that ticket wants the same answers. The message blames the time.
- **A sellout in the notes is ignored, with no caution.** With `9:04, Quilt, countdown, sold out` and no orders
  for Quilt, the countdown is rated 0.0 over 4 minutes.
- **A 24-hour show can put a sellout a day late.** With `5:50, Quilt, sold out` above a show from 6:00 to 6:00,
  the opening pitch for Quilt is rated 0.0 over all of its 10 minutes, with no caution.
- **A one-product show can get other products' orders.** If they're headed `Time, Description`, and say
  `Steam mop` or `Quilt` where the show says Mop, all are taken to be for Mop. A caution says so.
- **An undated running order can get the wrong day of a longer export.** If the day before had more orders in
  the show's hours, even for a product that's never on air, the page offers to leave out the show's own orders.
  Its message does give the date.
- **A measured lag can be too short, and its range doesn't allow for that.** True lags of 10 and 13 minutes were
  measured as 8m 56s and 9m 57s. With no seconds in the orders' times, 1 minute was measured as 30s, and the reveal
  got 309 orders in place of 395.
- **A real silence at the end flatters the last pitch that sold.** If the show's only orders are Mop at 8:30:00 and
  60 more, one every 3 seconds from 9:01:00, the demonstration is rated 54.9, though they come to 15 for each
  minute that it aired. A caution asks for a longer export.

## 2027-01-08, at ba13e64

This review looked where the one above didn't. Seven more bugs were found, and none of them breaks a claim.
All were seen on the built page, in Chromium.

**What was tried**
- About 70 hand-made days: headings that go unnoticed, lengths, title lines, quotes and commas in notes, lines
  typed into a pasted sheet, 12-hour clocks, restocks, and orders in a pitch's first seconds.
- 336 simulated days on which every way of selling pulled equally, to see when a winner is named by mistake.
- Dropping files, undo, the keyboard, the table's search, sorting and pages, and touch on a phone's screen.
  The table, keys and gestures worked. Forget my day left nothing of the lists in storage.
- 200,000 orders, an export of 27 columns, 30,000 different products, and 180 sellouts. Each day opened in
  under 7 seconds, and the lag's slider answered within a second.

"The show" and "the orders" are as above, and rightly give 92 = 90 + 2 and "Demonstrations moved viewers most."

### Bugs, worst first

**2. If two files are dropped together, one is lost without a word.**
- Input: the show, and two files dropped at once on Orders. One has the 80 for Mop, and the other the 10 for
  Quilt. Each also has Mop at 8:30:00 and 11:00:00.
- Right: 94 = 90 + 4, as when both are pasted, or else a message that only one was taken. The dialog says
  "drop CSV files here".
- Seen: only the last file is in the box, and there's no message. It's 12 = 10 + 2, and "**Countdowns** moved
  viewers most." With the files the other way round, it's 82 = 80 + 2.

**3. A column headed Ends or Finish is ignored, so a pitch is charged with the gap after it.**
- Input: `Time, Product, Kind, Finish` / `9:00, Mop, demo, 9:04` / `10:00, Quilt, countdown, 10:01` /
  `10:01, end`. The orders are as usual, but the 10 for Quilt come every 6 seconds from 10:03:00.
- Right: demonstrations at 20.0 win over countdowns at 10.0, as with the heading `End`, or else a caution.
  README.md says that an End or Duration column sets how long a moment lasts.
- Seen: the demonstration gets 60 minutes and is rated 1.3. "**Countdowns** moved viewers most", with no caution.
  `Ends` does the same.

**5. In a running order that's pasted from a spreadsheet, the lines that the page asks for are refused.**
- Input: the orders, and the show's first two lines with tabs between their cells. The page says "Add a last line
  such as “21:00, end”", so type `9:08, end`.
- Right: a chart, or advice that works.
- Seen: "“9:08, end” isn't a time, such as 14:05:30." The Tab key types spaces in that box, so it's no way out.
  Likewise, after "End times need a header: Start, End, Product, Kind", typing that header gives
  "“Start, End, Product, Kind” isn't a time", and the header is asked for again.

**6. One note that begins with a quotation gets a whole list refused.**
- Input: the show, and the orders with tabs, headed Time, Product and Notes. One note is `"Urgent" she said`.
- Right: 92 = 90 + 2, or an offer to leave out that line. The quote is closed, and the dialog says that other
  columns are ignored.
- Seen: "The quotes or line breaks here can't be read", with the line's number and no offer. A running order with
  the note `"Best ever" says Ann` is refused too, with tabs or commas.

**7. With no header, the column that names the products isn't looked for.**
- Input: the show, and the orders with an order number in the middle, as in `9:04:00, A1, Mop`.
- Right: 92 = 90 + 2, with a caution. With a header, a column that names products on air is looked for.
  Without one, README.md now says that it is only if the second column is blank.
- Seen: 92 = 0 + 92 and "No way of selling moved viewers here", though a caution lists the numbers as never on air.
  It's the same with the header `Time, Order no, Product` under a title, `Saturday orders`, once both are left out.

### For the owner to decide

README.md names or allows each of these, but each could hurt a producer. The simulated days in the first have
five products, each with a demonstration and a testimonial of 2 to 8 minutes and a countdown of 2. Every moment
prompts 100 orders a minute, and the true lag is 3 minutes, so no winner should be named.

- **If callers keep close to the lag, short moments are rated too low.** The fit allows for such callers, but the
  credit doesn't. At a sharpness of 7, the lag was fitted to within 3 seconds, yet countdowns were rated 61 to 87,
  with a ± of about 15. Testimonials were named the winner on 8 of 40 days.
- **A pitch after a restock gets the callers of the sold-out pitch before it.** Take a Mop demonstration that's sold
  out from 9:00 to 9:06, and then a restock and a 2-minute testimonial. Of 60 orders, one every 3 seconds from 9:06:00,
  the testimonial gets 48 and is rated 24.0. At the lag in use, few of its own callers would have come so soon.
- **Two days of orders with no dates are laid on one.** Put 200 orders for Quilt from the day before, one a second
  from 9:07:00, above the orders. Countdowns win, and nothing asks for dates, though the list runs through the clock twice.
- **Of Planned start and Actual start, the one on the left is used,** with no caution. If the show ran 6 minutes
  late, orders from 9:04 are credited to a demonstration that began at 9:06.
- **A comma without quotes cuts a note or a name short,** with no caution, even if the row then has more cells than
  the header. The note `1,000 left` names its moment "1", and `9:07:00, Quilt, cover` is credited as a Quilt.
- **A file replaces what's typed without asking, and undo doesn't bring it back.** A running order that hasn't been
  charted is lost if the orders' file is dropped on the wrong box.
- **A 12-hour clock with no am or pm in the cell is read as a 24-hour one.** After 12:59:57, orders at 1:00:00 are put
  twelve hours early, and a separate AM/PM column is ignored. The only caution asks for a longer export.
