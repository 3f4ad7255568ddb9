// Days whose orders name a color or a size.
import test_tabs { BrowserTab, css }
import ./testing/lists { rush }
import ./testing/mop_and_quilt { countdown_orders, show }
import ./testing/page_steps { Row, downloaded, open_day, row_of, totals }

with test_tabs

fn cautions(tab: BrowserTab) -> List<Text> { tab.texts(css(".cautions p")) }

fn expect_countdowns_to_win(tab: BrowserTab) {
  expect totals(tab) == ["92", "90", "2", "3m"]
  expect tab.texts(css(".standing b")) == ["20.0", "2.5"]
  expect tab.texts(css("#verdict")) == ["Countdowns moved viewers most."]
  expect tab.texts(css(".toolbar option")) == ["All products", "Mop", "Quilt"]
}

test "orders for variants count as their products', and her lists stay as she pasted them" {
  pasted = countdown_orders(["Mop - Blue"], ["Quilt (King)"])
  tab = open_day(show, pasted)
  expect_countdowns_to_win(tab)
  expect cautions(tab)
    == ["90 orders are for variants, and count as their products: “Mop - Blue”, “Quilt (King)”."]
  tab.reload()
  expect_countdowns_to_win(tab)
  tab.click("Edit your day")
  expect tab.value(css("textarea[aria-label=Orders]")) == pasted
}

test "the download is the same as with plain names" {
  tab = open_day(
    show,
    each(countdown_orders(["Mop"], ["Quilt"]), countdown_orders(["Mop - Blue"], ["Quilt (King)"])),
  )
  expect downloaded(tab)[1..] == [
    "09:00,Mop,Demonstration,Demonstration,10,4.00,4.00,2.50,1.99",
    "09:04,Quilt,Countdown,Countdown,80,4.00,4.00,20.00,5.59",
    ",,Background,,2,,,,",
  ]
}

test "a variant can have any capitals and spacing, and several details" {
  quilts: List<Str> = [
    "QUILT  -  king",
    "Quilt - King - Blue",
    "quilt (King) - Blue",
    "Quilt - Twin (Red)",
  ]
  tab = open_day(show, countdown_orders(["Mop"], quilts))
  expect_countdowns_to_win(tab)
  expect cautions(tab) == [
    "80 orders are for variants, and count as their products: “QUILT - king”, “Quilt - King - Blue”, “quilt (King) - Blue” and 1 more.",
  ]
}

test "one order for a variant has a caution in the singular" {
  tab = open_day(
    show,
    countdown_orders(["Mop"], ["Quilt"]).replace("09:03, Mop", "09:03, Mop (Blue)"),
  )
  expect_countdowns_to_win(tab)
  expect cautions(tab) == ["1 order is for a variant, and counts as its product: “Mop (Blue)”."]
}

test "nothing else is a variant" {
  tab = open_day(
    show,
    countdown_orders(["Mop"], ["Quilt cover", "Quilt-King", "Quilt -", "Lamp - Red"]),
  )
  expect totals(tab)[..3] == ["92", "10", "82"]
  expect cautions(tab) == [
    "80 orders can only be background, as the product is never on air: “Quilt cover”, “Quilt-King”, “Quilt -” and 1 more.",
  ]
}

test "a variant sells out with its product" {
  tab = open_day(
    "{show}\n9:09, Quilt, sold out",
    countdown_orders(["Mop - Blue"], ["Quilt (King)"]),
  )
  expect totals(tab)[..3] == ["92", "50", "42"]
  expect row_of(tab, "countdown") == Row { minutes: "1.9 of 4.0", orders: 40, rate: "21.2" }
  expect downloaded(tab)[2] == "09:04,Quilt,Countdown,Countdown,40,4.00,1.88,21.24,8.39"
}

test "a column that has only variants is found to be the column of products" {
  lines = countdown_orders(["Mop"], ["Quilt (King)"])
    .replace(", Mop", ", Mop - Blue")
    .replace(", ", ", A1, ")
  tab = open_day(show, "Time, Ref, Description\n{lines}")
  expect_countdowns_to_win(tab)
  expect cautions(tab) == [
    "Each order's product is taken from column 3, so check that it's there.",
    "92 orders are for variants, and count as their products: “Mop - Blue”, “Quilt (King)”.",
  ]
}

test "a variant's orders measure the lag, and leave a bare time to the only product" {
  (further, figures) = each(("", "33 31 2 1m"), ("\n9:01:30", "34 32 2 1m"))
  tab = open_day(
    "9:00, Mop, price reveal\n9:01, end",
    "8:30:00, Mop\n{rush("Mop - Blue", 31, 75, 1)}11:00:00, Mop{further}",
  )
  expect totals(tab).join(" ") == figures and tab.is_visible("usual lag, measured")
}
