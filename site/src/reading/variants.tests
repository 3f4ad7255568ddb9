// Days whose orders name a color or a size.
import test_tabs { BrowserTab, css }
import ../rules/clock { full_day, hour }
import ../testing/lists { late_show, morning, rush, with_date }
import ../testing/mop_and_quilt { countdown_orders, show }
import ../testing/page_steps { Row, downloaded, open_day, row_of, totals }
import ../testing/readings { orders_in }
import ./paste { Reading }
import ./row { Problem }

fn cautions(tab: BrowserTab) -> List<Text> { tab.texts(css(".cautions p")) }

fn expect_countdowns_to_win(tab: BrowserTab) {
  expect totals(tab) == ["92", "90", "2", "3m"]
  expect tab.texts(css(".standing b")) == ["20.0", "2.5"]
  expect tab.texts(css("#verdict")) == ["Countdowns moved viewers most."]
  expect tab.texts(css(".toolbar option")) == ["All products", "Mop", "Quilt"]
}

test "orders for variants count as their products', and her lists stay as she pasted them"
    with test_tabs {
  pasted = countdown_orders(["Mop - Blue"], ["Quilt (King)"])
  tab = open_day(show, pasted)
  expect_countdowns_to_win(tab)
  expect cautions(tab)
    == ["90 orders are for variants, and count as their products: “Mop - Blue”, “Quilt (King)”."]
  tab.reload()
  expect_countdowns_to_win(tab)
  tab.click("Edit your day")
  expect tab.value(css("textarea[aria-label=Orders]")) == pasted
}

test "the download is the same as with plain names" with test_tabs {
  tab = open_day(
    show,
    each(countdown_orders(["Mop"], ["Quilt"]), countdown_orders(["Mop - Blue"], ["Quilt (King)"])),
  )
  expect downloaded(tab)[1..] == [
    "09:00,Mop,Demonstration,Demonstration,10,4.00,4.00,2.50,1.99",
    "09:04,Quilt,Countdown,Countdown,80,4.00,4.00,20.00,5.59",
    ",,Background,,2,,,,",
  ]
}

test "a variant can have any capitals and spacing, and several details" with test_tabs {
  quilts: List<Str> = [
    "QUILT  -  king",
    "Quilt - King - Blue",
    "quilt (King) - Blue",
    "Quilt - Twin (Red)",
  ]
  tab = open_day(show, countdown_orders(["Mop"], quilts))
  expect_countdowns_to_win(tab)
  expect cautions(tab) == [
    "80 orders are for variants, and count as their products: “QUILT - king”, “Quilt - King - Blue”, “quilt (King) - Blue” and 1 more.",
  ]
}

test "one order for a variant has a caution in the singular" with test_tabs {
  tab = open_day(
    show,
    countdown_orders(["Mop"], ["Quilt"]).replace("09:03, Mop", "09:03, Mop (Blue)"),
  )
  expect_countdowns_to_win(tab)
  expect cautions(tab) == ["1 order is for a variant, and counts as its product: “Mop (Blue)”."]
}

test "nothing else is a variant" with test_tabs {
  tab = open_day(
    show,
    countdown_orders(["Mop"], ["Quilt cover", "Quilt-King", "Quilt -", "Lamp - Red"]),
  )
  expect totals(tab)[..3] == ["92", "10", "82"]
  expect cautions(tab) == [
    "80 orders can only be background, as the product is never on air: “Quilt cover”, “Quilt-King”, “Quilt -” and 1 more.",
  ]
}

test "a variant sells out with its product" with test_tabs {
  tab = open_day(
    "{show}\n9:09, Quilt, sold out",
    countdown_orders(["Mop - Blue"], ["Quilt (King)"]),
  )
  expect totals(tab)[..3] == ["92", "50", "42"]
  expect row_of(tab, "countdown") == Row { minutes: "1.9 of 4.0", orders: 40, rate: "21.2" }
  expect downloaded(tab)[2] == "09:04,Quilt,Countdown,Countdown,40,4.00,1.88,21.24,8.39"
}

test "a column that has only variants is found to be the column of products" with test_tabs {
  lines = countdown_orders(["Mop"], ["Quilt (King)"])
    .replace(", Mop", ", Mop - Blue")
    .replace(", ", ", A1, ")
  tab = open_day(show, "Time, Ref, Description\n{lines}")
  expect_countdowns_to_win(tab)
  expect cautions(tab) == [
    "Each order's product is taken from column 3, so check that it's there.",
    "92 orders are for variants, and count as their products: “Mop - Blue”, “Quilt (King)”.",
  ]
}

test "a variant's orders measure the lag, and leave a bare time to the only product"
    with test_tabs {
  (further, figures) = each(("", "33 31 2 1m"), ("\n9:01:30", "34 32 2 1m"))
  tab = open_day(
    "9:00, Mop, price reveal\n9:01, end",
    "8:30:00, Mop\n{rush("Mop - Blue", 31, 75, 1)}11:00:00, Mop{further}",
  )
  expect totals(tab).join(" ") == figures and tab.is_visible("usual lag, measured")
}

test "a name that's on air is never a variant, and a variant goes to the longest name that fits" {
  (first, second) = each(("Mop", "Mop - Pro"), (Text("Mop - Pro"), Text("Mop")))
  reading = paste.parse(
    "9:00,{first},demo\n9:10,{second},demo\n9:20,end",
    "9:00,MOP - PRO\n9:01,Mop - Pro (Blue)\n9:02,Mop - Pro - Blue\n9:03,Mop - Pro kit\n9:04,Mop (Pro)",
  )
  expect reading.day?.products == [first, second]
  expect orders_in(reading)
    == ["32400 Mop - Pro", "32460 Mop - Pro", "32520 Mop - Pro", "32580 Mop", "32640 Mop"]
}

test "only a product that's on air has variants, and only among the orders" {
  expect orders_in(paste.parse(morning, "9:00,Lamp\n9:01,Lamp - Red"))
    == ["32400 Lamp", "32460 Lamp - Red"]
  expect orders_in(paste.parse("9:00,Mop - Blue,demo\n9:10,end", "9:00,Mop\n9:01,Mop - Red"))
    == ["32400 Mop", "32460 Mop - Red"]
  expect paste.parse("{morning}\n9:15,Quilt (King),sold out", "9:05,Quilt").running_order_problems
    == [Problem { line: 4, message: "“Quilt (King)” is never on air." }]
}

test "the caution for variants has only charted orders, and each name once, the earliest first" {
  orders = """
    2027-01-08 9:15,Quilt (King)
    2027-01-07 9:05,Kettle - Red
    soon,Kettle - Green
    2027-01-08 9:05,Kettle - Blue
    2027-01-08 9:01,KETTLE  -  BLUE
    2027-01-08 9:06,Lamp - Red
    2027-01-08 9:07,Kettle
    """
  expect paste.parse(morning, orders).cautions == [
    "The chart leaves out 2 lines of your orders, starting at line 2.",
    "1 order can only be background, as the product is never on air: “Lamp - Red”.",
    "3 orders are for variants, and count as their products: “Kettle - Blue”, “Quilt (King)”.",
  ]
  expect paste.parse(late_show, "23:55\n{"23:56,Ring (7)\n".repeat(1200)}").cautions
    == ["1,200 orders are for variants, and count as their products: “Ring (7)”."]
}

type Second = Int where 0 <= it <= 3000

table Ware | text: Str {
  mop      | "Mop"
  mop_pro  | "Mop - Pro"
  quilt    | "Air quilt (Down)"
  lamp     | "Lamp"
  red_lamp | "Lamp - Red"
  mop_head | "Mop head"
  blank    | ""
}

table Detail | text: Str {
  color      | " - Blue"
  size       | " (King)"
  spaced     | "\u{a0} -  é"
  both       | " - Twin (Red)"
  unclosed   | " (2 - Pro"
}

// The columns of an export. Where there's a Show, it names a product too.
table Layout | header: Str             | row: Str {
  bare       | ""                      | "@time,@name"
  headed     | "Product,Time"          | "@name,@time"
  unheaded   | "Time,Ref,Description"  | "@time,A1,@name"
  show_first | "Time,Show,Description" | "@time,@show,@name"
  show_last  | "Time,Description,Show" | "@time,@name,@show"
  bare_show  | ""                      | "@time,,@show,@name"
}

type Sale { second: Second, ware: Ware, detail: Detail?, is_shouted: Bool, is_day_before: Bool }

fn export_of(layout: Layout, sales: [Sale], names: [Text], aired: [Ware]) -> Text {
  var text = "{layout.header}\n"
  for i, sale in sales {
    time = with_date(9 * hour + sale.second - if sale.is_day_before { full_day } else { 0 })
    row = layout.row.replace("@time", time).replace("@show", aired[i % aired.size].text)
    text.add("{row.replace("@name", names[i])}\n")
  }

  text
}

test "apart from the caution, a day is the same whether its orders name products or variants" (
  sales: List<Sale>,
  layout: Layout,
  has_one_product: Bool,
) {
  aired: List<Ware> = if has_one_product { [:mop] } else { [:mop, :mop_pro, :quilt] }
  var moments = ""
  for i, ware in aired { moments.add("2027-01-08 9:{i}0,{ware.text},demo\n") }
  moments.add("2027-01-08 9:30,end\n9:05,Mop,sold out")

  // Where the Pro isn't on air, it's a variant of the mop.
  own_names = sales.map(sale => {
    Text(if has_one_product and sale.ware == :mop_pro { "Mop" } else { sale.ware.text })
  })

  names = sales.map(sale => {
    (some(detail), true) = (sale.detail, aired.has(sale.ware)) else return Text(sale.ware.text)
    name = "{sale.ware.text}{detail.text}"
    if sale.is_shouted { name.upper_ascii() } else { name }
  })

  plain = paste.parse(moments, export_of(layout, sales, own_names, aired))
  varied = paste.parse(moments, export_of(layout, sales, names, aired))
  others = varied.cautions.filter(caution => not caution.contains("variant"))
  expect plain == Reading { ..varied, cautions: others }
}
