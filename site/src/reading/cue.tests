import ./paste { Reading }
import ./row { Problem }

fn with_kind(kind: Str) -> Reading {
  paste.parse(
    "9:00, Mop, demo\n9:05, Mop, {kind}\n9:06, Mop, countdown\n9:10, end",
    "8:50, Mop\n9:30, Mop",
  )
}

test "a kind that speaks of stock in other words is refused, and not taken for talk" {
  kind = each("sold out - waitlist", "Nearly SOLD OUT", "Sold out?")
  message = "“{kind}” is unclear about the stock. Write just “sold out” or “back in stock”, or another kind."
  expect with_kind(kind).running_order_problems == [Problem { line: 2, message }]
  expect with_kind(kind).day is none
}

test "a plain sellout is still one, other unknown kinds are still talk, and notes aren't read" {
  expect with_kind("Sold out.").day?.sellouts.size == 1
  expect with_kind("banter").cautions == ["These kinds of moment count as talk: “banter”."]
  expect with_kind("talk, sold out - waitlist").day?.sellouts.size == 0
}

table StockPhrase | text: Str {
  sold_out        | "sold out"
  sellout         | "sellout"
  sell_out        | "sell out"
  sellouts        | "sellouts"
  out_of_stock    | "out of stock"
  back_in_stock   | "back in stock"
  restock         | "restock"
  restocked       | "re stocked"
  restocking      | "restocking"
}

// Run together, some of these have a phrase's letters, as "upsell outro" and "more stock" do.
type OtherWord = nearly | waitlist | upsell | outro | sold | outfits | more | stock
type OtherWords = List<OtherWord> where it.size <= 3

table Joiner | text: Str {
  space      | " "
  hyphen     | "-"
  dash       | " — "
  underscore | "_"
  stop       | ". "
  bracket    | " ("
  question   | "? "
  no_break   | "\u{a0}"
}

test "an unknown kind is talk just when it doesn't speak of stock, however it's written" (
  before: OtherWords,
  phrase: StockPhrase?,
  after: OtherWords,
  joiner: Joiner,
) {
  words = before.map(it => Text(it.name))
    + [Text(phrase?.text else "banter")]
    + after.map(it => Text(it.name))
  kind = words.join(" ").replace(" ", joiner.text)
  reading = with_kind(each(kind, kind.upper_ascii()))
  is_talk = reading.day is some(day) and day.pitches.any(pitch => pitch.kind == :talk)
  expect is_talk == (phrase is none)
  if phrase is not none and words.size > 1 {
    expect reading.running_order_problems.map(it => it.line) == [2]
  }
}
