// What a line of the running order announces, going by the words that producers use for it.
import ../rules/day { Kind }
import ./sheet

pub type Cue = pitch(Kind) | off_air | sold_out | restocked

pub fn parse(cell: Str) -> Cue? { cue_named(sheet.words_of(cell.replace("!", "")).join("")) }

table cue_named(name: Str) -> Cue? {
  "demonstration" or "demo"                 => :pitch(:demonstration)
  "testimonial" or "caller" or "review"     => :pitch(:testimonial)
  "countdown" or "lastchance" or "lastcall" => :pitch(:countdown)
  "pricereveal" or "price" or "reveal" or "pricedrop" => :pitch(:price_reveal)
  "talk" or "intro" or "recap" or "chat"    => :pitch(:talk)
  "break" or "adbreak" or "ads" or "end" or "offair" => :off_air
  "soldout" or "sellout" or "outofstock"    => :sold_out
  "backinstock" or "instock" or "restock" or "restocked" => :restocked
  _                                         => none
}

expect parse("Price-Reveal") == :pitch(:price_reveal)
expect parse("SOLD OUT!") == :sold_out
expect parse("Kettle") is none
