// What a line of the running order announces, going by the words that producers use for it.
import unicode
import ../rules/day { Kind }

pub type Cue = pitch(Kind) | off_air | sold_out | restocked

// Spaces and punctuation don't matter, but a question isn't an announcement.
pub fn parse(cell: Str) -> Cue? {
  var name = ""
  for letter in cell.lower_ascii().chars {
    if unicode.is_letter(letter) or letter.is_digit() or letter == '?' { name.push_char(letter) }
  }

  cue_named(name)
}

table cue_named(name: Str) -> Cue? {
  "demonstration" or "demo"                 => :pitch(:demonstration)
  "testimonial" or "caller" or "review"     => :pitch(:testimonial)
  "countdown" or "lastchance" or "lastcall" => :pitch(:countdown)
  "pricereveal" or "price" or "reveal" or "pricedrop" => :pitch(:price_reveal)
  "talk" or "intro" or "recap" or "chat"    => :pitch(:talk)
  "break" or "adbreak" or "ads" or "end" or "offair" => :off_air
  "soldout" or "sellout" or "outofstock"    => :sold_out
  "backinstock" or "instock" or "restock" or "restocked" => :restocked
  _                                         => none
}

expect parse("Price-Reveal") == :pitch(:price_reveal)
expect parse("SOLD OUT!") == :sold_out
expect parse("Kettle") is none and parse("Sold out?") is none
