// What a line of the running order announces, going by the words that producers use for it.
import unicode
import ../rules/day { Kind }

pub type Cue = pitch(Kind) | off_air | sold_out | restocked

// Spaces and punctuation don't matter, but a question isn't an announcement.
pub fn parse(cell: Str) -> Cue? {
  var name = ""
  for letter in cell.lower_ascii().chars {
    if unicode.is_letter(letter) or letter.is_digit() or letter == '?' { name.push_char(letter) }
  }

  cue_named(name)
}

table cue_named(name: Str) -> Cue? {
  "demonstration" or "demo"                 => :pitch(:demonstration)
  "testimonial" or "caller" or "review"     => :pitch(:testimonial)
  "countdown" or "lastchance" or "lastcall" => :pitch(:countdown)
  "pricereveal" or "price" or "reveal" or "pricedrop" => :pitch(:price_reveal)
  "talk" or "intro" or "recap" or "chat"    => :pitch(:talk)
  "break" or "adbreak" or "ads" or "end" or "offair" => :off_air
  "soldout" or "sellout" or "outofstock"    => :sold_out
  "backinstock" or "instock" or "restock" or "restocked" => :restocked
  _                                         => none
}

// Each is written without its spaces, since "sell-out" is as likely as "sellout".
const stock_phrases: List<Text> = [
  "soldout", "sellout", "sellouts", "outofstock", "backinstock", "restock", "restocks", "restocked",
  "restocking",
]

// Only whole words count, so "upsell outro" isn't about stock.
pub fn speaks_of_stock(cell: Str) -> Bool {
  words = words_of(cell)
  for first in 0..words.size {
    var joined = ""
    for word in words[first..] {
      joined.add(word)
      if stock_phrases.has(joined) { return true }
      if not stock_phrases.any(phrase => phrase.starts_with(joined)) { break }
    }
  }

  false
}

// A word ends at anything but a letter, or where a capital follows a small letter.
fn words_of(cell: Str) -> List<Text> {
  var spaced = "", previous: Char = ' '
  for letter in cell.chars {
    if unicode.is_lower(previous) and unicode.is_upper(letter) { spaced.push(' ') }
    spaced.push_char(if unicode.is_letter(letter) { letter } else { ' ' })
    previous = letter
  }

  spaced.lower_ascii().words().list().map(word => Text(word))
}

expect parse("Price-Reveal") == :pitch(:price_reveal)
expect parse("SOLD OUT!") == :sold_out
expect parse("Kettle") is none and parse("Sold out?") is none
expect speaks_of_stock("NearlySoldOut") and speaks_of_stock("Restock2")
expect not speaks_of_stock("Upsell outro") and not speaks_of_stock("Sold outfits")
