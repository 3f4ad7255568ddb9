// Decides which column of the orders says what was ordered.
import ../../rules/day { Product }
import ../catalog { Catalog }
import ../row { Problem }
import ./heading
import ./sheet { Sheet }

// A guess is a column that was found by what it says, and not by its heading or its place.
pub data Choice { column: Size?, is_guess: Bool = false }

// Fails with a Problem if two columns could be the one, and they disagree.
pub fn choose(rows: Sheet, on_air: Catalog) -> Choice {
  if not rows.has_header() { return without_header(rows, on_air) }
  if plainly_headed(rows, on_air) is some(column) { return Choice { column } }
  if on_most_lines(rows, on_air) is some(column) { return Choice { column, is_guess: true } }

  // No column names a product on air, so any heading that speaks of one will do.
  loosely_headed = heading.find(rows.headings, [:product, :item])
  Choice { column: if rows.is_blank(loosely_headed) { none } else { loosely_headed } }
}

fn plainly_headed(rows: Sheet, on_air: Catalog) -> Size? {
  products = heading.find_plain(rows.headings, :product)
  if products.first_where(column => not rows.is_blank(column)) is some(column) { return column }

  // Blanks would all go to a show's only product, even where another column names something else.
  if not products.is_empty() and on_air.names.size > 1 { return products[0] }
  heading.find_plain(rows.headings, :item).first_where(column => names_any(rows, column, on_air))
}

fn names_any(rows: Sheet, column: Size, on_air: Catalog) -> Bool {
  rows.values_in(column).any(name => on_air.look_up(name) != :unknown)
}

// What one cell says was ordered.
type Said = nothing | on_air(Product) | another_product

// `lines` counts the rows on which the column names a product on air.
type Candidate { column: Size, said: List<Said>, lines: Size }

fn on_most_lines(rows: Sheet, on_air: Catalog) -> Size? {
  candidates = rows.columns().filter_map(column => candidate_in(rows, column, on_air))
  best = try candidates.min_by(it => (-it.lines, it.column))
  for rival in candidates {
    if rival.lines * 10 < best.lines { continue }
    for i, row in rows.rows {
      if not disagree(best.said[i], rival.said[i]) { continue }
      (left, right) = (min(best.column, rival.column) + 1, max(best.column, rival.column) + 1)
      fail Problem {
        line: row.line,
        message: "Columns {left} and {right} give different products. "
          + "Head the right one Product: the one that says what was ordered.",
      }
    }
  }

  best.column
}

fn disagree(a: Said, b: Said) -> Bool { a != :nothing and b != :nothing and a != b }

// A name that's never on air is a product too, or an order for it could go to a pitch that another
// column names. But in a column that's mostly blank, it's taken for a note.
fn candidate_in(rows: Sheet, column: Size, on_air: Catalog) -> Candidate? {
  var products = Map<Text, Product>()
  for name in rows.values_in(column) {
    if on_air.look_up(name).product() is some(product) { products[name] = product }
  }

  if products.is_empty() { return none }
  is_notes = rows.rows.count(row => row.cell(column).is_empty()) * 2 > rows.rows.size
  said = rows.rows.map(row => {
    if products.get(row.cell(column)) is some(product) { return Said.on_air(product) }
    if is_notes or row.cell(column).is_empty() { Said.nothing } else { Said.another_product }
  })

  Candidate { column, lines: said.count(it => it is :on_air(_)), said }
}

// It's the second column. If that's blank, it's the most varied of those that name a product on
// air, since another may only name the show.
fn without_header(rows: Sheet, on_air: Catalog) -> Choice {
  if not rows.is_blank(1) { return Choice { column: 1 } }
  most_varied = rows.columns()
    .filter(column => names_any(rows, column, on_air))
    .max_by(column => variety_of(rows.values_in(column), on_air))
  Choice { column: most_varied, is_guess: most_varied is not none }
}

// Variants make a column no more varied than their product's own name would.
fn variety_of(names: Set<Text>, on_air: Catalog) -> Int {
  namings = names.map(name => on_air.look_up(name))
  var count = namings.count(naming => naming is not :variant_of(_))
  seen = Set.of(namings)
  for naming in seen {
    if naming is :variant_of(product) and not seen.has(:itself(product)) { count += 1 }
  }

  count
}
