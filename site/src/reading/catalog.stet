// Gives each product a number, however its name is capitalized or spaced.
import unicode
import ../rules/day { Product }

pub type Catalog { pub readonly names: List<Text>, products: Map<Text, Product> }
  claim every key, product in @products { product < @names.size and key_of(@names[product]) == key }
  // No product has two numbers, which would part its sellouts from its pitches.
  claim every product, name in @names { @products.get(key_of(name)) == product }

pub fn Catalog.new() -> Catalog { Catalog { names: [], products: Map() } }

pub fn Catalog.find(self, name: Str) -> Product? {
  claim if result is some(product) { is_called(@names, product, name) }

  @products.get(key_of(name))
}

pub fn Catalog.find_or_add(edit self, name: Str) -> Product {
  claim is_called(@names, result, name) and (old @names).is_prefix_of(@names)

  if @find(name) is some(product) { return product }
  @products[key_of(name)] = @names.size
  @names.push(name)
  @names.size - 1
}

pub type Naming = itself(Product) | variant_of(Product) | unknown

// The product on air that a name stands for.
pub fn Naming.product(self) -> Product? {
  if self is :itself(product) | :variant_of(product) { product } else { none }
}

// Says what an order's name stands for. One such as "Mop - Blue" or "Quilt (King)" is a variant.
pub fn Catalog.look_up(self, name: Str) -> Naming {
  // A product never loses its own orders to another, whose name begins the same way.
  claim every product, own in @names {
    if key_of(own) == key_of(name) { result == :itself(product) }
  }

  claim if result is :itself(product) { is_called(@names, product, name) }

  // Any other name is a variant just when it's written as one, and goes to the longest that fits.
  claim if result is :variant_of(product) {
    product < @names.size and is_variant(name, @names[product])
  }

  claim every own in @names {
    if @find(name) is none and is_variant(name, own) {
      result is :variant_of(product) and key_of(own).size <= key_of(@names[product]).size
    }
  }

  key = key_of(name)
  if @products.get(key) is some(product) { return :itself(product) }
  for end in reverse 0..key.size {
    if begins_detail(key, end) and @products.get(key[..end]) is some(product) {
      return :variant_of(product)
    }
  }

  :unknown
}

fn begins_detail(key: Str, at: Size) -> Bool {
  rest = key.bytes[at..]
  (rest.starts_with(" - ") and rest.size > 3) or (rest.starts_with(" (") and rest.size > 2)
}

// The product's name, a space, either a hyphen and a space or a bracket, and then more text.
spec fn is_variant(name: Str, product_name: Str) -> Bool {
  rest = key_of(name).strip_prefix(key_of(product_name)) else return false
  (rest.starts_with(" - ") and rest != " - ") or (rest.starts_with(" (") and rest != " (")
}

pub spec fn is_called(names: [Text], product: Product, name: Str) -> Bool {
  product < names.size and key_of(names[product]) == key_of(name)
}

// Two spellings of one name have the same key.
pub fn key_of(name: Str) -> Text { unicode.name_key(name.words().list().join(" ")) }

test "one product keeps the name that it was first given" {
  var catalog = Catalog()
  expect catalog.find_or_add("Air fryer") == 0 and catalog.find_or_add("AIR  FRYER") == 0
  expect catalog.find_or_add("Air fryer 2") == 1
  expect catalog.names == ["Air fryer", "Air fryer 2"]
}

test "a variant has its product's whole name, a hyphen or a bracket, and more text" {
  var catalog = Catalog()
  _ = catalog.find_or_add("Crêpe pan")
  for name in [
    "Crêpe pan - Red",
    "CRÊPE  PAN\t-  é",
    "Cre\u{302}pe pan (L",
    "Crêpe pan ( 2 ) - Red",
  ] {
    expect catalog.look_up(name) == :variant_of(0)
  }

  expect catalog.look_up("crêpe  pan") == :itself(0)
  for ending in [
    " lid", "-Red", " -Red", "- Red", "(L)", " -", " - ", " (", " – Red", " [L]", "s - Red",
  ] {
    expect catalog.look_up("Crêpe pan{ending}") == :unknown
  }

  for name in ["", "- Red", "(L)", "Crêpe - pan", "Red - Crêpe pan", "Big crêpe pan (L)"] {
    expect catalog.look_up(name) == :unknown
  }
}
