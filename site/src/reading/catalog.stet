// Gives each product a number, however its name is capitalized or spaced.
import unicode
import ../rules/day { Product }

pub type Catalog { pub readonly names: List<Text>, products: Map<Text, Product> }
  claim every _, product in @products { product < @names.size }

pub fn Catalog.new() -> Catalog { Catalog { names: [], products: Map() } }

pub fn Catalog.find(self, name: Str) -> Product? { @products.get(key_of(name)) }

pub fn Catalog.find_or_add(edit self, name: Str) -> Product {
  claim result < @names.size and (old @names).is_prefix_of(@names)

  if @find(name) is some(product) { return product }
  @products[key_of(name)] = @names.size
  @names.push(name)
  @names.size - 1
}

fn key_of(name: Str) -> Text { unicode.name_key(name.words().list().join(" ")) }

test "one product keeps the name that it was first given" {
  var catalog = Catalog()
  expect catalog.find_or_add("Air fryer") == 0 and catalog.find_or_add("AIR  FRYER") == 0
  expect catalog.find_or_add("Air fryer 2") == 1
  expect catalog.names == ["Air fryer", "Air fryer 2"]
}
