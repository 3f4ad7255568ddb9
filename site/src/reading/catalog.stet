// Gives each product a number, however its name is capitalized or spaced.
import unicode
import ../rules/day { Product }

pub type Catalog { pub readonly names: List<Text>, products: Map<Text, Product> }
  claim every key, product in @products { product < @names.size and key_of(@names[product]) == key }
  // No product has two numbers, which would part its sellouts from its pitches.
  claim every product, name in @names { @products.get(key_of(name)) == product }

pub fn Catalog.new() -> Catalog { Catalog { names: [], products: Map() } }

pub fn Catalog.find(self, name: Str) -> Product? {
  claim if result is some(product) { is_called(@names, product, name) }

  @products.get(key_of(name))
}

pub fn Catalog.find_or_add(edit self, name: Str) -> Product {
  claim is_called(@names, result, name) and (old @names).is_prefix_of(@names)

  if @find(name) is some(product) { return product }
  @products[key_of(name)] = @names.size
  @names.push(name)
  @names.size - 1
}

pub spec fn is_called(names: [Text], product: Product, name: Str) -> Bool {
  product < names.size and key_of(names[product]) == key_of(name)
}

fn key_of(name: Str) -> Text { unicode.name_key(name.words().list().join(" ")) }

test "one product keeps the name that it was first given" {
  var catalog = Catalog()
  expect catalog.find_or_add("Air fryer") == 0 and catalog.find_or_add("AIR  FRYER") == 0
  expect catalog.find_or_add("Air fryer 2") == 1
  expect catalog.names == ["Air fryer", "Air fryer 2"]
}
