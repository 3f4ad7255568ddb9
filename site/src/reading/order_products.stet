// Decides which product each order is for.
import ../rules/day { Order }
import ./catalog { Catalog }
import ./order_list { OrderLine }
import ./order_times { Sale }

// A bare time can be given a product only if the two lists have just one between them, or it might
// go to another's pitch.
pub fn name_for_blanks(on_air: Catalog, lines: [OrderLine]) -> Text {
  are_all_on_air = lines.all(it => it.name.is_empty() or it.naming != :unknown)
  if on_air.names is [only] and are_all_on_air { only } else { "No product given" }
}

// The catalog begins with the products that are on air, and any other is added to it.
pub fn assign(sales: [Sale], for_blanks: Str, edit catalog: Catalog) -> List<Order> {
  require every sale in sales {
    if sale.naming.product() is some(product) { product < catalog.names.size }
  }

  claim result.size == sales.size
  claim every order in result { order.product < catalog.names.size }
  claim (old catalog.names).is_prefix_of(catalog.names)

  var orders = List<Order>()
  for sale in sales {
    product = if sale.name.is_empty() {
      catalog.find_or_add(for_blanks)
    } else {
      sale.naming.product() else catalog.find_or_add(sale.name)
    }

    orders.push(Order { time: sale.time, product })
  }

  orders
}
