import ../testing/lists { late_show, morning }
import ../testing/readings { orders_in }
import ./paste

test "bare times go to the only product, but never to one of several" {
  expect orders_in(paste.parse(late_show, "23:55")) == ["86100 Ring"]
  reading = paste.parse(morning, "9:05\n9:06,Mop")
  expect orders_in(reading) == ["32700 No product given", "32760 Mop"]
  expect reading.cautions == [
    "2 orders can only be background, as the product is never on air: “No product given”, “Mop”.",
  ]
}

test "another product's order never goes to the show's only product" {
  expect orders_in(paste.parse(late_show, "Time,ProductName\n23:55,Mop\n23:56,Ring"))
    == ["86100 Mop", "86160 Ring"]
  expect orders_in(paste.parse(late_show, "23:55,\n23:56,Mop"))
    == ["86100 No product given", "86160 Mop"]
}
