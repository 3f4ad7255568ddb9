import ../../testing/readings { times_and_products }

test "a header finds the columns wherever they are" {
  expect times_and_products("Id,Item,created_at\n7,Kettle,9:00") == ["2|9:00|Kettle"]
  expect times_and_products("Time,Product ID,Product name\n9:00,7,Mop") == ["2|9:00|Mop"]
  text = "Product,Start date,Start time\nKettle,2027-01-08,9:00"
  expect times_and_products(text) == ["2|2027-01-08 9:00|Kettle"]
}

test "a first row with a time in it is never a header" {
  expect times_and_products("9:00,Tea time kettle") == ["1|9:00|Tea time kettle"]
  expect times_and_products("1/28/27 9:00,Time saver") == ["1|1/28/27 9:00|Time saver"]
}
