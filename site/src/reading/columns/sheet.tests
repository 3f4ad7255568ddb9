import ../row { Problem }
import ./moment_columns
import ./time_columns

fn times_and_products(text: Str) -> List<Text> {
  sheet = parse(text)
  columns = moment_columns.choose(sheet)
  sheet.rows.map(it => "{it.line}|{columns.start.text_in(it)}|{it.cell(columns.product)}")
}

test "commas, tabs and semicolons all separate cells" {
  gap = each(", ", "\t", ";")
  text = "9:00{gap}Kettle\r\n\r\n{gap}\r\n9:05{gap}Quilt"
  expect times_and_products(text) == ["1|9:00|Kettle", "4|9:05|Quilt"]
}

test "a header finds the columns wherever they are" {
  expect times_and_products("Id,Item,created_at\n7,Kettle,9:00") == ["2|9:00|Kettle"]
  expect times_and_products("Time,Product ID,Product name\n9:00,7,Mop") == ["2|9:00|Mop"]
  text = "Product,Start date,Start time\nKettle,2027-01-08,9:00"
  expect times_and_products(text) == ["2|2027-01-08 9:00|Kettle"]
}

test "a first row with a time in it is never a header" {
  expect times_and_products("9:00,Tea time kettle") == ["1|9:00|Tea time kettle"]
  expect times_and_products("1/28/27 9:00,Time saver") == ["1|1/28/27 9:00|Time saver"]
}

test "names may have commas and quotes" {
  expect times_and_products("9:00, \"Pan, large\"\n9:01, 12\" pan")
    == ["1|9:00|Pan, large", "2|9:01|12\" pan"]
  expect times_and_products("9:00\tPan, large, red") == ["1|9:00|Pan, large, red"]
  expect parse("9:00,Pan\n9:01,\"Pan\n9:02,Pan") fails Problem { line: 2, .. }
}

test "blank text has no rows" { expect parse(each("", " \n\n")).rows.is_empty() }

test "two ditto marks don't swallow the sellout between them" {
  text = "9:00,Mop,demo\n9:05,\",sold out\n9:06,\",countdown\n9:20,end"
  expect parse(text) fails Problem { line: 2, .. }
}

table Name   | text: Str                         | is_well_quoted: Bool {
  plain      | "Pan"                             | true
  with_comma | "\"Pan, large\""                  | true
  two_lines  | "\"Pan, large\nuntil 9:30, red\"" | true
  inches     | "Pan 12\""                        | true
  unclosed   | "\"Pan"                           | false
  ditto      | "\""                              | false
}

test "every row that's written is read, unless a quote is left open and the text is refused" (
  names: List<Name>,
  is_time_last: Bool,
) {
  gap = each(",", "\t")
  rows = ([Name.plain] + names).map(name => if is_time_last {
    "{name.text}{gap}9:00"
  } else {
    "9:00{gap}{name.text}"
  })

  sheet = parse(rows.join("\n")) catch _ {
    expect names.any(name => not name.is_well_quoted)
    return
  }

  expect sheet.rows.size == rows.size
}

test "a column about shipping or waiting isn't taken for the order's time or date" {
  expect times_and_products("Created at,Product,Wait time\n9:03,Mop,2:30") == ["2|9:03|Mop"]
  expect times_and_products("Created at,Product,Ship date\n2027-01-08 9:03,Mop,2027-01-11")
    == ["2|2027-01-08 9:03|Mop"]
}

test "a date that's padded with midnight isn't taken for the time" {
  expect time_columns.choose(parse("Date,Sale time\n2027-01-08 00:00:00,9:03")).time == 1
}

table When   | headings: Str          | cells: Str           | meant: Str {
  time       | "Time"                 | "9:03"               | "9:03"
  air_time   | "Air time"             | "9:03"               | "9:03"
  created_at | "Created at"           | "8/1/27 9:03"        | "8/1/27 9:03"
  order_date | "Order date"           | "8/1/27 9:03"        | "8/1/27 9:03"
  slashed    | "Date/Time"            | "8/1/27 9:03"        | "8/1/27 9:03"
  apart      | "Sale date,Order time" | "8/1/27,9:03"        | "8/1/27 9:03"
  repeated   | "Date,Timestamp"       | "8/1/27,8/1/27 9:03" | "8/1/27 9:03"
}

table Spare | heading: Str    | cell: Str {
  ship_date | "Ship date"     | "11/1/27"
  birth     | "Date of birth" | "2/3/61"
  delivery  | "Delivery time" | "12/1/27 14:00"
  wait      | "Wait time"     | "2:30"
  call      | "Call time"     | "4:10"
  end       | "End time"      | "9:10"
  zone      | "Time zone"     | "GMT"
  offer     | "Offer start"   | "8:00"
}

test "spare columns on either side make no difference to a row's time" (
  when: When,
  spares: List<(Spare, Bool)>,
) {
  var headings = "{when.headings},Product", cells = "{when.cells},Mop"
  for (spare, is_first) in spares {
    headings = if is_first { "{spare.heading},{headings}" } else { "{headings},{spare.heading}" }
    cells = if is_first { "{spare.cell},{cells}" } else { "{cells},{spare.cell}" }
  }

  expect times_and_products("{headings}\n{cells}") == ["2|{when.meant}|Mop"]
}
