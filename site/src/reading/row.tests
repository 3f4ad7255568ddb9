fn cells_in(text: Str) -> List<Text> {
  split_text(text).map(row => "{row.line}|{row.cells.join("|")}")
}

test "commas, tabs and semicolons all separate cells" {
  gap = each(", ", "\t", ";")
  text = "9:00{gap}Kettle\r\n\r\n{gap}\r\n9:05{gap}Quilt"
  expect cells_in(text) == ["1|9:00|Kettle", "4|9:05|Quilt"]
}

test "names may have commas and quotes" {
  expect cells_in("9:00, \"Pan, large\"\n9:01, 12\" pan")
    == ["1|9:00|Pan, large", "2|9:01|12\" pan"]
  expect cells_in("9:00\tPan, large, red") == ["1|9:00|Pan, large, red"]
  expect split_text("9:00,Pan\n9:01,\"Pan\n9:02,Pan") fails Problem { line: 2, .. }
}

test "blank text has no rows" { expect split_text(each("", " \n\n")).is_empty() }

test "two ditto marks don't swallow the sellout between them" {
  text = "9:00,Mop,demo\n9:05,\",sold out\n9:06,\",countdown\n9:20,end"
  expect split_text(text) fails Problem { line: 2, .. }
}

table Name   | text: Str                         | is_well_quoted: Bool {
  plain      | "Pan"                             | true
  with_comma | "\"Pan, large\""                  | true
  two_lines  | "\"Pan, large\nuntil 9:30, red\"" | true
  inches     | "Pan 12\""                        | true
  unclosed   | "\"Pan"                           | false
  ditto      | "\""                              | false
}

test "every row that's written is read, unless a quote is left open and the text is refused" (
  names: List<Name>,
  is_time_last: Bool,
) {
  gap = each(",", "\t")
  rows = ([Name.plain] + names).map(name => if is_time_last {
    "{name.text}{gap}9:00"
  } else {
    "9:00{gap}{name.text}"
  })

  found = split_text(rows.join("\n")) catch _ {
    expect names.any(name => not name.is_well_quoted)
    return
  }

  expect found.size == rows.size
}
