import ../../testing/joinings { Joining }
import ../paste

fn spelled(heading: Str) -> Text { words_of(heading).join(" ") }

test spelled {
  "Date/Time"        => "date time"
  "SignupDateUTC"    => "signup date utc"
  "UTCTime"          => "utc time"
  "DATEOFBIRTH"      => "date of birth"
  "TimeStamp"        => "timestamp"
  "Duration(m:ss)"   => "duration (m:ss)"
  "Último OrderDate" => "Último order date"
  "Update"           => "update"
  "weekend"          => "weekend"
}

test "no letter of a heading is lost" (heading: Text) {
  letters =
    heading.lower_ascii().bytes.filter(it => not it.is_space() and it is not '_' | '-' | '/')
  expect words_of(heading).join("").bytes == letters
}

table ShowLayout | header: Str                                         | row: Str {
  ends           | "Air date,Start time,End time,Product name,Segment type" | "8/1/27,9:00,9:04,Mop,demo"
  lengths        | "Order day,Air time,Item name,Kind,Duration (m:ss)" | "8/1/27,9:00,Mop,demo,4:00"
}

table OrderLayout | header: Str                                        | row: Str {
  apart           | "Delivery date,Order date,Order time,Product name" | "12/1/27,8/1/27,9:05,Mop"
  together        | "Wait time,Created at,Product code,Item name"      | "2:30,8/1/27 9:05,P1,Mop"
  ordered_on      | "Ordered on,Product on air,SKU name"               | "8/1/27 9:05,Quilt,Mop"
  undated         | "Date of birth,Call time,Product name"             | "2/3/61,9:05,Mop"
}

fn list_with(joining: Joining, header: Str, row: Str) -> Text {
  "{header.split(',').list().map(heading => joining.apply(heading)).join(",")}\n{row}"
}

test "in either list, a heading's words count the same however they're joined" (
  show: ShowLayout,
  export: OrderLayout,
  joining: Joining,
) {
  reading = paste.parse(
    list_with(joining, show.header, show.row),
    list_with(joining, export.header, export.row),
  )
  expect reading == paste.parse("9:00,Mop,demo\n9:04,end", "9:05,Mop")
}
