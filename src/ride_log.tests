import ./parser

const two_sensors = "sensor speed in -50..700 sensor wind in 0..25"

fn controller_with(declarations: Str) -> Controller {
  parser.parse("cycles 4 {declarations} output brake = 1")
}

fn rides_in(contents: [u8], declarations: Str = two_sensors) -> List<RecordedRide> {
  parse(controller_with(declarations), "log.csv", contents).rides
}

// Returns the line, or 0 if there's none, and the message.
fn refusal(contents: [u8], declarations: Str = two_sensors) -> Text {
  _ = rides_in(contents, declarations) catch BadLog(bad) {
    return "{bad.line else 0}: {bad.message}"
  }

  "accepted"
}

test "columns come in any order, and an empty field repeats its sensor's reading" {
  expect rides_in("wind,ride,speed\n5,7,-50\n,7,700\n25,7,\n,7,\n0,07,-0") == [
    RecordedRide { name: "7", cycles: 4, readings: [-50, 5, 700, 5, 700, 25, 700, 25] },
    RecordedRide { name: "07", cycles: 1, readings: [0, 0] },
  ]
}

test "columns that aren't a sensor's or the ride's are ignored, whatever they hold" {
  contents = concat(["note,speed,note,,brake,trip,wind\n\",1,", [0xff, 0], ",,x,,2"])
  expect rides_in(contents) == [RecordedRide { name: "1", cycles: 1, readings: [1, 2] }]
}

test "a sensor named ride makes the log one ride" {
  expect rides_in("ride\n3\n\n4\n3", "sensor ride in 0..9")
    == [RecordedRide { name: "1", cycles: 3, readings: [3, 4, 3] }]
  expect refusal("ride,ride\n3,3", "sensor ride in 0..9")
    == "1: sensor `ride` has more than one column"
  expect rides_in("ride\na\nb", "var ride = 0").map(ride => ride.name) == ["a", "b"]
}

test "rides never run together because of how their column's heading is spelled" {
  word = "{each("r", "R")}{each("i", "I")}{each("d", "D")}{each("e", "E")}"
  heading = each(word, "\"{word}\"")
  if heading == "ride" { return }

  log = "\ns, {heading} \n1,1\n1,2\n"
  with_exact = "\ns,{heading},ride\n1,1,3\n1,2,4\n"
  sensor = "sensor s in 0..9"
  expect refusal(log, sensor)
    == "2: column `{heading}` has to be headed exactly `ride` to name the rides"
  expect rides_in(with_exact, sensor).map(ride => ride.name) == ["3", "4"]
  expect rides_in(with_exact, "sensor ride in 0..9")
    == [RecordedRide { name: "1", cycles: 2, readings: [3, 4] }]
  if heading == word {
    expect rides_in(log, "sensor {word} in 0..9")
      == [RecordedRide { name: "1", cycles: 2, readings: [1, 2] }]
  }
}

test "a heading such as `trip` doesn't name the rides, and isn't refused" {
  heading = each("trip", "rides", "ride id", "\"ride", "ride\"", "'ride'", "\"\"ride\"\"", "\"")
  expect rides_in("{heading}\na\nb", "") == [RecordedRide { name: "1", cycles: 2, readings: [] }]
}

test "a sensor only excuses the heading that's exactly its name" {
  expect refusal("Ride,RIDE,\"Ride\",RIDE\n1,1,1,1", "sensor Ride in 0..9")
    == "1: column `RIDE` has to be headed exactly `ride` to name the rides; "
      + "column `\"Ride\"` has to be headed exactly `ride` to name the rides"
}

test "a controller with no sensors still gets a cycle for each row" {
  expect rides_in("time,note\n1,\n,\n", "") == [RecordedRide { name: "1", cycles: 2, readings: [] }]
}

test "the widest range is read to its ends" {
  widest = "sensor s in -2147483648..2147483647"
  expect rides_in("s\n-2147483648\n2147483647\n{"0".repeat(30)}5", widest)[0].readings
    == [-2_147_483_648, 2_147_483_647, 5]

  field = each("-2147483649", "2147483648", "18446744073709551621", "-9223372036854775808")
  expect refusal("s\n{field}", widest)
    == "2: sensor `s` reads `{field}`, which is outside -2147483648..2147483647"
}

test "a reading is only digits, with an optional minus sign" {
  field =
    each("+5", "-", "--5", "5-", "- 5", "1 0", "5.0", "1e1", "1_0", "0x1", "\"5\"", "\u{c}5", "５")
  expect refusal("speed,wind\n{field},1")
    == "2: sensor `speed` reads `{field}`, which isn't a whole number"
}

test "a bad log is refused at its first bad line" {
  (contents, expected) = each(
    ("", "0: the log has no cycles"),
    ("\u{feff} \t\r\n\n", "0: the log has no cycles"),
    ("speed,wind\n\n", "0: the log has no cycles"),
    ("\n\nspeed,Wind", "3: sensor `wind` has no column"),
    ("wind,wind\n1,1", "1: sensor `speed` has no column; sensor `wind` has more than one column"),
    ("ride,speed,wind,ride\na,1,1,a", "1: more than one column is named `ride`"),
    ("speed,wind\n1\n999,1", "2: this row has 1 field, but the first has 2"),
    ("speed,wind\n1,1,", "2: this row has 3 fields, but the first has 2"),
    ("speed,wind\n1,1\n-51,1\n1", "3: sensor `speed` reads `-51`, which is outside -50..700"),
    ("speed,wind\r\r\n\n\r1,26", "5: sensor `wind` reads `26`, which is outside 0..25"),
    ("ride,speed,wind\na,1,1\n \t,1,1", "3: the ride's name is empty"),
    ("ride,speed,wind\na,1,1\nb,1,1\na,1,1", "4: the rows of ride `a` aren't consecutive"),
    ("ride,speed,wind\na,1,1\nb,1,", "3: sensor `wind` has an empty field on its ride's first row"),
  )

  expect refusal(contents) == expected
}

test "every sensor that's wrong on a log's first bad line is named" {
  expect refusal("speed,wind\n1,1\nx,\n").count("sensor") == 1
  expect refusal("speed,wind\n1,1\nx,26")
    == "3: sensor `speed` reads `x`, which isn't a whole number; "
      + "sensor `wind` reads `26`, which is outside 0..25"
}

expect refusal(concat(["ride\n", [0xff]]), "") == "2: the ride's name isn't UTF-8"

table LineEnd | bytes: Str {
  lf          | "\n"
  crlf        | "\r\n"
  cr          | "\r"
  blank_line  | "\n \t\r\n"
}

table Padding | bytes: Str {
  nothing     | ""
  space       | " "
  both        | "\t \t"
}

type Row { starts_ride: Bool, a: i32, b: i32, omits_repeats: Bool, padding: Padding, end: LineEnd }

test "rides are read back, however they're written" (rows: List<Row>, has_mark: Bool) {
  var text = "{if has_mark { "\u{feff}" } else { "" }}b,ride,time,a\n"
  var expected = List<RecordedRide>()
  var before: Row? = none
  for row in rows {
    if row.starts_ride or expected.is_empty() {
      expected.push(RecordedRide { name: "é {expected.size}", cycles: 1, readings: [] })
      before = none
    } else {
      expected[expected.size - 1].cycles += 1
    }

    edit ride = expected[expected.size - 1]
    ride.readings.append([row.a, row.b % 2])
    a = if row.omits_repeats and before?.a == row.a { "" } else { "{row.a}" }
    b = if row.omits_repeats and before.map(last => last.b % 2) == row.b % 2 {
      ""
    } else {
      "{row.b % 2}"
    }

    fields: List<Text> = [b, ride.name, "8:00", a]
    text.add(fields.map(field => "{row.padding.bytes}{field}{row.padding.bytes}").join(","))
    text.add(row.end.bytes)
    before = row
  }

  sensors = "sensor a in -2147483648..2147483647 sensor b in -1..1"
  if rows.is_empty() {
    expect refusal(text, sensors) == "0: the log has no cycles"
  } else {
    expect rides_in(text, sensors) == expected
  }
}

test "any rows are either refused, or give each cycle a reading in each sensor's range" (
  choices: List<u8>,
) {
  pieces = ["\na,", "\nb,", "\r", "1,", ",", "2", "-", "9", " ", "\na,1,1"]
  text = "ride,speed,wind" + choices.map(choice => pieces[Int(choice) % pieces.size]).join("")
  for ride in rides_in(text) catch BadLog(_) { return } {
    expect ride.readings.size == 2 * ride.cycles
    expect ride.readings.chunks(2).all(cycle => -50 <= cycle[0] <= 700 and 0 <= cycle[1] <= 25)
  }
}

expect List.filled_by(8, seed => turn_of(seed, 3)) == [2, 0, 1, 2, 0, 1, 2, 0]
