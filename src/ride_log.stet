// Reads a log of recorded rides, which README.md describes.
//
// It's read as bytes, since the columns that are ignored may hold anything.
import ./encoding { Value }
import ./seeds { Seed }
import ./syntax { Controller, Cycles, Sensor }

// `readings` has one for each sensor in the first cycle, then for each in the second, and so on.
pub data RecordedRide { name: Text, cycles: Cycles, readings: List<Value> }

pub type RideCount = Size where it > 0

pub type Log { pub readonly file_name: Text, pub readonly rides: List<RecordedRide> }
  claim @rides.size > 0

// Seeds take the rides in turn, from seed 1, and so seed 0 takes the last.
pub inline fn turn_of(seed: Seed, ride_count: Size) -> Size {
  require ride_count > 0
  claim result < ride_count and is_turn_of(seed, result, ride_count)

  (seed - 1).floor_mod(ride_count)
}

// Rides count from 0 here.
pub spec fn is_turn_of(seed: Int, ride: Int, ride_count: Int) -> Bool {
  ride_count > 0 and ride == if seed == 0 { ride_count - 1 } else { (seed - 1) % ride_count }
}

pub fn Log.ride_of(self, seed: Seed) -> read RecordedRide { @rides[turn_of(seed, @rides.size)] }

// Lines count from 1.
pub data BadLog { line: Int?, message: Text }

type BadRow { message: Text }

const byte_order_mark = "\u{feff}"
const line_ends = ascii_set("\r\n")
const padding = ascii_set(" \t")
const digits = ascii_set("0123456789")

// Fails with the BadLog of the first line that breaks a rule.
pub fn parse(controller: Controller, file_name: Str, contents: [u8]) -> Log {
  var rest = contents.strip_prefix(byte_order_mark) else contents
  var reader = Reader { controller }, columns: Columns? = none, fields = List<[u8]>(), line = 0
  while not rest.is_empty() {
    end = rest.find_in(line_ends) else rest.size
    fields.clear()
    for field in rest[..end].split(',') { fields.push(field.trim_chars(padding)) }
    rest = rest[end..].strip_prefix("\r\n") else rest[min(end + 1, rest.size)..]
    line += 1
    if fields is [only] and only.is_empty() { continue }
    {
      if columns is some(known) {
        reader.add_row(known, fields)
      } else {
        columns = Columns(controller, fields)
      }
    } catch bad {
      fail BadLog { line, message: bad.message }
    }
  }

  if reader.rides.is_empty() { fail BadLog { line: none, message: "the log has no cycles" } }
  Log { file_name, rides: reader.rides }
}

// Which of a row's fields names its ride, and which has each sensor's reading.
type Columns { count: Size, ride: Size?, sensors: List<Size> }

fn Columns.new(controller: Controller, names: [[u8]]) -> Columns {
  var unclaimed = Map<List<u8>, List<Size>>()
  for column, name in names { unclaimed.get_or_insert(name, []).push(column) }

  var sensors = List<Size>(), problems = List<Text>()
  for sensor in controller.sensors {
    name = controller.variables[sensor.variable].name
    match unclaimed.swap_remove(name.bytes) {
      some([column]) => sensors.push(column)
      some(_) => problems.push("sensor `{name}` has more than one column")
      none => problems.push("sensor `{name}` has no column")
    }
  }

  // If `ride` is a sensor, that has claimed the column.
  ride = unclaimed.swap_remove("ride".bytes) else []
  if ride.size > 1 { problems.push("more than one column is named `ride`") }

  // If such a column were ignored, all of the rides would run together as one.
  if not names.any(name => name == "ride".bytes) {
    for name in names {
      if not looks_like_ride(name) or not unclaimed.has(name) { continue }
      problems.push_unique(
        "column `{name.utf8_lossy()}` has to be headed exactly `ride` to name the rides"
      )
    }
  }

  refuse_any(problems)
  Columns { count: names.size, ride: ride.first(), sensors }
}

fn looks_like_ride(name: [u8]) -> Bool {
  name.equals_no_case_ascii("ride") or name.equals_no_case_ascii("\"ride\"")
}

fn refuse_any(problems: [Text]) {
  if not problems.is_empty() { fail BadRow { message: problems.join("; ") } }
}

type Reader {
  controller: read Controller,
  rides: List<RecordedRide> = [],
  names: Set<Text> = Set(),
}

fn Reader.add_row(edit self, columns: Columns, fields: [[u8]]) {
  if fields.size != columns.count {
    found = fields.size.with_noun("field", "fields")
    fail BadRow { message: "this row has {found}, but the first has {columns.count}" }
  }

  @start_cycle(if columns.ride is some(column) { fields[column] } else { "1".bytes })
  edit ride = @rides[@rides.size - 1]
  sensors = @controller.sensors
  var problems = List<Text>()
  for index, sensor in sensors {
    previous = if ride.cycles > 1 {
      ride.readings[(ride.cycles - 2) * sensors.size + index]
    } else {
      none
    }

    reading = read_field(sensor, fields[columns.sensors[index]], previous) catch bad {
      problems.push("sensor `{@controller.variables[sensor.variable].name}` {bad.message}")
      continue
    }

    ride.readings.push(reading)
  }

  refuse_any(problems)
}

// Adds a cycle to the last ride if it has this name, and otherwise starts a new one.
fn Reader.start_cycle(edit self, name: [u8]) {
  if edit @rides.last() is some(ride) and ride.name.bytes == name {
    ride.cycles = Cycles.of(ride.cycles + 1)
      else fail BadRow { message: "ride `{ride.name}` has more than 1,000,000 cycles" }
    return
  }

  text = name.utf8() else fail BadRow { message: "the ride's name isn't UTF-8" }
  if text.is_empty() { fail BadRow { message: "the ride's name is empty" } }
  if @names.has(text) {
    fail BadRow { message: "the rows of ride `{text}` aren't consecutive" }
  }

  @names.add(text)
  @rides.push(RecordedRide { name: text, cycles: 1, readings: [] })
}

// `previous` is none on a ride's first row. A failure's message goes after the sensor's name.
fn read_field(sensor: Sensor, field: [u8], previous: Value?) -> Value {
  // The audit only vouches for readings in their sensors' ranges.
  claim if succeeds and not field.is_empty() { sensor.low <= result <= sensor.high }
  claim if field.is_empty() {
    if succeeds { previous == result } else { previous is none }
  }

  if field.is_empty() {
    return previous else fail BadRow { message: "has an empty field on its ride's first row" }
  }

  unsigned = field.strip_prefix("-") else field
  if unsigned.parse_digits(10) is some(magnitude) {
    number = if unsigned.size < field.size { -magnitude } else { magnitude }
    if sensor.low <= number <= sensor.high { return number }
  }

  is_number = not unsigned.is_empty() and unsigned.skip(0, digits) == unsigned.size
  fault = if is_number { "is outside {sensor.low}..{sensor.high}" } else { "isn't a whole number" }
  fail BadRow { message: "reads `{field.utf8_lossy()}`, which {fault}" }
}
