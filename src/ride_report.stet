// Prints a ride as a table, with a row for each cycle.
import unicode
import ./encoding { Value }
import ./syntax { Controller }

pub fn text(controller: Controller, readings: [Value], outputs: [Value]) -> Text {
  var heading: List<Text> = ["cycle"]
  for sensor in controller.sensors { heading.push(controller.variables[sensor.variable].name) }
  for variable in controller.outputs { heading.push(controller.variables[variable].name) }

  sensor_count = controller.sensors.size
  var rows: List<List<Text>> = [heading]
  for cycle, sent in outputs.chunks(controller.outputs.size).list() {
    var row: List<Text> = ["{cycle + 1}"]
    for reading in readings[cycle * sensor_count..][..sensor_count] { row.push("{reading}") }
    for value in sent { row.push("{value}") }
    rows.push(row)
  }

  unicode.format_table(rows, List.filled(heading.size, unicode.Align.right))
}
