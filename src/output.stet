// Words a run's results: the lines of JSON, the reports and the count of what's left out. The table
// is in summary_table.stet, and main.stet says why a run couldn't read or write.
import json { Json }
import ./decoder { Problem, Record }
import ./fields { mmsi_text }
import ./messages { Message }
import ./places { Place }
import ./stretches { LeftOut }
import ./timestamps { Time, time_text }
import ./vessels { Fix, Latest, Vessel }

// A section that the message doesn't have is left out. A value that's unknown is null.
pub fn record_json(file: Str, record: Record) -> Text {
  message = record.message
  var object = record_head(kind_of(message), file, record)
  if message.position is some(position) { object = object.put("position", position) }
  if message.ship is some(ship) { object = object.put("ship", ship) }
  if message.voyage is some(voyage) { object = object.put("voyage", voyage) }
  if not message.out_of_range.is_empty() {
    object = object.texts("out_of_range", message.out_of_range.map(field => "{field.name}"))
  }

  object.finish()
}

pub fn duplicate_json(file: Str, record: Record, original: Place) -> Text {
  record_head("duplicate", file, record)
    .object("of", line_json(original.file, original.line))
    .finish()
}

fn record_head(kind: Str, file: Str, record: Record) -> json.Writer {
  json.object()
    .put("kind", kind)
    .put("file", file)
    .put("lines", record.lines)
    .put("time", text_of(record.time))
    .put("receiver", record.receiver.map(name => name.utf8_lossy()))
    .put("channel", if record.channel.is_empty() { none } else { some(record.channel) })
    .put("type", record.message.message_type)
    .put("mmsi", record.message.mmsi.map(mmsi => mmsi_text(mmsi)))
}

fn kind_of(message: Message) -> Str {
  if message.position is not none { return "position" }
  if message.voyage is not none { "voyage" } else { "static" }
}

pub fn vessel_json(mmsi: Int, vessel: Vessel) -> Text {
  json.object()
    .put("kind", "vessel")
    .put("mmsi", mmsi_text(mmsi))
    .put("messages", vessel.messages)
    .put("first_heard", text_of(vessel.first_heard))
    .put("last_heard", text_of(vessel.last_heard))
    .put("reports", vessel.speed_counts)
    .put("top_speed_knots", vessel.top_speed_knots)
    .put("ship", vessel.ship.values())
    .put("voyage", vessel.voyage.value)
    .put("latest_position", vessel.position.value)
    .raw("last_fix", fix_json(vessel.fix))
    .finish()
}

fn fix_json(fix: Latest<Fix>) -> Text {
  known = fix.value else return "null"
  json.object()
    .put("latitude", known.latitude)
    .put("longitude", known.longitude)
    .object("heard_at", line_json(known.file, known.line).put("time", text_of(fix.time)))
    .finish()
}

fn line_json(file: Str, line: Int) -> json.Writer {
  json.object().put("file", file).put("line", line)
}

fn text_of(time: Time?) -> Text? { time.map(seconds => time_text(seconds)) }

pub fn problem_line(file: Str, problem: Problem) -> Text {
  lines = problem.lines.map(line => "{line}").join(",")
  "{file}:{lines}: {problem.kind.name}: {problem.reason}"
}

pub fn left_out_line(left_out: LeftOut) -> LogLine {
  LeftOut { outside, with_no_time } = left_out
  "ais: left out {outside} outside the stretch and {with_no_time} with no time"
}
