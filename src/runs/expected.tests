// Writes out what the tool should print, so that a test can compare all of its output but name only
// the values that it's about. Every default is unknown. This shares no code with the tool.

// A time on the tests' day, 2027-01-06, can be given as just "05:00:00".
fn full_time(time: Text?) -> Text? {
  time.map(text => if text.size == 8 { "2027-01-06T{text}Z" } else { "{text}" })
}

fn quoted(text: Text?) -> Text { text.map(known => "\"{known}\"") else "null" }
fn plain<T: Shown + Copy>(value: T?) -> Text { value.map(known => "{known}") else "null" }

fn object(members: [(Str, Text)]) -> Text {
  "\{" + members.map(((key, value)) => "\"{key}\":{value}").join(",") + "}"
}

pub type OnePlace = Decimal(1)
pub type TwoPlaces = Decimal(2)
pub type SixPlaces = Decimal(6)

pub data PositionJson {
  latitude: SixPlaces? = none,
  longitude: SixPlaces? = none,
  is_accurate: Bool = false,
  knots: OnePlace? = none,
  course: OnePlace? = none,
  heading: Int? = none,
  status: Text? = none,
  turn: Text? = none,
  turn_rate: TwoPlaces? = none,
  utc_second: Int? = none,
}

fn PositionJson.json(self) -> Text {
  object([
    ("latitude", plain(@latitude)),
    ("longitude", plain(@longitude)),
    ("is_accurate", "{@is_accurate}"),
    ("speed_knots", plain(@knots)),
    ("course_degrees", plain(@course)),
    ("heading_degrees", plain(@heading)),
    ("status", quoted(@status)),
    ("turn", quoted(@turn)),
    ("turn_degrees_per_minute", plain(@turn_rate)),
    ("utc_second", plain(@utc_second)),
    ("fix_mode", "null"),
  ])
}

// A record's own fields. Each of its methods adds the rest of one kind of line.
pub data RecordJson {
  file: Text = "-",
  lines: List<Int>,
  time: Text? = none,
  receiver: Text? = none,
  channel: Text? = "A",
  mmsi: Int?,
}

fn RecordJson.line(self, kind: Str, message_type: Int, sections: [(Str, Text)]) -> Text {
  head: List<(Str, Text)> = [
    ("kind", quoted(kind)),
    ("file", quoted(@file)),
    ("lines", "[{@lines.map(line => "{line}").join(",")}]"),
    ("time", quoted(full_time(@time))),
    ("receiver", quoted(@receiver)),
    ("channel", quoted(@channel)),
    ("type", "{message_type}"),
    ("mmsi", quoted(@mmsi.map(mmsi => mmsi.zero_pad(9)))),
  ]
  object(head + sections) + "\n"
}

pub fn RecordJson.position(self, position: PositionJson, message_type: Int = 1) -> Text {
  @line("position", message_type, [("position", position.json())])
}

// What the sample `moored` says.
pub const moored_position = PositionJson {
  latitude: 47.582833,
  longitude: -122.345833,
  knots: 0.0,
  course: 51.0,
  heading: 181,
  status: "moored",
  turn: "straight",
  turn_rate: 0.0,
  utc_second: 15,
}

pub fn moored_record(lines: [Int], file: Str = "-") -> Text {
  RecordJson { file, lines, channel: "B", mmsi: 477_553_000 }.position(moored_position)
}
