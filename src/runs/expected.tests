// Writes out what the tool should print, so that a test can compare all of its output but name only
// the values that it's about. Every default is unknown. This shares no code with the tool.

// A time on the tests' day, 2027-01-06, can be given as just "05:00:00".
fn full_time(time: Text?) -> Text? {
  time.map(text => if text.size == 8 { "2027-01-06T{text}Z" } else { "{text}" })
}

fn quoted(text: Text?) -> Text { text.map(known => "\"{known}\"") else "null" }
fn shown<T: Shown + Copy>(value: T?) -> Text? { value.map(known => "{known}") }
fn plain<T: Shown + Copy>(value: T?) -> Text { shown(value) else "null" }

fn object(members: [(Str, Text)]) -> Text {
  "\{" + members.map(((key, value)) => "\"{key}\":{value}").join(",") + "}"
}

pub type OnePlace = Decimal(1)
pub type TwoPlaces = Decimal(2)
pub type SixPlaces = Decimal(6)

pub data PositionJson {
  latitude: SixPlaces? = none,
  longitude: SixPlaces? = none,
  is_accurate: Bool = false,
  knots: OnePlace? = none,
  course: OnePlace? = none,
  heading: Int? = none,
  status: Text? = none,
  turn: Text? = none,
  turn_rate: TwoPlaces? = none,
  utc_second: Int? = none,
}

fn PositionJson.json(self) -> Text {
  object([
    ("latitude", plain(@latitude)),
    ("longitude", plain(@longitude)),
    ("is_accurate", "{@is_accurate}"),
    ("speed_knots", plain(@knots)),
    ("course_degrees", plain(@course)),
    ("heading_degrees", plain(@heading)),
    ("status", quoted(@status)),
    ("turn", quoted(@turn)),
    ("turn_degrees_per_minute", plain(@turn_rate)),
    ("utc_second", plain(@utc_second)),
    ("fix_mode", "null"),
  ])
}

// `ship_type` is a code and its category.
pub data ShipJson {
  name: Text? = none,
  call_sign: Text? = none,
  ship_type: (Int, Text)? = none,
  distances: [Int; 4]? = none,  // to the bow, the stern, port and starboard
  mother_ship_mmsi: Text? = none,
}

fn ShipJson.json(self) -> Text {
  ship_type = @ship_type.map(((code, category)) => object([
    ("code", "{code}"),
    ("category", quoted(category)),
  ]))
  object([
    ("name", quoted(@name)),
    ("call_sign", quoted(@call_sign)),
    ("imo", "null"),
    ("official_number", "null"),
    ("ship_type", ship_type else "null"),
    ("dimensions", @distances.map(meters => dimensions_json(meters)) else "null"),
    ("mother_ship_mmsi", quoted(@mother_ship_mmsi)),
  ])
}

fn dimensions_json(meters: [Int; 4]) -> Text {
  object([
    ("length_meters", "{meters[0] + meters[1]}"),
    ("beam_meters", "{meters[2] + meters[3]}"),
    ("to_bow", "{meters[0]}"),
    ("to_stern", "{meters[1]}"),
    ("to_port", "{meters[2]}"),
    ("to_starboard", "{meters[3]}"),
  ])
}

// A voyage that gives nothing but its destination.
fn voyage_json(destination: Text) -> Text {
  eta = `{"month":null,"day":null,"hour":null,"minute":null}`
  object([("destination", quoted(destination)), ("eta", eta), ("draught_meters", "null")])
}

// A record's own fields. Each of its methods adds the rest of one kind of line.
pub data RecordJson {
  file: Text = "-",
  lines: List<Int>,
  time: Text? = none,
  receiver: Text? = none,
  channel: Text? = "A",
  mmsi: Int?,
  out_of_range: Text? = none,  // a field's name
}

fn RecordJson.line(self, kind: Str, message_type: Int, sections: [(Str, Text)]) -> Text {
  head: List<(Str, Text)> = [
    ("kind", quoted(kind)),
    ("file", quoted(@file)),
    ("lines", "[{@lines.map(line => "{line}").join(",")}]"),
    ("time", quoted(full_time(@time))),
    ("receiver", quoted(@receiver)),
    ("channel", quoted(@channel)),
    ("type", "{message_type}"),
    ("mmsi", quoted(@mmsi.map(mmsi => mmsi.zero_pad(9)))),
  ]
  var members = head + sections
  if @out_of_range is some(field) { members.push(("out_of_range", "[{quoted(field)}]")) }
  object(members) + "\n"
}

pub fn RecordJson.position(self, position: PositionJson, message_type: Int = 1) -> Text {
  @line("position", message_type, [("position", position.json())])
}

pub fn RecordJson.position_and_ship(self, position: PositionJson, ship: ShipJson) -> Text {
  @line("position", 19, [("position", position.json()), ("ship", ship.json())])
}

pub fn RecordJson.static_data(self, ship: ShipJson) -> Text {
  @line("static", 24, [("ship", ship.json())])
}

pub fn RecordJson.voyage(self, ship: ShipJson, destination: Text) -> Text {
  @line("voyage", 5, [("ship", ship.json()), ("voyage", voyage_json(destination))])
}

pub fn RecordJson.duplicate_of(self, file: Str, line: Int) -> Text {
  @line("duplicate", 1, [("of", object([("file", quoted(file)), ("line", "{line}")]))])
}

// A summary's `last_fix`, which has the coordinates of `position`.
pub data FixJson { position: PositionJson, file: Text = "-", line: Int, time: Text? = none }

fn FixJson.json(self) -> Text {
  place = object([("file", quoted(@file)), ("line", "{@line}"), ("time", quoted(full_time(@time)))])
  object([
    ("latitude", plain(@position.latitude)),
    ("longitude", plain(@position.longitude)),
    ("heard_at", place),
  ])
}

pub data VesselJson {
  mmsi: Int,
  messages: Int = 1,
  first_heard: Text? = none,
  last_heard: Text? = none,
  moving: Int = 0,
  stopped: Int = 0,
  unknown_speed: Int = 0,
  top_speed: OnePlace? = none,
  ship: ShipJson = ShipJson {},
  destination: Text? = none,
  latest_position: PositionJson? = none,
  last_fix: FixJson? = none,
}

pub fn VesselJson.line(self) -> Text {
  reports = object([
    ("moving", "{@moving}"),
    ("stopped", "{@stopped}"),
    ("unknown_speed", "{@unknown_speed}"),
  ])
  object([
    ("kind", quoted("vessel")),
    ("mmsi", quoted(@mmsi.zero_pad(9))),
    ("messages", "{@messages}"),
    ("first_heard", quoted(full_time(@first_heard))),
    ("last_heard", quoted(full_time(@last_heard))),
    ("reports", reports),
    ("top_speed_knots", plain(@top_speed)),
    ("ship", @ship.json()),
    ("voyage", @destination.map(destination => voyage_json(destination)) else "null"),
    ("latest_position", @latest_position.map(position => position.json()) else "null"),
    ("last_fix", @last_fix.map(fix => fix.json()) else "null"),
  ]) + "\n"
}

// What the sample `moored` says.
pub const moored_position = PositionJson {
  latitude: 47.582833,
  longitude: -122.345833,
  knots: 0.0,
  course: 51.0,
  heading: 181,
  status: "moored",
  turn: "straight",
  turn_rate: 0.0,
  utc_second: 15,
}

pub fn moored_record(lines: [Int], file: Str = "-") -> Text {
  RecordJson { file, lines, channel: "B", mmsi: 477_553_000 }.position(moored_position)
}

pub data Row {
  mmsi: Int,
  name: Text? = none,
  category: Text? = none,
  messages: Int = 1,
  latitude: SixPlaces? = none,
  longitude: SixPlaces? = none,
  knots: OnePlace? = none,
  status: Text? = none,
  destination: Text? = none,
  eta: Text? = none,
  fix_time: Text? = none,
}

fn Row.cells(self) -> List<Text> {
  cells: List<Text?> = [
    @mmsi.zero_pad(9),
    @name,
    @category,
    "{@messages}",
    shown(@latitude),
    shown(@longitude),
    shown(@knots),
    @status,
    @destination,
    @eta,
    full_time(@fix_time),
  ]
  cells.map(cell => cell else "unknown")
}

const headings =
  "MMSI NAME CATEGORY MESSAGES LATITUDE LONGITUDE KNOTS STATUS DESTINATION ETA FIX_TIME"

// The four columns of numbers are aligned to the right.
pub fn table_of(rows: [Row]) -> Text {
  lines = [headings.words().map(word => "{word}")] + rows.map(row => row.cells())
  var text = ""
  for line in lines {
    var padded = List<Text>()
    for column, cell in line {
      width = lines.map(other => other[column].size).max() else panic("there are headings")
      padded.push(if column is 3..=6 { cell.pad_start(width) } else { cell.pad_end(width) })
    }

    text.add(padded.join("  ").trim_end() + "\n")
  }

  text
}

// The report on some lines of standard input with the same identifiers.
pub fn ambiguity(lines: Str, fragments: Str, sequence: Int = 1) -> Text {
  "-:{lines}: ambiguous: more than one message could own {fragments}"
    + " (channel A, sequence {sequence})\n"
}

pub fn left_out(outside: Int, with_no_time: Int) -> Text {
  "ais: left out {outside} outside the stretch and {with_no_time} with no time\n"
}
