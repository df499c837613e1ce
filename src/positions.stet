// Decodes position reports. The numbers after `at:` are bit positions from ITU-R M.1371, annex 8.
import json { Json }
import ./fields { Reader }

pub type Degrees = Decimal(6)
pub type Tenths = Decimal(1)
pub type Hundredths = Decimal(2)

pub type Turn = left | straight | right

// A ship sends one of these in place of the second when it has no ordinary satellite fix.
pub type FixMode = manual | dead_reckoning | inoperative

// The cases are in the order of their codes.
pub type Status =
  | under_way_using_engine
  | at_anchor
  | not_under_command
  | restricted_maneuverability
  | constrained_by_draught
  | moored
  | aground
  | fishing
  | under_way_sailing
  | reserved_9
  | reserved_10
  | towing_astern
  | pushing_or_towing_alongside
  | reserved_13
  | distress_beacon_active

pub data Position {
  latitude: Degrees?,
  longitude: Degrees?,
  is_accurate: Bool,  // to within 10 meters
  speed_knots: Tenths?,
  course_degrees: Tenths?,
  heading_degrees: Int? = none,
  status: Status? = none,
  turn: Turn? = none,
  turn_degrees_per_minute: Hundredths? = none,
  utc_second: Int? = none,
  fix_mode: FixMode? = none,
}

pub Position is Json { writes_null = true }

// Types 1, 2 and 3.
pub fn class_a(edit reader: Reader) -> Position {
  status = read_status(edit reader, at: 38)
  turn = reader.known(:turn, at: 42)
  Position {
    ..motion(edit reader, start: 50),
    status,
    turn: turn.map(code => turn_direction(code)),
    turn_degrees_per_minute: if turn is some(code) { turn_rate(code) } else { none },
  }
}

// Types 18 and 19.
pub fn class_b(edit reader: Reader) -> Position { motion(edit reader, start: 46) }

// Type 27, which is meant for satellites. It has tenths of a minute, whole knots and whole degrees.
pub fn long_range(edit reader: Reader) -> Position {
  Position {
    is_accurate: reader.payload.flag(at: 38),
    status: read_status(edit reader, at: 40),
    longitude: reader.known(:coarse_longitude, at: 44).map(code => degrees(code, 600)),
    latitude: reader.known(:coarse_latitude, at: 62).map(code => degrees(code, 600)),
    speed_knots: reader.known(:coarse_speed, at: 79).map(code => Tenths.units(10 * code)),
    course_degrees: reader.known(:coarse_course, at: 85).map(code => Tenths.units(10 * code)),
  }
}

fn read_status(edit reader: Reader, at: Size) -> Status? {
  reader.known(:status, at).map(code => Status.all[code])
}

// Reads the run of fields from the speed to the second.
fn motion(edit reader: Reader, start: Size) -> Position {
  second = reader.payload.unsigned(at: start + 87, width: 6)
  Position {
    speed_knots: reader.known(:speed, at: start).map(code => Tenths.units(code)),
    is_accurate: reader.payload.flag(at: start + 10),
    longitude: reader.known(:longitude, at: start + 11).map(code => degrees(code, 600_000)),
    latitude: reader.known(:latitude, at: start + 39).map(code => degrees(code, 600_000)),
    course_degrees: reader.known(:course, at: start + 66).map(code => Tenths.units(code)),
    heading_degrees: reader.known(:heading, at: start + 78),
    utc_second: if second < 60 { second } else { none },
    fix_mode: fix_mode(second),
  }
}

// Six places are enough to keep every code apart.
fn degrees(code: Int, codes_per_degree: Int) -> Degrees {
  require -108_000_000 <= code <= 108_000_000, codes_per_degree is 600 | 600_000

  Degrees.from_ratio(code, codes_per_degree, :half_even) else panic("an angle fits")
}

table fix_mode(second: Int) -> FixMode? {
  61   => :manual
  62   => :dead_reckoning
  63   => :inoperative
  else => none
}

fn turn_direction(code: Int) -> Turn {
  if code < 0 { :left } else if code > 0 { :right } else { :straight }
}

// The code is 4.733 times the rate's square root. A ship with no turn indicator sends 127 or -127,
// which gives only the direction.
fn turn_rate(code: Int) -> Hundredths? {
  require -127 <= code <= 127

  if code.abs() == 127 { return none }
  Hundredths.from_ratio(code * code.abs() * 1_000_000, 4733 * 4733, :half_even)
    else panic("a rate of turn fits")
}
