import ./layout { Line }
import ./nmea
import ./positions { Degrees, Hundredths }
import ./samples { moored }
import ./ships { Dimensions, ShipType }
import ./voyages { Eta }
import ./transmitter { Motion, Particulars, bits_of, long_range, sentence_of }

fn decode_line(line: Str) -> Message {
  sentence = nmea.parse(Line(line)) catch _ { panic("the test's sentence is sound") }
  decode(Payload { sextets: sentence.sextets, fill_bits: sentence.fill_bits })
}

fn decode_bits(bits: Str) -> Message { decode_line(sentence_of(bits)) }

fn position_of(bits: Str) -> Position { decode_bits(bits).position else panic("it's a position") }

const no_position = Position {
  latitude: none,
  longitude: none,
  is_accurate: false,
  speed_knots: none,
  course_degrees: none,
}

test "a real class A report" {
  expect decode_line(moored) == Message {
    message_type: 1,
    mmsi: 477_553_000,
    position: Position {
      latitude: 47.582833,
      longitude: -122.345833,
      is_accurate: false,
      speed_knots: 0.0,
      course_degrees: 51.0,
      heading_degrees: 181,
      status: :moored,
      turn: :straight,
      turn_degrees_per_minute: 0.0,
      utc_second: 15,
    },
  }
}

test "unavailable codes are unknown" {
  message_type = each(1, 2, 3)
  expect decode_bits(Motion { mmsi: 0 }.class_a(message_type))
    == Message { message_type, mmsi: none, position: no_position }
}

const all_zero = Motion {
  status: 0,
  turn: 0,
  speed: 0,
  longitude: 0,
  latitude: 0,
  course: 0,
  heading: 0,
  second: 0,
}

test "zeros are zeros" {
  expect position_of(all_zero.class_a()) == Position {
    latitude: 0.0,
    longitude: 0.0,
    is_accurate: false,
    speed_knots: 0.0,
    course_degrees: 0.0,
    heading_degrees: 0,
    status: :under_way_using_engine,
    turn: :straight,
    turn_degrees_per_minute: 0.0,
    utc_second: 0,
  }
}

test "the ends of each range are known" {
  sign = each(-1, 1)
  motion = Motion {
    status: 14,
    speed: 1022,
    accuracy: 1,
    longitude: sign * 180 * 600_000,
    latitude: sign * 90 * 600_000,
    course: 3599,
    heading: 359,
    second: 59,
  }

  expect position_of(motion.class_a()) == Position {
    latitude: Degrees.units(sign * 90_000_000),
    longitude: Degrees.units(sign * 180_000_000),
    is_accurate: true,
    speed_knots: 102.2,
    course_degrees: 359.9,
    heading_degrees: 359,
    status: :distress_beacon_active,
    utc_second: 59,
  }
}

test "a code with no meaning is unknown, and is named" {
  sign = each(-1, 1)
  motion = Motion {
    mmsi: 1_000_000_000,
    longitude: sign * (180 * 600_000 + 1),
    latitude: sign * (90 * 600_000 + 1),
    course: 3601,
    heading: 360,
  }

  expect decode_bits(motion.class_a()) == Message {
    message_type: 1,
    mmsi: none,
    position: no_position,
    out_of_range: [:mmsi, :longitude, :latitude, :course, :heading],
  }
}

fn turn_of(turn: Int) -> (positions.Turn?, Hundredths?) {
  position = position_of(Motion { turn }.class_a())
  (position.turn, position.turn_degrees_per_minute)
}

test "a turn has a direction, and a rate if the ship measures it" {
  expect turn_of(1) == (:right, 0.04)
  expect turn_of(126) == (:right, 708.71)
  expect turn_of(-15) == (:left, -10.04)
  expect turn_of(127) == (:right, none)
  expect turn_of(-127) == (:left, none)
}

test "each status has the code that the standard gives it" {
  statuses: List<(Int, positions.Status?)> = [
    (0, :under_way_using_engine),
    (1, :at_anchor),
    (2, :not_under_command),
    (3, :restricted_maneuverability),
    (4, :constrained_by_draught),
    (5, :moored),
    (6, :aground),
    (7, :fishing),
    (8, :under_way_sailing),
    (9, :reserved_9),
    (10, :reserved_10),
    (11, :towing_astern),
    (12, :pushing_or_towing_alongside),
    (13, :reserved_13),
    (14, :distress_beacon_active),
    (15, none),
  ]
  for (code, status) in statuses {
    expect position_of(Motion { status: code }.class_a()).status == status
    expect position_of(long_range(code, 0, 0, 0, 0)).status == status
  }
}

test "seconds over 60 say how the position was found" {
  expect position_of(Motion { second: 61 }.class_a())
    == Position { ..no_position, fix_mode: :manual }
  expect position_of(Motion { second: 62 }.class_a()).fix_mode == :dead_reckoning
  expect position_of(Motion { second: 63 }.class_a()).fix_mode == :inoperative
}

test "a report of the wrong length isn't decoded" {
  bits = Motion {}.class_a()
  expect decode_bits(bits[..37]) fails Undecoded.too_short(37)
  expect decode_bits(bits[..167]) fails Undecoded.wrong_length(1, 167)
  expect decode_bits(bits + "00000") == decode_bits(bits)
  expect decode_bits(bits + "000000") fails Undecoded.wrong_length(1, 174)
}

expect decode_bits(Motion {}.class_a(message_type: 4)) fails Undecoded.unsupported(4)

test "a real class B report" {
  expect decode_line("!AIVDM,1,1,,A,B52K>;h00Fc>jpUlNV@ikwpUoP06,0*4C") == Message {
    message_type: 18,
    mmsi: 338_087_471,
    position: Position {
      latitude: 40.68454,
      longitude: -74.072132,
      is_accurate: false,
      speed_knots: 0.1,
      course_degrees: 79.6,
      utc_second: 49,
    },
  }
}

test "class B tells zero from unavailable, and has no status or turn" {
  expect position_of(Motion {}.class_b()) == no_position
  expect position_of(all_zero.class_b()) == Position {
    ..position_of(all_zero.class_a()),
    status: none,
    turn: none,
    turn_degrees_per_minute: none,
  }

  expect decode_bits(all_zero.class_b()[..167]) fails Undecoded.wrong_length(18, 167)
}

test "a real long-range report, which fills a slot" {
  expect decode_line("!AIVDM,1,1,,B,KC5E2b@U19PFdLbMuc5=ROv62<7m,0*16") == Message {
    message_type: 27,
    mmsi: 206_914_217,
    position: Position {
      latitude: 4.84,
      longitude: 137.023333,
      is_accurate: false,
      speed_knots: 57.0,
      course_degrees: 167.0,
      status: :not_under_command,
    },
  }
}

test "a long-range report has its own codes for unavailable" {
  unavailable = long_range(15, 181 * 600, 91 * 600, 63, 511)
  expect decode_bits(unavailable)
    == Message { message_type: 27, mmsi: 2_345_678, position: no_position }
  expect decode_bits(unavailable[..95]) fails Undecoded.wrong_length(27, 95)
  expect position_of(long_range(1, -180 * 600, -90 * 600, 0, 0)) == Position {
    latitude: -90.0,
    longitude: -180.0,
    is_accurate: false,
    speed_knots: 0.0,
    course_degrees: 0.0,
    status: :at_anchor,
  }

  expect decode_bits(long_range(1, 180 * 600 + 1, 90 * 600 + 1, 62, 360)).out_of_range
    == [:coarse_longitude, :coarse_latitude, :coarse_course]
}

fn ship_of(bits: Str) -> Ship { decode_bits(bits).ship else panic("it describes a ship") }

const no_voyage = Voyage {
  destination: none,
  eta: Eta { month: none, day: none, hour: none, minute: none },
  draught_meters: none,
}

test "a voyage message with nothing filled in is all unknown" {
  bits = Particulars {}.voyage()
  expect decode_bits(bits)
    == Message { message_type: 5, mmsi: 2_345_678, ship: Ship {}, voyage: no_voyage }
  expect decode_bits(bits[..419]) fails Undecoded.wrong_length(5, 419)
}

test "a short voyage loses only a character that wasn't sent whole" {
  full = Particulars { name: "ECHO", eta: [1, 9, 6, 30], destination: "ROTTERDAM PILOT WEST" }
  size = each(420..=424)
  expected = if size >= 422 {
    full
  } else {
    Particulars { ..full, destination: "ROTTERDAM PILOT WES" }
  }

  expect decode_bits(full.voyage()[..size]) == decode_bits(expected.voyage())
}

// Fills the last sextet with this bit.
fn decode_filled(bits: Str, fill: Str) -> Message? {
  fill_bits = (-bits.size).floor_mod(6)
  filled = sentence_of(bits + fill.repeat(fill_bits))
  sentence = nmea.parse(Line(filled)) catch _ { panic("the test's sentence is sound") }
  decode(Payload { sextets: sentence.sextets, fill_bits }) catch _ { none }
}

test "fill bits never change what's decoded, at any length" {
  message_type = each(1, 2, 3, 5, 18, 19, 24, 27)

  // None of these spells an @, which would end a text before it reached the fill bits.
  bits = bits_of([(message_type, 6)]) + each("01", "10", "0100", "0001", "1").repeat(430)
  for size in 1..=430 {
    expect decode_filled(bits[..size], "0") == decode_filled(bits[..size], "1")
  }
}

test "a voyage message with every field full" {
  particulars = Particulars {
    imo: 9_999_999,
    call_sign: "ABCDEFG",
    name: "TWENTY LETTERS LONG?",
    ship_type: 255,
    distances: [511, 510, 63, 62],
    eta: [12, 31, 23, 59],
    draught: 255,
    destination: "NLRTM>GBFXT VIA NORE",
  }

  expect ship_of(particulars.voyage()) == Ship {
    name: "TWENTY LETTERS LONG?",
    call_sign: "ABCDEFG",
    imo: 9_999_999,
    ship_type: ShipType { code: 255, category: "reserved" },
    dimensions: Dimensions {
      length_meters: 1021,
      beam_meters: 125,
      to_bow: 511,
      to_stern: 510,
      to_port: 63,
      to_starboard: 62,
    },
  }

  expect decode_bits(particulars.voyage()).voyage == Voyage {
    destination: "NLRTM>GBFXT VIA NORE",
    eta: Eta { month: 12, day: 31, hour: 23, minute: 59 },
    draught_meters: 25.5,
  }
}

test "midnight is a time, but month 0 isn't a month" {
  expect decode_bits(Particulars { eta: [0, 0, 0, 0] }.voyage()).voyage?.eta
    == Eta { month: none, day: none, hour: 0, minute: 0 }

  message = decode_bits(Particulars { imo: 999_999, eta: [13, 0, 25, 61] }.voyage())
  expect message.voyage == no_voyage and message.ship == Ship {}
  expect message.out_of_range == [:imo, :eta_month, :eta_hour, :eta_minute]
}

expect ship_of(Particulars { imo: 10_000_000 }.voyage()) == Ship { official_number: 10_000_000 }

// The standard arranges ship types by their first digit, and the 30s and 50s by their second.
const categories_by_tens: List<Text> = [
  "reserved", "reserved", "wing_in_ground", "", "high_speed_craft",
  "", "passenger", "cargo", "tanker", "other",
]

const categories_in_30s: List<Text> = [
  "fishing", "towing", "towing", "dredging", "diving",
  "military", "sailing", "pleasure_craft", "reserved", "reserved",
]

const categories_in_50s: List<Text> = [
  "pilot", "search_and_rescue", "tug", "port_tender", "anti_pollution",
  "law_enforcement", "reserved", "reserved", "medical_transport", "noncombatant",
]

test "every ship type has its category, in each message that carries one" {
  for code in 1..=255 {
    category: Text = match code / 10 {
      3 => categories_in_30s[code % 10]
      5 => categories_in_50s[code % 10]
      else => categories_by_tens.get(code / 10) else "reserved"
    }

    sent = Particulars { ship_type: code }
    for bits in [sent.voyage(), sent.with_position(Motion {}), sent.part_b()] {
      expect ship_of(bits) == Ship { ship_type: ShipType { code, category } }
    }
  }
}

fn dimensions_of(distances: [Int; 4]) -> List<Int?> {
  size = ship_of(Particulars { distances }.voyage()).dimensions else return []
  [
    size.length_meters,
    size.beam_meters,
    size.to_bow,
    size.to_stern,
    size.to_port,
    size.to_starboard,
  ]
}

test "a distance of zero is known only if the reference point is" {
  expect dimensions_of([0, 0, 0, 0]) == []
  expect dimensions_of([90, 10, 0, 12]) == [100, 12, 90, 10, 0, 12]
  expect dimensions_of([0, 10, 2, 0]) == [10, 2, 0, 10, 2, 0]
  expect dimensions_of([0, 100, 0, 12]) == [100, 12, none, none, none, none]
  expect dimensions_of([90, 10, 0, 0]) == [100, none, 90, 10, none, none]
  expect dimensions_of([0, 0, 5, 7]) == [none, 12, none, none, 5, 7]
}

test "a real extended class B report" {
  expect decode_line("!AIVDM,1,1,,B,C5N3SRgPEnJGEBT>NhWAwwo862PaLELTBJ:V00000000S0D:R220,0*0B")
    == Message {
      message_type: 19,
      mmsi: 367_059_850,
      position: Position {
        latitude: 29.543695,
        longitude: -88.810392,
        is_accurate: false,
        speed_knots: 8.7,
        course_degrees: 335.9,
        utc_second: 46,
      },
      ship: Ship {
        name: "CAPT.J.RIMES",
        ship_type: ShipType { code: 70, category: "cargo" },
        dimensions: Dimensions {
          length_meters: 26,
          beam_meters: 8,
          to_bow: 5,
          to_stern: 21,
          to_port: 4,
          to_starboard: 4,
        },
      },
    }
}

test "a real static report, in its two parts" {
  expect decode_line("!AIVDM,1,1,,A,H42O55i18tMET00000000000000,2*6D")
    == Message { message_type: 24, mmsi: 271_041_815, ship: Ship { name: "PROGUY" } }
  expect decode_line("!AIVDM,1,1,,A,H42O55lti4hhhilD3nink000?050,0*40").ship == Ship {
    call_sign: "TC6163",
    ship_type: ShipType { code: 60, category: "passenger" },
    dimensions: Dimensions {
      length_meters: 15,
      beam_meters: 5,
      to_bow: none,
      to_stern: none,
      to_port: none,
      to_starboard: none,
    },
  }
}

test "class B particulars that aren't filled in are unknown" {
  blank = Particulars {}
  expect decode_bits(blank.with_position(Motion {}))
    == Message { message_type: 19, mmsi: 2_345_678, position: no_position, ship: Ship {} }
  expect ship_of(blank.part_a()) == Ship {}
  expect ship_of(blank.part_a() + "00000000") == Ship {}
  expect ship_of(blank.part_b()) == Ship {}
}

test "an auxiliary craft names its mother ship, and has no size" {
  bits = Particulars { mmsi: 982_350_001 }.part_b()
  expect ship_of(bits[..132] + bits_of([(235_000_001, 30), (0, 6)]))
    == Ship { mother_ship_mmsi: "235000001" }
}

test "only an MMSI that begins with 98 is an auxiliary craft's" {
  for prefix in 0..=106 {
    for mmsi in [prefix * 10_000_000, prefix * 10_000_000 + 9_999_999] {
      ship = ship_of(Particulars { mmsi, distances: [10, 5, 2, 2] }.part_b())
      expect (ship.mother_ship_mmsi is not none) == (prefix == 98)
      expect (ship.dimensions is none) == (prefix == 98)
    }
  }
}

test "a mother ship's MMSI keeps its zeros, and can be unavailable or out of range" {
  start = Particulars { mmsi: 982_350_001 }.part_b()[..132]
  expect ship_of(start + bits_of([(1, 30), (0, 6)])) == Ship { mother_ship_mmsi: "000000001" }
  expect decode_bits(start + bits_of([(0, 30), (0, 6)]))
    == Message { message_type: 24, mmsi: 982_350_001, ship: Ship {} }
  expect decode_bits(start + bits_of([(1_000_000_000, 30), (0, 6)])) == Message {
    message_type: 24,
    mmsi: 982_350_001,
    ship: Ship {},
    out_of_range: [:mother_ship_mmsi],
  }
}

test "class B names and call signs can fill their fields" {
  sent = Particulars { name: "TWENTY LETTERS LONG?", call_sign: "ABCDEFG" }
  expect ship_of(sent.with_position(Motion {})) == Ship { name: sent.name }
  expect ship_of(sent.part_a() + each("", "11111111")) == Ship { name: sent.name }
  expect ship_of(sent.part_b()) == Ship { call_sign: sent.call_sign }
}

test "class B particulars that are cut short, or in an unknown part, aren't decoded" {
  blank = Particulars {}
  expect decode_bits(blank.with_position(Motion {})[..311]) fails Undecoded.wrong_length(19, 311)
  expect decode_bits(blank.part_a()[..39]) fails Undecoded.wrong_length(24, 39)
  expect decode_bits(blank.part_a()[..159]) fails Undecoded.wrong_length(24, 159)
  expect decode_bits(blank.part_b()[..160]) fails Undecoded.wrong_length(24, 160)
  expect decode_bits(
    blank.part_b()[..38] + each("10", "11") + blank.part_b()[40..]
  ) fails Undecoded.unsupported_part
}
