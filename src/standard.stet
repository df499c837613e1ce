// What ITU-R M.1371 says that each message holds, for the claims on `messages.decode`. It shares no
// code and no numbers with the decoders or their table of fields, so that one slip can't change
// both.
import ./messages { Message }
import ./payload { Payload, is_text_at, number_at, signed_number_at }
import ./positions { Degrees, Position, Status, Tenths }
import ./ships { Dimensions, Ship, ShipType }
import ./voyages { Voyage }

spec fn code_at(payload: Payload, at: Int, width: Int) -> Int {
  number_at(payload.sextets, at, width)
}

spec fn message_type(payload: Payload) -> Int { code_at(payload, 0, 6) }

spec fn bits_sent(payload: Payload) -> Int { 6 * payload.sextets.size - payload.fill_bits }

// Up to five bits more are taken as padding. A voyage may also be up to four bits short.
pub spec fn has_standard_length(payload: Payload) -> Bool {
  bits = bits_sent(payload)
  match message_type(payload) {
    1 | 2 | 3 | 18 => 168 <= bits <= 173
    5 => 420 <= bits <= 429
    19 => 312 <= bits <= 317
    24 => match code_at(payload, 38, 2) {
      0 => 160 <= bits <= 165 or 168 <= bits <= 173
      1 => 168 <= bits <= 173
      else => false
    }
    27 => 96 <= bits <= 101 or 168 <= bits <= 173
    else => false
  }
}

pub spec fn is_decoding(message: Message, payload: Payload) -> Bool {
  opaque

  message.message_type == message_type(payload)
    and is_sender(message.mmsi, payload)
    and is_position(message.position, payload)
    and is_ship(message.ship, payload)
    and is_voyage(message.voyage, payload)
}

spec fn is_sender(mmsi: Int?, payload: Payload) -> Bool {
  is_whole_number(mmsi, code_at(payload, 8, 30), 1, 999_999_999)
}

spec fn is_position(value: Position?, payload: Payload) -> Bool {
  match message_type(payload) {
    1 | 2 | 3 => value is some(position) and is_class_a_position(position, payload)
    18 | 19 => value is some(position) and is_class_b_position(position, payload)
    27 => value is some(position) and is_long_range_position(position, payload)
    else => value is none
  }
}

spec fn is_class_a_position(position: Position, payload: Payload) -> Bool {
  position.status == status(code_at(payload, 38, 4))
    and has_turn(position, signed_number_at(payload.sextets, 42, 8))
    and is_reading(position.speed_knots, code_at(payload, 50, 10), 1023, 1)
    and position.is_accurate == (code_at(payload, 60, 1) == 1)
    and is_angle(position.longitude, signed_number_at(payload.sextets, 61, 28), 180, 600_000)
    and is_angle(position.latitude, signed_number_at(payload.sextets, 89, 27), 90, 600_000)
    and is_reading(position.course_degrees, code_at(payload, 116, 12), 3600, 1)
    and is_whole_number(position.heading_degrees, code_at(payload, 128, 9), 0, 359)
    and has_time_stamp(position, code_at(payload, 137, 6))
}

spec fn is_class_b_position(position: Position, payload: Payload) -> Bool {
  is_reading(position.speed_knots, code_at(payload, 46, 10), 1023, 1)
    and position.is_accurate == (code_at(payload, 56, 1) == 1)
    and is_angle(position.longitude, signed_number_at(payload.sextets, 57, 28), 180, 600_000)
    and is_angle(position.latitude, signed_number_at(payload.sextets, 85, 27), 90, 600_000)
    and is_reading(position.course_degrees, code_at(payload, 112, 12), 3600, 1)
    and is_whole_number(position.heading_degrees, code_at(payload, 124, 9), 0, 359)
    and has_time_stamp(position, code_at(payload, 133, 6))
    and position.status is none
    and has_no_turn(position)
}

spec fn is_long_range_position(position: Position, payload: Payload) -> Bool {
  position.is_accurate == (code_at(payload, 38, 1) == 1)
    and position.status == status(code_at(payload, 40, 4))
    and is_angle(position.longitude, signed_number_at(payload.sextets, 44, 18), 180, 600)
    and is_angle(position.latitude, signed_number_at(payload.sextets, 62, 17), 90, 600)
    and is_reading(position.speed_knots, code_at(payload, 79, 6), 63, 10)
    and is_reading(position.course_degrees, code_at(payload, 85, 9), 360, 10)
    and position.heading_degrees is none
    and position.utc_second is none
    and position.fix_mode is none
    and has_no_turn(position)
}

spec fn status(code: Int) -> Status? {
  match code {
    0 => :under_way_using_engine
    1 => :at_anchor
    2 => :not_under_command
    3 => :restricted_maneuverability
    4 => :constrained_by_draught
    5 => :moored
    6 => :aground
    7 => :fishing
    8 => :under_way_sailing
    9 => :reserved_9
    10 => :reserved_10
    11 => :towing_astern
    12 => :pushing_or_towing_alongside
    13 => :reserved_13
    14 => :distress_beacon_active
    else => none
  }
}

// This says when a rate is known, and that straight ahead is zero. Other rates are only tested.
spec fn has_turn(position: Position, code: Int) -> Bool {
  rate = position.turn_degrees_per_minute
  match code {
    -127 => position.turn is some(:left) and rate is none
    -126..=-1 => position.turn is some(:left) and rate is not none
    0 => position.turn is some(:straight) and rate is some(known) and known.units == 0
    1..=126 => position.turn is some(:right) and rate is not none
    127 => position.turn is some(:right) and rate is none
    else => has_no_turn(position)
  }
}

spec fn has_no_turn(position: Position) -> Bool {
  position.turn is none and position.turn_degrees_per_minute is none
}

spec fn has_time_stamp(position: Position, code: Int) -> Bool {
  is_whole_number(position.utc_second, code, 0, 59)
    and (position.fix_mode is some(:manual)) == (code == 61)
    and (position.fix_mode is some(:dead_reckoning)) == (code == 62)
    and (position.fix_mode is some(:inoperative)) == (code == 63)
}

spec fn is_voyage(value: Voyage?, payload: Payload) -> Bool {
  if message_type(payload) != 5 { return value is none }
  voyage = value else return false
  draught_tenths = voyage.draught_meters.map(meters => meters.units)
  is_whole_number(voyage.eta.month, code_at(payload, 274, 4), 1, 12)
    and is_whole_number(voyage.eta.day, code_at(payload, 278, 5), 1, 31)
    and is_whole_number(voyage.eta.hour, code_at(payload, 283, 5), 0, 23)
    and is_whole_number(voyage.eta.minute, code_at(payload, 288, 6), 0, 59)
    and is_whole_number(draught_tenths, code_at(payload, 294, 8), 1, 255)
    and is_text_at(
      voyage.destination,
      payload.sextets,
      302,
      if bits_sent(payload) >= 422 { 20 } else { 19 },
    )
}

spec fn is_ship(value: Ship?, payload: Payload) -> Bool {
  match message_type(payload) {
    5 => value is some(ship) and is_class_a_ship(ship, payload)
    19 => value is some(ship) and is_class_b_ship(ship, payload)
    24 if code_at(payload, 38, 2) == 0 => value is some(ship) and is_part_a(ship, payload)
    24 => value is some(ship) and is_part_b(ship, payload)
    else => value is none
  }
}

spec fn is_class_a_ship(ship: Ship, payload: Payload) -> Bool {
  is_whole_number(ship.imo, code_at(payload, 40, 30), 1_000_000, 9_999_999)
    and is_whole_number(ship.official_number, code_at(payload, 40, 30), 10_000_000, 1 << 30)
    and is_text_at(ship.call_sign, payload.sextets, 70, 7)
    and is_text_at(ship.name, payload.sextets, 112, 20)
    and is_ship_type(ship.ship_type, code_at(payload, 232, 8))
    and is_size(ship.dimensions, payload, 240)
    and ship.mother_ship_mmsi is none
}

spec fn is_class_b_ship(ship: Ship, payload: Payload) -> Bool {
  is_text_at(ship.name, payload.sextets, 143, 20)
    and is_ship_type(ship.ship_type, code_at(payload, 263, 8))
    and is_size(ship.dimensions, payload, 271)
    and ship == Ship { name: ship.name, ship_type: ship.ship_type, dimensions: ship.dimensions }
}

spec fn is_part_a(ship: Ship, payload: Payload) -> Bool {
  is_text_at(ship.name, payload.sextets, 40, 20) and ship == Ship { name: ship.name }
}

// An auxiliary craft's MMSI begins with 98. The digits of its mother ship's are only tested.
spec fn is_part_b(ship: Ship, payload: Payload) -> Bool {
  is_auxiliary = code_at(payload, 8, 30) / 10_000_000 == 98
  has_mother_ship = is_auxiliary and 1 <= code_at(payload, 132, 30) <= 999_999_999
  is_ship_type(ship.ship_type, code_at(payload, 40, 8))
    and is_text_at(ship.call_sign, payload.sextets, 90, 7)
    and (if is_auxiliary {
      ship.dimensions is none
    } else {
      is_size(ship.dimensions, payload, 132)
    })
    and (ship.mother_ship_mmsi is not none) == has_mother_ship
    and ship.name is none
    and ship.imo is none
    and ship.official_number is none
}

// The name of its category is only tested.
spec fn is_ship_type(value: ShipType?, code: Int) -> Bool {
  is_whole_number(value?.code, code, 1, 255)
}

spec fn is_size(value: Dimensions?, payload: Payload, at: Int) -> Bool {
  bow = code_at(payload, at, 9)
  stern = code_at(payload, at + 9, 9)
  port = code_at(payload, at + 18, 6)
  starboard = code_at(payload, at + 24, 6)
  size = value else return bow + stern + port + starboard == 0

  lacks_point = bow == 0 and port == 0
  bow + stern + port + starboard > 0
    and is_whole_number(size.length_meters, bow + stern, 1, 1022)
    and is_whole_number(size.beam_meters, port + starboard, 1, 126)
    and (if lacks_point or size.length_meters is none {
      size.to_bow is none and size.to_stern is none
    } else {
      size.to_bow == bow and size.to_stern == stern
    })
    and (if lacks_point or size.beam_meters is none {
      size.to_port is none and size.to_starboard is none
    } else {
      size.to_port == port and size.to_starboard == starboard
    })
}

spec fn is_reading(value: Tenths?, code: Int, unknown_from: Int, tenths_per_code: Int) -> Bool {
  if value is some(known) {
    code < unknown_from and known.units == code * tenths_per_code
  } else {
    code >= unknown_from
  }
}

spec fn is_whole_number(value: Int?, code: Int, low: Int, high: Int) -> Bool {
  if value is some(known) {
    known == code and low <= code <= high
  } else {
    code < low or code > high
  }
}

spec fn is_angle(value: Degrees?, code: Int, limit: Int, codes_per_degree: Int) -> Bool {
  is_on_earth = -limit * codes_per_degree <= code <= limit * codes_per_degree
  known = value else return not is_on_earth
  error = known.units * codes_per_degree - code * 1_000_000
  is_on_earth and -codes_per_degree <= 2 * error <= codes_per_degree
}
