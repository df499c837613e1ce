// Decodes a whole payload according to its message type.
import ./fields { Field, Reader }
import ./payload { Payload, number_at }
import ./positions { Degrees, Position, Tenths }
import ./ships { Ship }
import ./voyages { Voyage }

pub data Message {
  message_type: Int,
  mmsi: Int?,
  position: Position? = none,
  ship: Ship? = none,
  voyage: Voyage? = none,
  out_of_range: List<Field> = [],
}

pub type Undecoded =
  | too_short(bits: Int)
  | wrong_length(message_type: Int, bits: Int)
  | unsupported(message_type: Int)
  | unsupported_part

// Every message begins with its type, a repeat count and the sender's MMSI.
const header_bits = 38

// These restate the standard, and share no numbers with the decoders or their table of fields.
spec fn is_reading(value: Tenths?, code: Int, unknown_from: Int, tenths_per_code: Int) -> Bool {
  if value is some(known) {
    code < unknown_from and known.units == code * tenths_per_code
  } else {
    code >= unknown_from
  }
}

spec fn is_whole_number(value: Int?, code: Int, low: Int, high: Int) -> Bool {
  if value is some(known) {
    known == code and low <= code <= high
  } else {
    code < low or code > high
  }
}

spec fn is_angle(value: Degrees?, code: Int, limit: Int, codes_per_degree: Int) -> Bool {
  is_on_earth = -limit * codes_per_degree <= code <= limit * codes_per_degree
  known = value else return not is_on_earth
  error = known.units * codes_per_degree - code * 1_000_000
  is_on_earth and -codes_per_degree <= 2 * error <= codes_per_degree
}

// Up to five bits more are taken as padding.
spec fn has_standard_length(payload: Payload) -> Bool {
  bits = 6 * payload.sextets.size - payload.fill_bits
  match number_at(payload.sextets, 0, 6) {
    1 | 2 | 3 | 18 => 168 <= bits <= 173
    5 => 424 <= bits <= 429
    19 => 312 <= bits <= 317
    24 => match number_at(payload.sextets, 38, 2) {
      0 => 160 <= bits <= 165 or 168 <= bits <= 173
      1 => 168 <= bits <= 173
      else => false
    }
    27 => 96 <= bits <= 101 or 168 <= bits <= 173
    else => false
  }
}

pub fn decode(payload: Payload) -> Message {
  // A message is decoded just if its type is supported and its length is right.
  claim succeeds == has_standard_length(payload)
  claim never panics

  // Its type and its sender are the ones that were sent.
  claim if succeeds {
    result.message_type == payload.unsigned(0, 6)
      and is_whole_number(result.mmsi, payload.unsigned(8, 30), 1, 999_999_999)
  }

  // Each value is what the ship sent, and is unknown just if its code is unavailable or
  // meaningless.
  claim if succeeds and result.message_type is 1 | 2 | 3 {
    result.position is some(position)
      and is_reading(position.speed_knots, payload.unsigned(50, 10), 1023, 1)
      and is_angle(position.longitude, payload.signed(61, 28), 180, 600_000)
      and is_angle(position.latitude, payload.signed(89, 27), 90, 600_000)
      and is_reading(position.course_degrees, payload.unsigned(116, 12), 3600, 1)
      and is_whole_number(position.heading_degrees, payload.unsigned(128, 9), 0, 359)
  }

  claim if succeeds and result.message_type is 18 | 19 {
    result.position is some(position)
      and is_reading(position.speed_knots, payload.unsigned(46, 10), 1023, 1)
      and is_angle(position.longitude, payload.signed(57, 28), 180, 600_000)
      and is_angle(position.latitude, payload.signed(85, 27), 90, 600_000)
      and is_reading(position.course_degrees, payload.unsigned(112, 12), 3600, 1)
      and is_whole_number(position.heading_degrees, payload.unsigned(124, 9), 0, 359)
  }

  claim if succeeds and result.message_type == 27 {
    result.position is some(position)
      and is_angle(position.longitude, payload.signed(44, 18), 180, 600)
      and is_angle(position.latitude, payload.signed(62, 17), 90, 600)
      and is_reading(position.speed_knots, payload.unsigned(79, 6), 63, 10)
      and is_reading(position.course_degrees, payload.unsigned(85, 9), 360, 10)
      and position.heading_degrees is none
  }

  claim if succeeds and result.message_type == 5 {
    result.voyage is some(voyage)
      and is_whole_number(voyage.eta.month, payload.unsigned(274, 4), 1, 12)
      and is_whole_number(voyage.eta.day, payload.unsigned(278, 5), 1, 31)
      and is_whole_number(voyage.eta.hour, payload.unsigned(283, 5), 0, 23)
      and is_whole_number(voyage.eta.minute, payload.unsigned(288, 6), 0, 59)
      and is_whole_number(
        voyage.draught_meters.map(meters => meters.units),
        payload.unsigned(294, 8),
        1,
        255,
      )
  }

  bits = payload.bit_count()
  if bits < header_bits { fail Undecoded.too_short(bits) }

  message_type = payload.unsigned(at: 0, width: 6)
  var reader = Reader { payload }
  var message = Message { message_type, mmsi: reader.known(:mmsi, at: 8) }
  match message_type {
    1 | 2 | 3 => {
      check_length(message_type, bits, [168])
      message.position = positions.class_a(edit reader)
    }
    5 => {
      check_length(message_type, bits, [424])
      message.ship = ships.class_a(edit reader)
      message.voyage = voyages.decode(edit reader)
    }
    18 => {
      check_length(message_type, bits, [168])
      message.position = positions.class_b(edit reader)
    }
    19 => {
      check_length(message_type, bits, [312])
      message.position = positions.class_b(edit reader)
      message.ship = ships.class_b(edit reader)
    }
    24 => message.ship = static_report(edit reader, message.mmsi)
    27 => {
      check_length(message_type, bits, [96, 168])  // Some ships fill a whole radio slot.
      message.position = positions.long_range(edit reader)
    }
    else => fail Undecoded.unsupported(message_type)
  }

  message.out_of_range = reader.out_of_range
  message
}

fn static_report(edit reader: Reader, mmsi: Int?) -> Ship {
  bits = reader.payload.bit_count()
  check_length(24, bits, [160, 168])  // Some ships pad part A to the length of part B.
  match reader.payload.unsigned(at: 38, width: 2) {
    0 => ships.part_a(reader.payload)
    1 => {
      check_length(24, bits, [168])
      ships.part_b(edit reader, mmsi)
    }
    else => fail Undecoded.unsupported_part
  }
}

// Many receivers understate the fill bits, so up to five extra bits are taken as padding.
fn check_length(message_type: Int, bits: Int, lengths: [Int]) {
  if not lengths.any(length => length <= bits <= length + 5) {
    fail Undecoded.wrong_length(message_type, bits)
  }
}
