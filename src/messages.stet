// Decodes a whole payload according to its message type.
import ./fields { Field, Reader }
import ./payload { Payload }
import ./positions { Position }
import ./ships { Ship }
import ./standard
import ./voyages { Voyage }

pub data Message {
  message_type: Int,
  mmsi: Int?,
  position: Position? = none,
  ship: Ship? = none,
  voyage: Voyage? = none,
  out_of_range: List<Field> = [],
}

pub type Undecoded =
  | too_short(bits: Int)
  | wrong_length(message_type: Int, bits: Int)
  | unsupported(message_type: Int)
  | unsupported_part

// Every message begins with its type, a repeat count and the sender's MMSI.
const header_bits = 38

pub fn decode(payload: Payload) -> Message {
  // A message is decoded just if its type is supported and its length is right.
  claim succeeds == standard.has_standard_length(payload)

  // Reading a bit that the ship didn't send would panic.
  claim never panics

  // Each value is what the ship sent, and is unknown just if its code is unavailable or
  // meaningless, or the message doesn't carry it.
  claim if succeeds { standard.is_decoding(result, payload) }

  bits = payload.bit_count()
  if bits < header_bits { fail Undecoded.too_short(bits) }

  message_type = payload.unsigned(at: 0, width: 6)
  var reader = Reader { payload }
  var message = Message { message_type, mmsi: reader.known(:mmsi, at: 8) }
  match message_type {
    1 | 2 | 3 => {
      check_length(message_type, bits, [168])
      message.position = positions.class_a(edit reader)
    }
    5 => {
      check_length(message_type, bits, [420, 424])  // Some ships stop a few bits short.
      message.ship = ships.class_a(edit reader)
      message.voyage = voyages.decode(edit reader)
    }
    18 => {
      check_length(message_type, bits, [168])
      message.position = positions.class_b(edit reader)
    }
    19 => {
      check_length(message_type, bits, [312])
      message.position = positions.class_b(edit reader)
      message.ship = ships.class_b(edit reader)
    }
    24 => message.ship = static_report(edit reader, message.mmsi)
    27 => {
      check_length(message_type, bits, [96, 168])  // Some ships fill a whole radio slot.
      message.position = positions.long_range(edit reader)
    }
    else => fail Undecoded.unsupported(message_type)
  }

  message.out_of_range = reader.out_of_range
  message
}

fn static_report(edit reader: Reader, mmsi: Int?) -> Ship {
  bits = reader.payload.bit_count()
  check_length(24, bits, [160, 168])  // Some ships pad part A to the length of part B.
  match reader.payload.unsigned(at: 38, width: 2) {
    0 => ships.part_a(reader.payload)
    1 => {
      check_length(24, bits, [168])
      ships.part_b(edit reader, mmsi)
    }
    else => fail Undecoded.unsupported_part
  }
}

// Many receivers understate the fill bits, so up to five extra bits are taken as padding.
fn check_length(message_type: Int, bits: Int, lengths: [Int]) {
  if not lengths.any(length => length <= bits <= length + 5) {
    fail Undecoded.wrong_length(message_type, bits)
  }
}
