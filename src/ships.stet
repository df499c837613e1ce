// Decodes what a ship says about itself. The numbers after `at:` are bit positions from ITU-R
// M.1371, annex 8.
import json { Json }
import ./fields { Reader, mmsi_text }
import ./payload { Payload }

pub data Ship {
  name: Text? = none,
  call_sign: Text? = none,
  imo: Int? = none,
  official_number: Int? = none,  // from the flag state, for a ship with no IMO number
  ship_type: ShipType? = none,
  dimensions: Dimensions? = none,
  mother_ship_mmsi: Text? = none,
}

pub data ShipType { code: Int, category: Text }

// The distances are from the point whose position is reported.
pub data Dimensions {
  length_meters: Int?,
  beam_meters: Int?,
  to_bow: Int?,
  to_stern: Int?,
  to_port: Int?,
  to_starboard: Int?,
}

pub Ship is Json { writes_null = true }
pub Dimensions is Json { writes_null = true }

const highest_imo = 9_999_999

// Type 5.
pub fn class_a(edit reader: Reader) -> Ship {
  number = reader.known(:imo, at: 40)
  is_official_number = number is some(code) and code > highest_imo
  Ship {
    imo: if is_official_number { none } else { number },
    official_number: if is_official_number { number } else { none },
    call_sign: reader.payload.text(at: 70, characters: 7),
    name: reader.payload.text(at: 112, characters: 20),
    ship_type: ship_type(edit reader, at: 232),
    dimensions: dimensions(reader.payload, start: 240),
  }
}

// Type 19.
pub fn class_b(edit reader: Reader) -> Ship {
  Ship {
    name: reader.payload.text(at: 143, characters: 20),
    ship_type: ship_type(edit reader, at: 263),
    dimensions: dimensions(reader.payload, start: 271),
  }
}

// Type 24 comes in two parts. Each is a message of its own, and not a fragment.
pub fn part_a(payload: Payload) -> Ship { Ship { name: payload.text(at: 40, characters: 20) } }

pub fn part_b(edit reader: Reader, mmsi: Int?) -> Ship {
  // An auxiliary craft, such as a tender, names its mother ship where others give their size.
  is_auxiliary = mmsi is some(980_000_000..=989_999_999)
  Ship {
    ship_type: ship_type(edit reader, at: 40),
    call_sign: reader.payload.text(at: 90, characters: 7),
    dimensions: if is_auxiliary { none } else { dimensions(reader.payload, start: 132) },
    mother_ship_mmsi: if is_auxiliary {
      reader.known(:mother_ship_mmsi, at: 132).map(code => mmsi_text(code))
    } else {
      none
    },
  }
}

fn ship_type(edit reader: Reader, at: Size) -> ShipType? {
  reader.known(:ship_type, at).map(code => ShipType { code, category: category(code) })
}

// A single zero can be a true distance, as for an antenna at the ship's side. But two that add up
// to a length or a beam of zero are unavailable, and zeros to both bow and port mean that only the
// overall size is known.
fn dimensions(payload: Payload, start: Size) -> Dimensions? {
  bow = payload.unsigned(at: start, width: 9)
  stern = payload.unsigned(at: start + 9, width: 9)
  port = payload.unsigned(at: start + 18, width: 6)
  starboard = payload.unsigned(at: start + 24, width: 6)

  has_length = bow + stern > 0
  has_beam = port + starboard > 0
  if not has_length and not has_beam { return none }

  has_point = bow > 0 or port > 0
  Dimensions {
    length_meters: known_if(has_length, bow + stern),
    beam_meters: known_if(has_beam, port + starboard),
    to_bow: known_if(has_point and has_length, bow),
    to_stern: known_if(has_point and has_length, stern),
    to_port: known_if(has_point and has_beam, port),
    to_starboard: known_if(has_point and has_beam, starboard),
  }
}

fn known_if(is_known: Bool, meters: Int) -> Int? {
  if is_known { meters } else { none }
}

table category(code: Int) -> Str {
  20..=29 => "wing_in_ground"
  30      => "fishing"
  31..=32 => "towing"
  33      => "dredging"
  34      => "diving"
  35      => "military"
  36      => "sailing"
  37      => "pleasure_craft"
  40..=49 => "high_speed_craft"
  50      => "pilot"
  51      => "search_and_rescue"
  52      => "tug"
  53      => "port_tender"
  54      => "anti_pollution"
  55      => "law_enforcement"
  58      => "medical_transport"
  59      => "noncombatant"
  60..=69 => "passenger"
  70..=79 => "cargo"
  80..=89 => "tanker"
  90..=99 => "other"
  else    => "reserved"
}
