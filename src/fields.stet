// The numbers that a ship may leave unavailable, and the one place that turns them into unknowns.
import ./payload { Payload, Width }

// Codes outside `low..=high`, other than the one for unavailable, have no meaning in the standard.
pub table Field    | width: Width | unavailable: Int | low: Int     | high: Int {
  mmsi             | 30           | 0                | 1            | 999_999_999
  status           | 4            | 15               | 0            | 14
  turn             | 8            | -128             | -127         | 127
  speed            | 10           | 1023             | 0            | 1022
  longitude        | 28           | 108_600_000      | -108_000_000 | 108_000_000
  latitude         | 27           | 54_600_000       | -54_000_000  | 54_000_000
  course           | 12           | 3600             | 0            | 3599
  heading          | 9            | 511              | 0            | 359
  coarse_speed     | 6            | 63               | 0            | 62
  coarse_longitude | 18           | 108_600          | -108_000     | 108_000
  coarse_latitude  | 17           | 54_600           | -54_000      | 54_000
  coarse_course    | 9            | 511              | 0            | 359
  imo              | 30           | 0                | 1_000_000    | 1_073_741_823
  ship_type        | 8            | 0                | 1            | 255
  eta_month        | 4            | 0                | 1            | 12
  eta_day          | 5            | 0                | 1            | 31
  eta_hour         | 5            | 24               | 0            | 23
  eta_minute       | 6            | 60               | 0            | 59
  draught          | 8            | 0                | 1            | 255
  mother_ship_mmsi | 30           | 0                | 1            | 999_999_999
}

// Reads a payload's fields, and remembers those whose codes have no meaning.
pub data Reader { payload: read Payload, out_of_range: List<Field> = [] }

pub fn Reader.known(edit self, field: Field, at: Size) -> Int? {
  code = if field.low < 0 {
    @payload.signed(at, field.width)
  } else {
    @payload.unsigned(at, field.width)
  }

  if field.low <= code <= field.high { return code }
  if code != field.unavailable { @out_of_range.push(field) }
  none
}

// An MMSI's leading zeros say what kind of station it is.
pub fn mmsi_text(mmsi: Int) -> Text { mmsi.zero_pad(9) }
