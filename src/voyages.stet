// Decodes the voyage in a message of type 5. The numbers after `at:` are bit positions from ITU-R
// M.1371, annex 8.
import json { Json }
import ./fields { Reader }
import ./positions { Tenths }

pub data Voyage { destination: Text?, eta: Eta, draught_meters: Tenths? }

// This is in UTC. No year is sent, and each part can be unavailable by itself.
pub data Eta { month: Int?, day: Int?, hour: Int?, minute: Int? }

pub Voyage is Json { writes_null = true }
pub Eta is Json { writes_null = true }

pub fn decode(edit reader: Reader) -> Voyage {
  // A short message may end partway through the destination's last character.
  characters: Size = if reader.payload.bit_count() >= 422 { 20 } else { 19 }
  Voyage {
    eta: Eta {
      month: reader.known(:eta_month, at: 274),
      day: reader.known(:eta_day, at: 278),
      hour: reader.known(:eta_hour, at: 283),
      minute: reader.known(:eta_minute, at: 288),
    },
    draught_meters: reader.known(:draught, at: 294).map(code => Tenths.units(code)),
    destination: reader.payload.text(at: 302, characters),
  }
}
