// Reads where a line came from, and when, in the tag blocks that a logger puts before its sentence
// and the fields that it adds after the checksum:
//
//     \g:1-2-41,s:north*hh\!AIVDM,...*hh,r003669945
import ./layout { Line }
import ./nmea
import ./syntax
import ./timestamps { Time }

// A name is empty if the line doesn't give it.
pub data Origin {
  receiver: List<u8> = [],
  station: List<u8> = [],
  group: List<u8> = [],
  time: Time? = none,
}

pub fn origin_of(line: Line) -> Origin {
  proved require line.start == '!'
  claim syntax.is_origin_of(line.text, result)

  fields = line.tag_blocks.flat_map(block => fields_of(block))
  prove fields == syntax.tag_fields(line.text)
  group = first_value(fields, "g:").cut_last('-').1 else []
  Origin {
    receiver: first_value(fields, "s:"),
    station: station_of(line),
    group: if group.is_empty() { older_group_in(fields) } else { group },
    time: timestamps.time_of(line),
  }
}

fn station_of(line: Line) -> [u8] {
  proved require line.start == '!'
  claim result == syntax.station_of(line.text)

  added = line.added_fields() else return []
  for field in added.split(',') {
    if is_station(field.trim_end()) { return field.trim_end() }
  }

  []
}

fn is_station(name: [u8]) -> Bool {
  claim result == syntax.is_station(name)

  name is ['r' | 'b', '0'..='9', ..] and name.all(byte => byte.is_letter() or byte.is_digit())
}

// Older loggers write 1G2:41 where newer ones write g:1-2-41.
fn older_group_in(fields: [[u8]]) -> [u8] {
  claim result == syntax.older_group_in(fields)

  for field in fields {
    if field.cut(':') is (name, some(value)) and is_older_group_tag(name) { return value }
  }

  []
}

fn is_older_group_tag(name: [u8]) -> Bool {
  claim result == syntax.is_older_group_tag(name)

  name.cut('G') is (number, some(count)) and is_number(number) and is_number(count)
}

fn is_number(text: [u8]) -> Bool { not text.is_empty() and text.all(byte => byte.is_digit()) }

// Returns the value of the first field with this name, if its block's checksum is right.
pub fn checked_value(line: Line, name: [u8]) -> [u8]? {
  proved require line.start == '!'
  claim result == syntax.checked_value(line.text, name)

  blocks = line.tag_blocks
  for at, block in blocks {
    invariant every earlier in 0..at { not syntax.has_field(blocks[earlier], name) }

    fields = fields_of(block)
    if not fields.any(field => field.starts_with(name)) { continue }

    // This step shortens the search for a proof.
    prove syntax.tag_blocks(line.text).first_where(other => syntax.has_field(other, name)) == block
    return if has_right_checksum(block) { first_value(fields, name) } else { none }
  }

  none
}

fn fields_of(block: [u8]) -> List<[u8]> { block.cut('*').0.split(',').list() }

fn has_right_checksum(block: [u8]) -> Bool {
  claim result == syntax.is_sealed(block)

  (body, some(digits)) = block.cut_last('*') else return false
  digits.size == 2 and digits.parse_digits(16) == Int(nmea.checksum(body))
}

fn first_value(fields: [[u8]], name: [u8]) -> [u8] {
  claim result == syntax.first_value(fields, name)

  for field in fields {
    if field.strip_prefix(name) is some(value) { return value }
  }

  []
}

pub fn Origin.clashes_with(self, other: Origin) -> Bool {
  claim result == not syntax.origins_agree(self, other)

  differ(@receiver, other.receiver)
    or differ(@station, other.station)
    or differ(@group, other.group)
    or are_far_apart(@time, other.time)
}

// How far apart the times of one message's fragments may be.
const max_seconds_apart = 5

fn are_far_apart(one: Time?, other: Time?) -> Bool {
  one is some(first) and other is some(second) and (first - second).abs() > max_seconds_apart
}

fn differ(one: [u8], other: [u8]) -> Bool {
  not one.is_empty() and not other.is_empty() and one != other
}
