// Where a line came from, and when. Fragments whose origins clash can't be parts of one message.
import ./layout { Line }
import ./syntax
import ./tags
import ./timestamps { Time }

// A name is empty if the line doesn't give it.
pub data Origin {
  receiver: List<u8> = [],
  station: List<u8> = [],
  group: List<u8> = [],
  time: Time? = none,
}

pub fn origin_of(line: Line) -> Origin {
  proved require line.start == '!'
  claim syntax.is_origin_of(line.text, result)

  blocks = line.tag_blocks()
  fields = tags.fields_in(blocks)
  prove fields == syntax.tag_fields(line.text)
  Origin {
    receiver: tags.receiver_in(fields),
    station: station_of(line),
    group: tags.group_in(fields),
    time: timestamps.time_of(line, tagged: tags.checked_value(blocks, "c:")),
  }
}

fn station_of(line: Line) -> [u8] {
  proved require line.start == '!'
  claim result == syntax.station_of(line.text)

  added = line.added_fields() else return []
  for field in added.split(',') {
    if is_station(field.trim_end()) { return field.trim_end() }
  }

  []
}

fn is_station(name: [u8]) -> Bool {
  claim result == syntax.is_station(name)

  name is ['r' | 'b', '0'..='9', ..] and name.all(byte => byte.is_letter() or byte.is_digit())
}

pub fn Origin.clashes_with(self, other: Origin) -> Bool {
  claim result == not syntax.origins_agree(self, other)

  differ(@receiver, other.receiver)
    or differ(@station, other.station)
    or differ(@group, other.group)
    or are_far_apart(@time, other.time)
}

// How far apart the times of one message's fragments may be.
const max_seconds_apart = 5

fn are_far_apart(one: Time?, other: Time?) -> Bool {
  one is some(first) and other is some(second) and (first - second).abs() > max_seconds_apart
}

fn differ(one: [u8], other: [u8]) -> Bool {
  not one.is_empty() and not other.is_empty() and one != other
}
