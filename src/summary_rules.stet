// States what a message does to its sender's summary, for the claims in vessels.stet, and what
// follows from that. It shares no code with the summing up, so that one slip can't change both.
import ./messages { Message }
import ./places { Place }
import ./positions { Position, Tenths }
import ./ships { Ship }
import ./timestamps { Time }
import ./vessels { Fix, Latest, LatestShip, SpeedCounts, Vessel }

// Says what one more message does to a summary, in every part.
pub spec fn is_next_summary(
  after: Vessel,
  before: Vessel,
  message: Message,
  place: Place,
  is_duplicate: Bool,
) -> Bool {
  has_counted(after, before, message, is_duplicate)
    and has_heard(after, before, place.time)
    and is_latest_known(after.voyage, before.voyage, message.voyage, place.time)
    and is_latest_known(after.position, before.position, message.position, place.time)
    and is_latest_known(after.fix, before.fix, fix_in(message.position, place), place.time)
    and has_latest_particulars(after.ship, before.ship, message.ship else Ship {}, place.time)
    and is_top_speed(after.top_speed_knots, before.top_speed_knots, message.position?.speed_knots)
}

spec fn has_heard(after: Vessel, before: Vessel, sent: Time?) -> Bool {
  time = sent
    else return after.first_heard == before.first_heard and after.last_heard == before.last_heard
  after.first_heard
      == (if before.first_heard is some(first) and first < time { first } else { time })
    and after.last_heard
      == (if before.last_heard is some(last) and last > time { last } else { time })
}

// Whether a message that was heard at `time` is at least as late as one that was added before it.
spec fn supersedes(time: Time?, earlier: Time?) -> Bool {
  earlier is none or (time is some(new) and earlier is some(kept) and new >= kept)
}

// A part of a summary goes with the time of the message that it came from.
spec fn is_latest_known<T: Equal + Copy + Owned>(
  after: Latest<T>,
  before: Latest<T>,
  sent: T?,
  time: Time?,
) -> Bool {
  if sent is not none and supersedes(time, before.time) {
    after.value == sent and after.time == time
  } else {
    after == before
  }
}

spec fn has_latest_particulars(
  after: LatestShip,
  before: LatestShip,
  sent: Ship,
  time: Time?,
) -> Bool {
  is_latest_known(after.name, before.name, sent.name, time)
    and is_latest_known(after.call_sign, before.call_sign, sent.call_sign, time)
    and is_latest_known(after.imo, before.imo, sent.imo, time)
    and is_latest_known(after.official_number, before.official_number, sent.official_number, time)
    and is_latest_known(after.ship_type, before.ship_type, sent.ship_type, time)
    and is_latest_known(after.dimensions, before.dimensions, sent.dimensions, time)
    and is_latest_known(
      after.mother_ship_mmsi, before.mother_ship_mmsi, sent.mother_ship_mmsi, time,
    )
}

// Whether the particulars that are printed are the ones that were kept.
pub spec fn has_values_of(printed: Ship, kept: LatestShip) -> Bool {
  printed.name == kept.name.value
    and printed.call_sign == kept.call_sign.value
    and printed.imo == kept.imo.value
    and printed.official_number == kept.official_number.value
    and printed.ship_type == kept.ship_type.value
    and printed.dimensions == kept.dimensions.value
    and printed.mother_ship_mmsi == kept.mother_ship_mmsi.value
}

// A fix never pairs the latitude of one report with the longitude of another, and never comes from
// a positioning system that has failed.
spec fn fix_in(sent: Position?, place: Place) -> Fix? {
  position = try sent
  if position.fix_mode is none | some(:manual | :dead_reckoning) {
    Fix {
      latitude: try position.latitude,
      longitude: try position.longitude,
      file: place.file,
      line: place.line,
    }
  } else {
    none
  }
}

spec fn has_counted(after: Vessel, before: Vessel, message: Message, is_duplicate: Bool) -> Bool {
  if is_duplicate {
    return after.messages == before.messages and after.speed_counts == before.speed_counts
  }

  after.messages == before.messages + 1
    and has_counted_speed(after.speed_counts, before.speed_counts, message.position)
}

// Only a speed of zero counts as stopped, and only a missing one as unknown.
spec fn has_counted_speed(after: SpeedCounts, before: SpeedCounts, sent: Position?) -> Bool {
  position = sent else return after == before
  speed = position.speed_knots.map(knots => knots.units)
  after.unknown_speed == before.unknown_speed + (if speed is none { 1 } else { 0 })
    and after.stopped == before.stopped + (if speed == 0 { 1 } else { 0 })
    and after.moving == before.moving + (if speed is not none and speed != 0 { 1 } else { 0 })
}

// No speed is made up for a ship that gave none.
spec fn is_top_speed(after: Tenths?, before: Tenths?, sent: Tenths?) -> Bool {
  speed = sent else return after == before
  if before is some(top) and top >= speed { after == top } else { after == speed }
}

// What `Fleet.add` is given.
pub data Addition { message: Message, place: Place, is_duplicate: Bool }

// Swapping two messages that weren't heard at the same time changes nothing. So whatever order the
// logs are named in, an older message never replaces a newer one.
pub proof fn order_is_ignored(
  start: Vessel,
  one: Addition,
  other: Addition,
  forward: Vessel,
  backward: Vessel,
) {
  require one.place.time != other.place.time
  require is_after_both(forward, start, one, other), is_after_both(backward, start, other, one)
  claim forward == backward
}

spec fn is_after_both(after: Vessel, before: Vessel, first: Addition, second: Addition) -> Bool {
  any between: Vessel {
    is_next_summary(between, before, first.message, first.place, first.is_duplicate)
      and is_next_summary(after, between, second.message, second.place, second.is_duplicate)
  }
}

// Two summaries that differ only in their counts still do after a message, whether or not one takes
// it as a duplicate. So --dedupe changes nothing else, however long the logs are.
pub proof fn duplicates_change_only_counts(
  before: Vessel,
  after: Vessel,
  deduped_before: Vessel,
  deduped_after: Vessel,
  message: Message,
  place: Place,
  is_duplicate: Bool,
) {
  require without_counts(deduped_before) == without_counts(before)
  require is_next_summary(after, before, message, place, is_duplicate: false)
  require is_next_summary(deduped_after, deduped_before, message, place, is_duplicate)
  claim without_counts(deduped_after) == without_counts(after)
}

spec fn without_counts(vessel: Vessel) -> Vessel {
  Vessel { ..vessel, messages: 0, speed_counts: SpeedCounts {} }
}
