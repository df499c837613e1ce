// States what a message does to its sender's summary, for the claims in vessels.stet, and what
// follows from that. It shares no code with the summing up, so that one slip can't change both.
import ./messages { Message }
import ./places { Place }
import ./positions { Position, Tenths }
import ./ships { Ship }
import ./timestamps { Time }
import ./vessels { Fix, SpeedCounts, Vessel }

// Says what one more message does to a summary, in every part.
pub spec fn is_next_summary(
  after: Vessel,
  before: Vessel,
  message: Message,
  place: Place,
  is_duplicate: Bool,
) -> Bool {
  has_counted(after, before, message, is_duplicate)
    and has_heard(after, before, place.time)
    and is_latest_known(
      (after.voyage, after.as_of.voyage),
      (before.voyage, before.as_of.voyage),
      (message.voyage, place.time),
    )
    and is_latest_known(
      (after.latest_position, after.as_of.latest_position),
      (before.latest_position, before.as_of.latest_position),
      (message.position, place.time),
    )
    and has_latest_particulars(after, before, message.ship else Ship {}, place.time)
    and has_latest_fix(after, before, message.position, place)
    and is_top_speed(after.top_speed_knots, before.top_speed_knots, message.position?.speed_knots)
}

spec fn has_heard(after: Vessel, before: Vessel, sent: Time?) -> Bool {
  time = sent
    else return after.first_heard == before.first_heard and after.last_heard == before.last_heard
  after.first_heard
      == (if before.first_heard is some(first) and first < time { first } else { time })
    and after.last_heard
      == (if before.last_heard is some(last) and last > time { last } else { time })
}

// Whether a message that was heard at `time` is at least as late as one that was added before it.
spec fn supersedes(time: Time?, earlier: Time?) -> Bool {
  earlier is none or (time is some(new) and earlier is some(kept) and new >= kept)
}

// A part of a summary goes with the time of the message that it came from.
spec fn is_latest_known<T: Exact + Equal>(
  after: (T?, Time?),
  before: (T?, Time?),
  sent: (T?, Time?),
) -> Bool {
  if sent.0 is not none and supersedes(sent.1, before.1) { after == sent } else { after == before }
}

spec fn has_latest_particulars(after: Vessel, before: Vessel, sent: Ship, time: Time?) -> Bool {
  is_latest_known(
    (after.ship.name, after.as_of.name),
    (before.ship.name, before.as_of.name),
    (sent.name, time),
  )
    and is_latest_known(
      (after.ship.call_sign, after.as_of.call_sign),
      (before.ship.call_sign, before.as_of.call_sign),
      (sent.call_sign, time),
    )
    and is_latest_known(
      (after.ship.imo, after.as_of.imo),
      (before.ship.imo, before.as_of.imo),
      (sent.imo, time),
    )
    and is_latest_known(
      (after.ship.official_number, after.as_of.official_number),
      (before.ship.official_number, before.as_of.official_number),
      (sent.official_number, time),
    )
    and is_latest_known(
      (after.ship.ship_type, after.as_of.ship_type),
      (before.ship.ship_type, before.as_of.ship_type),
      (sent.ship_type, time),
    )
    and is_latest_known(
      (after.ship.dimensions, after.as_of.dimensions),
      (before.ship.dimensions, before.as_of.dimensions),
      (sent.dimensions, time),
    )
    and is_latest_known(
      (after.ship.mother_ship_mmsi, after.as_of.mother_ship_mmsi),
      (before.ship.mother_ship_mmsi, before.as_of.mother_ship_mmsi),
      (sent.mother_ship_mmsi, time),
    )
}

// A fix never pairs the latitude of one report with the longitude of another, and never comes from
// a positioning system that has failed.
spec fn has_latest_fix(after: Vessel, before: Vessel, sent: Position?, place: Place) -> Bool {
  if sent?.latitude is some(latitude)
      and sent?.longitude is some(longitude)
      and sent?.fix_mode is none | some(:manual | :dead_reckoning)
      and supersedes(place.time, before.last_fix?.heard_at.time) {
    after.last_fix == Fix { latitude, longitude, heard_at: place }
  } else {
    after.last_fix == before.last_fix
  }
}

spec fn has_counted(after: Vessel, before: Vessel, message: Message, is_duplicate: Bool) -> Bool {
  if is_duplicate {
    return after.messages == before.messages and after.speed_counts == before.speed_counts
  }

  after.messages == before.messages + 1
    and has_counted_speed(after.speed_counts, before.speed_counts, message.position)
}

spec fn has_counted_speed(after: SpeedCounts, before: SpeedCounts, sent: Position?) -> Bool {
  position = sent else return after == before
  speed = position.speed_knots.map(knots => knots.units)
  after.unknown_speed == before.unknown_speed + (if speed is none { 1 } else { 0 })
    and after.stopped == before.stopped + (if speed == 0 { 1 } else { 0 })
    and after.moving == before.moving + (if speed is not none and speed != 0 { 1 } else { 0 })
}

spec fn is_top_speed(after: Tenths?, before: Tenths?, sent: Tenths?) -> Bool {
  speed = sent else return after == before
  if before is some(top) and top >= speed { after == top } else { after == speed }
}

// Swapping two messages that weren't heard at the same time changes nothing. So whatever order the
// logs are named in, an older message never replaces a newer one.
pub proof fn order_is_ignored(
  start: Vessel,
  one: (Message, Place, Bool),
  other: (Message, Place, Bool),
  forward: Vessel,
  backward: Vessel,
) {
  require one.1.time != other.1.time
  require is_after_both(forward, start, one, other), is_after_both(backward, start, other, one)
  claim forward == backward
}

spec fn is_after_both(
  after: Vessel,
  before: Vessel,
  first: (Message, Place, Bool),
  second: (Message, Place, Bool),
) -> Bool {
  any between: Vessel {
    is_next_summary(between, before, first.0, first.1, is_duplicate: first.2)
      and is_next_summary(after, between, second.0, second.1, is_duplicate: second.2)
  }
}

// Two summaries that differ only in their counts still do after a message, whether or not one takes
// it as a duplicate. So --dedupe changes nothing else, however long the logs are.
pub proof fn duplicates_change_only_counts(
  before: Vessel,
  after: Vessel,
  deduped_before: Vessel,
  deduped_after: Vessel,
  message: Message,
  place: Place,
  is_duplicate: Bool,
) {
  require without_counts(deduped_before) == without_counts(before)
  require is_next_summary(after, before, message, place, is_duplicate: false)
  require is_next_summary(deduped_after, deduped_before, message, place, is_duplicate)
  claim without_counts(deduped_after) == without_counts(after)
}

spec fn without_counts(vessel: Vessel) -> Vessel {
  Vessel { ..vessel, messages: 0, speed_counts: SpeedCounts {} }
}
