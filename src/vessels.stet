// Sums up what each vessel has sent. "Latest" goes by time, and then by the order of adding.
import json { Json }
import ./messages { Message }
import ./places { Place }
import ./positions { Degrees, Position, Tenths }
import ./ships { Ship }
import ./timestamps { Time }
import ./voyages { Voyage }

pub data Fix { latitude: Degrees, longitude: Degrees, heard_at: Place }

// Counts position reports by their speed.
pub data SpeedCounts { moving: Size = 0, stopped: Size = 0, unknown_speed: Size = 0 }

pub SpeedCounts is Json

// The time of the message that each part of a summary came from. A fix holds its own.
pub data AsOf {
  name: Time? = none,
  call_sign: Time? = none,
  imo: Time? = none,
  official_number: Time? = none,
  ship_type: Time? = none,
  dimensions: Time? = none,
  mother_ship_mmsi: Time? = none,
  voyage: Time? = none,
  latest_position: Time? = none,
}

pub data Vessel {
  messages: Size = 0,
  first_heard: Time? = none,
  last_heard: Time? = none,
  speed_counts: SpeedCounts = SpeedCounts {},
  top_speed_knots: Tenths? = none,

  // Each particular is the latest that was known, since no class B message has them all.
  ship: Ship = Ship {},

  // These two are kept whole, so that an old speed or destination can't pass for the current one.
  voyage: Voyage? = none,
  latest_position: Position? = none,

  last_fix: Fix? = none,
  as_of: AsOf = AsOf {},
}

pub type Fleet { pub readonly by_mmsi: Map<Int, Vessel> }

pub fn Fleet.new() -> Fleet { Fleet { by_mmsi: Map() } }

// Says what one more message does to a summary, in every part.
spec fn is_next_summary(
  after: Vessel,
  before: Vessel,
  message: Message,
  place: Place,
  is_duplicate: Bool,
) -> Bool {
  has_counted(after, before, message, is_duplicate)
    and has_heard(after, before, place.time)
    and is_latest_known(
      (after.voyage, after.as_of.voyage),
      (before.voyage, before.as_of.voyage),
      (message.voyage, place.time),
    )
    and is_latest_known(
      (after.latest_position, after.as_of.latest_position),
      (before.latest_position, before.as_of.latest_position),
      (message.position, place.time),
    )
    and has_latest_particulars(after, before, message.ship else Ship {}, place.time)
    and has_latest_fix(after, before, message.position, place)
    and is_top_speed(after.top_speed_knots, before.top_speed_knots, message.position?.speed_knots)
}

spec fn has_heard(after: Vessel, before: Vessel, sent: Time?) -> Bool {
  time = sent
    else return after.first_heard == before.first_heard and after.last_heard == before.last_heard
  after.first_heard
      == (if before.first_heard is some(first) and first < time { first } else { time })
    and after.last_heard
      == (if before.last_heard is some(last) and last > time { last } else { time })
}

// Whether a message that was heard at `time` is at least as late as one that was added before it.
spec fn supersedes(time: Time?, earlier: Time?) -> Bool {
  earlier is none or (time is some(new) and earlier is some(kept) and new >= kept)
}

// A part of a summary goes with the time of the message that it came from.
spec fn is_latest_known<T: Exact + Equal>(
  after: (T?, Time?),
  before: (T?, Time?),
  sent: (T?, Time?),
) -> Bool {
  if sent.0 is not none and supersedes(sent.1, before.1) { after == sent } else { after == before }
}

spec fn has_latest_particulars(after: Vessel, before: Vessel, sent: Ship, time: Time?) -> Bool {
  is_latest_known(
    (after.ship.name, after.as_of.name),
    (before.ship.name, before.as_of.name),
    (sent.name, time),
  )
    and is_latest_known(
      (after.ship.call_sign, after.as_of.call_sign),
      (before.ship.call_sign, before.as_of.call_sign),
      (sent.call_sign, time),
    )
    and is_latest_known(
      (after.ship.imo, after.as_of.imo),
      (before.ship.imo, before.as_of.imo),
      (sent.imo, time),
    )
    and is_latest_known(
      (after.ship.official_number, after.as_of.official_number),
      (before.ship.official_number, before.as_of.official_number),
      (sent.official_number, time),
    )
    and is_latest_known(
      (after.ship.ship_type, after.as_of.ship_type),
      (before.ship.ship_type, before.as_of.ship_type),
      (sent.ship_type, time),
    )
    and is_latest_known(
      (after.ship.dimensions, after.as_of.dimensions),
      (before.ship.dimensions, before.as_of.dimensions),
      (sent.dimensions, time),
    )
    and is_latest_known(
      (after.ship.mother_ship_mmsi, after.as_of.mother_ship_mmsi),
      (before.ship.mother_ship_mmsi, before.as_of.mother_ship_mmsi),
      (sent.mother_ship_mmsi, time),
    )
}

// A fix never pairs the latitude of one report with the longitude of another, and never comes from
// a positioning system that has failed.
spec fn has_latest_fix(after: Vessel, before: Vessel, sent: Position?, place: Place) -> Bool {
  if sent?.latitude is some(latitude)
      and sent?.longitude is some(longitude)
      and sent?.fix_mode is none | some(:manual | :dead_reckoning)
      and supersedes(place.time, before.last_fix?.heard_at.time) {
    after.last_fix == Fix { latitude, longitude, heard_at: place }
  } else {
    after.last_fix == before.last_fix
  }
}

spec fn has_counted(after: Vessel, before: Vessel, message: Message, is_duplicate: Bool) -> Bool {
  if is_duplicate {
    return after.messages == before.messages and after.speed_counts == before.speed_counts
  }

  after.messages == before.messages + 1
    and has_counted_speed(after.speed_counts, before.speed_counts, message.position)
}

spec fn has_counted_speed(after: SpeedCounts, before: SpeedCounts, sent: Position?) -> Bool {
  position = sent else return after == before
  speed = position.speed_knots.map(knots => knots.units)
  after.unknown_speed == before.unknown_speed + (if speed is none { 1 } else { 0 })
    and after.stopped == before.stopped + (if speed == 0 { 1 } else { 0 })
    and after.moving == before.moving + (if speed is not none and speed != 0 { 1 } else { 0 })
}

spec fn is_top_speed(after: Tenths?, before: Tenths?, sent: Tenths?) -> Bool {
  speed = sent else return after == before
  if before is some(top) and top >= speed { after == top } else { after == speed }
}

// A message with no usable MMSI could be from any vessel, so it counts for none.
pub fn Fleet.add(edit self, message: Message, place: Place, is_duplicate: Bool) {
  // A message changes no summary but its sender's.
  claim every other: Int {
    message.mmsi == other or @by_mmsi.get(other) == (old @by_mmsi).get(other)
  }

  // The sender's summary starts out all unknown, and takes in just what the message says.
  claim if message.mmsi is some(sender) {
    before = (old @by_mmsi).get(sender) else Vessel {}
    @by_mmsi.get(sender) is some(summary)
      and is_next_summary(summary, before, message, place, is_duplicate)
  }

  mmsi = message.mmsi else return
  @by_mmsi.get_or_insert(mmsi, Vessel {}).add(message, place, is_duplicate)
}

// Swapping two messages that weren't heard at the same time changes nothing. So whatever order the
// logs are named in, an older message never replaces a newer one.
pub proof fn order_is_ignored(
  start: Vessel,
  one: (Message, Place, Bool),
  other: (Message, Place, Bool),
  forward: Vessel,
  backward: Vessel,
) {
  require one.1.time != other.1.time
  require is_after_both(forward, start, one, other), is_after_both(backward, start, other, one)
  claim forward == backward
}

spec fn is_after_both(
  after: Vessel,
  before: Vessel,
  first: (Message, Place, Bool),
  second: (Message, Place, Bool),
) -> Bool {
  any between: Vessel {
    is_next_summary(between, before, first.0, first.1, is_duplicate: first.2)
      and is_next_summary(after, between, second.0, second.1, is_duplicate: second.2)
  }
}

// Two summaries that differ only in their counts still do after a message, whether or not one takes
// it as a duplicate. So --dedupe changes nothing else, however long the logs are.
pub proof fn duplicates_change_only_counts(
  before: Vessel,
  after: Vessel,
  deduped_before: Vessel,
  deduped_after: Vessel,
  message: Message,
  place: Place,
  is_duplicate: Bool,
) {
  require without_counts(deduped_before) == without_counts(before)
  require is_next_summary(after, before, message, place, is_duplicate: false)
  require is_next_summary(deduped_after, deduped_before, message, place, is_duplicate)
  claim without_counts(deduped_after) == without_counts(after)
}

spec fn without_counts(vessel: Vessel) -> Vessel {
  Vessel { ..vessel, messages: 0, speed_counts: SpeedCounts {} }
}

pub fn Fleet.sorted_mmsis(self) -> List<Int> {
  // Each vessel is listed once, in order.
  claim is_permutation(result, @by_mmsi.keys()) and result.is_sorted()

  @by_mmsi.keys().sorted()
}

fn Vessel.add(edit self, message: Message, place: Place, is_duplicate: Bool) {
  claim is_next_summary(self, old self, message, place, is_duplicate)

  if not is_duplicate {
    @messages += 1
    if message.position is some(position) { @speed_counts.add(position.speed_knots) }
  }

  if place.time is some(time) {
    @first_heard = min(time, @first_heard else time)
    @last_heard = max(time, @last_heard else time)
  }

  if message.position is some(position) { @add_position(position, place) }
  if message.ship is some(ship) { @add_particulars(ship, place.time) }
  keep_latest(edit @voyage, edit @as_of.voyage, message.voyage, place.time)
}

fn SpeedCounts.add(edit self, speed_knots: Tenths?) {
  // Only a speed of zero counts as stopped, and only a missing one as unknown.
  claim (@stopped > old @stopped) == (speed_knots is some(speed) and speed == 0)
  claim (@unknown_speed > old @unknown_speed) == (speed_knots is none)

  if speed_knots is some(speed) {
    if speed == 0 { @stopped += 1 } else { @moving += 1 }
  } else {
    @unknown_speed += 1
  }
}

fn Vessel.add_position(edit self, position: Position, place: Place) {
  // No speed is made up for a ship that gave none.
  claim if position.speed_knots is none { @top_speed_knots == old @top_speed_knots }

  keep_latest(edit @latest_position, edit @as_of.latest_position, position, place.time)
  if position.latitude is some(latitude)
      and position.longitude is some(longitude)
      and position.fix_mode is not some(:inoperative)
      and not is_older(place.time, @last_fix?.heard_at.time) {
    @last_fix = Fix { latitude, longitude, heard_at: place }
  }

  if position.speed_knots is some(speed) {
    @top_speed_knots = max(speed, @top_speed_knots else speed)
  }
}

fn Vessel.add_particulars(edit self, news: Ship, time: Time?) {
  keep_latest(edit @ship.name, edit @as_of.name, news.name, time)
  keep_latest(edit @ship.call_sign, edit @as_of.call_sign, news.call_sign, time)
  keep_latest(edit @ship.imo, edit @as_of.imo, news.imo, time)
  keep_latest(edit @ship.official_number, edit @as_of.official_number, news.official_number, time)
  keep_latest(edit @ship.ship_type, edit @as_of.ship_type, news.ship_type, time)
  keep_latest(edit @ship.dimensions, edit @as_of.dimensions, news.dimensions, time)
  keep_latest(
    edit @ship.mother_ship_mmsi,
    edit @as_of.mother_ship_mmsi,
    news.mother_ship_mmsi,
    time,
  )
}

fn keep_latest<T: Copy + Owned>(edit kept: T?, edit kept_time: Time?, sent: T?, time: Time?) {
  if sent is none or is_older(time, kept_time) { return }

  kept = sent
  kept_time = time
}

// A message with no time is older than any that has one.
fn is_older(time: Time?, other: Time?) -> Bool {
  other_seconds = other else return false
  seconds = time else return true
  seconds < other_seconds
}
