// Sums up what each vessel has sent. "Latest" goes by time, and then by the order of adding.
import json { Json }
import ./messages { Message }
import ./places { Place }
import ./positions { Degrees, Position, Tenths }
import ./ships { Ship }
import ./summary_rules { is_next_summary }
import ./timestamps { Time }
import ./voyages { Voyage }

pub data Fix { latitude: Degrees, longitude: Degrees, heard_at: Place }

// Counts position reports by their speed.
pub data SpeedCounts { moving: Size = 0, stopped: Size = 0, unknown_speed: Size = 0 }

pub SpeedCounts is Json

// The time of the message that each part of a summary came from. A fix holds its own.
pub data AsOf {
  name: Time? = none,
  call_sign: Time? = none,
  imo: Time? = none,
  official_number: Time? = none,
  ship_type: Time? = none,
  dimensions: Time? = none,
  mother_ship_mmsi: Time? = none,
  voyage: Time? = none,
  latest_position: Time? = none,
}

pub data Vessel {
  messages: Size = 0,
  first_heard: Time? = none,
  last_heard: Time? = none,
  speed_counts: SpeedCounts = SpeedCounts {},
  top_speed_knots: Tenths? = none,

  // Each particular is the latest that was known, since no class B message has them all.
  ship: Ship = Ship {},

  // These two are kept whole, so that an old speed or destination can't pass for the current one.
  voyage: Voyage? = none,
  latest_position: Position? = none,

  last_fix: Fix? = none,
  as_of: AsOf = AsOf {},
}

pub type Fleet { pub readonly by_mmsi: Map<Int, Vessel> }

pub fn Fleet.new() -> Fleet { Fleet { by_mmsi: Map() } }

// A message with no usable MMSI could be from any vessel, so it counts for none.
pub fn Fleet.add(edit self, message: Message, place: Place, is_duplicate: Bool) {
  // A message changes no summary but its sender's.
  claim every other: Int {
    message.mmsi == other or @by_mmsi.get(other) == (old @by_mmsi).get(other)
  }

  // The sender's summary starts out all unknown, and takes in just what the message says.
  claim if message.mmsi is some(sender) {
    before = (old @by_mmsi).get(sender) else Vessel {}
    @by_mmsi.get(sender) is some(summary)
      and is_next_summary(summary, before, message, place, is_duplicate)
  }

  mmsi = message.mmsi else return
  @by_mmsi.get_or_insert(mmsi, Vessel {}).add(message, place, is_duplicate)
}

pub fn Fleet.sorted_mmsis(self) -> List<Int> {
  // Each vessel is listed once, in order.
  claim is_permutation(result, @by_mmsi.keys()) and result.is_sorted()

  @by_mmsi.keys().sorted()
}

fn Vessel.add(edit self, message: Message, place: Place, is_duplicate: Bool) {
  claim is_next_summary(self, old self, message, place, is_duplicate)

  if not is_duplicate {
    @messages += 1
    if message.position is some(position) { @speed_counts.add(position.speed_knots) }
  }

  if place.time is some(time) {
    @first_heard = min(time, @first_heard else time)
    @last_heard = max(time, @last_heard else time)
  }

  if message.position is some(position) { @add_position(position, place) }
  if message.ship is some(ship) { @add_particulars(ship, place.time) }
  keep_latest(edit @voyage, edit @as_of.voyage, message.voyage, place.time)
}

fn SpeedCounts.add(edit self, speed_knots: Tenths?) {
  // Only a speed of zero counts as stopped, and only a missing one as unknown.
  claim (@stopped > old @stopped) == (speed_knots is some(speed) and speed == 0)
  claim (@unknown_speed > old @unknown_speed) == (speed_knots is none)

  if speed_knots is some(speed) {
    if speed == 0 { @stopped += 1 } else { @moving += 1 }
  } else {
    @unknown_speed += 1
  }
}

fn Vessel.add_position(edit self, position: Position, place: Place) {
  // No speed is made up for a ship that gave none.
  claim if position.speed_knots is none { @top_speed_knots == old @top_speed_knots }

  keep_latest(edit @latest_position, edit @as_of.latest_position, position, place.time)
  if position.latitude is some(latitude)
      and position.longitude is some(longitude)
      and position.fix_mode is not some(:inoperative)
      and not is_older(place.time, @last_fix?.heard_at.time) {
    @last_fix = Fix { latitude, longitude, heard_at: place }
  }

  if position.speed_knots is some(speed) {
    @top_speed_knots = max(speed, @top_speed_knots else speed)
  }
}

fn Vessel.add_particulars(edit self, news: Ship, time: Time?) {
  keep_latest(edit @ship.name, edit @as_of.name, news.name, time)
  keep_latest(edit @ship.call_sign, edit @as_of.call_sign, news.call_sign, time)
  keep_latest(edit @ship.imo, edit @as_of.imo, news.imo, time)
  keep_latest(edit @ship.official_number, edit @as_of.official_number, news.official_number, time)
  keep_latest(edit @ship.ship_type, edit @as_of.ship_type, news.ship_type, time)
  keep_latest(edit @ship.dimensions, edit @as_of.dimensions, news.dimensions, time)
  keep_latest(
    edit @ship.mother_ship_mmsi,
    edit @as_of.mother_ship_mmsi,
    news.mother_ship_mmsi,
    time,
  )
}

fn keep_latest<T: Copy + Owned>(edit kept: T?, edit kept_time: Time?, sent: T?, time: Time?) {
  if sent is none or is_older(time, kept_time) { return }

  kept = sent
  kept_time = time
}

// A message with no time is older than any that has one.
fn is_older(time: Time?, other: Time?) -> Bool {
  other_seconds = other else return false
  seconds = time else return true
  seconds < other_seconds
}
