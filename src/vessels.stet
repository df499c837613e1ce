// Sums up what each vessel has sent. "Latest" means latest in the logs, as messages carry no date.
import json { Json }
import ./messages { Message }
import ./positions { Degrees, Position, Tenths }
import ./ships { Ship }
import ./timestamps { Time }
import ./voyages { Voyage }

pub data Place { file: Text, line: Int, time: Time? }

pub data Fix { latitude: Degrees, longitude: Degrees, heard_at: Place }

// Counts position reports by their speed.
pub data Reports { moving: Size = 0, stopped: Size = 0, unknown_speed: Size = 0 }

pub Reports is Json

pub data Vessel {
  messages: Size = 0,
  first_heard: Time? = none,
  last_heard: Time? = none,
  reports: Reports = Reports {},
  top_speed_knots: Tenths? = none,

  // Each particular is the latest that was known, since no class B message has them all.
  ship: Ship = Ship {},

  // These two are kept whole, so that an old speed or destination can't pass for the current one.
  voyage: Voyage? = none,
  latest_position: Position? = none,

  last_fix: Fix? = none,
}

pub type Fleet { pub readonly by_mmsi: Map<Int, Vessel> }

pub fn Fleet.new() -> Fleet { Fleet { by_mmsi: Map() } }

// Says what one more message does to a summary, in every part.
spec fn is_next_summary(after: Vessel, before: Vessel, message: Message, place: Place) -> Bool {
  after.messages == before.messages + 1
    and has_heard(after, before, place.time)
    and is_latest_known(after.voyage, before.voyage, message.voyage)
    and is_latest_known(after.latest_position, before.latest_position, message.position)
    and has_latest_particulars(after.ship, before.ship, message.ship else Ship {})
    and has_latest_fix(after, before, message.position, place)
    and has_counted_speed(after.reports, before.reports, message.position)
    and is_top_speed(after.top_speed_knots, before.top_speed_knots, message.position?.speed_knots)
}

spec fn has_heard(after: Vessel, before: Vessel, sent: Time?) -> Bool {
  time = sent
    else return after.first_heard == before.first_heard and after.last_heard == before.last_heard
  after.first_heard
      == (if before.first_heard is some(first) and first < time { first } else { time })
    and after.last_heard
      == (if before.last_heard is some(last) and last > time { last } else { time })
}

spec fn is_latest_known<T: Exact + Equal>(after: T?, before: T?, sent: T?) -> Bool {
  if sent is none { after == before } else { after == sent }
}

spec fn has_latest_particulars(after: Ship, before: Ship, sent: Ship) -> Bool {
  is_latest_known(after.name, before.name, sent.name)
    and is_latest_known(after.call_sign, before.call_sign, sent.call_sign)
    and is_latest_known(after.imo, before.imo, sent.imo)
    and is_latest_known(after.official_number, before.official_number, sent.official_number)
    and is_latest_known(after.ship_type, before.ship_type, sent.ship_type)
    and is_latest_known(after.dimensions, before.dimensions, sent.dimensions)
    and is_latest_known(after.mother_ship_mmsi, before.mother_ship_mmsi, sent.mother_ship_mmsi)
}

// A fix never pairs the latitude of one report with the longitude of another.
spec fn has_latest_fix(after: Vessel, before: Vessel, sent: Position?, place: Place) -> Bool {
  if sent?.latitude is some(latitude) and sent?.longitude is some(longitude) {
    after.last_fix == Fix { latitude, longitude, heard_at: place }
  } else {
    after.last_fix == before.last_fix
  }
}

spec fn has_counted_speed(after: Reports, before: Reports, sent: Position?) -> Bool {
  position = sent else return after == before
  speed = position.speed_knots.map(knots => knots.units)
  after.unknown_speed == before.unknown_speed + (if speed is none { 1 } else { 0 })
    and after.stopped == before.stopped + (if speed == 0 { 1 } else { 0 })
    and after.moving == before.moving + (if speed is not none and speed != 0 { 1 } else { 0 })
}

spec fn is_top_speed(after: Tenths?, before: Tenths?, sent: Tenths?) -> Bool {
  speed = sent else return after == before
  if before is some(top) and top >= speed { after == top } else { after == speed }
}

// A message with no usable MMSI could be from any vessel, so it counts for none.
pub fn Fleet.add(edit self, message: Message, place: Place) {
  // A message changes no summary but its sender's.
  claim every other: Int {
    message.mmsi == other or @by_mmsi.get(other) == (old @by_mmsi).get(other)
  }

  // The sender's summary starts out all unknown, and takes in just what the message says.
  claim if message.mmsi is some(sender) {
    @by_mmsi.get(sender) is some(summary)
      and is_next_summary(summary, (old @by_mmsi).get(sender) else Vessel {}, message, place)
  }

  mmsi = message.mmsi else return
  @by_mmsi.get_or_insert(mmsi, Vessel {}).add(message, place)
}

pub fn Fleet.sorted_mmsis(self) -> List<Int> {
  // Each vessel is listed once, in order.
  claim is_permutation(result, @by_mmsi.keys()) and result.is_sorted()

  @by_mmsi.keys().sorted()
}

fn Vessel.add(edit self, message: Message, place: Place) {
  claim is_next_summary(self, old self, message, place)

  @messages += 1
  if place.time is some(time) {
    @first_heard = min(time, @first_heard else time)
    @last_heard = max(time, @last_heard else time)
  }

  if message.position is some(position) { @add_position(position, place) }
  if message.ship is some(ship) { @ship = updated(@ship, ship) }
  if message.voyage is some(voyage) { @voyage = voyage }
}

fn Vessel.add_position(edit self, position: Position, place: Place) {
  // Only a speed of zero counts as stopped, and no speed is made up for a ship that gave none.
  claim (@reports.stopped > old @reports.stopped)
    == (position.speed_knots is some(speed) and speed == 0)
  claim (@reports.unknown_speed > old @reports.unknown_speed) == (position.speed_knots is none)
  claim if position.speed_knots is none { @top_speed_knots == old @top_speed_knots }

  @latest_position = position
  if position.latitude is some(latitude) and position.longitude is some(longitude) {
    @last_fix = Fix { latitude, longitude, heard_at: place }
  }

  if position.speed_knots is some(speed) {
    if speed == 0 { @reports.stopped += 1 } else { @reports.moving += 1 }
    @top_speed_knots = max(speed, @top_speed_knots else speed)
  } else {
    @reports.unknown_speed += 1
  }
}

fn updated(known: Ship, news: Ship) -> Ship {
  Ship {
    name: news.name else known.name,
    call_sign: news.call_sign else known.call_sign,
    imo: news.imo else known.imo,
    official_number: news.official_number else known.official_number,
    ship_type: news.ship_type else known.ship_type,
    dimensions: news.dimensions else known.dimensions,
    mother_ship_mmsi: news.mother_ship_mmsi else known.mother_ship_mmsi,
  }
}
