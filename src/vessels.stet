// Sums up what each vessel has sent. "Latest" goes by time, and then by the order of adding.
import json { Json }
import ./messages { Message }
import ./places { Place }
import ./positions { Degrees, Position, Tenths }
import ./ships { Dimensions, Ship, ShipType }
import ./summary_rules { has_values_of, is_next_summary }
import ./timestamps { Time }
import ./voyages { Voyage }

// A part of a summary, and the time of the message that it came from.
pub data Latest<T: Copy + Owned> { value: T? = none, time: Time? = none }

// Known coordinates, and the line that gave them.
pub data Fix { latitude: Degrees, longitude: Degrees, file: Text, line: Int }

// Counts position reports by their speed.
pub data SpeedCounts { moving: Size = 0, stopped: Size = 0, unknown_speed: Size = 0 }

pub SpeedCounts is Json

// Each particular is the latest that was known, since no class B message has them all.
pub data LatestShip {
  name: Latest<Text> = Latest {},
  call_sign: Latest<Text> = Latest {},
  imo: Latest<Int> = Latest {},
  official_number: Latest<Int> = Latest {},
  ship_type: Latest<ShipType> = Latest {},
  dimensions: Latest<Dimensions> = Latest {},
  mother_ship_mmsi: Latest<Text> = Latest {},
}

pub data Vessel {
  messages: Size = 0,
  first_heard: Time? = none,
  last_heard: Time? = none,
  speed_counts: SpeedCounts = SpeedCounts {},
  top_speed_knots: Tenths? = none,
  ship: LatestShip = LatestShip {},

  // These two are kept whole, so that an old speed or destination can't pass for the current one.
  voyage: Latest<Voyage> = Latest {},
  position: Latest<Position> = Latest {},

  fix: Latest<Fix> = Latest {},
}

pub type Fleet { pub readonly by_mmsi: Map<Int, Vessel> }

pub fn Fleet.new() -> Fleet { Fleet { by_mmsi: Map() } }

// A message with no usable MMSI could be from any vessel, so it counts for none.
pub fn Fleet.add(edit self, message: Message, place: Place, is_duplicate: Bool) {
  // A message changes no summary but its sender's.
  claim every other: Int {
    message.mmsi == other or @by_mmsi.get(other) == (old @by_mmsi).get(other)
  }

  // The sender's summary starts out all unknown, and takes in just what the message says.
  claim if message.mmsi is some(sender) {
    before = (old @by_mmsi).get(sender) else Vessel {}
    @by_mmsi.get(sender) is some(summary)
      and is_next_summary(summary, before, message, place, is_duplicate)
  }

  mmsi = message.mmsi else return
  @by_mmsi.get_or_insert(mmsi, Vessel {}).add(message, place, is_duplicate)
}

pub fn Fleet.sorted_mmsis(self) -> List<Int> {
  // Each vessel is listed once, in order.
  claim is_permutation(result, @by_mmsi.keys()) and result.is_sorted()

  @by_mmsi.keys().sorted()
}

fn Vessel.add(edit self, message: Message, place: Place, is_duplicate: Bool) {
  claim is_next_summary(self, old self, message, place, is_duplicate)

  if not is_duplicate {
    @messages += 1
    if message.position is some(position) { @speed_counts.add(position.speed_knots) }
  }

  if place.time is some(time) {
    @first_heard = min(time, @first_heard else time)
    @last_heard = max(time, @last_heard else time)
  }

  if message.position is some(position) { @add_position(position, place) }
  if message.ship is some(ship) { @ship.add(ship, place.time) }
  @voyage.add(message.voyage, place.time)
}

fn SpeedCounts.add(edit self, speed_knots: Tenths?) {
  if speed_knots is some(speed) {
    if speed == 0 { @stopped += 1 } else { @moving += 1 }
  } else {
    @unknown_speed += 1
  }
}

fn Vessel.add_position(edit self, position: Position, place: Place) {
  @position.add(position, place.time)

  // The time is tested first, to save copying the file's name for a fix that's too old.
  if position.latitude is some(latitude)
      and position.longitude is some(longitude)
      and position.fix_mode is not some(:inoperative)
      and not is_older(place.time, @fix.time) {
    fix = Fix { latitude, longitude, file: place.file, line: place.line }
    @fix = Latest { value: fix, time: place.time }
  }

  if position.speed_knots is some(speed) {
    @top_speed_knots = max(speed, @top_speed_knots else speed)
  }
}

fn LatestShip.add(edit self, news: Ship, time: Time?) {
  @name.add(news.name, time)
  @call_sign.add(news.call_sign, time)
  @imo.add(news.imo, time)
  @official_number.add(news.official_number, time)
  @ship_type.add(news.ship_type, time)
  @dimensions.add(news.dimensions, time)
  @mother_ship_mmsi.add(news.mother_ship_mmsi, time)
}

pub fn LatestShip.values(self) -> Ship {
  claim has_values_of(result, self)

  Ship {
    name: @name.value,
    call_sign: @call_sign.value,
    imo: @imo.value,
    official_number: @official_number.value,
    ship_type: @ship_type.value,
    dimensions: @dimensions.value,
    mother_ship_mmsi: @mother_ship_mmsi.value,
  }
}

fn Latest.add(edit self, sent: T?, time: Time?) {
  if sent is none or is_older(time, @time) { return }

  @value = sent
  @time = time
}

// A message with no time is older than any that has one.
fn is_older(time: Time?, other: Time?) -> Bool {
  other_seconds = other else return false
  seconds = time else return true
  seconds < other_seconds
}
