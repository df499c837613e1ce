import ./positions { FixMode }
import ./samples { start_of_2000 }
import ./voyages { Eta }

// A generated message. Its values are few, so that vessels repeat and speeds are often zero.
type Small = Int where 0 <= it <= 2

type Content =
  | position(speed: Small?, latitude: Small?, longitude: Small?, fix_mode: FixMode?)
  | particulars(Ship)
  | voyage(destination: Small?)

// Types 5 and 19 have two sections, so a message can have several contents.
fn message_of(mmsi: Small?, contents: [Content]) -> Message {
  var message = Message { message_type: 0, mmsi: mmsi.map(n => Int(n)) }
  for content in contents { fill_in(edit message, content) }
  message
}

fn fill_in(edit message: Message, content: Content) {
  match content {
    :position(speed, latitude, longitude, fix_mode) => message.position = Position {
      latitude: latitude.map(n => Degrees.units(n)),
      longitude: longitude.map(n => Degrees.units(n)),
      is_accurate: false,
      speed_knots: speed.map(n => Tenths.units(n)),
      course_degrees: none,
      fix_mode,
    }
    :particulars(ship) => message.ship = ship
    :voyage(destination) => message.voyage = Voyage {
      destination: destination.map(n => "{n}"),
      eta: Eta { month: none, day: none, hour: none, minute: none },
      draught_meters: none,
    }
  }
}

data Heard { message: Message, place: Place, is_duplicate: Bool }

// Works out one vessel's summary from the whole log.
fn model(log: [Heard], mmsi: Int) -> Vessel? {
  // Those with no time come first, and those with equal times stay in order.
  own = log
    .filter(heard => heard.message.mmsi == mmsi)
    .sorted_by(heard => (heard.place.time else 0, heard.place.line))
  if own.is_empty() { return none }

  times = own.filter_map(heard => heard.place.time)
  positions = own.filter_map(heard => heard.message.position)
  speeds = positions.filter_map(position => position.speed_knots)
  ships = own.filter_map(heard => heard.message.ship)
  counted = own.filter(heard => not heard.is_duplicate)
  reports = counted.filter_map(heard => heard.message.position)
  counted_speeds = reports.filter_map(position => position.speed_knots)
  var fixes = List<Fix>()
  for heard in own {
    if heard.message.position?.fix_mode is some(:inoperative) { continue }
    latitude = heard.message.position?.latitude else continue
    longitude = heard.message.position?.longitude else continue
    fixes.push(Fix { latitude, longitude, heard_at: heard.place })
  }

  Vessel {
    messages: counted.size,
    first_heard: times.first(),
    last_heard: times.last(),
    speed_counts: SpeedCounts {
      moving: counted_speeds.count(speed => speed > 0),
      stopped: counted_speeds.count(speed => speed == 0),
      unknown_speed: reports.size - counted_speeds.size,
    },
    top_speed_knots: speeds.max(),
    ship: Ship {
      name: ships.filter_map(ship => ship.name).last(),
      call_sign: ships.filter_map(ship => ship.call_sign).last(),
      imo: ships.filter_map(ship => ship.imo).last(),
      official_number: ships.filter_map(ship => ship.official_number).last(),
      ship_type: ships.filter_map(ship => ship.ship_type).last(),
      dimensions: ships.filter_map(ship => ship.dimensions).last(),
      mother_ship_mmsi: ships.filter_map(ship => ship.mother_ship_mmsi).last(),
    },
    voyage: own.filter_map(heard => heard.message.voyage).last(),
    latest_position: positions.last(),
    last_fix: fixes.last(),
  }
}

test "each summary matches a model" (sent: List<(Small?, Small?, List<Content>, Bool)>) {
  var fleet = Fleet.new(), log = List<Heard>()
  for line, (mmsi, seconds, contents, is_duplicate) in sent {
    place = Place { file: "log", line, time: seconds.map(n => start_of_2000 + n) }
    log.push(Heard { message: message_of(mmsi, contents), place, is_duplicate })
    fleet.add(log[line].message, place, is_duplicate)
  }

  expect fleet.sorted_mmsis() == [0, 1, 2].filter(mmsi => model(log, mmsi) is not none)
  for mmsi in 0..=2 {
    // `as_of` is never printed.
    expect fleet.by_mmsi.get(mmsi).map(vessel => Vessel { ..vessel, as_of: AsOf {} })
      == model(log, mmsi)
  }
}

test "every particular outlasts a message that doesn't give it" (ship: Ship, times: [Time?; 2]) {
  var vessel = Vessel {}
  for at, sent in each([ship, Ship {}], [Ship {}, ship]) { vessel.add_particulars(sent, times[at]) }
  expect vessel.ship == ship
}
