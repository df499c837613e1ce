import ./voyages { Eta }

// A generated message. Its values are few, so that vessels repeat and speeds are often zero.
type Small = Int where 0 <= it <= 2

type Content =
  | position(speed: Small?, latitude: Small?, longitude: Small?)
  | particulars(name: Small?, imo: Small?)
  | voyage(destination: Small?)

fn message_of(mmsi: Small?, content: Content) -> Message {
  var message = Message { message_type: 0, mmsi: mmsi.map(n => Int(n)) }
  match content {
    :position(speed, latitude, longitude) => message.position = Position {
      latitude: latitude.map(n => Degrees.units(n)),
      longitude: longitude.map(n => Degrees.units(n)),
      is_accurate: false,
      speed_knots: speed.map(n => Tenths.units(n)),
      course_degrees: none,
    }
    :particulars(name, imo) => message.ship = Ship {
      name: name.map(n => "{n}"),
      imo: imo.map(n => Int(n)),
    }
    :voyage(destination) => message.voyage = Voyage {
      destination: destination.map(n => "{n}"),
      eta: Eta { month: none, day: none, hour: none, minute: none },
      draught_meters: none,
    }
  }

  message
}

// Works out one vessel's summary from the whole log.
fn model(log: [Message], mmsi: Int) -> Vessel? {
  own = log.filter(message => message.mmsi == mmsi)
  if own.is_empty() { return none }

  positions = own.filter_map(message => message.position)
  speeds = positions.filter_map(position => position.speed_knots)
  var fixes = List<Fix>()
  for line, message in log {
    if message.mmsi != mmsi { continue }
    latitude = message.position?.latitude else continue
    longitude = message.position?.longitude else continue
    fixes.push(Fix { latitude, longitude, heard_at: Place { file: "log", line } })
  }

  Vessel {
    messages: own.size,
    reports: Reports {
      moving: speeds.count(speed => speed > 0),
      stopped: speeds.count(speed => speed == 0),
      unknown_speed: positions.size - speeds.size,
    },
    top_speed_knots: speeds.max(),
    ship: Ship {
      name: own.filter_map(message => message.ship?.name).last(),
      imo: own.filter_map(message => message.ship?.imo).last(),
    },
    voyage: own.filter_map(message => message.voyage).last(),
    latest_position: positions.last(),
    last_fix: fixes.last(),
  }
}

test "each summary matches a model" (sent: List<(Small?, Content)>) {
  log = sent.map(((mmsi, content)) => message_of(mmsi, content))
  var fleet = Fleet.new()
  for line, message in log { fleet.add(message, Place { file: "log", line }) }

  expect fleet.sorted_mmsis() == [0, 1, 2].filter(mmsi => model(log, mmsi) is not none)
  for mmsi in 0..=2 { expect fleet.by_mmsi.get(mmsi) == model(log, mmsi) }
}

test "every particular outlasts a message that doesn't give it" (ship: Ship) {
  expect updated(ship, Ship {}) == ship
  expect updated(Ship {}, ship) == ship
}
