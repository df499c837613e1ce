import ./positions { FixMode }
import ./samples { start_of_2000 }
import ./voyages { Eta }

// A generated message. Its values are few, so that vessels repeat and speeds are often zero.
type Small = Int where 0 <= it <= 2

type Content =
  | position(speed: Small?, latitude: Small?, longitude: Small?, fix_mode: FixMode?)
  | particulars(Ship)
  | voyage(destination: Small?)

// Types 5 and 19 have two sections, so a message can have several contents.
fn message_of(mmsi: Small?, contents: [Content]) -> Message {
  var message = Message { message_type: 0, mmsi: mmsi.map(n => Int(n)) }
  for content in contents { fill_in(edit message, content) }
  message
}

fn fill_in(edit message: Message, content: Content) {
  match content {
    :position(speed, latitude, longitude, fix_mode) => message.position = Position {
      latitude: latitude.map(n => Degrees.units(n)),
      longitude: longitude.map(n => Degrees.units(n)),
      is_accurate: false,
      speed_knots: speed.map(n => Tenths.units(n)),
      course_degrees: none,
      fix_mode,
    }
    :particulars(ship) => message.ship = ship
    :voyage(destination) => message.voyage = Voyage {
      destination: destination.map(n => "{n}"),
      eta: Eta { month: none, day: none, hour: none, minute: none },
      draught_meters: none,
    }
  }
}

data Heard { message: Message, place: Place, is_duplicate: Bool }

// Works out one vessel's summary from the whole log.
fn model(log: [Heard], mmsi: Int) -> Vessel? {
  // Those with no time come first, and those with equal times stay in order.
  own = log
    .filter(heard => heard.message.mmsi == mmsi)
    .sorted_by(heard => (heard.place.time else 0, heard.place.line))
  if own.is_empty() { return none }

  times = own.filter_map(heard => heard.place.time)
  speeds = own.filter_map(heard => heard.message.position?.speed_knots)
  counted = own.filter(heard => not heard.is_duplicate)
  reports = counted.filter_map(heard => heard.message.position)
  counted_speeds = reports.filter_map(position => position.speed_knots)
  Vessel {
    messages: counted.size,
    first_heard: times.first(),
    last_heard: times.last(),
    speed_counts: SpeedCounts {
      moving: counted_speeds.count(speed => speed > 0),
      stopped: counted_speeds.count(speed => speed == 0),
      unknown_speed: reports.size - counted_speeds.size,
    },
    top_speed_knots: speeds.max(),
    ship: LatestShip {
      name: last_known(own, heard => heard.message.ship?.name),
      call_sign: last_known(own, heard => heard.message.ship?.call_sign),
      imo: last_known(own, heard => heard.message.ship?.imo),
      official_number: last_known(own, heard => heard.message.ship?.official_number),
      ship_type: last_known(own, heard => heard.message.ship?.ship_type),
      dimensions: last_known(own, heard => heard.message.ship?.dimensions),
      mother_ship_mmsi: last_known(own, heard => heard.message.ship?.mother_ship_mmsi),
    },
    voyage: last_known(own, heard => heard.message.voyage),
    position: last_known(own, heard => heard.message.position),
    fix: last_known(own, heard => heard.fix()),
  }
}

fn last_known<T: Copy + Owned>(log: [Heard], part_of: fn(Heard) -> T?) -> Latest<T> {
  last = log.last_where(heard => part_of(heard) is not none) else return Latest {}
  Latest { value: part_of(last), time: last.place.time }
}

fn Heard.fix(self) -> Fix? {
  position = try @message.position
  if position.fix_mode is some(:inoperative) { return none }
  Fix {
    latitude: try position.latitude,
    longitude: try position.longitude,
    file: @place.file,
    line: @place.line,
  }
}

test "each summary matches a model" (sent: List<(Small?, Small?, List<Content>, Bool)>) {
  var fleet = Fleet.new(), log = List<Heard>()
  for line, (mmsi, seconds, contents, is_duplicate) in sent {
    place = Place { file: "log", line, time: seconds.map(n => start_of_2000 + n) }
    log.push(Heard { message: message_of(mmsi, contents), place, is_duplicate })
    fleet.add(log[line].message, place, is_duplicate)
  }

  expect fleet.sorted_mmsis() == [0, 1, 2].filter(mmsi => model(log, mmsi) is not none)
  for mmsi in 0..=2 { expect fleet.by_mmsi.get(mmsi) == model(log, mmsi) }
}

test "every particular outlasts a message that doesn't give it" (ship: Ship, times: [Time?; 2]) {
  var latest = LatestShip {}
  for at, sent in each([ship, Ship {}], [Ship {}, ship]) { latest.add(sent, times[at]) }
  expect latest.values() == ship
}
