// The ships in these tests, each with what should be printed if it sends nothing else.
import /src/transmitter {
  Degrees, Knots, Motion, Particulars, degrees, halves_of, knots, sentence_of,
}
import ./expected { OnePlace, PositionJson, Row, SixPlaces }

// The destinations run on into the second fragment, so that a wrong ending would show.
pub const alpha = Particulars {
  mmsi: 244_000_001,
  name: "ALPHA",
  ship_type: 70,
  destination: "ROTTERDAM PILOT WEST",
  eta: [1, 7, 6, 30],
}

pub const alpha_row = Row {
  mmsi: alpha.mmsi,
  name: "ALPHA",
  category: "cargo",
  destination: "ROTTERDAM PILOT WEST",
  eta: "01-07 06:30",
}

pub const bravo = Particulars {
  mmsi: 244_000_002,
  name: "BRAVO",
  ship_type: 80,
  destination: "HAMBURG ELBE ANCHOR",
  eta: [1, 8, 14, 0],
}

pub const bravo_row = Row {
  mmsi: bravo.mmsi,
  name: "BRAVO",
  category: "tanker",
  destination: "HAMBURG ELBE ANCHOR",
  eta: "01-08 14:00",
}

// These two voyages have the same identifiers.
pub const alphas = halves_of(alpha.voyage())
pub const bravos = halves_of(bravo.voyage())

pub const charlie = Particulars {
  mmsi: 244_000_003,
  name: "CHARLIE",
  destination: "ANTWERP DEURGANCKDOK",
}

pub const charlie_row = Row {
  mmsi: charlie.mmsi,
  name: "CHARLIE",
  destination: "ANTWERP DEURGANCKDOK",
}

pub const delta = Particulars {
  mmsi: 244_000_004,
  name: "DELTA",
  destination: "ZEEBRUGGE OUTER PORT",
}

pub const delta_row = Row { mmsi: delta.mmsi, name: "DELTA", destination: "ZEEBRUGGE OUTER PORT" }

pub fn at_berth(mmsi: Int) -> Motion {
  Motion { mmsi, status: 5, speed: knots(0.0), latitude: degrees(51.9), longitude: degrees(4.1) }
}

pub const at_berth_json = PositionJson {
  status: "moored",
  knots: 0.0,
  latitude: 51.9,
  longitude: 4.1,
}

pub fn at_berth_row(mmsi: Int, fix_time: Text? = none) -> Row {
  Row { mmsi, status: "moored", knots: 0.0, latitude: 51.9, longitude: 4.1, fix_time }
}

// A sound line, which has to be decoded whatever is around it.
pub const bystander = sentence_of(at_berth(244_000_009).class_a())
pub const bystander_row = at_berth_row(244_000_009)

pub fn under_way(
  mmsi: Int,
  speed: Knots,
  latitude: Degrees = 51.9,
  longitude: Degrees = 4.1,
) -> Motion {
  Motion {
    mmsi,
    status: 0,
    speed: knots(speed),
    latitude: degrees(latitude),
    longitude: degrees(longitude),
  }
}

pub fn under_way_row(
  mmsi: Int,
  speed: OnePlace?,
  latitude: SixPlaces? = 51.9,
  longitude: SixPlaces? = 4.1,
) -> Row {
  Row { mmsi, status: "under_way_using_engine", knots: speed, latitude, longitude }
}

pub fn under_way_json(
  speed: OnePlace,
  latitude: SixPlaces = 51.9,
  longitude: SixPlaces = 4.1,
) -> PositionJson {
  PositionJson { status: "under_way_using_engine", knots: speed, latitude, longitude }
}
