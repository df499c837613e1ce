// What a vessel's summary holds, as JSON and in the table.
import server/scenarios { CommandResult, run_command, write_file }
import /src/main { run_for_table, with_tool }
import /src/samples { moored, moored_fragments, voyage_end, voyage_start }
import /src/transmitter {
  Motion, Particulars, armored, bits_of, degrees, halves_of, heard_at, long_range, report_at,
  sealed, sentence_of, tag_block, voyage_at,
}
import ./expected { FixJson, PositionJson, RecordJson, Row, ShipJson, VesselJson, table_of }
import ./ships { under_way, under_way_json, under_way_row }

// These first two tests spell their output out, since its form is what they are about.
test "each vessel is summed up across the logs, in order of MMSI" with scenarios {
  with_tool(() => {
    write_file("a", "{moored}\n{voyage_start}\n{voyage_end}\n")
    write_file("b", "{sentence_of(Motion { mmsi: 0 }.class_a())}\n{moored}\n")
    expect run_command("a b").stdout.lines()[4..] == [
      `{"kind":"vessel","mmsi":"351759000","messages":1,"first_heard":null,"last_heard":null,`
        + `"reports":{"moving":0,"stopped":0,"unknown_speed":0},"top_speed_knots":null,`
        + `"ship":{"name":"EVER DIADEM","call_sign":"3FOF8","imo":9134270,`
        + `"official_number":null,"ship_type":{"code":70,"category":"cargo"},`
        + `"dimensions":{"length_meters":295,"beam_meters":32,`
        + `"to_bow":225,"to_stern":70,"to_port":1,"to_starboard":31},"mother_ship_mmsi":null},`
        + `"voyage":{"destination":"NEW YORK","eta":{"month":5,"day":15,"hour":14,"minute":0},`
        + `"draught_meters":12.2}`
        + `,"latest_position":null,"last_fix":null}`,
      `{"kind":"vessel","mmsi":"477553000","messages":2,"first_heard":null,"last_heard":null,`
        + `"reports":{"moving":0,"stopped":2,"unknown_speed":0},"top_speed_knots":0.0,`
        + `"ship":{"name":null,"call_sign":null,"imo":null,"official_number":null,`
        + `"ship_type":null,"dimensions":null,"mother_ship_mmsi":null},"voyage":null,`
        + `"latest_position":`
        + `{"latitude":47.582833,"longitude":-122.345833,"is_accurate":false,`
        + `"speed_knots":0.0,"course_degrees":51.0,"heading_degrees":181,"status":"moored",`
        + `"turn":"straight","turn_degrees_per_minute":0.00,"utc_second":15,"fix_mode":null}`
        + `,"last_fix":{"latitude":47.582833,"longitude":-122.345833,`
        + `"heard_at":{"file":"b","line":2,"time":null}}}`,
    ]
  })
}

test "the table tells a stopped ship from one that gave no speed" with scenarios {
  with_tool(() => {
    no_speed = sentence_of(Motion {}.class_a())
    expect run_command("--table", input: "{voyage_start}\n{moored}\n{voyage_end}\n{no_speed}\n")
      == CommandResult {
        stdout: """
          MMSI       NAME         CATEGORY  MESSAGES   LATITUDE    LONGITUDE    KNOTS  STATUS   DESTINATION  ETA          FIX_TIME
          002345678  unknown      unknown          1    unknown      unknown  unknown  unknown  unknown      unknown      unknown
          351759000  EVER DIADEM  cargo            1    unknown      unknown  unknown  unknown  NEW YORK     05-15 14:00  unknown
          477553000  unknown      unknown          1  47.582833  -122.345833      0.0  moored   unknown      unknown      unknown

          """,
      }
  })
}

fn log_of(messages: [Text]) -> Text { messages.map(bits => sentence_of(bits) + "\n").join("") }

// Returns the first vessel's cells, with a space between them.
fn table_row(messages: [Text]) -> Text {
  run_command("--table", input: log_of(messages)).stdout.lines()[1].words().list().join(" ")
}

const steaming = Motion { status: 0, speed: 123, latitude: 600_000, longitude: -1_200_000 }

test "the table has the latest speed and status, and the latest position that was known"
    with scenarios {
  with_tool(() => {
    first = steaming.class_a()
    slower = Motion { status: 7, speed: 5, latitude: 0, longitude: 0 }.class_a()
    expect table_row([first, slower])
      == "002345678 unknown unknown 2 0.000000 0.000000 0.5 fishing unknown unknown unknown"
    expect table_row([first, Motion { status: 6, speed: 0, latitude: 0 }.class_a()])
      == "002345678 unknown unknown 2 1.000000 -2.000000 0.0 aground unknown unknown unknown"
    expect table_row([first, Motion {}.class_a()])
      == "002345678 unknown unknown 2 1.000000 -2.000000 unknown unknown unknown unknown unknown"
  })
}

test "the table has the latest voyage, and the latest particulars that were known" with scenarios {
  with_tool(() => {
    first = Particulars { name: "OLD", ship_type: 70, destination: "HULL", eta: [1, 2, 3, 4] }
    second = Particulars { name: "NEW", ship_type: 80, destination: "OSLO", eta: [0, 9, 0, 60] }
    expect table_row([first.voyage(), second.voyage()])
      == "002345678 NEW tanker 2 unknown unknown unknown unknown OSLO ??-09 00:?? unknown"
    expect table_row([first.voyage(), Particulars {}.voyage()])
      == "002345678 OLD cargo 2 unknown unknown unknown unknown unknown unknown unknown"
  })
}

test "a summary keeps the top speed apart from the latest one" with scenarios {
  with_tool(() => {
    stopped = Motion { speed: 0 }.class_b()
    input = log_of([stopped, steaming.class_a(), stopped, Motion {}.class_b()])
    summary = VesselJson {
      mmsi: steaming.mmsi,
      messages: 4,
      moving: 1,
      stopped: 2,
      unknown_speed: 1,
      top_speed: 12.3,
      latest_position: PositionJson {},
      last_fix: FixJson { position: PositionJson { latitude: 1.0, longitude: -2.0 }, line: 2 },
    }

    expect run_command("", input).stdout.lines()[4..] == summary.line().lines()
  })
}

test "a fix in a long message was heard at its first line" with scenarios {
  (first, second) = moored_fragments()
  with_tool(() => {
    expect run_command("", input: "\n{first}\n{second}\n").stdout
      .ends_with(`"heard_at":{"file":"-","line":2,"time":null}}}` + "\n")
  })
}

test "a fix with a time is later than one without" with scenarios {
  with_tool(() => {
    mmsi = 244_000_001
    voyage = halves_of(
      Particulars { mmsi, name: "ALPHA", ship_type: 70, destination: "ROTTERDAM" }.voyage()
    )
    log = [
      tag_block("g:1-2-7,s:north") + voyage.start,
      sentence_of(under_way(mmsi, speed: 12.0, latitude: 51.95).class_a(), channel: "B"),
      tag_block("g:2-2-7,c:1799211660") + voyage.end,
      report_at("05:00:00", under_way(mmsi, speed: 10.0), receiver: "south"),
    ]

    (untimed, timed) = (under_way_json(speed: 12.0, latitude: 51.95), under_way_json(speed: 10.0))
    ship = ShipJson { name: "ALPHA", ship_type: (70, "cargo") }
    summary = VesselJson {
      mmsi,
      messages: 3,
      first_heard: "05:00:00",
      last_heard: "05:01:00",
      moving: 2,
      top_speed: 12.0,
      ship,
      destination: "ROTTERDAM",
      latest_position: timed,
      last_fix: FixJson { position: timed, line: 4, time: "05:00:00" },
    }

    expect run_command("", input: log.join("\n")) == CommandResult {
      stdout: RecordJson { lines: [2], channel: "B", mmsi }.position(untimed)
        + RecordJson { lines: [1, 3], time: "05:01:00", receiver: "north", mmsi }.voyage(
          ship,
          "ROTTERDAM",
        )
        + RecordJson { lines: [4], time: "05:00:00", receiver: "south", mmsi }.position(timed)
        + summary.line(),
    }
  })
}

test "a failed positioning system gives no fix, but a manual or estimated position does"
    with scenarios {
  with_tool(() => {
    // A report gives one of these in place of its second.
    (manual, estimated, failed) = (61, 62, 63)
    log = [
      report_at("05:00:00", under_way(1, speed: 10.0)),
      report_at("05:00:10", Motion {
        mmsi: 1,
        status: 0,
        latitude: 0,
        longitude: 0,
        second: failed,
      }),
      report_at("05:00:11", Motion { ..under_way(2, speed: 10.0), second: failed }),
      report_at("05:00:12", Motion { ..under_way(3, speed: 10.0), second: estimated }),
      report_at("05:00:13", Motion {
        ..under_way(4, speed: 10.0),
        latitude: 0,
        longitude: 0,
        second: manual,
      }),
    ]
    expect run_for_table(log) == CommandResult {
      stdout: table_of([
        Row { ..under_way_row(1, speed: none), messages: 2, fix_time: "05:00:00" },
        under_way_row(2, speed: 10.0, latitude: none, longitude: none),
        Row { ..under_way_row(3, speed: 10.0), fix_time: "05:00:12" },
        Row {
          ..under_way_row(4, speed: 10.0, latitude: 0.0, longitude: 0.0),
          fix_time: "05:00:13",
        },
      ]),
    }
  })
}

test "each part of a summary is the latest by time, across the logs" with scenarios {
  with_tool(() => {
    north = [
      voyage_at("05:10:00", Particulars { mmsi: 1, name: "ALPHA TWO", destination: "HAMBURG" }),
      voyage_at("05:00:00", Particulars {
        mmsi: 1,
        name: "ALPHA",
        ship_type: 70,
        destination: "ROTTERDAM",
      }),
      report_at("05:11:40", Motion { mmsi: 1 }),
      report_at("05:01:40", under_way(1, speed: 10.0, latitude: 51.1)),
      report_at("05:00:00", under_way(2, speed: 1.0, latitude: 52.1)),
    ]
    south = [
      voyage_at("05:05:00", Particulars {
        mmsi: 1,
        name: "ALPHA ONE",
        ship_type: 80,
        destination: "ANTWERP",
      }),
      report_at("05:03:20", under_way(1, speed: 5.0, latitude: 51.2)),
      report_at("05:00:50", under_way(1, speed: 12.0, latitude: 51.05)),
      sentence_of(Motion { ..under_way(1, speed: 0.0, latitude: 50.0), status: 5 }.class_a()),
      report_at("05:00:00", Motion { ..under_way(2, speed: 0.0, latitude: 52.2), status: 1 }),
    ]
    write_file("north.log", north.join("\n"))
    write_file("south.log", south.join("\n"))
    expect run_command("--table north.log south.log") == CommandResult {
      stdout: table_of([
        Row {
          mmsi: 1,
          name: "ALPHA TWO",
          category: "tanker",
          messages: 8,
          latitude: 51.2,
          longitude: 4.1,
          destination: "HAMBURG",
          fix_time: "05:03:20",
        },
        Row {
          ..under_way_row(2, speed: 0.0, latitude: 52.2),
          messages: 2,
          status: "at_anchor",
          fix_time: "05:00:00",
        },
      ]),
    }
  })
}

test "a class B ship's summary is put together from all its kinds of message, by time"
    with scenarios {
  with_tool(() => {
    mmsi = 244_000_001
    eastbound = Motion { mmsi, accuracy: 1, course: 900, second: 30 }
    newer = Motion { ..eastbound, speed: 0, latitude: degrees(51.9), longitude: degrees(4.1) }
    older = Motion { ..eastbound, latitude: degrees(51.8), longitude: degrees(4.0) }
    log = [
      ("05:00:20", Particulars { mmsi, name: "SEA BREEZE II" }.part_a()),
      ("05:00:10", Particulars { mmsi, name: "SEA BREEZE", ship_type: 36 }.with_position(newer)),
      (
        "05:00:00",
        Particulars { mmsi, call_sign: "PD1234", ship_type: 37, distances: [8, 4, 2, 2] }.part_b(),
      ),
      ("05:00:05", older.class_b()),
    ].map(((time, bits)) => heard_at(time, sentence_of(bits)))

    in_both = PositionJson { is_accurate: true, course: 90.0, utc_second: 30 }
    newer_json = PositionJson { ..in_both, knots: 0.0, latitude: 51.9, longitude: 4.1 }
    older_json = PositionJson { ..in_both, latitude: 51.8, longitude: 4.0 }
    part_a = ShipJson { name: "SEA BREEZE II" }
    sailing = ShipJson { name: "SEA BREEZE", ship_type: (36, "sailing") }
    part_b = ShipJson {
      call_sign: "PD1234",
      ship_type: (37, "pleasure_craft"),
      distances: [8, 4, 2, 2],
    }

    summary = VesselJson {
      mmsi,
      messages: 4,
      first_heard: "05:00:00",
      last_heard: "05:00:20",
      stopped: 1,
      unknown_speed: 1,
      top_speed: 0.0,
      ship: ShipJson { ..part_b, name: "SEA BREEZE II", ship_type: (36, "sailing") },
      latest_position: newer_json,
      last_fix: FixJson { position: newer_json, line: 2, time: "05:00:10" },
    }

    expect run_command("", input: log.join("\n")) == CommandResult {
      stdout: RecordJson { lines: [1], time: "05:00:20", mmsi }.static_data(part_a)
        + RecordJson { lines: [2], time: "05:00:10", mmsi }.position_and_ship(newer_json, sailing)
        + RecordJson { lines: [3], time: "05:00:00", mmsi }.static_data(part_b)
        + RecordJson { lines: [4], time: "05:00:05", mmsi }.position(older_json, message_type: 18)
        + summary.line(),
    }
  })
}

test "long-range reports are summed up, and a tender is kept apart from its mother ship"
    with scenarios {
  with_tool(() => {
    (mother, tender) = (2_345_678, 982_440_001)
    part_b = Particulars { mmsi: tender, call_sign: "TENDER1", ship_type: 53 }.part_b()
    input = log_of([
      long_range(status: 1, longitude: -42_150, latitude: -20_100, speed: 0, course: 0),
      long_range(status: 1, longitude: 181 * 600, latitude: 91 * 600, speed: 63, course: 511),
      part_b[..132] + bits_of([(mother, 30), (0, 6)]),
    ])

    nowhere = PositionJson { status: "at_anchor" }
    anchored = PositionJson {
      ..nowhere,
      latitude: -33.5,
      longitude: -70.25,
      knots: 0.0,
      course: 0.0,
    }

    ship = ShipJson {
      call_sign: "TENDER1",
      ship_type: (53, "port_tender"),
      mother_ship_mmsi: "002345678",
    }

    summary = VesselJson {
      mmsi: mother,
      messages: 2,
      stopped: 1,
      unknown_speed: 1,
      top_speed: 0.0,
      latest_position: nowhere,
      last_fix: FixJson { position: anchored, line: 1 },
    }

    expect run_command("", input) == CommandResult {
      stdout: RecordJson { lines: [1], mmsi: mother }.position(anchored, message_type: 27)
        + RecordJson { lines: [2], mmsi: mother }.position(nowhere, message_type: 27)
        + RecordJson { lines: [3], mmsi: tender }.static_data(ship)
        + summary.line()
        + VesselJson { mmsi: tender, ship }.line(),
    }
  })
}

test "a report with no MMSI is in no summary, but the receiver's own ship has one" with scenarios {
  with_tool(() => {
    mmsi = 244_000_001
    unnamed = Motion { ..under_way(mmsi: 0, speed: 102.2), turn: -15 }
    own = Motion {
      mmsi,
      status: 5,
      turn: 127,
      speed: 0,
      latitude: 0,
      longitude: 0,
      course: 0,
      heading: 400,
    }

    input = log_of([unnamed.class_a()]) + sealed("AIVDO,1,1,,,{armored(own.class_a()).0},0")

    unnamed_json = PositionJson { ..under_way_json(speed: 102.2), turn: "left", turn_rate: -10.04 }
    own_json = PositionJson {
      latitude: 0.0,
      longitude: 0.0,
      knots: 0.0,
      course: 0.0,
      status: "moored",
      turn: "right",
    }

    summary = VesselJson {
      mmsi,
      stopped: 1,
      top_speed: 0.0,
      latest_position: own_json,
      last_fix: FixJson { position: own_json, line: 2 },
    }

    expect run_command("", input) == CommandResult {
      stdout: RecordJson { lines: [1], mmsi: none }.position(unnamed_json)
        + RecordJson { lines: [2], channel: none, mmsi, out_of_range: "heading" }.position(own_json)
        + summary.line(),
    }
  })
}
