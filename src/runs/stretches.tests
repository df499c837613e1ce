// What --from and --until keep, and how the rest is counted.
import server/scenarios { CommandResult, run_command, write_file }
import /src/main { run_for_table, with_tool }
import /src/samples { five_oclock, gps_time, moored, voyage_start }
import /src/transmitter {
  Motion, Particulars, halves_of, heard_at, report_at, sentence_of, tag_block, voyage_at,
}
import ./expected { FixJson, RecordJson, Row, ShipJson, VesselJson, left_out, table_of }
import ./ships {
  alpha, alpha_row, alphas, at_berth, at_berth_json, at_berth_row, under_way, under_way_json,
  under_way_row,
}

const mmsi = alpha.mmsi
const other_mmsi = 235_000_002

const five_to_six = "--from 2027-01-06T05:00:00Z --until 2027-01-06T06:00:00Z"

test "a stretch keeps the records from its start to just before its end" with scenarios {
  with_tool(() => {
    log = [
      report_at("04:59:59", under_way(mmsi, speed: 15.0, longitude: 4.0)),
      report_at("05:00:00", under_way(mmsi, speed: 8.0, longitude: 4.1)),
      report_at("05:59:59", under_way(mmsi, speed: 0.0, longitude: 4.2)),
      report_at("06:00:00", under_way(mmsi, speed: 12.0, longitude: 4.3)),
      report_at("07:00:00", under_way(other_mmsi, speed: 5.0)),
    ]

    first = under_way_json(speed: 8.0, longitude: 4.1)
    last = under_way_json(speed: 0.0, longitude: 4.2)
    summary = VesselJson {
      mmsi,
      messages: 2,
      first_heard: "05:00:00",
      last_heard: "05:59:59",
      moving: 1,
      stopped: 1,
      top_speed: 8.0,
      latest_position: last,
      last_fix: FixJson { position: last, line: 3, time: "05:59:59" },
    }

    expect run_command(five_to_six, input: log.join("\n")) == CommandResult {
      stdout: RecordJson { lines: [2], time: "05:00:00", mmsi }.position(first)
        + RecordJson { lines: [3], time: "05:59:59", mmsi }.position(last)
        + summary.line(),
      stderr: "ais: left out 3 outside the stretch and 0 with no time\n",
    }
  })
}

test "a ship's name isn't taken from a record that's left out" with scenarios {
  with_tool(() => {
    log = [
      voyage_at("04:59:00", alpha),
      report_at("05:00:00", Motion { ..under_way(mmsi, speed: 0.0), speed: 1023 }),
      sentence_of(under_way(mmsi, speed: 3.0, longitude: 4.5).class_a()),
      sentence_of(under_way(other_mmsi, speed: 0.0).class_a()),
    ]
    expect run_for_table(log, "--from '2027-01-06 00:00:00.900-05:00'") == CommandResult {
      stdout: table_of([
        Row { ..under_way_row(mmsi, speed: none), name: none, fix_time: "05:00:00" },
      ]),
      stderr: left_out(outside: 1, with_no_time: 2),
    }
  })
}

test "what's left out is counted over all the logs" with scenarios {
  with_tool(() => {
    late = [
      report_at("05:50:00", under_way(mmsi, speed: 0.0, longitude: 4.2)),
      report_at("06:06:40", under_way(mmsi, speed: 9.0, longitude: 4.3)),
    ]
    early = [
      tag_block("c:{five_oclock - 86_400}") + alphas.start,
      alphas.end,
      report_at("05:00:10", under_way(mmsi, speed: 11.0, longitude: 4.0)),
      sentence_of(under_way(other_mmsi, speed: 0.5).class_a()),
    ]
    write_file("late.log", late.join("\n"))
    write_file("early.log", early.join("\n"))
    row = Row {
      ..alpha_row,
      messages: 3,
      latitude: 51.9,
      longitude: 4.2,
      knots: 0.0,
      status: "under_way_using_engine",
      fix_time: "05:50:00",
    }

    expect run_command("--table --until 2027-01-06T06:00:00Z late.log early.log")
      == CommandResult { stdout: table_of([row]), stderr: left_out(outside: 1, with_no_time: 1) }
  })
}

test "a long message is kept or left out whole, by its record's time" with scenarios {
  with_tool(() => {
    cora = Particulars { mmsi: 211_000_003, name: "CORA", ship_type: 70, destination: "EMDEN" }
    brent = Particulars { mmsi: 235_000_002, name: "BRENT", ship_type: 70, destination: "HULL" }
    coras = halves_of(cora.voyage(), sequence: "3")
    brents = halves_of(brent.voyage(), sequence: "2")
    log = [
      heard_at("04:59:59", alphas.start),
      heard_at("05:00:00", alphas.end),
      coras.start,
      heard_at("05:30:00", coras.end),
      heard_at("05:59:59", brents.start),
      heard_at("06:00:01", brents.end),
    ]

    var records = "", summaries = ""
    for (sent, lines, time) in [(cora, [3, 4], "05:30:00"), (brent, [5, 6], "05:59:59")] {
      ship = ShipJson { name: sent.name, ship_type: (70, "cargo") }
      records.add(RecordJson { lines, time, mmsi: sent.mmsi }.voyage(ship, sent.destination))
      summary = VesselJson {
        mmsi: sent.mmsi,
        first_heard: time,
        last_heard: time,
        ship,
        destination: sent.destination,
      }

      summaries.add(summary.line())
    }

    expect run_command(five_to_six, input: log.join("\n")) == CommandResult {
      stdout: records + summaries,
      stderr: left_out(outside: 1, with_no_time: 0),
    }
  })
}

test "lines outside the stretch are still reported, and aren't counted as left out" with scenarios {
  with_tool(() => {
    log = [
      heard_at("04:50:00", moored.replace("*5C", "*00")),
      heard_at("04:51:40", alphas.end),
      report_at("05:00:05", at_berth(mmsi)),
    ]
    expect run_for_table(log, "--from 2027-01-06T05:00:00Z") == CommandResult {
      exit_code: 1,
      stdout: table_of([at_berth_row(mmsi, fix_time: "05:00:05")]),
      stderr: "-:1: damaged: the checksum is wrong\n"
        + "-:2: incomplete: only fragment 2 of 2 (channel A, sequence 1)\n",
    }
  })
}

test "duplicates are found in a stretch, and each copy outside it is counted" with scenarios {
  with_tool(() => {
    (early, kept) = (under_way(other_mmsi, speed: 4.0), under_way(mmsi, speed: 8.0))
    north = [
      report_at("04:45:00", early, receiver: "north"),
      report_at("05:10:00", kept, receiver: "north"),
    ]
    south = [
      report_at("04:45:01", early, receiver: "south"),
      report_at("05:10:01", kept, receiver: "south"),
    ]
    write_file("north.log", north.join("\n"))
    write_file("south.log", south.join("\n"))

    position = under_way_json(speed: 8.0)
    original = RecordJson {
      file: "north.log",
      lines: [2],
      time: "05:10:00",
      receiver: "north",
      mmsi,
    }

    repeat = RecordJson { file: "south.log", lines: [2], time: "05:10:01", receiver: "south", mmsi }
    summary = VesselJson {
      mmsi,
      messages: 1,
      first_heard: "05:10:00",
      last_heard: "05:10:01",
      moving: 1,
      top_speed: 8.0,
      latest_position: position,
      last_fix: FixJson { position, file: "south.log", line: 2, time: "05:10:01" },
    }

    arguments = "--dedupe 5 --from 2027-01-06T05:00:00Z north.log south.log"
    expect run_command(arguments) == CommandResult {
      stdout: original.position(position)
        + repeat.duplicate_of("north.log", line: 2)
        + summary.line(),
      stderr: left_out(outside: 2, with_no_time: 0),
    }
  })
}

test "a copy inside the stretch is printed in full and counted, if its original is left out"
    with scenarios {
  with_tool(() => {
    (bound, outside, inside) =
      each(("--from", 1_799_211_599, 1_799_211_600), ("--until", 1_799_211_600, 1_799_211_599))
    copies = "\n{moored},{inside}\n{moored},{inside}"
    arguments = "--dedupe 5 {bound} 2027-01-06T05:00:00Z"
    result = run_command(arguments, input: "{moored},{outside}{copies}")
    expect result.stderr == left_out(outside: 1, with_no_time: 0)
    expect result.stdout == run_command("--dedupe 5", input: copies).stdout

    printed = result.stdout.lines()
    expect printed[0].starts_with(`{"kind":"position","file":"-","lines":[2],`)
    expect printed[1].ends_with(`"of":{"file":"-","line":2}}`)
    expect printed[2].starts_with(`{"kind":"vessel","mmsi":"477553000","messages":1,`)
  })
}

test "a later copy is compared with the first that's kept" with scenarios {
  with_tool(() => {
    log = ["04:59:59", "05:00:00", "05:00:05"].map(time => report_at(time, at_berth(mmsi)))
    summary = VesselJson {
      mmsi,
      messages: 1,
      first_heard: "05:00:00",
      last_heard: "05:00:05",
      stopped: 1,
      top_speed: 0.0,
      latest_position: at_berth_json,
      last_fix: FixJson { position: at_berth_json, line: 3, time: "05:00:05" },
    }

    expect run_command("--dedupe 5 --from 2027-01-06T05:00:00Z", input: log.join("\n"))
      == CommandResult {
        stdout: RecordJson { lines: [2], time: "05:00:00", mmsi }.position(at_berth_json)
          + RecordJson { lines: [3], time: "05:00:05", mmsi }.duplicate_of("-", line: 2)
          + summary.line(),
        stderr: left_out(outside: 1, with_no_time: 0),
      }
  })
}

test "the count of what's left out follows every report, whatever the exit code" with scenarios {
  with_tool(() => {
    no_sender = sentence_of(Motion { mmsi: 0 }.class_a())
    write_file("a", "{moored},1799211599\n{no_sender}\n{gps_time}\n{voyage_start},1799211599")
    logs = each("a a", "a a missing")
    whole = run_command(logs)
    expect run_command("--from 2027-01-06T05:00:00Z {logs}") == CommandResult {
      exit_code: whole.exit_code,
      stderr: whole.stderr + left_out(outside: 2, with_no_time: 2),
    }
  })
}

test "a bad time, or a --from that isn't before --until, is a wrong option" with scenarios {
  with_tool(() => {
    out_of_order = "--from has to be before --until"
    (arguments, message) = each(
      ("--from 2027-01-06T05:00:00Z --until 2027-01-06T06:00:00+01:00", out_of_order),
      ("--from 2027-01-06T05:00:00.1Z --until 2027-01-06T05:00:00.9Z", out_of_order),
      ("--until 2027-01-06T05:00:00Z --from 2027-01-06T05:00:01Z", out_of_order),
      ("--until 2027-02-29T00:00:00Z", "--until has to be a time"),
      ("--from '2027-01-06T05:00:00Z '", "--from has to be a time"),
      ("--from ''", "--from has to be a time"),
    )
    result = run_command(arguments, input: report_at("05:00:00", at_berth(mmsi)))
    expect result.exit_code == 2 and result.stdout == "" and result.stderr.contains(message)
  })
}
