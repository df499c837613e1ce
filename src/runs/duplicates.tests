// What --dedupe prints and counts.
import server/scenarios { CommandResult, run_command, write_file }
import /src/main { run_for_records, run_for_table, with_tool }
import /src/samples { moored, voyage_end, voyage_start }
import /src/transmitter {
  Motion, Particulars, fragments_of, heard_at, knots, report_at, sealed, sentence_of, voyage_at,
}
import ./expected { FixJson, RecordJson, Row, VesselJson, table_of }
import ./ships {
  alpha, alpha_row, at_berth, at_berth_json, at_berth_row, bravo, bravo_row, bravos, under_way,
  under_way_json,
}

const mmsi = 244_000_001

test "a duplicate names the first full record that it repeats, from any log" with scenarios {
  with_tool(() => {
    north = [
      report_at("05:00:10", at_berth(mmsi), receiver: "north"),
      report_at("05:00:25", at_berth(mmsi), receiver: "north"),
    ]
    south = [
      report_at("05:00:00", at_berth(mmsi), receiver: "south", channel: "B"),
      report_at("05:00:20", at_berth(mmsi), receiver: "south"),
      report_at("05:00:35", at_berth(mmsi), receiver: "south"),
    ]
    write_file("north.log", north.join("\n"))
    write_file("south.log", south.join("\n"))

    in_north = RecordJson { file: "north.log", lines: [], receiver: "north", mmsi }
    in_south = RecordJson { file: "south.log", lines: [], receiver: "south", mmsi }
    summary = VesselJson {
      mmsi,
      messages: 2,
      first_heard: "05:00:00",
      last_heard: "05:00:35",
      stopped: 2,
      top_speed: 0.0,
      latest_position: at_berth_json,
      last_fix: FixJson { position: at_berth_json, file: "south.log", line: 3, time: "05:00:35" },
    }

    expect run_command("--dedupe 10 north.log south.log") == CommandResult {
      stdout: RecordJson { ..in_north, lines: [1], time: "05:00:10" }.position(at_berth_json)
        + RecordJson { ..in_north, lines: [2], time: "05:00:25" }.position(at_berth_json)
        + RecordJson { ..in_south, lines: [1], time: "05:00:00", channel: "B" }.duplicate_of(
          "north.log",
          line: 1,
        )
        + RecordJson { ..in_south, lines: [2], time: "05:00:20" }.duplicate_of("north.log", line: 1)
        + RecordJson { ..in_south, lines: [3], time: "05:00:35" }.duplicate_of("north.log", line: 2)
        + summary.line(),
    }
  })
}

test "a duplicate needs a time and the same bits, however they were split" with scenarios {
  with_tool(() => {
    bravo_thirds = fragments_of(bravo.voyage(), size: 30, sequence: "6", channel: "B")
    log = [
      report_at("05:00:00", at_berth(mmsi)),
      report_at("05:00:04", at_berth(mmsi)),  // a duplicate
      report_at("05:00:08", at_berth(mmsi)),
      report_at("05:00:12", at_berth(mmsi)),  // a duplicate
      sentence_of(at_berth(mmsi).class_a()),
      sentence_of(at_berth(mmsi).class_a()),
      heard_at("05:00:00", bravos.start),
      bravos.end,
      heard_at("05:00:01", bravo_thirds[0]),  // a duplicate
      bravo_thirds[1],
      bravo_thirds[2],
      report_at("05:00:00", at_berth(244_000_003)),
      report_at("05:00:00", Motion { ..at_berth(244_000_003), speed: knots(0.1) }),
    ]
    expect run_for_table(log, "--dedupe 5") == CommandResult {
      stdout: table_of([
        Row { ..at_berth_row(mmsi, fix_time: "05:00:12"), messages: 4 },
        Row { ..bravo_row, messages: 1 },
        Row { ..at_berth_row(244_000_003, fix_time: "05:00:00"), messages: 2, knots: 0.1 },
      ]),
    }
  })
}

test "a long duplicate points to its original's first line, whatever its fill bits hold"
    with scenarios {
  with_tool(() => {
    other_fill = sealed("AIVDM,2,2,1,A,88888888883,2")
    input = "\n{voyage_start}\n{voyage_end},1799211600\n{voyage_start},1799211600\n{other_fill}\n"
    expect run_for_records("--dedupe 0", input).stdout.lines()[1..] == [
      `{"kind":"duplicate","file":"-","lines":[4,5],"time":"2027-01-06T05:00:00Z","receiver":null,`
        + `"channel":"A","type":5,"mmsi":"351759000","of":{"file":"-","line":2}}`,
    ]
  })
}

test "a voyage that's sent again is the latest, even as a duplicate" with scenarios {
  with_tool(() => {
    log = [
      voyage_at("05:00:00", alpha, sequence: "1"),
      voyage_at("05:06:00", Particulars { ..alpha, destination: "HAMBURG" }, sequence: "2"),
      voyage_at("05:12:00", alpha, sequence: "3"),
    ]
    expect run_for_table(log, "--dedupe 3600")
      == CommandResult { stdout: table_of([Row { ..alpha_row, messages: 2 }]) }
  })
}

test "a ship that has stopped again shows it, even by a duplicate" with scenarios {
  with_tool(() => {
    (stopped, moving) = (under_way(mmsi, speed: 0.0), under_way(mmsi, speed: 10.0))
    write_file("a.log", report_at("05:00:00", stopped) + "\n")
    write_file(
      "b.log",
      report_at("05:00:02", moving) + "\n" + report_at("05:00:04", stopped) + "\n",
    )

    (at_rest, at_ten_knots) = (under_way_json(speed: 0.0), under_way_json(speed: 10.0))
    summary = VesselJson {
      mmsi,
      messages: 2,
      first_heard: "05:00:00",
      last_heard: "05:00:04",
      moving: 1,
      stopped: 1,
      top_speed: 10.0,
      latest_position: at_rest,
      last_fix: FixJson { position: at_rest, file: "b.log", line: 2, time: "05:00:04" },
    }

    expect run_command("--dedupe 5 a.log b.log") == CommandResult {
      stdout: RecordJson { file: "a.log", lines: [1], time: "05:00:00", mmsi }.position(at_rest)
        + RecordJson { file: "b.log", lines: [1], time: "05:00:02", mmsi }.position(at_ten_knots)
        + RecordJson { file: "b.log", lines: [2], time: "05:00:04", mmsi }.duplicate_of(
          "a.log",
          line: 1,
        )
        + summary.line(),
    }
  })
}

test "--dedupe takes a whole number from 0 to 3600" with scenarios {
  with_tool(() => {
    expect run_command("--dedupe {each(0, 3600)}") == CommandResult {}

    result = run_command("--dedupe " + each("3601", "-1", "1.5", "5s", ""))
    expect result.exit_code == 2 and result.stdout == "" and result.stderr.contains("dedupe")
  })
}

test "a duplicate changes no count, report or exit code" with scenarios {
  with_tool(() => {
    base_station = sentence_of(Motion {}.class_a(message_type: 4))
    damage = each("", "noise,1799211600")
    write_file("a", "{moored},1799211600\n{base_station},1799211600\n{damage}")
    once = run_command("a")
    twice = run_command("a a")
    deduped = run_command("--dedupe 0 a a")
    expect twice.stdout.count(`"kind":"position"`) == 2
    expect (deduped.exit_code, deduped.stderr) == (twice.exit_code, twice.stderr)
    expect deduped.stdout.lines().filter(line => not line.contains("duplicate"))
      == once.stdout.lines()
  })
}
