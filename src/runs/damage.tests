// How damaged and unsupported lines are reported, and what they cost the lines around them.
import server/scenarios { CommandResult, run_command, write_file }
import /src/main { run_for_records, run_for_table, with_tool }
import /src/samples { gps_time, moored }
import /src/transmitter { Motion, Particulars, halves_of, heard_at, report_at, sealed, sentence_of }
import ./expected { Row, ambiguity, moored_record, table_of }
import ./ships {
  alpha, alpha_row, alphas, at_berth, at_berth_row, bravo, bravo_row, bravos, bystander,
  bystander_row, under_way, under_way_row,
}

test "a damaged line is reported with its file and line, and its neighbors are decoded"
    with scenarios {
  with_tool(() => {
    short = sealed("AIVDM,1,1,,B,177KQJ5000G,0")
    write_file("pier.log", concat(["{moored}\r\n\r\n", [0xff, 0], "\r\n{short}\r\n{moored}"]))
    expect run_for_records("pier.log") == CommandResult {
      exit_code: 1,
      stdout: moored_record([1], file: "pier.log") + moored_record([5], file: "pier.log"),
      stderr: "pier.log:3: damaged: there's no sentence on this line\n"
        + "pier.log:4: damaged: a type 1 message can't have 66 bits\n",
    }
  })
}

test "what's unsupported is reported, but isn't a failure" with scenarios {
  with_tool(() => {
    base_station = sentence_of(Motion {}.class_a(message_type: 4))
    expect run_for_records("", input: "{base_station}\n{gps_time}\n") == CommandResult {
      stderr: "-:1: unsupported: message type 4\n"
        + "-:2: unsupported: the sentence isn't VDM or VDO\n",
    }
  })
}

test "what's unsupported doesn't spoil the table" with scenarios {
  with_tool(() => {
    base_station = sentence_of(Motion {}.class_a(message_type: 4))
    expect run_for_table([base_station, gps_time, bystander]) == CommandResult {
      stdout: table_of([bystander_row]),
      stderr: "-:1: unsupported: message type 4\n"
        + "-:2: unsupported: the sentence isn't VDM or VDO\n",
    }
  })
}

test "another kind of sentence is unsupported, whatever the logger puts around it" with scenarios {
  with_tool(() => {
    before = each("", " ", "2027-01-06 05:00:00 ", `\s:pier,c:1799211600*2F\`)
    expect run_command("", input: before + gps_time + each("", ",1799211600"))
      == CommandResult { stderr: "-:1: unsupported: the sentence isn't VDM or VDO\n" }
  })
}

test "a lost message isn't passed off as another kind of sentence" with scenarios {
  with_tool(() => {
    (line, reason) = each(
      (gps_time[..15] + moored[3..], "the checksum is wrong"),
      (moored.replace("!", "$"), "a VDM or VDO sentence has to begin with !"),
    )
    expect run_command("", input: line)
      == CommandResult { exit_code: 1, stderr: "-:1: damaged: {reason}\n" }
  })
}

test "a payload that can't be decoded is reported with all of its lines" with scenarios {
  with_tool(() => {
    start = sealed("AIVDM,2,1,1,A,H,0") + "\n\n"
    expect run_command("", input: start + sealed("AIVDM,2,2,1,A,0,0")) == CommandResult {
      exit_code: 1,
      stderr: "-:1,3: damaged: no message is as short as 12 bits\n",
    }

    expect run_command("", input: start + sealed("AIVDM,2,2,1,A,{"w".repeat(27)},0"))
      == CommandResult { stderr: "-:1,3: unsupported: a part of type 24 other than A or B\n" }
  })
}

fn run_together(line: Int) -> Text {
  "-:{line}: damaged: two sentences run together on this line\n"
}

test "a beginning counts in joining, even behind a header that was cut short" with scenarios {
  with_tool(() => {
    log = [alphas.start, "!AIVDM,1," + bravos.start, bravos.end, alphas.end, bystander]
    expect run_for_table(log) == CommandResult {
      exit_code: 1,
      stdout: table_of([bystander_row]),
      stderr: run_together(line: 2)
        + ambiguity("1", "fragment 1 of 2")
        + ambiguity("3", "fragment 2 of 2")
        + ambiguity("4", "fragment 2 of 2"),
    }
  })
}

test "a sentence that lost its ! and its line break doesn't pass for a timestamp" with scenarios {
  with_tool(() => {
    passing =
      sentence_of(under_way(244_000_010, speed: 8.7, latitude: 51.95, longitude: 4.05).class_a())
    log = [alphas.start[1..] + bystander, bravos.start, alphas.end, bravos.end, passing]
    expect run_for_table(log) == CommandResult {
      exit_code: 1,
      stdout: table_of([under_way_row(244_000_010, speed: 8.7, latitude: 51.95, longitude: 4.05)]),
      stderr: run_together(line: 1)
        + ambiguity("2", "fragment 1 of 2")
        + ambiguity("3", "fragment 2 of 2")
        + ambiguity("4", "fragment 2 of 2"),
    }
  })
}

test "such a sentence doesn't hide after a checksum, or before a $, either" with scenarios {
  with_tool(() => {
    remains = alphas.start[1..]
    line = each("{moored},1799211600{remains}", "{moored}\r{remains}", remains + gps_time)
    expect run_for_table([line, bravos.start, alphas.end, bystander]) == CommandResult {
      exit_code: 1,
      stdout: table_of([bystander_row]),
      stderr: run_together(line: 1)
        + ambiguity("2", "fragment 1 of 2")
        + ambiguity("3", "fragment 2 of 2"),
    }
  })
}

test "remains with no legible header are skipped" with scenarios {
  with_tool(() => {
    remains = each(alphas.start[2..], alphas.start[1..14], alphas.start[30..])
    line = each(remains + bystander, "{bystander},{remains}")
    expect run_for_table([line]) == CommandResult { stdout: table_of([bystander_row]) }
  })
}

test "a $ sentence that lost its line break doesn't give its time to the next" with scenarios {
  with_tool(() => {
    log = [
      heard_at("05:00:00", "$GPZDA,050000,06,01,2027,00,00*4D")
        + report_at("07:00:00", at_berth(1)),
      report_at("07:00:01", at_berth(2)),
    ]
    expect run_for_table(log, "--from 2027-01-06T06:00:00Z") == CommandResult {
      exit_code: 1,
      stdout: table_of([at_berth_row(2, fix_time: "07:00:01")]),
      stderr: run_together(line: 1),
    }
  })
}

test "a $ sentence is damage after the checksum too, or cut short, but another $ isn't"
    with scenarios {
  with_tool(() => {
    log = [
      moored + ",1799211600$GPZDA,070000,06,01,2027,00,00*4F,1799218800",
      "$PGHP,1,2027" + moored,
      heard_at("05:00:00", bystander, receiver: "pier$2"),
    ]
    expect run_for_table(log) == CommandResult {
      exit_code: 1,
      stdout: table_of([Row { ..bystander_row, fix_time: "05:00:00" }]),
      stderr: run_together(line: 1) + run_together(line: 2),
    }
  })
}

// The lines of a voyage that has only some of its 424 bits.
fn short_voyage(ship: Particulars, bits: Int, sequence: Str) -> List<Text> {
  halves = halves_of(ship.voyage()[..bits], sequence)
  [halves.start, halves.end]
}

test "a voyage that's a few bits short still names its ship" with scenarios {
  with_tool(() => {
    log = short_voyage(Particulars { ..alpha, mmsi: 1 }, bits: 422, sequence: "1")
      + short_voyage(Particulars { ..alpha, mmsi: 2 }, bits: 421, sequence: "2")
      + short_voyage(Particulars { ..alpha, mmsi: 3 }, bits: 420, sequence: "3")
      + short_voyage(
        Particulars { ..alpha, mmsi: 4, destination: "ANTWERP" },
        bits: 420,
        sequence: "4",
      )
    expect run_for_table(log) == CommandResult {
      stdout: table_of([
        Row { ..alpha_row, mmsi: 1, destination: "ROTTERDAM PILOT WEST" },
        Row { ..alpha_row, mmsi: 2, destination: "ROTTERDAM PILOT WES" },
        Row { ..alpha_row, mmsi: 3, destination: "ROTTERDAM PILOT WES" },
        Row { ..alpha_row, mmsi: 4, destination: "ANTWERP" },
      ]),
    }
  })
}

test "a voyage of 419 bits is damaged, as is a position that's short by one" with scenarios {
  with_tool(() => {
    log = short_voyage(alpha, bits: 419, sequence: "1")
      + [sentence_of(at_berth(9).class_a()[..167])]
      + short_voyage(bravo, bits: 423, sequence: "2")
    expect run_for_table(log) == CommandResult {
      exit_code: 1,
      stdout: table_of([bravo_row]),
      stderr: "-:1,2: damaged: a type 5 message can't have 419 bits\n"
        + "-:3: damaged: a type 1 message can't have 167 bits\n",
    }
  })
}
