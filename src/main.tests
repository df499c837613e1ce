// These tests run the real main on a simulated machine.
import server/scenarios { CommandResult, run_command, write_file }
import ./runs/expected { moored_record }
import ./runs/ships { bystander }
import ./samples { gps_time, moored, moored_fragments, voyage_end, voyage_start }
import ./transmitter { Motion, Particulars, sealed, sentence_of }

pub fn with_tool(scene: fn()) { scenarios.run(main, autostart: false, scene) }

// Runs the tool, and drops the summaries, which have to come after every record.
pub fn run_for_records(arguments: Str, input: [u8] = []) -> CommandResult {
  result = run_command(arguments, input)
  (records, summaries) = result.stdout.cut_text(`{"kind":"vessel"`)
  expect (summaries else "").lines().count(line => not line.starts_with(`{"kind":"vessel"`)) <= 1
  CommandResult { ..result, stdout: records }
}

test "a missing log doesn't stop the others" with scenarios {
  with_tool(() => {
    write_file("pier.log", moored)
    expect run_for_records("x pier.log") == CommandResult {
      exit_code: 2,
      stdout: moored_record([1], file: "pier.log"),
      stderr: "ais: \"x\": no such file or folder\n",
    }
  })
}

test "the worst thing that happened sets the exit code, whatever follows it" with scenarios {
  with_tool(() => {
    write_file("damaged", "noise\n{gps_time}\n{moored}\n")
    write_file("sound", "{moored}\n")
    options = each("", "--table")
    expect run_command("{options} sound sound").exit_code == 0
    expect run_command("{options} damaged sound").exit_code == 1
    expect run_command("{options} missing damaged sound").exit_code == 2
  })
}

const harbor_log: [u8] = embed "../examples/harbor.log"

test "the README's example reports its losses along with the table" with scenarios {
  with_tool(() => {
    write_file("harbor.log", harbor_log)
    expect run_command("--table harbor.log") == CommandResult {
      exit_code: 1,
      stderr: "harbor.log:4: damaged: the checksum is wrong\n"
        + "harbor.log:6: incomplete: only fragment 2 of 2 (channel A, sequence 1)\n",
      stdout: """
        MMSI       NAME          CATEGORY  MESSAGES   LATITUDE    LONGITUDE    KNOTS  STATUS   DESTINATION  ETA          FIX_TIME
        351759000  EVER DIADEM   cargo            1    unknown      unknown  unknown  unknown  NEW YORK     05-15 14:00  unknown
        367059850  CAPT.J.RIMES  cargo            1  29.543695   -88.810392      8.7  unknown  unknown      unknown      unknown
        477553000  unknown       unknown          1  47.582833  -122.345833      0.0  moored   unknown      unknown      unknown

        """,
    }
  })
}

test "a log that fails partway still has its waiting fragments reported" with scenarios {
  with_tool(() => {
    write_file("pier.log", "{moored_fragments().0}\n{moored}\n")

    // Each of the disk's calls fails in turn, up to and beyond the last read.
    var has_failed_partway = false
    for calls_before_failure in 0..8 {
      scenarios.main_host().edit_disk(disk => disk.failing_calls = [calls_before_failure])
      result = run_for_records("pier.log")
      was_read = result.stdout == moored_record([2], file: "pier.log")
      expect result.stderr.contains("pier.log:1: incomplete") == was_read
      if was_read and result.exit_code == 2 { has_failed_partway = true }
    }

    expect has_failed_partway
  })
}

pub fn run_for_table(lines: [Text], options: Str = "") -> CommandResult {
  run_command("--table {options}", input: lines.join("\n") + "\n")
}

test "a stretch keeps the records from its start to just before its end" with scenarios {
  with_tool(() => {
    log: List<Text> = [
      `\c:1799211599*58\` + "!AIVDM,1,1,,A,13`dU0@P2F0BCp0Md``>4?wp0000,0*4B",
      `\c:1799211600*5B\` + "!AIVDM,1,1,,A,13`dU0@P1@0Bi;0Md``>4?wp0000,0*2F",
      `\c:1799215199*58\` + "!AIVDM,1,1,,A,13`dU0@P000C>N0Md``>4?wp0000,0*7D",
      `\c:1799215200*5B\` + "!AIVDM,1,1,,A,13`dU0@P1p0Cci0Md``>4?wp0000,0*46",
      `\c:1799218800*5C\` + "!AIVDM,1,1,,A,13P7@hPP0j0Bi;0Md``>4?wp0000,0*3A",
    ]
    arguments = "--from 2027-01-06T05:00:00Z --until 2027-01-06T06:00:00Z"
    expect run_command(arguments, input: log.join("\n")) == CommandResult {
      stdout: [
        `{"kind":"position","file":"-","lines":[2],"time":"2027-01-06T05:00:00Z",`
          + `"receiver":null,"channel":"A","type":1,"mmsi":"244000001",`
          + `"position":{"latitude":51.900000,"longitude":4.100000,"is_accurate":false,`
          + `"speed_knots":8.0,"course_degrees":null,"heading_degrees":null,`
          + `"status":"under_way_using_engine","turn":null,"turn_degrees_per_minute":null,`
          + `"utc_second":null,"fix_mode":null}}`,
        `{"kind":"position","file":"-","lines":[3],"time":"2027-01-06T05:59:59Z",`
          + `"receiver":null,"channel":"A","type":1,"mmsi":"244000001",`
          + `"position":{"latitude":51.900000,"longitude":4.200000,"is_accurate":false,`
          + `"speed_knots":0.0,"course_degrees":null,"heading_degrees":null,`
          + `"status":"under_way_using_engine","turn":null,"turn_degrees_per_minute":null,`
          + `"utc_second":null,"fix_mode":null}}`,
        `{"kind":"vessel","mmsi":"244000001","messages":2,`
          + `"first_heard":"2027-01-06T05:00:00Z","last_heard":"2027-01-06T05:59:59Z",`
          + `"reports":{"moving":1,"stopped":1,"unknown_speed":0},"top_speed_knots":8.0,`
          + `"ship":{"name":null,"call_sign":null,"imo":null,"official_number":null,`
          + `"ship_type":null,"dimensions":null,"mother_ship_mmsi":null},"voyage":null,`
          + `"latest_position":{"latitude":51.900000,"longitude":4.200000,"is_accurate":false,`
          + `"speed_knots":0.0,"course_degrees":null,"heading_degrees":null,`
          + `"status":"under_way_using_engine","turn":null,"turn_degrees_per_minute":null,`
          + `"utc_second":null,"fix_mode":null},"last_fix":{"latitude":51.900000,`
          + `"longitude":4.200000,"heard_at":{"file":"-","line":3,"time":"2027-01-06T05:59:59Z"}}}`,
      ].join("\n") + "\n",
      stderr: "ais: left out 3 outside the stretch and 0 with no time\n",
    }
  })
}

test "a ship's name isn't taken from a record that's left out" with scenarios {
  with_tool(() => {
    log: List<Text> = [
      `\c:1799211540*5C\`
        + "!AIVDM,2,1,1,A,53`dU0@0000000000004h85A8u<00000000000160000040Ht04Sm51DQ0C@,0*75",
      `\c:1799211540*5C\!AIVDM,2,2,1,A,00000000000,2*25`,
      `\c:1799211600*5B\` + "!AIVDM,1,1,,A,13`dU0@P?w0Bi;0Md``>4?wp0000,0*16",
      "!AIVDM,1,1,,A,13`dU0@P0N0DVG0Md``>4?wp0000,0*65",
      "!AIVDM,1,1,,A,13P7@hPP000Bi;0Md``>4?wp0000,0*60",
    ]
    arguments = "--table --from '2027-01-06 00:00:00.900-05:00'"
    expect run_command(arguments, input: log.join("\n")) == CommandResult {
      stdout: """
        MMSI       NAME     CATEGORY  MESSAGES   LATITUDE  LONGITUDE    KNOTS  STATUS                  DESTINATION  ETA      FIX_TIME
        244000001  unknown  unknown          1  51.900000   4.100000  unknown  under_way_using_engine  unknown      unknown  2027-01-06T05:00:00Z

        """,
      stderr: "ais: left out 1 outside the stretch and 2 with no time\n",
    }
  })
}

test "what's left out is counted over all the logs" with scenarios {
  with_tool(() => {
    late: List<Text> = [
      `\c:1799214600*5E\` + "!AIVDM,1,1,,A,13`dU0@P000C>N0Md``>4?wp0000,0*7D",
      `\c:1799215600*5F\` + "!AIVDM,1,1,,A,13`dU0@P1J0Cci0Md``>4?wp0000,0*7C",
    ]
    write_file("late.log", late.join("\n"))
    early: List<Text> = [
      `\c:1799125200*5B\`
        + "!AIVDM,2,1,1,A,53`dU0@0000000000004h85A8u<00000000000160000040Ht04Sm51DQ0C@,0*75",
      "!AIVDM,2,2,1,A,00000000000,2*25",
      `\c:1799211610*5A\` + "!AIVDM,1,1,,A,13`dU0@P1f0BCp0Md``>4?wp0000,0*68",
      "!AIVDM,1,1,,A,13P7@hPP050Bi;0Md``>4?wp0000,0*65",
    ]
    write_file("early.log", early.join("\n"))
    arguments = "--table --until 2027-01-06T06:00:00Z late.log early.log"
    expect run_command(arguments) == CommandResult {
      stdout: """
        MMSI       NAME      CATEGORY  MESSAGES   LATITUDE  LONGITUDE  KNOTS  STATUS                  DESTINATION  ETA      FIX_TIME
        244000001  ALBATROS  cargo            3  51.900000   4.200000    0.0  under_way_using_engine  ROTTERDAM    unknown  2027-01-06T05:50:00Z

        """,
      stderr: "ais: left out 1 outside the stretch and 1 with no time\n",
    }
  })
}

test "a long message is kept or left out whole, by its record's time" with scenarios {
  with_tool(() => {
    log: List<Text> = [
      `\c:1799211599*58\`
        + "!AIVDM,2,1,1,A,53`dU0@0000000000004h85A8u<00000000000160000040Ht04Sm51DQ0C@,0*75",
      `\c:1799211600*5B\!AIVDM,2,2,1,A,00000000000,2*25`,
      "!AIVDM,2,1,3,A,539>Jhh000000000000<u84000000000000000160000040Ht01CA1CP0000,0*06",
      `\c:1799213400*5B\!AIVDM,2,2,3,A,00000000000,2*27`,
      `\c:1799215199*58\!AIVDM,2,1,2,A,53P7@hP00000000000098Dq@00000000000000160000040Ht025C3000000,0*32`,
      `\c:1799215201*5A\!AIVDM,2,2,2,A,00000000000,2*26`,
    ]
    arguments = "--from 2027-01-06T05:00:00Z --until 2027-01-06T06:00:00Z"
    expect run_command(arguments, input: log.join("\n")) == CommandResult {
      stdout: [
        `{"kind":"voyage","file":"-","lines":[3,4],"time":"2027-01-06T05:30:00Z",`
          + `"receiver":null,"channel":"A","type":5,"mmsi":"211000003","ship":{"name":"CORA",`
          + `"call_sign":null,"imo":null,"official_number":null,"ship_type":{"code":70,`
          + `"category":"cargo"},"dimensions":null,"mother_ship_mmsi":null},`
          + `"voyage":{"destination":"EMDEN","eta":{"month":null,"day":null,"hour":null,`
          + `"minute":null},"draught_meters":null}}`,
        `{"kind":"voyage","file":"-","lines":[5,6],"time":"2027-01-06T05:59:59Z",`
          + `"receiver":null,"channel":"A","type":5,"mmsi":"235000002","ship":{"name":"BRENT",`
          + `"call_sign":null,"imo":null,"official_number":null,"ship_type":{"code":70,`
          + `"category":"cargo"},"dimensions":null,"mother_ship_mmsi":null},`
          + `"voyage":{"destination":"HULL","eta":{"month":null,"day":null,"hour":null,`
          + `"minute":null},"draught_meters":null}}`,
        `{"kind":"vessel","mmsi":"211000003","messages":1,`
          + `"first_heard":"2027-01-06T05:30:00Z","last_heard":"2027-01-06T05:30:00Z",`
          + `"reports":{"moving":0,"stopped":0,"unknown_speed":0},"top_speed_knots":null,`
          + `"ship":{"name":"CORA","call_sign":null,"imo":null,"official_number":null,`
          + `"ship_type":{"code":70,"category":"cargo"},"dimensions":null,`
          + `"mother_ship_mmsi":null},"voyage":{"destination":"EMDEN","eta":{"month":null,`
          + `"day":null,"hour":null,"minute":null},"draught_meters":null},"latest_position":null,`
          + `"last_fix":null}`,
        `{"kind":"vessel","mmsi":"235000002","messages":1,`
          + `"first_heard":"2027-01-06T05:59:59Z","last_heard":"2027-01-06T05:59:59Z",`
          + `"reports":{"moving":0,"stopped":0,"unknown_speed":0},"top_speed_knots":null,`
          + `"ship":{"name":"BRENT","call_sign":null,"imo":null,"official_number":null,`
          + `"ship_type":{"code":70,"category":"cargo"},"dimensions":null,`
          + `"mother_ship_mmsi":null},"voyage":{"destination":"HULL","eta":{"month":null,`
          + `"day":null,"hour":null,"minute":null},"draught_meters":null},"latest_position":null,`
          + `"last_fix":null}`,
      ].join("\n") + "\n",
      stderr: "ais: left out 1 outside the stretch and 0 with no time\n",
    }
  })
}

test "lines outside the stretch are still reported, and aren't counted as left out" with scenarios {
  with_tool(() => {
    log: List<Text> = [
      `\c:1799211000*5D\` + "!AIVDM,1,1,,A,139>JhhP0:0Bi;0Md``>4?wp0000,0*00",
      `\c:1799211100*5C\!AIVDM,2,2,2,A,00000000000,2*26`,
      `\c:1799211605*5E\` + "!AIVDM,1,1,,A,13`dU0@P000Bi;0Md``>4?wp0000,0*5E",
    ]
    arguments = "--table --from 2027-01-06T05:00:00Z"
    expect run_command(arguments, input: log.join("\n")) == CommandResult {
      exit_code: 1,
      stdout: """
        MMSI       NAME     CATEGORY  MESSAGES   LATITUDE  LONGITUDE  KNOTS  STATUS                  DESTINATION  ETA      FIX_TIME
        244000001  unknown  unknown          1  51.900000   4.100000    0.0  under_way_using_engine  unknown      unknown  2027-01-06T05:00:05Z

        """,
      stderr: "-:1: damaged: the checksum is wrong\n"
        + "-:2: incomplete: only fragment 2 of 2 (channel A, sequence 2)\n",
    }
  })
}

test "duplicates are found in a stretch, and each copy outside it is counted" with scenarios {
  with_tool(() => {
    north: List<Text> = [
      `\s:north,c:1799210700*51\` + "!AIVDM,1,1,,A,13P7@hPP0`0Bi;0Md``>4?wp0000,0*30",
      `\s:north,c:1799212200*56\` + "!AIVDM,1,1,,A,13`dU0@P1@0Bi;0Md``>4?wp0000,0*2F",
    ]
    write_file("north.log", north.join("\n"))
    south: List<Text> = [
      `\s:south,c:1799210701*4A\` + "!AIVDM,1,1,,A,13P7@hPP0`0Bi;0Md``>4?wp0000,0*30",
      `\s:south,c:1799212201*4D\` + "!AIVDM,1,1,,A,13`dU0@P1@0Bi;0Md``>4?wp0000,0*2F",
    ]
    write_file("south.log", south.join("\n"))
    arguments = "--dedupe 5 --from 2027-01-06T05:00:00Z north.log south.log"
    expect run_command(arguments) == CommandResult {
      stdout: [
        `{"kind":"position","file":"north.log","lines":[2],"time":"2027-01-06T05:10:00Z",`
          + `"receiver":"north","channel":"A","type":1,"mmsi":"244000001",`
          + `"position":{"latitude":51.900000,"longitude":4.100000,"is_accurate":false,`
          + `"speed_knots":8.0,"course_degrees":null,"heading_degrees":null,`
          + `"status":"under_way_using_engine","turn":null,"turn_degrees_per_minute":null,`
          + `"utc_second":null,"fix_mode":null}}`,
        `{"kind":"duplicate","file":"south.log","lines":[2],"time":"2027-01-06T05:10:01Z",`
          + `"receiver":"south","channel":"A","type":1,"mmsi":"244000001",`
          + `"of":{"file":"north.log","line":2}}`,
        `{"kind":"vessel","mmsi":"244000001","messages":1,`
          + `"first_heard":"2027-01-06T05:10:00Z","last_heard":"2027-01-06T05:10:01Z",`
          + `"reports":{"moving":1,"stopped":0,"unknown_speed":0},"top_speed_knots":8.0,`
          + `"ship":{"name":null,"call_sign":null,"imo":null,"official_number":null,`
          + `"ship_type":null,"dimensions":null,"mother_ship_mmsi":null},"voyage":null,`
          + `"latest_position":{"latitude":51.900000,"longitude":4.100000,"is_accurate":false,`
          + `"speed_knots":8.0,"course_degrees":null,"heading_degrees":null,`
          + `"status":"under_way_using_engine","turn":null,"turn_degrees_per_minute":null,`
          + `"utc_second":null,"fix_mode":null},"last_fix":{"latitude":51.900000,`
          + `"longitude":4.100000,"heard_at":{"file":"south.log","line":2,`
          + `"time":"2027-01-06T05:10:01Z"}}}`,
      ].join("\n") + "\n",
      stderr: "ais: left out 2 outside the stretch and 0 with no time\n",
    }
  })
}

test "a bad time, or a --from that isn't before --until, is a wrong option" with scenarios {
  with_tool(() => {
    out_of_order = "--from has to be before --until"
    (arguments, message) = each(
      ("--from 2027-01-06T05:00:00Z --until 2027-01-06T06:00:00+01:00", out_of_order),
      ("--from 2027-01-06T05:00:00.1Z --until 2027-01-06T05:00:00.9Z", out_of_order),
      ("--until 2027-01-06T05:00:00Z --from 2027-01-06T05:00:01Z", out_of_order),
      ("--until 2027-02-29T00:00:00Z", "--until has to be a time"),
      ("--from '2027-01-06T05:00:00Z '", "--from has to be a time"),
      ("--from ''", "--from has to be a time"),
    )
    input = `\c:1799211600*5B\` + "!AIVDM,1,1,,A,13`dU0@P1@0Bi;0Md``>4?wp0000,0*2F"
    result = run_command(arguments, input)
    expect result.exit_code == 2 and result.stdout == "" and result.stderr.contains(message)
  })
}

test "a copy inside the stretch is printed in full and counted, if its original is left out"
    with scenarios {
  with_tool(() => {
    (bound, outside, inside) =
      each(("--from", 1_799_211_599, 1_799_211_600), ("--until", 1_799_211_600, 1_799_211_599))
    copies = "\n{moored},{inside}\n{moored},{inside}"
    arguments = "--dedupe 5 {bound} 2027-01-06T05:00:00Z"
    result = run_command(arguments, input: "{moored},{outside}{copies}")
    expect result.stderr == "ais: left out 1 outside the stretch and 0 with no time\n"
    expect result.stdout == run_command("--dedupe 5", input: copies).stdout

    printed = result.stdout.lines()
    expect printed[0].starts_with(`{"kind":"position","file":"-","lines":[2],`)
    expect printed[1].ends_with(`"of":{"file":"-","line":2}}`)
    expect printed[2].starts_with(`{"kind":"vessel","mmsi":"477553000","messages":1,`)
  })
}

test "the count of what's left out follows every report, whatever the exit code" with scenarios {
  with_tool(() => {
    no_sender = sentence_of(Motion { mmsi: 0 }.class_a())
    write_file("a", "{moored},1799211599\n{no_sender}\n{gps_time}\n{voyage_start},1799211599")
    logs = each("a a", "a a missing")
    whole = run_command(logs)
    expect run_command("--from 2027-01-06T05:00:00Z {logs}") == CommandResult {
      exit_code: whole.exit_code,
      stderr: whole.stderr + "ais: left out 2 outside the stretch and 2 with no time\n",
    }
  })
}

// A generated line, some seconds after 05:00. Its values are few, so that many repeat.
type Second = Int where 0 <= it <= 9

data Broadcast { is_moored: Bool, second: Second? }

fn Broadcast.line(self) -> Text {
  sentence: Text = if @is_moored { moored } else { bystander }
  if @second is some(second) { "{sentence},179921160{second}" } else { sentence }
}

fn Broadcast.is_kept(self) -> Bool { @second is some(3..=6) }

const seconds_3_to_6 = "--from 2027-01-06T05:00:03Z --until 2027-01-06T05:00:07Z"

test "a stretch prints what a log of only its records would" (log: List<Broadcast>) with scenarios {
  with_tool(() => {
    input = log.map(sent => sent.line()).join("\n")
    blanked = log.map(sent => if sent.is_kept() { sent.line() } else { "" }).join("\n")
    untimed = log.count(sent => sent.second is none)
    outside = log.count(sent => not sent.is_kept()) - untimed
    account = "ais: left out {outside} outside the stretch and {untimed} with no time\n"
    for options in ["", "--table", "--dedupe 2", "--table --dedupe 2"] {
      expect run_command("{options} {seconds_3_to_6}", input) == CommandResult {
        stdout: run_command(options, input: blanked).stdout,
        stderr: if outside + untimed == 0 { "" } else { account },
      }
    }
  })
}

test "kept records are printed as without a stretch, unless one loses its original" (
  log: List<Broadcast>,
) with scenarios {
  with_tool(() => {
    input = log.map(sent => sent.line()).join("\n")
    whole = run_for_records("--dedupe 2", input).stdout
    var expected = "", endings_of_orphans = List<Text>()
    for at, record in whole.lines() {
      if not log[at].is_kept() {
        endings_of_orphans.push("\"line\":{at + 1}}}")
      } else if endings_of_orphans.any(ending => record.ends_with(ending)) {
        break
      } else {
        expected.add("{record}\n")
      }
    }

    expect run_for_records("--dedupe 2 {seconds_3_to_6}", input).stdout.starts_with(expected)
  })
}

// A generated message of any kind, from one of two ships. It has one of two values, so that a ship
// often goes back to what it said before.
type Subject = class_a | class_b | voyage | with_position | part_a | part_b
type OneOrTwo = Int where 1 <= it <= 2

data Statement { mmsi: OneOrTwo, subject: Subject, value: OneOrTwo, second: Second? }

fn Statement.line(self) -> Text {
  motion = Motion { mmsi: @mmsi, speed: @value - 1, latitude: @value, longitude: @value }
  ship = Particulars { mmsi: @mmsi, name: "{@value}", ship_type: 30 + @value, draught: @value }
  sentence = sentence_of(match @subject {
    :class_a => motion.class_a()
    :class_b => motion.class_b()
    :voyage => ship.voyage()
    :with_position => ship.with_position(motion)
    :part_a => ship.part_a()
    :part_b => ship.part_b()
  })

  if @second is some(second) { "{sentence},179921160{second}" } else { sentence }
}

// The part of a line of JSON from one key up to another.
fn from_key(line: Str, first: Str, next: Str) -> Text {
  start = "\"{first}\":"
  start + (line.cut_text(start).1 else panic("the key is there")).cut_text("\"{next}\":").0
}

fn summaries_in(output: Str) -> List<Str> {
  output.lines().filter(line => line.starts_with(`{"kind":"vessel"`))
}

test "--dedupe takes duplicates out of a summary's counts, and changes nothing else in it" (
  log: List<Statement>,
  seconds: Second,
) with scenarios {
  with_tool(() => {
    input = log.map(sent => sent.line()).join("\n")
    deduped = run_command("--dedupe {seconds}", input).stdout
    var originals = ""
    for at, record in deduped.lines()[..log.size] {
      if not record.starts_with(`{"kind":"duplicate"`) { originals.add(log[at].line() + "\n") }
    }

    of_all = run_command("", input).stdout
    of_originals = run_command("", input: originals).stdout
    var expected = summaries_in(of_all).map(summary => "{summary}")
    for at, counted in summaries_in(of_originals) {
      for (count, next) in [("messages", "first_heard"), ("reports", "top_speed_knots")] {
        expected[at] =
          expected[at].replace(from_key(expected[at], count, next), from_key(counted, count, next))
      }
    }

    expect summaries_in(deduped).join("\n") == expected.join("\n")
  })
}
