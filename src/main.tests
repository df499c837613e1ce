// These tests run the real main on a simulated machine.
import server/scenarios { CommandResult, run_command, write_file }
import ./runs/expected { moored_record }
import ./runs/ships { bystander }
import ./samples { gps_time, moored, moored_fragments, voyage_end, voyage_start }
import ./transmitter { Motion, Particulars, sealed, sentence_of }

pub fn with_tool(scene: fn()) { scenarios.run(main, autostart: false, scene) }

// Runs the tool, and drops the summaries, which have to come after every record.
pub fn run_for_records(arguments: Str, input: [u8] = []) -> CommandResult {
  result = run_command(arguments, input)
  (records, summaries) = result.stdout.cut_text(`{"kind":"vessel"`)
  expect (summaries else "").lines().count(line => not line.starts_with(`{"kind":"vessel"`)) <= 1
  CommandResult { ..result, stdout: records }
}

test "a missing log doesn't stop the others" with scenarios {
  with_tool(() => {
    write_file("pier.log", moored)
    expect run_for_records("x pier.log") == CommandResult {
      exit_code: 2,
      stdout: moored_record([1], file: "pier.log"),
      stderr: "ais: \"x\": no such file or folder\n",
    }
  })
}

test "the worst thing that happened sets the exit code, whatever follows it" with scenarios {
  with_tool(() => {
    write_file("damaged", "noise\n{gps_time}\n{moored}\n")
    write_file("sound", "{moored}\n")
    options = each("", "--table")
    expect run_command("{options} sound sound").exit_code == 0
    expect run_command("{options} damaged sound").exit_code == 1
    expect run_command("{options} missing damaged sound").exit_code == 2
  })
}

const harbor_log: [u8] = embed "../examples/harbor.log"

test "the README's example reports its losses along with the table" with scenarios {
  with_tool(() => {
    write_file("harbor.log", harbor_log)
    expect run_command("--table harbor.log") == CommandResult {
      exit_code: 1,
      stderr: "harbor.log:4: damaged: the checksum is wrong\n"
        + "harbor.log:6: incomplete: only fragment 2 of 2 (channel A, sequence 1)\n",
      stdout: """
        MMSI       NAME          CATEGORY  MESSAGES   LATITUDE    LONGITUDE    KNOTS  STATUS   DESTINATION  ETA          FIX_TIME
        351759000  EVER DIADEM   cargo            1    unknown      unknown  unknown  unknown  NEW YORK     05-15 14:00  unknown
        367059850  CAPT.J.RIMES  cargo            1  29.543695   -88.810392      8.7  unknown  unknown      unknown      unknown
        477553000  unknown       unknown          1  47.582833  -122.345833      0.0  moored   unknown      unknown      unknown

        """,
    }
  })
}

test "a log that fails partway still has its waiting fragments reported" with scenarios {
  with_tool(() => {
    write_file("pier.log", "{moored_fragments().0}\n{moored}\n")

    // Each of the disk's calls fails in turn, up to and beyond the last read.
    var has_failed_partway = false
    for calls_before_failure in 0..8 {
      scenarios.main_host().edit_disk(disk => disk.failing_calls = [calls_before_failure])
      result = run_for_records("pier.log")
      was_read = result.stdout == moored_record([2], file: "pier.log")
      expect result.stderr.contains("pier.log:1: incomplete") == was_read
      if was_read and result.exit_code == 2 { has_failed_partway = true }
    }

    expect has_failed_partway
  })
}

pub fn run_for_table(lines: [Text], options: Str = "") -> CommandResult {
  run_command("--table {options}", input: lines.join("\n") + "\n")
}

// A generated line, some seconds after 05:00. Its values are few, so that many repeat.
type Second = Int where 0 <= it <= 9

data Broadcast { is_moored: Bool, second: Second? }

fn Broadcast.line(self) -> Text {
  sentence: Text = if @is_moored { moored } else { bystander }
  if @second is some(second) { "{sentence},179921160{second}" } else { sentence }
}

fn Broadcast.is_kept(self) -> Bool { @second is some(3..=6) }

const seconds_3_to_6 = "--from 2027-01-06T05:00:03Z --until 2027-01-06T05:00:07Z"

test "a stretch prints what a log of only its records would" (log: List<Broadcast>) with scenarios {
  with_tool(() => {
    input = log.map(sent => sent.line()).join("\n")
    blanked = log.map(sent => if sent.is_kept() { sent.line() } else { "" }).join("\n")
    untimed = log.count(sent => sent.second is none)
    outside = log.count(sent => not sent.is_kept()) - untimed
    account = "ais: left out {outside} outside the stretch and {untimed} with no time\n"
    for options in ["", "--table", "--dedupe 2", "--table --dedupe 2"] {
      expect run_command("{options} {seconds_3_to_6}", input) == CommandResult {
        stdout: run_command(options, input: blanked).stdout,
        stderr: if outside + untimed == 0 { "" } else { account },
      }
    }
  })
}

test "kept records are printed as without a stretch, unless one loses its original" (
  log: List<Broadcast>,
) with scenarios {
  with_tool(() => {
    input = log.map(sent => sent.line()).join("\n")
    whole = run_for_records("--dedupe 2", input).stdout
    var expected = "", endings_of_orphans = List<Text>()
    for at, record in whole.lines() {
      if not log[at].is_kept() {
        endings_of_orphans.push("\"line\":{at + 1}}}")
      } else if endings_of_orphans.any(ending => record.ends_with(ending)) {
        break
      } else {
        expected.add("{record}\n")
      }
    }

    expect run_for_records("--dedupe 2 {seconds_3_to_6}", input).stdout.starts_with(expected)
  })
}

// A generated message of any kind, from one of two ships. It has one of two values, so that a ship
// often goes back to what it said before.
type Subject = class_a | class_b | voyage | with_position | part_a | part_b
type OneOrTwo = Int where 1 <= it <= 2

data Statement { mmsi: OneOrTwo, subject: Subject, value: OneOrTwo, second: Second? }

fn Statement.line(self) -> Text {
  motion = Motion { mmsi: @mmsi, speed: @value - 1, latitude: @value, longitude: @value }
  ship = Particulars { mmsi: @mmsi, name: "{@value}", ship_type: 30 + @value, draught: @value }
  sentence = sentence_of(match @subject {
    :class_a => motion.class_a()
    :class_b => motion.class_b()
    :voyage => ship.voyage()
    :with_position => ship.with_position(motion)
    :part_a => ship.part_a()
    :part_b => ship.part_b()
  })

  if @second is some(second) { "{sentence},179921160{second}" } else { sentence }
}

// The part of a line of JSON from one key up to another.
fn from_key(line: Str, first: Str, next: Str) -> Text {
  start = "\"{first}\":"
  start + (line.cut_text(start).1 else panic("the key is there")).cut_text("\"{next}\":").0
}

fn summaries_in(output: Str) -> List<Str> {
  output.lines().filter(line => line.starts_with(`{"kind":"vessel"`))
}

test "--dedupe takes duplicates out of a summary's counts, and changes nothing else in it" (
  log: List<Statement>,
  seconds: Second,
) with scenarios {
  with_tool(() => {
    input = log.map(sent => sent.line()).join("\n")
    deduped = run_command("--dedupe {seconds}", input).stdout
    var originals = ""
    for at, record in deduped.lines()[..log.size] {
      if not record.starts_with(`{"kind":"duplicate"`) { originals.add(log[at].line() + "\n") }
    }

    of_all = run_command("", input).stdout
    of_originals = run_command("", input: originals).stdout
    var expected = summaries_in(of_all).map(summary => "{summary}")
    for at, counted in summaries_in(of_originals) {
      for (count, next) in [("messages", "first_heard"), ("reports", "top_speed_knots")] {
        expected[at] =
          expected[at].replace(from_key(expected[at], count, next), from_key(counted, count, next))
      }
    }

    expect summaries_in(deduped).join("\n") == expected.join("\n")
  })
}
