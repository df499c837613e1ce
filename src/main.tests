// Runs the real main on a simulated machine. The tests here are about the command as a whole, and
// runs/ has a file for each other subject.
import server/scenarios { CommandResult, run_command, write_file }
import ./runs/expected { moored_record, table_of }
import ./runs/ships { bystander, bystander_row }
import ./samples { gps_time, moored, moored_fragments }

pub fn with_tool(scene: fn()) { scenarios.run(main, autostart: false, scene) }

// Runs the tool, and drops the summaries, which have to come after every record.
pub fn run_for_records(arguments: Str, input: [u8] = []) -> CommandResult {
  result = run_command(arguments, input)
  (records, summaries) = result.stdout.cut_text(`{"kind":"vessel"`)
  expect (summaries else "").lines().count(line => not line.starts_with(`{"kind":"vessel"`)) <= 1
  CommandResult { ..result, stdout: records }
}

pub fn run_for_table(lines: [Text], options: Str = "") -> CommandResult {
  run_command("--table {options}", input: lines.join("\n") + "\n")
}

test "a missing log doesn't stop the others" with scenarios {
  with_tool(() => {
    write_file("pier.log", moored)
    expect run_for_records("x pier.log") == CommandResult {
      exit_code: 2,
      stdout: moored_record([1], file: "pier.log"),
      stderr: "ais: \"x\": no such file or folder\n",
    }
  })
}

test "the table is printed even if a log is missing" with scenarios {
  with_tool(() => {
    write_file("day.log", bystander)
    expect run_command("--table missing.log day.log") == CommandResult {
      exit_code: 2,
      stdout: table_of([bystander_row]),
      stderr: "ais: \"missing.log\": no such file or folder\n",
    }
  })
}

test "the worst thing that happened sets the exit code, whatever follows it" with scenarios {
  with_tool(() => {
    write_file("damaged", "noise\n{gps_time}\n{moored}\n")
    write_file("sound", "{moored}\n")
    options = each("", "--table")
    expect run_command("{options} sound sound").exit_code == 0
    expect run_command("{options} damaged sound").exit_code == 1
    expect run_command("{options} missing damaged sound").exit_code == 2
  })
}

const harbor_log: [u8] = embed "../examples/harbor.log"
const readme: [u8] = embed "../README.md"

test "the README's example begins with the record that it shows" with scenarios {
  with_tool(() => {
    write_file("examples/harbor.log", harbor_log)
    printed = run_command("examples/harbor.log").stdout.lines()
    expect printed.size == 6 and readme.contains("\n    {printed[0]}\n")
  })
}

test "the README's example reports its losses along with the table" with scenarios {
  with_tool(() => {
    write_file("harbor.log", harbor_log)
    expect run_command("--table harbor.log") == CommandResult {
      exit_code: 1,
      stderr: "harbor.log:4: damaged: the checksum is wrong\n"
        + "harbor.log:6: incomplete: only fragment 2 of 2 (channel A, sequence 1)\n",
      stdout: """
        MMSI       NAME          CATEGORY  MESSAGES   LATITUDE    LONGITUDE    KNOTS  STATUS   DESTINATION  ETA          FIX_TIME
        351759000  EVER DIADEM   cargo            1    unknown      unknown  unknown  unknown  NEW YORK     05-15 14:00  unknown
        367059850  CAPT.J.RIMES  cargo            1  29.543695   -88.810392      8.7  unknown  unknown      unknown      unknown
        477553000  unknown       unknown          1  47.582833  -122.345833      0.0  moored   unknown      unknown      unknown

        """,
    }
  })
}

test "a log that fails partway still has its waiting fragments reported" with scenarios {
  with_tool(() => {
    write_file("pier.log", "{moored_fragments().0}\n{moored}\n")

    // Each of the disk's calls fails in turn, up to and beyond the last read.
    var has_failed_partway = false
    for calls_before_failure in 0..8 {
      scenarios.main_host().edit_disk(disk => disk.failing_calls = [calls_before_failure])
      result = run_for_records("pier.log")
      was_read = result.stdout == moored_record([2], file: "pier.log")
      expect result.stderr.contains("pier.log:1: incomplete") == was_read
      if was_read and result.exit_code == 2 { has_failed_partway = true }
    }

    expect has_failed_partway
  })
}
