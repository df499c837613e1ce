// Compares runs that have --from, --until or --dedupe with runs that don't, on generated logs.
import server/scenarios { CommandResult, run_command }
import /src/main { run_for_records, with_tool }
import /src/samples { five_oclock }
import /src/transmitter { Motion, Particulars, sentence_of }
import ./expected { left_out }

type Subject = class_a | class_b | voyage | with_position | part_a | part_b
type OneOrTwo = Int where 1 <= it <= 2
type Second = Int where 0 <= it <= 9

// A message of any kind from one of two ships, some seconds after 05:00. It has one of two values,
// so that a ship often goes back to what it said before.
data Broadcast { mmsi: OneOrTwo, subject: Subject, value: OneOrTwo, second: Second? }

fn Broadcast.line(self) -> Text {
  motion = Motion { mmsi: @mmsi, speed: @value - 1, latitude: @value, longitude: @value }
  ship = Particulars { mmsi: @mmsi, name: "{@value}", ship_type: 30 + @value, draught: @value }
  sentence = sentence_of(match @subject {
    :class_a => motion.class_a()
    :class_b => motion.class_b()
    :voyage => ship.voyage()
    :with_position => ship.with_position(motion)
    :part_a => ship.part_a()
    :part_b => ship.part_b()
  })

  if @second is some(second) { "{sentence},{five_oclock + second}" } else { sentence }
}

// Has each ship send just one message, over and over.
fn with_more_repeats(log: [Broadcast]) -> List<Broadcast> {
  log.map(sent => Broadcast { ..sent, subject: :class_a, value: 1 })
}

const seconds_3_to_6 = "--from 2027-01-06T05:00:03Z --until 2027-01-06T05:00:07Z"

fn Broadcast.is_kept(self) -> Bool { @second is some(3..=6) }

test "a stretch prints what a log of only its records would" (drawn: List<Broadcast>)
    with scenarios {
  log = each(drawn, with_more_repeats(drawn))
  with_tool(() => {
    input = log.map(sent => sent.line()).join("\n")
    blanked = log.map(sent => if sent.is_kept() { sent.line() } else { "" }).join("\n")
    untimed = log.count(sent => sent.second is none)
    outside = log.count(sent => not sent.is_kept()) - untimed
    for options in ["", "--table", "--dedupe 2", "--table --dedupe 2"] {
      expect run_command("{options} {seconds_3_to_6}", input) == CommandResult {
        stdout: run_command(options, input: blanked).stdout,
        stderr: if outside + untimed == 0 { "" } else { left_out(outside, with_no_time: untimed) },
      }
    }
  })
}

test "kept records are printed as without a stretch, unless one loses its original" (
  drawn: List<Broadcast>,
) with scenarios {
  log = each(drawn, with_more_repeats(drawn))
  with_tool(() => {
    input = log.map(sent => sent.line()).join("\n")
    whole = run_for_records("--dedupe 2", input).stdout
    var expected = "", endings_of_orphans = List<Text>()
    for at, record in whole.lines() {
      if not log[at].is_kept() {
        endings_of_orphans.push("\"line\":{at + 1}}}")
      } else if endings_of_orphans.any(ending => record.ends_with(ending)) {
        break
      } else {
        expected.add("{record}\n")
      }
    }

    expect run_for_records("--dedupe 2 {seconds_3_to_6}", input).stdout.starts_with(expected)
  })
}

// The part of a line of JSON from one key up to another.
fn from_key(line: Str, first: Str, next: Str) -> Text {
  start = "\"{first}\":"
  start + (line.cut_text(start).1 else panic("the key is there")).cut_text("\"{next}\":").0
}

fn summaries_in(output: Str) -> List<Str> {
  output.lines().filter(line => line.starts_with(`{"kind":"vessel"`))
}

test "--dedupe takes duplicates out of a summary's counts, and changes nothing else in it" (
  log: List<Broadcast>,
  seconds: Second,
) with scenarios {
  with_tool(() => {
    input = log.map(sent => sent.line()).join("\n")
    deduped = run_command("--dedupe {seconds}", input).stdout
    var originals = ""
    for at, record in deduped.lines()[..log.size] {
      if not record.starts_with(`{"kind":"duplicate"`) { originals.add(log[at].line() + "\n") }
    }

    of_all = run_command("", input).stdout
    of_originals = run_command("", input: originals).stdout
    var expected = summaries_in(of_all).map(summary => "{summary}")
    for at, counted in summaries_in(of_originals) {
      for (count, next) in [("messages", "first_heard"), ("reports", "top_speed_knots")] {
        expected[at] =
          expected[at].replace(from_key(expected[at], count, next), from_key(counted, count, next))
      }
    }

    expect summaries_in(deduped).join("\n") == expected.join("\n")
  })
}
