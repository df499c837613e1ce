// ais [--table] [--window LINES] [--dedupe SECONDS] [--from TIME] [--until TIME] [FILE...]
//
// Prints a line of JSON for each message in the logs, and then one for each vessel. What can't be
// decoded is reported on standard error.

// A crash on one line would lose all the lines after it. This covers the imported modules too.
must only panic explicitly

import cli
import io
import system
import ./decoder { Decoder, Event, Record }
import ./duplicates { Originals, Seconds }
import ./fragments { Window }
import ./output
import ./places { Place }
import ./stretches { Bound, LeftOut, Stretch, is_asked_for }
import ./summary_table
import ./timestamps { Time }
import ./vessels { Fleet }

// Decodes AIS receiver logs.
data Options {
  logs: List<cli.FileOrDash>,  // the logs; with none, or -, standard input
  as_table: Bool,              // print only a table of the vessels, and no JSON
  window: Window = 50,         // wait this many lines for the rest of a long message
  dedupe: Seconds?,            // count a message once if it's heard again within this many seconds
  from: Bound?,                // keep only records from this time on, such as 2027-01-06T05:00:00Z
  until: Bound?,               // keep only records from before this time
}
  where not (from is some(start) and until is some(end) and start.time >= end.time),
    "--from has to be before --until"

Options is cli.Cli {
  logs as "FILE",
  as_table as "--table",
  window as "--window LINES",
  dedupe as "--dedupe SECONDS",
  from as "--from TIME",
  until as "--until TIME"
}

// Nowhere in a run is a record written as JSON or summed up, unless the command line asked for it.
claim before output.record_head(_, _, record) { was_asked_for(record.time) }
claim before Fleet.add(_, _, place, _) { was_asked_for(place.time) }

spec fn was_asked_for(time: Time?) -> Bool {
  any cli.read<Options>(_, _, _, _, _) returned options {
    is_asked_for(time, options.from, options.until)
  }
}

spec fn was_report_lost() -> Bool { Stderr.write returned :failed(_) }

// What a run has seen so far.
type Run {
  window: Window,
  as_table: Bool,
  stretch: Stretch,
  originals: Originals?,
  fleet: Fleet = Fleet.new(),
  left_out: LeftOut = LeftOut {},
  has_lost_data: Bool = false,
  has_unreadable_log: Bool = false,
  has_lost_report: Bool = false,
}

// A log that can't be read is reported, and doesn't stop the others.
fn Run.read_log(edit self, name: Str, path: Path?) {
  claim @has_lost_report == (old @has_lost_report or was_report_lost())

  var log = Decoder.new(@window)
  io.reader_or_stdin(path).each_line(line => @handle_events(name, log.read_line(line))) catch e {
    @print_error("ais: {e}")
    @has_unreadable_log = true
  }

  @handle_events(name, log.finish())
}

fn Run.handle_events(edit self, file: Str, events: [Event]) {
  claim @has_lost_report == (old @has_lost_report or was_report_lost())

  for event in events {
    match event {
      :record(record) => @add_record(file, record)
      :problem(problem) => {
        @print_error(system.unquoted_line(output.problem_line(file, problem)))

        // Nearly every real log has unsupported messages, so they don't change the exit code.
        if problem.kind is not :unsupported { @has_lost_data = true }
      }
    }
  }
}

fn Run.add_record(edit self, file: Str, record: Record) {
  spec is_kept = is_asked_for(record.time, (old @stretch).from, (old @stretch).until)

  // A record that's left out isn't printed, reaches no summary and is no duplicate's original.
  claim if not is_kept {
    Console.print never called
      and identical(@fleet, old @fleet)
      and identical(@originals, old @originals)
  }

  // One that's kept gets its line of JSON, and is summed up once, with its own place, whether or
  // not it's a duplicate.
  claim if is_kept and not @as_table { Console.print.calls.size == 1 }
  claim if is_kept { Fleet.add.calls.size == 1 }
  claim before Fleet.add(_, message, heard_at, _) {
    message == record.message
      and heard_at == Place { file, line: record.lines[0], time: record.time }
  }

  // Each that's left out is counted once, for the right reason.
  claim @left_out.outside
    == old @left_out.outside + (if not is_kept and record.time is not none { 1 } else { 0 })
  claim @left_out.with_no_time
    == old @left_out.with_no_time + (if not is_kept and record.time is none { 1 } else { 0 })
  claim @stretch == old @stretch

  // This comes before the search for duplicates, since an original has to have been printed.
  if not @stretch.keeps(record.time) { return @left_out.add(record.time) }

  place = Place { file, line: record.lines[0], time: record.time }
  original = if edit @originals is some(seen) { seen.add(record.payload, place) } else { none }
  @fleet.add(record.message, place, is_duplicate: original is not none)
  if @as_table { return }

  Console.print(match original {
    some(earlier) => output.duplicate_json(file, record, earlier)
    none => output.record_json(file, record)
  })
}

fn Run.print_left_out(edit self) {
  if @left_out.outside > 0 or @left_out.with_no_time > 0 {
    @print_error(output.left_out_line(@left_out))
  }
}

// A line that can't be written doesn't stop the run, or the lines after it.
fn Run.print_error(edit self, line: LogLine) {
  if Stderr.write("{line}\n") is :failed(_) { @has_lost_report = true }
}

fn Run.print_summary(self) {
  if @as_table {
    return Console.print(summary_table.text(@fleet).trim_suffix("\n"))
  }

  for mmsi in @fleet.sorted_mmsis() {
    Console.print(output.vessel_json(mmsi, @fleet.by_mmsi[mmsi]))
  }
}

fn Run.exit_code(self) -> u8 {
  if @has_unreadable_log or @has_lost_report { 2 } else if @has_lost_data { 1 } else { 0 }
}

fn main() -> u8 {
  // If a report was lost, the exit code is 2.
  claim if was_report_lost() { result == 2 }

  // Only three functions write to standard error. Stderr.write tells of a loss. The other two
  // don't, but they only give a run's last message, along with its exit code.
  claim never uses Log except [Stderr.write, cli.report, io.report]

  options = cli.read<Options>("ais") catch e { return cli.report(e) }
  var run = Run {
    window: options.window,
    as_table: options.as_table,
    stretch: Stretch { from: options.from, until: options.until },
    originals: options.dedupe.map(seconds => Originals.new(seconds)),
  }

  if options.logs.is_empty() { run.read_log("-", none) }
  for log in options.logs { run.read_log(log.text(), log.path()) }
  run.print_left_out()
  run.print_summary()

  // The runtime would only notice lost output if the exit code were 0.
  if Stdout.flush() is :failed(reason) { return io.report(2, "ais: output was lost: {reason}") }

  run.exit_code()
}
