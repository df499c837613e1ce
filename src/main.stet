// ais [FILE...]
//
// Reads receiver logs, and reports the lines that it can't use on standard error.
import cli
import io
import system
import ./nmea

// Decodes AIS receiver logs.
data Options {
  logs: List<cli.FileOrDash>,  // the logs, oldest first; with none, or -, standard input
}

Options is cli.Cli { logs as "FILE" }

// Returns whether every line was a sentence.
fn check_log(name: Str, path: Path?) -> Bool {
  var line_number = 0, is_clean = true
  io.reader_or_stdin(path).each_line(line => {
    line_number += 1
    if line.trim().is_empty() { return }
    _ = nmea.parse(line) catch refusal {
      Log.line(system.unquoted_line("{name}:{line_number}: {refusal.message}"))
      is_clean = false
    }
  })

  is_clean
}

fn main() -> u8 {
  options = cli.read<Options>("ais") catch e { return cli.report(e) }
  var is_clean = true
  {
    if options.logs.is_empty() { is_clean = check_log("-", none) }
    for log in options.logs {
      if not check_log(log.text(), log.path()) { is_clean = false }
    }
  } catch e {
    return io.report(2, "ais: {e}")
  }

  if is_clean { 0 } else { 1 }
}
