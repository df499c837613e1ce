// States the rules for joining in terms of what a log has held so far. It knows nothing of how the
// assembler keeps track, so a clash that went unrecorded would break them.
import ./nmea { Header, SetKey }
import ./origins { Origin }
import ./syntax

// The header of a sound line, or one that could still be read in a damaged line. A damaged line
// names no origin.
pub data Heard { line: Size, header: Header, is_sound: Bool, origin: Origin = Origin {} }

pub spec fn damaged(headers: [Header], line: Size) -> [Heard] {
  headers.map(header => Heard { line, header, is_sound: false })
}

// How many messages with this key begin on the lines `from..to`, and don't end there.
pub spec fn unfinished(heard: [Heard], key: SetKey, from: Int, to: Int) -> Int {
  claim result >= 0

  latest = heard.last() else return 0
  before = unfinished(heard[..heard.size - 1], key, from, to)
  if latest.header.key != key or not (from <= latest.line < to) { return before }
  if latest.header.number == key.count { return max(before - 1, 0) }
  if latest.header.number == 1 { before + 1 } else { before }
}

// Everything with this key, from a line on.
pub spec fn since(heard: [Heard], key: SetKey, from: Int) -> [Heard] {
  heard.filter(other => other.header.key == key and other.line >= from)
}

// Whether these are a message's first fragments, all sound, in order and of one origin. `from` is
// at least a window before the first, and `now` is no more than a window after it.
pub spec fn is_clean_start(run: [Heard], from: Int, now: Int, window: Int) -> Bool {
  run.size > 0
    and from <= run[0].line - window
    and now <= run[0].line + window
    and (every at, fragment in run { fragment.is_sound and fragment.header.number == at + 1 })
    and every later in 0..run.size {
      every earlier in 0..later { syntax.origins_agree(run[earlier].origin, run[later].origin) }
    }
}

// Whether a message has one fragment, or else all of its fragments have come in order within the
// window, from one origin, and nothing else has had its key since a window before the first.
pub spec fn is_complete(heard: [Heard], key: SetKey, now: Int, window: Int) -> Bool {
  key.count == 1 or any from: Int {
    run = since(heard, key, from)
    is_clean_start(run, from, now, window) and run.size == key.count
  }
}
