// Ties records and reports to the lines that they came from, for the claims on the decoder.
import ./decoder { Event, Record }
import ./fragments { Fragment, Whole }
import ./history { Heard }
import ./payload { Payload }
import ./standard
import ./syntax

// How many times some records and reports name a line.
pub spec fn mentions(events: [Event], line: Int) -> Int {
  events.sum(event => lines_in(event).count_of(line))
}

pub spec fn lines_in(event: Event) -> [Int] {
  match event {
    :record(record) => record.lines
    :problem(problem) => problem.lines
  }
}

// A line of the log that isn't blank should be named once, and any other number never.
pub spec fn mentions_due(log: [List<u8>], line: Int) -> Int {
  if 1 <= line <= log.size and log[line - 1].trim().size > 0 { 1 } else { 0 }
}

// Whether a fragment is just what a sound line of the log says.
pub spec fn is_from(log: [List<u8>], fragment: Fragment) -> Bool {
  opaque

  log.get(fragment.line - 1) is some(line)
    and syntax.is_sound(line)
    and syntax.is_written_on(line, fragment.sentence)
    and syntax.is_origin_of(line, fragment.origin)
}

// Whether an event is a whole message's record, or a report that its type or length rules one out.
pub spec fn is_verdict_on(event: Event, whole: Whole) -> Bool {
  opaque

  lines_in(event) == whole.fragments.map(fragment => Int(fragment.line)) and any payload: Payload {
    fragments.is_payload_of(payload, whole.fragments)
      and (event is :record(_)) == standard.has_standard_length(payload)
      and if event is :record(record) {
        standard.is_decoding(record.message, payload)
          and record.payload == payload
          and record.channel == whole.fragments[0].key().channel
          and is_first_known(record.time, whole.fragments.map(fragment => fragment.origin.time))
          and is_first_name(
            record.receiver,
            whole.fragments.map(fragment => fragment.origin.receiver),
          )
      }
  }
}

spec fn is_first_known(value: Int?, given: [Int?]) -> Bool {
  if given.find_where(time => time is not none) is some(at) {
    value == given[at]
  } else {
    value is none
  }
}

spec fn is_first_name(value: List<u8>?, given: [List<u8>]) -> Bool {
  if given.find_where(name => name.size > 0) is some(at) {
    value == given[at]
  } else {
    value is none
  }
}

// Whether a record's time and receiver are the first that its own lines give.
pub spec fn has_own_origin(log: [List<u8>], record: Record) -> Bool {
  opaque

  is_first_known(record.time, record.lines.map(line => syntax.time_of(log.get(line - 1) else [])))
    and is_first_name(
      record.receiver,
      record.lines.map(line => syntax.receiver_of(log.get(line - 1) else [])),
    )
}

// Whether an event is the verdict on a message that ends on the log's last line. Its lines are all
// sound and within the window, and no other message could own any of them.
pub spec fn is_joined(event: Event, log: [List<u8>], heard: [Heard], window: Int) -> Bool {
  any whole: Whole {
    parts = whole.fragments
    is_verdict_on(event, whole)
      and (every part in parts { is_from(log, part) })
      and parts[parts.size - 1].line == log.size
      and log.size - parts[0].line <= window
      and (parts.size == 1 or fragments.is_unrivaled(parts, heard, window))
  }
}

// Whether no two of these lines name different receivers, stations or groups, or times over 5
// seconds apart.
pub spec fn have_one_origin(log: [List<u8>], lines: [Int]) -> Bool {
  opaque

  every first in lines {
    every second in lines {
      log.get(first - 1) is some(one)
        and log.get(second - 1) is some(other)
        and syntax.names_agree(syntax.receiver_of(one), syntax.receiver_of(other))
        and syntax.names_agree(syntax.station_of(one), syntax.station_of(other))
        and syntax.names_agree(syntax.group_of(one), syntax.group_of(other))
        and syntax.times_agree(syntax.time_of(one), syntax.time_of(other))
    }
  }
}

pub proof fn joined_have_one_origin(log: [List<u8>], heard: [Heard], window: Int) {
  claim every event: Event {
    if is_joined(event, log, heard, window) { have_one_origin(log, lines_in(event)) }
  }

  prove every whole: Whole {
    if every part in whole.fragments { is_from(log, part) } {
      have_one_origin(log, whole.fragments.map(fragment => Int(fragment.line)))
    }
  } by {
    whole_has_one_origin(log, whole)
  }
}

proof fn whole_has_one_origin(log: [List<u8>], whole: Whole) {
  claim if every part in whole.fragments { is_from(log, part) } {
    have_one_origin(log, whole.fragments.map(fragment => Int(fragment.line)))
  }

  parts = whole.fragments
  if parts.size > 1 and every part in parts { is_from(log, part) } {
    prove every part in parts {
      log.get(part.line - 1) is some(line) and syntax.is_origin_of(line, part.origin)
    }

    prove every i in 0..parts.size {
      every j in 0..parts.size { syntax.origins_agree(parts[i].origin, parts[j].origin) }
    }
  }
}

pub proof fn joined_have_own_origin(log: [List<u8>], heard: [Heard], window: Int) {
  claim every event: Event {
    if event is :record(record) and is_joined(event, log, heard, window) {
      has_own_origin(log, record)
    }
  }

  prove every event: Event {
    every whole: Whole {
      if event is :record(record)
          and is_verdict_on(event, whole)
          and every part in whole.fragments { is_from(log, part) } {
        has_own_origin(log, record)
      }
    }
  } by {
    verdict_has_own_origin(log, event, whole)
  }
}

proof fn verdict_has_own_origin(log: [List<u8>], event: Event, whole: Whole) {
  claim if event is :record(record)
      and is_verdict_on(event, whole)
      and every part in whole.fragments { is_from(log, part) } {
    has_own_origin(log, record)
  }

  parts = whole.fragments
  if event is :record(record)
      and is_verdict_on(event, whole)
      and every part in parts { is_from(log, part) } {
    prove record.lines == parts.map(part => Int(part.line))
    prove every part in parts {
      syntax.is_origin_of(log.get(part.line - 1) else [], part.origin)
    }

    prove parts.map(part => part.origin.time)
      == record.lines.map(line => syntax.time_of(log.get(line - 1) else []))
    prove parts.map(part => part.origin.receiver)
      == record.lines.map(line => syntax.receiver_of(log.get(line - 1) else []))
  }
}

pub proof fn still_from(log: [List<u8>], line: [u8]) {
  claim every fragment: Fragment {
    if is_from(log, fragment) { is_from(log + [line], fragment) }
  }
}
