// Turns the lines of one log into records and problems. It uses no ports.
import ./fragments { Assembler, Fragment, Outcome, Whole, Window, count_on_line, fragments_in }
import ./messages { Message }
import ./nmea

pub data Record { lines: List<Int>, channel: Text, message: Message }

pub type ProblemKind = damaged | incomplete | ambiguous | unsupported
pub data Problem { lines: List<Int>, kind: ProblemKind, reason: Text }

pub type Event = record(Record) | problem(Problem)

// How many times some records and reports name a line.
spec fn mentions(events: [Event], line: Int) -> Int {
  events.sum(event => lines_in(event).count_of(line))
}

spec fn lines_in(event: Event) -> [Int] {
  match event {
    :record(record) => record.lines
    :problem(problem) => problem.lines
  }
}

// A line of the log that isn't blank should be named once, and any other number never.
spec fn mentions_due(log: [List<u8>], line: Int) -> Int {
  if 1 <= line <= log.size and log[line - 1].trim().size > 0 { 1 } else { 0 }
}

pub type Decoder {
  assembler: Assembler,
  line_number: Size = 0,

  // Every line that has been read, and every event that has been returned.
  log: ProofOnly<List<List<u8>>> = proof_only([]),
  returned: ProofOnly<List<Event>> = proof_only([]),
}
  claim @assembler.line == @line_number and @log.size == @line_number
  claim every line: Int {
    mentions(@returned, line) + @assembler.waiting(line) == mentions_due(@log, line)
  }

pub fn Decoder.new(window: Window) -> Decoder {
  claim result.log == [] and result.returned == []

  Decoder { assembler: Assembler.new(window) }
}

pub fn Decoder.read_line(edit self, line: [u8]) -> List<Event> {
  claim @log == old @log + [line] and @returned == old @returned + result

  @line_number += 1
  events = events_at(edit @assembler, line, @line_number)
  @log = proof_only(@log + [line])
  @returned = proof_only(@returned + events)
  events
}

// Reports the fragments that are left at the end of the log.
pub fn Decoder.finish(take self) -> List<Event> {
  // Nothing vanishes: each line that isn't blank is in exactly one record or report.
  claim every line: Int {
    mentions(old @returned + result, line) == mentions_due(old @log, line)
  }

  all_incomplete(@assembler.finish())
}

fn events_at(edit assembler: Assembler, line: [u8], number: Size) -> List<Event> {
  proved require number > assembler.line
  claim assembler.line == number
  claim every any_line: Int {
    mentions(result, any_line) + assembler.waiting(any_line)
      == (old assembler).waiting(any_line)
        + (if any_line == number and line.trim().size > 0 { 1 } else { 0 })
  }

  var events = all_incomplete(assembler.expire(number))
  if line.trim().is_empty() { return events }

  sentence = nmea.parse(line) catch refusal {
    kind: ProblemKind = if refusal is :other_sentence { :unsupported } else { :damaged }
    events.push(:problem(Problem { lines: [number], kind, reason: refusal.message }))
    for header in nmea.legible_headers(line) {
      invariant assembler.is_at(number)
      invariant every any_line: Int {
        mentions(events, any_line) + assembler.waiting(any_line)
          == (old assembler).waiting(any_line) + (if any_line == number { 1 } else { 0 })
      }

      if assembler.note_damaged(header, number) is some(outcome) { events.push(event_for(outcome)) }
    }

    return events
  }

  if assembler.add(Fragment { line: number, sentence }) is some(outcome) {
    events.push(event_for(outcome))
  }

  events
}

fn all_incomplete(sets: [List<Fragment>]) -> List<Event> {
  claim every line: Int {
    mentions(result, line) == sets.sum(set => count_on_line(set, line))
  }

  sets.map(set => incomplete(set))
}

fn event_for(outcome: Outcome) -> Event {
  claim every line: Int {
    lines_in(result).count_of(line) == count_on_line(fragments_in(outcome), line)
  }

  match outcome {
    :whole(whole) => decode(whole)
    :incomplete(set) => incomplete(set)
    :ambiguous(set) => ambiguous(set)
  }
}

fn decode(whole: Whole) -> Event {
  lines = lines_of(whole.fragments)
  message = messages.decode(whole.payload()) catch e { return :problem(undecoded(e, lines)) }
  :record(Record { lines, channel: whole.fragments[0].key().channel, message })
}

fn incomplete(set: [Fragment]) -> Event {
  :problem(Problem { lines: lines_of(set), kind: :incomplete, reason: "only {describe(set)}" })
}

fn ambiguous(set: [Fragment]) -> Event {
  reason = "more than one message could own {describe(set)}"
  :problem(Problem { lines: lines_of(set), kind: :ambiguous, reason })
}

fn lines_of(set: [Fragment]) -> List<Int> {
  claim every line: Int { result.count_of(line) == count_on_line(set, line) }
  claim result == set.map(fragment => Int(fragment.line))

  set.map(fragment => Int(fragment.line))
}

// For example, "fragments 1, 3 of 3 (channel A, sequence 7)".
fn describe(set: [Fragment]) -> Text {
  key = set[0].key()
  noun = if set.size == 1 { "fragment" } else { "fragments" }
  numbers = set.map(fragment => "{fragment.number()}").join(", ")
  "{noun} {numbers} of {key.count} (channel {or_none(key.channel)}, sequence {or_none(key.sequence)})"
}

fn or_none(field: Str) -> Str {
  if field.is_empty() { "none" } else { field }
}

fn undecoded(failure: messages.Undecoded, lines: [Int]) -> Problem {
  kind: ProblemKind = match failure {
    :too_short(_) | :wrong_length(_, _) => :damaged
    :unsupported(_) | :unsupported_part => :unsupported
  }

  reason: Text = match failure {
    :too_short(bits) => "no message is as short as {bits} bits"
    :wrong_length(message_type, bits) => "a type {message_type} message can't have {bits} bits"
    :unsupported(message_type) => "message type {message_type}"
    :unsupported_part => "a part of type 24 other than A or B"
  }

  Problem { lines, kind, reason }
}
