// Turns the lines of one log into records and problems. It uses no ports.
import ./fragments { Assembler, Fragment, Outcome, Whole, Window }
import ./messages { Message }
import ./nmea

pub data Record { lines: List<Int>, channel: Text, message: Message }

pub type ProblemKind = damaged | incomplete | ambiguous | unsupported
pub data Problem { lines: List<Int>, kind: ProblemKind, reason: Text }

pub type Event = record(Record) | problem(Problem)

pub type Decoder { assembler: Assembler, line_number: Size = 0 }
  claim @assembler.line == @line_number

pub fn Decoder.new(window: Window) -> Decoder { Decoder { assembler: Assembler.new(window) } }

pub fn Decoder.read_line(edit self, line: [u8]) -> List<Event> {
  @line_number += 1
  var events = @assembler.expire(@line_number).map(set => incomplete(set))
  if line.trim().is_empty() { return events }

  sentence = nmea.parse(line) catch refusal {
    kind: ProblemKind = if refusal is :other_sentence { :unsupported } else { :damaged }
    events.push(:problem(Problem { lines: [@line_number], kind, reason: refusal.message }))
    for header in nmea.legible_headers(line) {
      if @assembler.note_damaged(header, @line_number) is some(outcome) {
        events.push(event_for(outcome))
      }
    }

    return events
  }

  if @assembler.add(Fragment { line: @line_number, sentence }) is some(outcome) {
    events.push(event_for(outcome))
  }

  events
}

// Reports the fragments that are left at the end of the log.
pub fn Decoder.finish(take self) -> List<Event> { @assembler.finish().map(set => incomplete(set)) }

fn event_for(outcome: Outcome) -> Event {
  match outcome {
    :whole(whole) => decode(whole)
    :incomplete(set) => incomplete(set)
    :ambiguous(set) => ambiguous(set)
  }
}

fn decode(whole: Whole) -> Event {
  lines = lines_of(whole.fragments)
  message = messages.decode(whole.payload()) catch e { return :problem(undecoded(e, lines)) }
  :record(Record { lines, channel: whole.fragments[0].key().channel, message })
}

fn incomplete(set: [Fragment]) -> Event {
  :problem(Problem { lines: lines_of(set), kind: :incomplete, reason: "only {describe(set)}" })
}

fn ambiguous(set: [Fragment]) -> Event {
  reason = "more than one message could own {describe(set)}"
  :problem(Problem { lines: lines_of(set), kind: :ambiguous, reason })
}

fn lines_of(set: [Fragment]) -> List<Int> { set.map(fragment => Int(fragment.line)) }

// For example, "fragments 1, 3 of 3 (channel A, sequence 7)".
fn describe(set: [Fragment]) -> Text {
  key = set[0].key()
  noun = if set.size == 1 { "fragment" } else { "fragments" }
  numbers = set.map(fragment => "{fragment.number()}").join(", ")
  "{noun} {numbers} of {key.count} (channel {or_none(key.channel)}, sequence {or_none(key.sequence)})"
}

fn or_none(field: Str) -> Str {
  if field.is_empty() { "none" } else { field }
}

fn undecoded(failure: messages.Undecoded, lines: [Int]) -> Problem {
  kind: ProblemKind = match failure {
    :too_short(_) | :wrong_length(_, _) => :damaged
    :unsupported(_) | :unsupported_part => :unsupported
  }

  reason: Text = match failure {
    :too_short(bits) => "no message is as short as {bits} bits"
    :wrong_length(message_type, bits) => "a type {message_type} message can't have {bits} bits"
    :unsupported(message_type) => "message type {message_type}"
    :unsupported_part => "a part of type 24 other than A or B"
  }

  Problem { lines, kind, reason }
}
