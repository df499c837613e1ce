// Turns the lines of one log into records and problems. It uses no ports.
import ./fragments {
  Assembler, Fragment, Fragments, Outcome, Whole, Window, count_on_line, fragments_in,
}
import ./history { Heard }
import ./layout { Line }
import ./messages { Message }
import ./nmea { Header }
import ./origins
import ./payload { Payload }
import ./provenance { is_from, is_joined, is_verdict_on, lines_in, mentions, mentions_due }
import ./syntax
import ./timestamps { Time }

pub data Record {
  lines: List<Int>,
  time: Time?,
  receiver: List<u8>?,
  channel: Text,
  payload: Payload,
  message: Message,
} where lines.size > 0

pub type ProblemKind = damaged | incomplete | ambiguous | unsupported
pub data Problem { lines: List<Int>, kind: ProblemKind, reason: Text }

pub type Event = record(Record) | problem(Problem)

pub type Decoder {
  assembler: Assembler,
  line_number: Size = 0,

  // Every line that has been read, and every event that has been returned.
  log: ProofOnly<List<List<u8>>> = proof_only([]),
  returned: ProofOnly<List<Event>> = proof_only([]),
}
  claim @assembler.line == @line_number and @log.size == @line_number
  claim every line: Int {
    mentions(@returned, line) + @assembler.waiting(line) == mentions_due(@log, line)
  }

  claim every held: Fragment {
    if @assembler.holds(held) { is_from(@log, held) }
  }

pub fn Decoder.new(window: Window) -> Decoder {
  claim result.log == [] and result.returned == []
  claim result.assembler.window == window and result.assembler.heard == []

  Decoder { assembler: Assembler.new(window) }
}

pub fn Decoder.read_line(edit self, line: [u8]) -> List<Event> {
  claim @log == old @log + [line] and @returned == old @returned + result

  // A record is only ever the true reading of a whole message, from sound lines.
  claim every event in result {
    if event is :record(_) { is_joined(event, @log, @assembler.heard, @assembler.window) }
  }

  // It's never stitched from lines that name different receivers, stations or groups, or times far
  // apart.
  claim every event in result {
    if event is :record(record) { provenance.have_one_origin(@log, record.lines) }
  }

  // Its time and its receiver are each from the first of its own lines that has one.
  claim every event in result {
    if event is :record(record) { provenance.has_own_origin(@log, record) }
  }

  // Whatever else the log holds, a message that has its key to itself is put together and read.
  claim if nmea.parse(Line(line)) returns sentence {
    if history.is_complete(@assembler.heard, sentence.header.key, @line_number, @assembler.window) {
      result.last() is some(event) and is_joined(event, @log, @assembler.heard, @assembler.window)
    }
  }

  // A legible header or a $ address never hides in what's skipped around another sentence.
  claim if syntax.has_stray_sentence(line) {
    any event in result {
      event is :problem(problem) and problem.kind is :damaged and problem.lines == [@line_number]
    }
  }

  // The history that those claims go by has every header that can be read, and nothing else.
  claim if line.trim().size == 0 { @assembler.heard == old @assembler.heard }
  claim if nmea.parse(Line(line)) returns sentence
      and origins.origin_of(Line(line)) returns origin {
    @assembler.heard
      == old @assembler.heard
        + [Heard { line: @line_number, header: sentence.header, is_sound: true, origin }]
  }

  claim if line.trim().size > 0
      and not syntax.is_sound(line)
      and nmea.legible_headers(line) returns headers {
    @assembler.heard == old @assembler.heard + history.damaged(headers, @line_number)
  }

  claim @assembler.window == old @assembler.window

  proof provenance.still_from(@log, line)
  @log = proof_only(@log + [line])

  @line_number += 1
  var events = all_incomplete(@assembler.expire(@line_number))
  if not line.trim().is_empty() {
    read_sentence(edit @assembler, Line(line), @line_number, edit events)
  }

  proof provenance.joined_have_one_origin(@log, @assembler.heard, @assembler.window)
  proof provenance.joined_have_own_origin(@log, @assembler.heard, @assembler.window)
  @returned = proof_only(@returned + events)
  events
}

// Reports the fragments that are left at the end of the log.
pub fn Decoder.finish(take self) -> List<Event> {
  // Nothing vanishes: each line that isn't blank is in exactly one record or report.
  claim every line: Int {
    mentions(old @returned + result, line) == mentions_due(old @log, line)
  }

  all_incomplete(@assembler.finish())
}

inline fn read_sentence(
  edit assembler: Assembler,
  line: Line,
  number: Size,
  edit events: List<Event>,
) {
  sentence = nmea.parse(line) catch refusal {
    kind: ProblemKind = if refusal is :other_sentence { :unsupported } else { :damaged }
    events.push(:problem(Problem { lines: [number], kind, reason: refusal.message }))
    return note_headers(edit assembler, nmea.legible_headers(line.text), number, edit events)
  }

  fragment = Fragment { line: number, origin: origins.origin_of(line), sentence }
  if assembler.add(fragment) is some(outcome) { events.push(event_for(outcome)) }
}

fn note_headers(
  edit assembler: Assembler,
  headers: [Header],
  number: Size,
  edit events: List<Event>,
) {
  proved require assembler.is_at(number), every event in events { event is :problem(_) }
  claim assembler.is_at(number) and assembler.window == old assembler.window
  claim assembler.heard == old assembler.heard + history.damaged(headers, number)
  claim every held: Fragment {
    if assembler.holds(held) { (old assembler).holds(held) }
  }

  claim every event in events { event is :problem(_) }
  claim every line: Int {
    mentions(events, line) + assembler.waiting(line)
      == mentions(old events, line) + (old assembler).waiting(line)
  }

  for at, header in headers {
    invariant assembler.heard == old assembler.heard + history.damaged(headers[..at], number)

    if assembler.note_damaged(header, number) is some(outcome) { events.push(event_for(outcome)) }
  }
}

fn all_incomplete(sets: [Fragments]) -> List<Event> {
  claim every line: Int {
    mentions(result, line) == sets.sum(set => count_on_line(set, line))
  }

  sets.map(set => incomplete(set))
}

fn event_for(outcome: Outcome) -> Event {
  claim if outcome is :whole(whole) { is_verdict_on(result, whole) } else { result is :problem(_) }
  claim every line: Int {
    lines_in(result).count_of(line) == count_on_line(fragments_in(outcome), line)
  }

  match outcome {
    :whole(whole) => decode(whole)
    :incomplete(set) => incomplete(set)
    :ambiguous(set) => ambiguous(set)
  }
}

fn decode(whole: Whole) -> Event {
  lines = lines_of(whole.fragments)
  payload = whole.payload()
  message = messages.decode(payload) catch e { return :problem(undecoded(e, lines)) }
  :record(Record {
    lines,
    time: first_time(whole.fragments),
    receiver: first_receiver(whole.fragments),
    channel: whole.fragments[0].key().channel,
    payload,
    message,
  })
}

fn first_time(set: [Fragment]) -> Time? {
  set.first_where(fragment => fragment.origin.time is not none)?.origin.time
}

fn first_receiver(set: [Fragment]) -> List<u8>? {
  set.first_where(fragment => not fragment.origin.receiver.is_empty())?.origin.receiver
}

fn incomplete(set: Fragments) -> Event {
  :problem(Problem { lines: lines_of(set), kind: :incomplete, reason: "only {describe(set)}" })
}

fn ambiguous(set: Fragments) -> Event {
  reason = "more than one message could own {describe(set)}"
  :problem(Problem { lines: lines_of(set), kind: :ambiguous, reason })
}

fn lines_of(set: [Fragment]) -> List<Int> {
  claim every line: Int { result.count_of(line) == count_on_line(set, line) }
  claim result == set.map(fragment => Int(fragment.line))

  set.map(fragment => Int(fragment.line))
}

// For example, "fragments 1, 3 of 3 (channel A, sequence 7)".
fn describe(set: Fragments) -> Text {
  key = set[0].key()
  noun = if set.size == 1 { "fragment" } else { "fragments" }
  numbers = set.map(fragment => "{fragment.number()}").join(", ")
  "{noun} {numbers} of {key.count} (channel {or_none(key.channel)}, sequence {or_none(key.sequence)})"
}

fn or_none(field: Str) -> Str {
  if field.is_empty() { "none" } else { field }
}

fn undecoded(failure: messages.Undecoded, lines: [Int]) -> Problem {
  kind: ProblemKind = match failure {
    :too_short(_) | :wrong_length(_, _) => :damaged
    :unsupported(_) | :unsupported_part => :unsupported
  }

  reason: Text = match failure {
    :too_short(bits) => "no message is as short as {bits} bits"
    :wrong_length(message_type, bits) => "a type {message_type} message can't have {bits} bits"
    :unsupported(message_type) => "message type {message_type}"
    :unsupported_part => "a part of type 24 other than A or B"
  }

  Problem { lines, kind, reason }
}
