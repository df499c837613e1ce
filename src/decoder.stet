// Turns the lines of one log into records and problems. It uses no ports.
import ./messages { Message }
import ./nmea { Sentence }
import ./payload { Payload }

pub data Record { lines: List<Int>, channel: Text, message: Message }

pub type ProblemKind = damaged | unsupported
pub data Problem { lines: List<Int>, kind: ProblemKind, reason: Text }

pub type Event = record(Record) | problem(Problem)

pub type Decoder { line_number: Int = 0 }

pub fn Decoder.new() -> Decoder { Decoder {} }

pub fn Decoder.read_line(edit self, line: [u8]) -> List<Event> {
  @line_number += 1
  if line.trim().is_empty() { return [] }

  sentence = nmea.parse(line) catch refusal {
    kind: ProblemKind = if refusal is :other_sentence { :unsupported } else { :damaged }
    return [:problem(Problem { lines: [@line_number], kind, reason: refusal.message })]
  }

  if sentence.header.key.count > 1 {
    return [:problem(Problem { lines: [@line_number], kind: :unsupported, reason: "a fragment" })]
  }

  [decode(sentence, [@line_number])]
}

fn decode(sentence: Sentence, lines: [Int]) -> Event {
  payload = Payload { sextets: sentence.sextets, fill_bits: sentence.fill_bits }
  message = messages.decode(payload) catch e { return :problem(undecoded(e, lines)) }
  :record(Record { lines, channel: sentence.header.key.channel, message })
}

fn undecoded(failure: messages.Undecoded, lines: [Int]) -> Problem {
  match failure {
    :too_short(bits) => Problem {
      lines,
      kind: :damaged,
      reason: "no message is as short as {bits} bits",
    }
    :wrong_length(message_type, bits) => Problem {
      lines,
      kind: :damaged,
      reason: "a type {message_type} message can't have {bits} bits",
    }
    :unsupported(message_type) => Problem {
      lines,
      kind: :unsupported,
      reason: "message type {message_type}",
    }
  }
}
