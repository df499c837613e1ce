import ./nmea { Header }

// Reads a word such as A7:1/2, which is fragment 1 of 2 with sequence identifier 7 on channel A.
fn header_of(word: Str) -> Header {
  Header {
    key: SetKey {
      address: "AIVDM",
      count: word[5] - '0',
      sequence: word[1..2],
      channel: word[..1],
    },
    number: word[3] - '0',
  }
}

// Takes a word for each line, and returns every outcome in order. A dot is other traffic, and a
// word that ends with ? is a damaged line. One that ends with @n names the receiver n.
fn assemble(log: Str, window: Window = 50) -> List<Outcome> {
  var assembler = Assembler.new(window), outcomes = List<Outcome>()
  for index, word in log.words().list() {
    line = index + 1
    for fragments in assembler.expire(line) { outcomes.push(:incomplete(fragments)) }
    if word == "." { continue }
    if word.ends_with("?") {
      if assembler.note_damaged(header_of(word), line) is some(outcome) { outcomes.push(outcome) }
      continue
    }

    sentence = Sentence { header: header_of(word), sextets: [0], fill_bits: 0 }
    origin = Origin { receiver: word.bytes.cut('@').1 else [] }
    if assembler.add(Fragment { line, sentence, origin }) is some(outcome) {
      outcomes.push(outcome)
    }
  }

  for fragments in assembler.finish() { outcomes.push(:incomplete(fragments)) }
  outcomes
}

fn Outcome.lines(self) -> List<Int> {
  match self {
    :whole(whole) => whole.fragments.map(fragment => Int(fragment.line))
    :incomplete(fragments) | :ambiguous(fragments) => fragments.map(fragment => Int(fragment.line))
  }
}

fn story(log: Str, window: Window = 50) -> Text {
  assemble(log, window)
    .map(outcome => {
      verdict = match outcome {
        :whole(_) => "whole"
        :incomplete(_) => "incomplete"
        :ambiguous(_) => "ambiguous"
      }

      "{verdict} {outcome.lines().map(line => "{line}").join(",")}"
    })
    .join("; ")
}

test "interleaved messages are kept apart" {
  expect story("A1:1/2 B1:1/2 A2:1/3 A1:1/1 A2:2/3 A1:2/2 . A2:3/3 B1:2/2")
    == "whole 4; whole 1,6; whole 3,5,8; whole 2,9"
  expect story("A1:1/2 A1:2/2 A1:1/2 A1:2/2") == "whole 1,2; whole 3,4"
}

test "fragments that disagree aren't joined" {
  expect story("A1:1/2 {each("B1:2/2", "A2:2/2", "A1:3/3")}") == "incomplete 2; incomplete 1"
  expect story("A1:1/2 A1:2/3") == "incomplete 1; incomplete 2"
}

test "a gap or a wrong order is incomplete" {
  expect story("A1:1/3 A1:3/3") == "incomplete 1,2"
  expect story("A1:2/3 A1:3/3") == "incomplete 1,2"
  expect story("A1:2/2 A1:1/2") == "incomplete 1; incomplete 2"
}

test "two messages with one key are ambiguous until both have ended" {
  expect story("A1:1/2 A1:1/2 A1:2/2 A1:2/2 A1:1/2 A1:2/2")
    == "ambiguous 1,2; ambiguous 3; ambiguous 4; whole 5,6"
  expect story("A1:1/2 A1:1/2 A1:2/2 A1:1/2 A1:2/2 A1:2/2")
    == "ambiguous 1,2; ambiguous 3; ambiguous 4; ambiguous 5; ambiguous 6"
  expect story("A1:1/3 A1:2/3 A1:2/3 A1:3/3") == "ambiguous 1,2,3; ambiguous 4"
  expect story("A1:1/2 A1:1/2 A2:1/2 A2:2/2") == "ambiguous 1,2; whole 3,4"
}

test "a fragment from another receiver clashes as a second beginning does" {
  expect story("A1:1/3@n A1:2/3@s A1:2/3@n A1:3/3@n A1:3/3@s A1:1/3 A1:2/3 A1:3/3")
    == "ambiguous 1,2; ambiguous 3; ambiguous 4; ambiguous 5; whole 6,7,8"
  expect story("A1:1/3@n A1:3/3@s") == "ambiguous 1,2"
  expect story("A1:1/3? A1:2/3@n A1:3/3@s") == "ambiguous 2,3"

  // Even a clashing ending leaves two messages to wait for.
  expect story("A1:1/2@n A1:2/2@s A1:2/2@n A1:1/2 A1:2/2")
    == "ambiguous 1,2; ambiguous 3; ambiguous 4; ambiguous 5"
  expect story("A1:1/2@n A1:2/2@s . . . A1:1/2 A1:2/2", window: 3) == "ambiguous 1,2; whole 6,7"
}

test "two receivers' messages with one key are ambiguous just if they overlap" {
  expect story("A1:1/2@n A1:1/2@s A1:2/2@n A1:2/2@s") == "ambiguous 1,2; ambiguous 3; ambiguous 4"
  expect story("A1:1/2@n A1:2/2@n A1:1/2@s A1:2/2@s") == "whole 1,2; whole 3,4"
}

test "a set is kept for just the window, counted from its first fragment" {
  expect story("A1:1/2 . . A1:2/2", window: 3) == "whole 1,4"
  expect story("A1:1/2 . . . A1:2/2", window: 3) == "incomplete 1; incomplete 5"
  expect story("A1:1/3 . A1:2/3 . A1:3/3", window: 3) == "incomplete 1,3; incomplete 5"
  expect story("A1:1/2 . . . A1:1/2 A1:2/2", window: 3) == "incomplete 1; whole 5,6"
  expect story("A1:1/2 A1:2/2 . A1:1/2 . . A1:2/2", window: 3) == "whole 1,2; whole 4,7"
}

test "the second of two clashing messages casts doubt for its own window" {
  expect story("A1:1/2 . A1:1/2 A1:2/2 A1:1/2 A1:2/2", window: 3)
    == "ambiguous 1,3; ambiguous 4; ambiguous 5; ambiguous 6"
}

test "a busy key recovers from a lost fragment" {
  expect story("A1:1/2 " + "A1:1/2 A1:2/2 ".repeat(4), window: 3)
    == "ambiguous 1,2; ambiguous 3; ambiguous 4; ambiguous 5; whole 6,7; whole 8,9"
}

test "a damaged ending doesn't cost the next message with that key" {
  expect story("A1:1/2 A1:2/2? A1:1/2 A1:2/2") == "incomplete 1; whole 3,4"
  expect story("A1:1/2 A1:1/2 A1:2/2? A1:2/2 A1:1/2 A1:2/2")
    == "ambiguous 1,2; ambiguous 4; whole 5,6"
}

test "a damaged line with another key doesn't stop good ones from joining" {
  expect story("A1:1/2 {each("B1:1/2?", "A2:1/2?", "A2:2/2?", "A1:1/1?")} A1:2/2") == "whole 1,3"
}

test "a damaged beginning holds its key until it has ended, or the window has passed" {
  expect story("A1:1/2? A1:1/2 A1:2/2") == "ambiguous 2; ambiguous 3"
  expect story("A1:1/2? A1:2/2 A1:1/2 A1:2/2") == "incomplete 2; whole 3,4"
  expect story("A1:1/2? . . . A1:1/2 A1:2/2", window: 3) == "whole 5,6"
}

test "a damaged ending closes its set" {
  expect story("A1:1/2 A1:2/2? A1:2/2") == "incomplete 1; incomplete 3"
}

test "an ending that may belong to a damaged beginning isn't joined to an earlier one" {
  expect story("A1:1/2 A1:1/2? A1:2/2") == "ambiguous 1; ambiguous 3"
  expect story("A1:1/2 A1:2/2? A1:1/2? A1:2/2") == "incomplete 1; incomplete 4"
}

test "a damaged middle takes its place in the numbering" {
  expect story("A1:1/3 A1:2/3? A1:3/3") == "incomplete 1,3"
  expect story("A1:1/3 A1:2/3? A1:2/3 A1:3/3") == "ambiguous 1,3; ambiguous 4"
  expect story("A1:1/3 A1:2/3? A1:1/3 A1:2/3 A1:3/3") == "ambiguous 1,3; ambiguous 4; ambiguous 5"
}

test "a message that lost its beginning still clashes, unless its ending was seen" {
  expect story("A1:2/3 A1:1/3 A1:2/3 A1:3/3") == "ambiguous 1,2; ambiguous 3; ambiguous 4"
  expect story("A1:1/3 A1:2/3 A1:3/3? A1:2/3 A1:3/3") == "incomplete 1,2; incomplete 4,5"
}

test "a damaged beginning during a clash is one more message to wait for" {
  expect story("A1:1/2 A1:1/2 A1:1/2? A1:2/2 A1:2/2 A1:1/2 A1:2/2")
    == "ambiguous 1,2; ambiguous 4; ambiguous 5; ambiguous 6; ambiguous 7"
}

test "the doubt that a damaged line casts lasts for just the window" {
  expect story("A1:1/2 A1:1/2? . . A1:1/2 A1:2/2", window: 3)
    == "ambiguous 1; ambiguous 5; ambiguous 6"
  expect story("A1:1/2 A1:1/2? . . . A1:1/2 A1:2/2", window: 3) == "ambiguous 1; whole 6,7"
}

test "what's left at the end of a log is reported oldest first" {
  expect story("A1:1/3 A2:1/2 A3:1/2 A1:2/3") == "incomplete 1,4; incomplete 2; incomplete 3"
}

// A generated log. It has few keys, so that messages often share one.
type Channel = a | b
type Count = Int where 2 <= it <= 3
type Step = begin(Channel, has_other_sequence: Bool, Count) | resume(which: u8) | other_traffic

data Sent { key: Text, count: Int, lines: List<Int> }

// Returns the log, and the lines that each message really has. Some messages never end.
fn broadcast(steps: [Step]) -> (Text, List<Sent>) {
  var words = List<Text>(), sent = List<Sent>()
  for step in steps {
    match step {
      :begin(channel, has_other_sequence, count) => {
        key = "{channel.name}{if has_other_sequence { 2 } else { 1 }}"
        words.push("{key}:1/{count}")
        sent.push(Sent { key, count, lines: [words.size] })
      }
      :resume(which) => if not sent.is_empty() {
        edit message = sent[sent.size - 1 - Int(which) % sent.size]
        if message.lines.size == message.count { continue }
        words.push("{message.key}:{message.lines.size + 1}/{message.count}")
        message.lines.push(words.size)
      }
      :other_traffic => words.push(".")
    }
  }

  (words.join(" "), sent)
}

test "what's joined is just the messages that had their key to themselves" (steps: List<Step>) {
  (log, sent) = broadcast(steps)
  end_of = sent.map(message => {
    if message.lines.size == message.count {
      message.lines[message.count - 1]
    } else {
      Int.max_value()
    }
  })

  var expected = List<List<Int>>()
  for at, message in sent {
    var is_alone = message.lines.size == message.count
    for other_at, other in sent {
      is_rival = other_at != at and other.key == message.key and other.count == message.count
      if is_rival and other.lines[0] < end_of[at] and message.lines[0] < end_of[other_at] {
        is_alone = false
      }
    }

    if is_alone { expected.push(message.lines) }
  }

  joined = assemble(log, window: Int.max_value()).filter(outcome => outcome is :whole(_))
  expect joined.map(outcome => outcome.lines()).sorted() == expected.sorted()
}

type AnyWord = Int where 0 <= it <= 7
type SmallWindow = Int where 1 <= it <= 6

const any_words: List<Text> = [
  "A1:1/2", "A1:2/2", "A1:1/3", "A1:2/3", "A1:3/3", "B1:1/2", "B1:2/2", "A1:1/1",
]

test "in any order, each fragment has exactly one outcome" (
  words: List<AnyWord>,
  window: SmallWindow,
) {
  outcomes = assemble(words.map(word => any_words[word]).join(" "), window)
  expect outcomes.flat_map(outcome => outcome.lines()).sorted()
    == List.filled_by(words.size, at => at + 1)
  for outcome in outcomes {
    lines = outcome.lines()
    expect lines[lines.size - 1] - lines[0] <= window
  }
}
