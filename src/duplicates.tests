import ./samples { start_of_2000 }

// A generated record. Its values are few, so that many repeat.
type Last = Int where 0 <= it <= 3
type Fill = Int where 0 <= it <= 2
type Second = Int where 0 <= it <= 12
type Few = Int where 0 <= it <= 5

data Sent { last: Last, fill_bits: Fill, second: Second? }

fn Sent.bits(self) -> Text { @last.to_radix(2, 6)[..6 - @fill_bits] }

// Returns the line of each record's original.
fn originals_of(log: [Sent], seconds: Seconds) -> List<Int?> {
  var originals = Originals.new(seconds), found = List<Int?>()
  for line, sent in log {
    payload = Payload { sextets: [1, u8(sent.last)], fill_bits: sent.fill_bits }
    place = Place { file: "log", line, time: sent.second.map(second => start_of_2000 + second) }
    found.push(originals.add(payload, place)?.line)
  }

  found
}

test "duplicates match a model that looks at every earlier record" (log: List<Sent>, seconds: Few) {
  var expected = List<Int?>()
  for line, sent in log {
    expected.push(List.filled_by(line, at => at).first_where(at => {
      expected[at] is none
        and log[at].bits() == sent.bits()
        and log[at].second is some(first)
        and sent.second is some(second)
        and (first - second).abs() <= seconds
    }))
  }

  expect originals_of(log, seconds) == expected
}

test "of two originals, the one that was printed first is named" {
  (first, second) = each((0, 8), (8, 0))
  log = [first, second, each(3..=5)].map(at => Sent {
    last: 0,
    fill_bits: 0,
    second: Second.of(at),
  })

  expect originals_of(log, seconds: 5) == [none, none, 0]
}

test "the widest span reaches just an hour either way" {
  payload = Payload { sextets: [1], fill_bits: 0 }
  time = start_of_2000 + 7202 + each(0, 1, 1800, 3599, 3600)
  apart = each(-3601, -3600, 0, 3600, 3601)
  var originals = Originals.new(3600)
  expect originals.add(payload, Place { file: "a", line: 1, time }) is none
  expect (originals.add(payload, Place { file: "b", line: 1, time: time + apart }) is not none)
    == (apart.abs() <= 3600)
}
