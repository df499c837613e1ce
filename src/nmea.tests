import ./samples { gps_time, moored }
import ./transmitter { sealed }

fn parse_text(text: [u8]) -> Sentence { parse(Line(text)) }

test "a sentence's fields are read" {
  expect parse_text(sealed("AIVDM,3,3,7,A,0W`w,2")) == Sentence {
    header: Header {
      key: SetKey { address: "AIVDM", count: 3, sequence: "7", channel: "A" },
      number: 3,
    },
    sextets: [0, 39, 40, 63],
    fill_bits: 2,
  }
}

test "other receivers, own-ship sentences and an empty channel are accepted" {
  address = each("AIVDM", "AIVDO", "BSVDM", "ABVDM")
  expect parse_text(sealed("{address},1,1,,,0,0")).header.key.address == address
}

test "what a logger adds around a sentence is skipped" {
  before = each("", " ", "2027-01-06 05:00:00 ", `\s:pier,c:1799211600*2F\`)
  after = each("", " ", "\r", ",1799211600", ";pier")
  expect parse_text("{before}{moored}{after}") == parse_text(moored)
}

expect parse_text(moored.replace("*5C", "*5c")) == parse_text(moored)

test "a line that isn't one whole sentence is refused" {
  expect parse_text("hello") fails Refusal.no_sentence
  expect parse_text(each("$GPZDA", "noise$GPZDA")) fails Refusal.no_checksum
  expect parse_text("$GPZDA,2015{gps_time}") fails Refusal.run_together
  expect parse_text(gps_time) fails Refusal.other_sentence
  expect parse_text(sealed("AIABM,1,1,0,0,0,6,0,0")) fails Refusal.other_sentence
  expect parse_text(sealed("")) fails Refusal.other_sentence
  expect parse_text("!AIVDM,1,1,,B,177K{moored}") fails Refusal.run_together
  expect parse_text("{moored}0") fails Refusal.no_checksum
  expect parse_text(moored.replace("*5C", "*5D")) fails Refusal.wrong_checksum
  expect parse_text(moored[..each(1..moored.size)]) fails Refusal.no_checksum
}

test "a $ around a sentence begins another just if four or more capitals and a comma follow it" {
  (remains, refusal) = each(
    (each("$PGHP,", "$GPZDA,1*00", "$AZAZAZAZAZ,"), some(Refusal.run_together)),
    (each("$", "$GPS,", "$GPZDA", "$GPZdA,", "$PSRF1,", "$ GPZDA,", "$GPZDA ,", "xGPZDA,"), none),
  )
  (before, after) = each(("", ""), (`\s:`, `*00\`), ("$", "$"), ("$GPZDA", "é"))
  expect refusal_of("{before}{remains}{after}{moored}") == refusal
  expect refusal_of("{moored}{each(",", ";", " ", "\r")}{before}{remains}{after}") == refusal
}

test "a $ sentence is damage beside any sentence, but not within its checksum" {
  expect parse_text("$GPZDA," + sealed("AIABM,1")) fails Refusal.run_together
  expect parse_text(sealed("AITXT,$GPZDA,")) fails Refusal.other_sentence
}

test "a bad field is refused even if the checksum is right" {
  refusals: List<(Str, Refusal)> = [
    ("AIVDM,1,1,,A,0", :field_count),
    ("AIVDM,1,1,,A,0,0,0", :field_count),
    ("AIVDM,0,0,,A,0,0", :bad_numbering),
    ("AIVDM,2,3,1,A,0,0", :bad_numbering),
    ("AIVDM,10,1,1,A,0,0", :bad_numbering),
    ("AIVDM,,1,1,A,0,0", :bad_numbering),
    ("AIVDM,2,1,x,A,0,0", :bad_sequence),
    ("AIVDM,1,1,,AB,0,0", :bad_channel),
    ("AIVDM,1,1,,?,0,0", :bad_channel),
    ("AIVDM,1,1,,A,,0", :bad_payload),
    ("AIVDM,1,1,,A,/,0", :bad_payload),
    ("AIVDM,1,1,,A,X,0", :bad_payload),
    ("AIVDM,1,1,,A,_,0", :bad_payload),
    ("AIVDM,1,1,,A,x,0", :bad_payload),
    ("AIVDM,1,1,,A,é,0", :bad_payload),
    ("AIVDM,1,1,,A,0,6", :bad_fill_bits),
    ("AIVDM,1,1,,A,0,", :bad_fill_bits),
    ("AIVDM,2,1,1,A,0,2", :bad_fill_bits),
  ]
  for (body, refusal) in refusals { expect refusal_of(sealed(body)) == refusal }
}

fn refusal_of(line: [u8]) -> Refusal? {
  _ = parse_text(line) catch refusal { return refusal }
  none
}

test "no change to one byte of a sentence gives a different sentence" {
  for at in 0..moored.size {
    for byte in 0..256 {
      var line = copy moored.bytes
      line[at] = u8(byte)
      expect refusal_of(line) is not none or parse_text(line) == parse_text(moored)
    }
  }
}

test "a header is legible if all of it is there" {
  header = parse_text(moored).header
  expect legible_headers("!AIVDM,1,1,,B,17") == [header]
  expect legible_headers("!AIVDM,1,1,,B,17{moored}") == [header, header]
  expect legible_headers(concat([[0xff], "!AIVDM,1,1,,B,", [0xff]])) == [header]
  expect legible_headers("{each("", "$", "17é")}AIVDM,1,1,,B,17") == [header]
  expect legible_headers("IVDM,1,1,,B,17") == []
  expect legible_headers(each("", "noise", "!AIVDM,1,1,,", "!AIVDM,1,2,,B,17", "!AIABM,1,1,,B,17"))
    == []
}

test "every legible header is found, wherever the sentences around it were cut" {
  sentences = [moored[..], "!AIVDO,2,1,7,A,5,0*00", moored[..]]
  headers = sentences.map(sentence => parse_text(sealed(sentence[1..].cut('*').0)).header)
  sizes = [each(0..17), each(0..17), each(0, 9, 17)]

  var line = "", expected = List<Header>()
  for at, sentence in sentences {
    line.add(sentence[..sizes[at]])
    if sentence[..sizes[at]].count(",") == 5 { expected.push(headers[at]) }
  }

  expect legible_headers(line) == expected
}
