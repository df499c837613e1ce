// What a sound line, a legible header, a tag block and a time look like, for the claims on reading
// a line. It shares no code with the parsers, so that one slip can't change both.
import time
import ./nmea { Header, Sentence, Sextet }
import ./origins { Origin }

pub spec fn is_sound(line: [u8]) -> Bool {
  fields = fields_of(line)
  line.has('!')
    and has_right_checksum(line)
    and not has_stray_sentence(line)
    and has_ais_address(line)
    and fields.size == 7
    and has_identifiers_after(fields, 0)
    and is_payload(fields[5])
    and is_digit_in(fields[6], 0, if fields[2][0] == fields[1][0] { 5 } else { 0 })
}

// The count, the number, the sequence identifier and the channel follow the address at `at`.
spec fn has_identifiers_after(fields: [List<u8>], at: Int) -> Bool {
  0 <= at < fields.size - 4
    and is_digit_in(fields[at + 1], 1, 9)
    and is_digit_in(fields[at + 2], 1, Int(fields[at + 1][0]) - '0')
    and (every byte in fields[at + 3] { '0' <= byte <= '9' })
    and fields[at + 4].size <= 1
    and (every byte in fields[at + 4] { byte is '0'..='9' | 'A'..='Z' | 'a'..='z' })
}

// Whether a checksum vouches that the line holds something other than AIS data.
pub spec fn is_other_sentence(line: [u8]) -> Bool {
  has_right_checksum(line) and not has_stray_sentence(line) and not has_ais_address(line)
}

// Whether another sentence can be seen where no checksum vouches for it: before this one's start,
// or after its *.
pub spec fn has_stray_sentence(line: [u8]) -> Bool {
  (before, sentence) = line.cut(start_of(line))
  shows_sentence(before) or shows_sentence((sentence else []).cut('*').1 else [])
}

spec fn shows_sentence(text: [u8]) -> Bool { has_legible_header(text) or has_dollar_address(text) }

// Whether a $, four or more capital letters and a comma stand together.
pub spec fn has_dollar_address(text: [u8]) -> Bool {
  any dollar in 0..text.size { is_dollar_address_at(text, dollar) }
}

pub spec fn is_dollar_address_at(text: [u8], dollar: Int) -> Bool {
  text.get(dollar) == '$' and any comma in dollar + 5..text.size {
    text[comma] == ',' and every at in dollar + 1..comma { text[at] is 'A'..='Z' }
  }
}

pub spec fn has_legible_header(text: [u8]) -> Bool {
  any at in 0..fields_in(text).size { is_legible_at(fields_in(text), at) }
}

spec fn has_ais_address(line: [u8]) -> Bool {
  fields_of(line).first() is some(address)
    and address.size == 5
    and (address.ends_with("VDM") or address.ends_with("VDO"))
}

pub spec fn is_written_on(line: [u8], sentence: Sentence) -> Bool {
  fields = fields_of(line)
  fields.size == 7
    and fields[0] == sentence.header.key.address.bytes
    and is_written_at(fields, 0, sentence.header)
    and is_armored_as(sentence.sextets, fields[5])
    and is_digit_in(fields[6], sentence.fill_bits, sentence.fill_bits)
}

spec fn is_written_at(fields: [List<u8>], at: Int, header: Header) -> Bool {
  0 <= at < fields.size - 4
    and header.key.address.size == 5
    and fields[at].ends_with(header.key.address.bytes)
    and is_digit_in(fields[at + 1], header.key.count, header.key.count)
    and is_digit_in(fields[at + 2], header.number, header.number)
    and fields[at + 3] == header.key.sequence.bytes
    and fields[at + 4] == header.key.channel.bytes
}

// A legible header runs from its address to the comma after its channel. The address is the last
// five bytes of its field, and doesn't begin in the middle of a character.
pub spec fn is_legible_at(fields: [List<u8>], at: Int) -> Bool {
  0 <= at < fields.size - 5
    and fields[at].size >= 5
    and fields[at].is_boundary(fields[at].size - 5)
    and (fields[at].ends_with("VDM") or fields[at].ends_with("VDO"))
    and has_identifiers_after(fields, at)
}

// Whether these are all of a text's legible headers, in order.
pub spec fn are_headers_in(text: [u8], headers: [Header]) -> Bool {
  are_headers_before(fields_in(text), fields_in(text).size - 5, headers)
}

pub spec fn are_headers_before(fields: [List<u8>], end: Int, headers: [Header]) -> Bool {
  if end <= 0 { return headers.size == 0 }
  if not is_legible_at(fields, end - 1) { return are_headers_before(fields, end - 1, headers) }
  headers.last() is some(last)
    and is_written_at(fields, end - 1, last)
    and are_headers_before(fields, end - 1, headers[..headers.size - 1])
}

// Sentences that carry packed data begin with !, and the others with $.
pub spec fn start_of(line: [u8]) -> u8 {
  if line.has('!') { '!' } else { '$' }
}

// The line has one start, and after the next * come two hex digits that match what's between them.
pub spec fn has_right_checksum(line: [u8]) -> Bool {
  sentence = line.cut(start_of(line)).1 else return false
  ending = sentence.cut('*').1 else return false
  not sentence.has(start_of(line))
    and ending.size >= 2
    and digit_of(ending[0]) < 16
    and digit_of(ending[1]) < 16
    and 16 * digit_of(ending[0]) + digit_of(ending[1]) == xor_of(body_of(line))
    and (ending.size == 2 or ending[2] is ',' | ';' | ' ' | '\t' | '\r')
}

pub spec fn body_of(line: [u8]) -> [u8] { (line.cut(start_of(line)).1 else []).cut('*').0 }

// The checksum of a sentence that begins with !, and whatever follows it.
spec fn ending_of(line: [u8]) -> [u8] { (line.cut('!').1 else []).cut('*').1 else [] }

spec fn fields_of(line: [u8]) -> List<List<u8>> { fields_in(body_of(line)) }
pub spec fn fields_in(text: [u8]) -> List<List<u8>> { text.utf8_lossy().bytes.parts(',') }

pub spec fn xor_of(bytes: [u8]) -> u8 {
  last = bytes.last() else return 0
  xor_of(bytes[..bytes.size - 1]) ^ last
}

spec fn is_digit_in(field: [u8], low: Int, high: Int) -> Bool {
  field.size == 1 and low <= Int(field[0]) - '0' <= high
}

pub spec fn is_payload(field: [u8]) -> Bool {
  field.size > 0 and every character in field { is_payload_character(character) }
}

pub spec fn is_payload_character(character: u8) -> Bool {
  48 <= character <= 87 or 96 <= character <= 119
}

pub spec fn is_armored_as(sextets: [Sextet], field: [u8]) -> Bool {
  field.size == sextets.size and every at, sextet in sextets {
    field[at] == sextet + if sextet < 40 { 48 } else { 56 }
  }
}

pub spec fn tag_blocks(line: [u8]) -> List<List<u8>> {
  pieces = line.cut('!').0.parts('\\')
  if pieces.size < 3 { [] } else { pieces[1..pieces.size - 1] }
}

spec fn block_fields(block: [u8]) -> List<List<u8>> { block.cut('*').0.parts(',') }

// The fields of all the tag blocks on a line, in order.
pub spec fn tag_fields(line: [u8]) -> List<List<u8>> {
  tag_blocks(line).flat_map(block => block_fields(block))
}

pub spec fn first_value(fields: [List<u8>], name: [u8]) -> [u8] {
  first = fields.first_where(field => field.starts_with(name)) else return []
  first[name.size..]
}

// These three are empty if the line names nothing.
pub spec fn receiver_of(line: [u8]) -> [u8] { first_value(tag_fields(line), "s:") }

pub spec fn group_of(line: [u8]) -> [u8] {
  value = first_value(tag_fields(line), "g:")
  if value.find_last('-') is some(dash) and dash + 1 < value.size { return value[dash + 1..] }
  older_group_in(tag_fields(line))
}

pub spec fn station_of(line: [u8]) -> [u8] {
  added = ending_of(line).cut(',').1 else return []
  first = added.parts(',').first_where(field => is_station(field.trim_end_chars(white_space)))
    else return []
  first.trim_end_chars(white_space)
}

pub spec fn is_station(name: [u8]) -> Bool {
  name.size >= 2
    and name[0] is 'b' | 'r'
    and name[1] is '0'..='9'
    and every at in 2..name.size { name[at] is '0'..='9' | 'A'..='Z' | 'a'..='z' }
}

pub spec fn older_group_in(fields: [List<u8>]) -> [u8] {
  first = fields.first_where(field => field.has(':') and is_older_group_tag(field.cut(':').0))
    else return []
  first.cut(':').1 else []
}

// Digits, a G and digits, as in 1G2.
pub spec fn is_older_group_tag(name: [u8]) -> Bool {
  any letter in 1..name.size - 1 {
    name[letter] == 'G' and every at, byte in name { at == letter or byte is '0'..='9' }
  }
}

pub spec fn is_origin_of(line: [u8], origin: Origin) -> Bool {
  opaque

  origin.receiver == receiver_of(line)
    and origin.station == station_of(line)
    and origin.group == group_of(line)
    and origin.time == time_of(line)
}

pub spec fn origins_agree(one: Origin, other: Origin) -> Bool {
  opaque

  names_agree(one.receiver, other.receiver)
    and names_agree(one.station, other.station)
    and names_agree(one.group, other.group)
    and times_agree(one.time, other.time)
}

pub spec fn times_agree(one: Int?, other: Int?) -> Bool {
  if one is some(first) and other is some(second) { -5 <= first - second <= 5 } else { true }
}

pub spec fn names_agree(one: [u8], other: [u8]) -> Bool {
  one.size == 0 or other.size == 0 or one == other
}

// A line's time is the first of these that's valid, in seconds since 1970.
pub spec fn time_of(line: [u8]) -> Int? {
  opaque

  tagged_time(line) else leading_time(line) else trailing_time(line)
}

pub spec fn tagged_time(line: [u8]) -> Int? {
  counted_time(try checked_value(tag_blocks(line), "c:"))
}

pub spec fn checked_value(blocks: [List<u8>], name: [u8]) -> [u8]? {
  block = try blocks.first_where(block => has_field(block, name))
  if is_sealed(block) { first_value(block_fields(block), name) } else { none }
}

pub spec fn has_field(block: [u8], name: [u8]) -> Bool {
  any field in block_fields(block) { field.starts_with(name) }
}

pub spec fn is_sealed(block: [u8]) -> Bool {
  star = block.size - 3
  star >= 0
    and block[star] == '*'
    and digit_of(block[star + 1]) < 16
    and digit_of(block[star + 2]) < 16
    and 16 * digit_of(block[star + 1]) + digit_of(block[star + 2]) == xor_of(block[..star])
}

const prefix_ends = ascii_set(`!\`)
const separators = ascii_set("\t ,;")
const white_space = ascii_set(" \t\n\r\u{c}")
const decimal_digits = ascii_set_where(byte => byte is '0'..='9')

pub spec fn leading_time(line: [u8]) -> Int? {
  written_time(line[..try line.find_in(prefix_ends)].trim_end_chars(separators))
}

pub spec fn trailing_time(line: [u8]) -> Int? {
  counted_time(line[(try line.find_last(',')) + 1..].trim_end_chars(white_space))
}

pub spec fn counted_time(digits: [u8]) -> Int? {
  count = try digits.parse_digits(10)
  if digits.size == 10 { return if_in_century(count) }
  if digits.size == 13 { if_in_century(count / 1000) } else { none }
}

// The calendar is the standard library's.
pub spec fn written_time(text: [u8]) -> Int? {
  if not (text.size >= 19 and text[10] is 'T' | ' ' and text[16] == ':') { return none }

  day = time.epoch_day(try time.parsed_date(text[..10]))
  local = 60 * (24 * 60 * day + (try minutes_of(text[11..16]))) + (try two_digits(text, 17, 60))
  has_fraction = text.size > 20 and text[19] == '.' and text[20] is '0'..='9'
  zone = if has_fraction { text[20..].trim_start_chars(decimal_digits) } else { text[19..] }
  if_in_century(local - 60 * (try offset_of(zone)))
}

pub spec fn offset_of(zone: [u8]) -> Int? {
  if zone.size == 0 or zone == "Z".bytes { return 0 }

  minutes = try minutes_of(zone[1..])
  if zone[0] == '+' { minutes } else if zone[0] == '-' { -minutes } else { none }
}

pub spec fn minutes_of(text: [u8]) -> Int? {
  if not (text.size == 5 and text[2] == ':') { return none }
  60 * (try two_digits(text, 0, 24)) + (try two_digits(text, 3, 60))
}

spec fn two_digits(text: [u8], at: Int, limit: Int) -> Int? {
  if not (0 <= at <= text.size - 2) { return none }

  number = try text[at..at + 2].parse_digits(10)
  if number < limit { number } else { none }
}

// The 30 years before 2000 have 7 leap days, and the 130 before 2100 have 32.
spec fn if_in_century(seconds: Int) -> Int? {
  if (30 * 365 + 7) * 86_400 <= seconds < (130 * 365 + 32) * 86_400 { seconds } else { none }
}
