// Reads one line of a receiver's log as an NMEA 0183 sentence that carries AIS data, such as
//
//     !AIVDM,2,1,7,A,55?MbV02,0*hh
//
// Its fields are the address, the number of fragments, this fragment's number, the sequence
// identifier, the radio channel, the payload and the number of fill bits. The checksum comes last.
part proofs/nmea

import ./layout { Line }
import ./syntax

pub type Ordinal = Int where 1 <= it <= 9
pub type FillBits = Int where 0 <= it <= 5
pub type Sextet = u8 where it < 64

// What all the fragments of one message have in common.
pub data SetKey { address: Text, count: Ordinal, sequence: Text, channel: Text }

pub data Header { key: SetKey, number: Ordinal } where number <= key.count

// The last `fill_bits` bits of the sextets are padding.
pub data Sentence { header: Header, sextets: List<Sextet>, fill_bits: FillBits }

pub table Refusal | message: Str {
  other_sentence  | "the sentence isn't VDM or VDO"
  no_sentence     | "there's no sentence on this line"
  run_together    | "two sentences run together on this line"
  no_checksum     | "the sentence doesn't end with a checksum"
  wrong_checksum  | "the checksum is wrong"
  wrong_start     | "a VDM or VDO sentence has to begin with !"
  field_count     | "the sentence doesn't have seven fields"
  bad_numbering   | "the fragment count or number is invalid"
  bad_sequence    | "the sequence identifier is invalid"
  bad_channel     | "the channel is invalid"
  bad_payload     | "the payload is empty or has an invalid character"
  bad_fill_bits   | "the number of fill bits is invalid"
}

pub fn parse(line: Line) -> Sentence {
  // A line is accepted just if its checksum is right and its fields are well formed.
  claim succeeds == syntax.is_sound(line.text)

  // A damaged line never passes for another kind of sentence, nor the other way round.
  claim (fails Refusal.other_sentence) == syntax.is_other_sentence(line.text)

  // The sentence has the identifiers, numbering and payload that are written on the line.
  claim if succeeds { syntax.is_written_on(line.text, result) }

  text = checked_body(line).utf8_lossy()
  fields = text.split(',').list()
  if not is_ais_address(fields[0]) { fail Refusal.other_sentence }
  if line.start != '!' { fail Refusal.wrong_start }
  if fields.size != 7 { fail Refusal.field_count }

  header = parse_header(fields[0], fields[1..])
  sextets = parse_payload(fields[5]) else fail Refusal.bad_payload
  fill_bits = FillBits.of(parse_digit(fields[6]) else fail Refusal.bad_fill_bits)
    else fail Refusal.bad_fill_bits

  // Padding in the middle of a message would shift every field after it.
  if fill_bits > 0 and header.number < header.key.count { fail Refusal.bad_fill_bits }

  Sentence { header, sextets, fill_bits }
}

// Returns the headers that can still be read in a line or a part of one, whatever is left of the !
// before them. No checksum vouches for them.
pub fn legible_headers(line: [u8]) -> List<Header> {
  // None is missed or made up, whatever comes before it.
  claim syntax.are_headers_in(line, result)

  text = line.utf8_lossy()
  fields = text.split(',').list()
  var headers = List<Header>()
  for at in 0..fields.size - 5 {
    invariant syntax.are_headers_before(syntax.fields_in(line), at, headers)

    address = fields[at].last_bytes(5)
    if not is_ais_address(address) { continue }
    headers.push(parse_header(address, fields[at + 1..]) catch _ { continue })
  }

  headers
}

// Returns what's between the ! or $ and the *, if it matches the checksum. Loggers put tag blocks
// and timestamps before and after the sentence, and those are skipped. But a header or a $ address
// there is what's left of another sentence.
fn checked_body(line: Line) -> [u8] {
  claim succeeds
    == (syntax.has_right_checksum(line.text) and not syntax.has_stray_sentence(line.text))
  claim if succeeds { result == syntax.body_of(line.text) }

  sentence = line.sentence else fail Refusal.no_sentence
  if sentence.has(line.start) { fail Refusal.run_together }

  ending = line.ending else fail Refusal.no_checksum
  stated = parse_checksum(ending) else fail Refusal.no_checksum
  if checksum(line.body) != stated { fail Refusal.wrong_checksum }
  if has_header(line.before) or has_header(ending) { fail Refusal.run_together }
  if has_dollar_address(line.before) or has_dollar_address(ending) { fail Refusal.run_together }

  line.body
}

fn has_header(text: [u8]) -> Bool {
  claim result == syntax.has_legible_header(text)

  // Every address has a V. This runs twice on every sound line, and seldom has to look further.
  proof header_has_v(text)
  if not text.has('V') { return false }

  headers = legible_headers(text)
  proof some_header_found(syntax.fields_in(text), syntax.fields_in(text).size - 5, headers)
  not headers.is_empty()
}

const capitals = ascii_set_where(byte => byte is 'A'..='Z')

// Looks for the start of a sentence that isn't AIS, such as "$GPZDA,".
fn has_dollar_address(text: [u8]) -> Bool {
  claim result == syntax.has_dollar_address(text)

  // This too runs twice on every sound line.
  if not text.has('$') { return false }

  for at, byte in text {
    if byte == '$' and is_dollar_address_at(text, at) { return true }
  }

  false
}

fn is_dollar_address_at(text: [u8], dollar: Int) -> Bool {
  require text.get(dollar) == '$'
  claim result == syntax.is_dollar_address_at(text, dollar)

  end = text.skip(dollar + 1, capitals)
  end - (dollar + 1) >= 4 and text.get(end) == ','
}

fn parse_checksum(ending: [u8]) -> Int? {
  if ending.get(2) is some(next) and next is not ',' | ';' | ' ' | '\t' | '\r' { return none }
  high = try (try ending.get(0)).to_digit(16)
  low = try (try ending.get(1)).to_digit(16)
  16 * Int(high) + Int(low)
}

pub fn checksum(body: [u8]) -> u8 {
  claim result == syntax.xor_of(body)

  var sum: u8 = 0
  for byte in body { sum ^= byte }

  sum
}

// The first two letters name the kind of receiver. VDO is its own ship, and VDM is any other.
fn is_ais_address(address: Str) -> Bool {
  address.size == 5 and (address.ends_with("VDM") or address.ends_with("VDO"))
}

// `fields` are those that follow the address.
fn parse_header(address: Str, fields: [Str]) -> Header {
  require fields.size >= 4

  count = parse_ordinal(fields[0]) else fail Refusal.bad_numbering
  number = parse_ordinal(fields[1]) else fail Refusal.bad_numbering
  if number > count { fail Refusal.bad_numbering }

  sequence = fields[2]
  if not sequence.bytes.all(byte => byte.is_digit()) { fail Refusal.bad_sequence }

  channel = fields[3]
  if channel.size > 1 or not channel.bytes.all(byte => byte.is_letter() or byte.is_digit()) {
    fail Refusal.bad_channel
  }

  Header { key: SetKey { address, count, sequence, channel }, number }
}

fn parse_digit(field: Str) -> Int? {
  [digit] = field.bytes else return none
  Int(try digit.to_digit(10))
}

fn parse_ordinal(field: Str) -> Ordinal? { Ordinal.of(try parse_digit(field)) }

fn parse_payload(field: Str) -> List<Sextet>? {
  claim (result is not none) == syntax.is_payload(field)
  claim if result is some(sextets) { syntax.is_armored_as(sextets, field) }

  if field.is_empty() { return none }

  var sextets = List<Sextet>()
  for character in field.bytes {
    match character {
      '0'..='W' => sextets.push(character - '0')
      '`'..='w' => sextets.push(character - '`' + 40)
      else => return none
    }
  }

  sextets
}
