// A message's bits, numbered from 0 as in ITU-R M.1371. Fields begin with their highest bit.
part proofs/payload

import ./nmea { FillBits, Sextet }

// The widest field, an MMSI, has 30 bits.
pub type Width = Int where 1 <= it <= 30

pub data Payload { sextets: List<Sextet>, fill_bits: FillBits }

pub fn Payload.bit_count(self) -> Int { 6 * @sextets.size - @fill_bits }

// Each sextet holds six bits, highest first.
pub spec fn bit_at(sextets: [Sextet], at: Int) -> Int {
  if at < 0 or at >= 6 * sextets.size { return 0 }
  Int(sextets[at / 6]) / (1 << (5 - at % 6)) % 2
}

// Whether two messages have the same length, and differ in nothing but their fill bits.
pub spec fn have_same_bits(one: Payload, other: Payload) -> Bool {
  bits = 6 * one.sextets.size - one.fill_bits
  bits == 6 * other.sextets.size - other.fill_bits
    and every at in 0..bits { bit_at(one.sextets, at) == bit_at(other.sextets, at) }
}

// Receivers fill as they like, so this is the form in which to compare messages.
pub fn Payload.with_zero_fill(self) -> Payload {
  var cleared = copy self
  if edit cleared.sextets.last() is some(last) { last = last >> @fill_bits << @fill_bits }
  cleared
}

// The number that a row of bits spells, worked out a bit at a time.
pub spec fn number_at(sextets: [Sextet], at: Int, width: Int) -> Int {
  claim if width >= 0 { 0 <= result < 1 << width }

  if width <= 0 { return 0 }
  2 * number_at(sextets, at, width - 1) + bit_at(sextets, at + width - 1)
}

// In two's complement, the first bit counts as negative.
pub spec fn signed_number_at(sextets: [Sextet], at: Int, width: Width) -> Int {
  number_at(sextets, at + 1, width - 1) - bit_at(sextets, at) * (1 << (width - 1))
}

pub fn Payload.unsigned(self, at: Size, width: Width) -> Int {
  require at + width <= @bit_count()
  claim result == number_at(@sextets, at, width)

  // A field spans at most six sextets.
  end = (at + width).ceil_div(6)
  var span: u64 = 0
  for index, sextet in @sextets[at / 6..end] {
    invariant span == number_at(@sextets, at / 6 * 6, 6 * index)

    proof one_more_sextet(@sextets, at / 6, index, span)
    span = (span <<% 6) | u64(sextet)
  }

  proof field_in_span(@sextets, at, width, at % 6, 6 * end - at - width)
  Int(span >> (6 * end - at - width)) % (1 << width)
}

// Reads a field in two's complement.
pub fn Payload.signed(self, at: Size, width: Width) -> Int {
  require at + width <= @bit_count()
  claim result == signed_number_at(@sextets, at, width)

  proof numbers_join(@sextets, at, 1, width - 1)
  code = @unsigned(at, width)
  if code < 1 << (width - 1) { code } else { code - (1 << width) }
}

pub fn Payload.flag(self, at: Size) -> Bool {
  claim result == (bit_at(@sextets, at) == 1)

  @unsigned(at, 1) == 1
}

// Six-bit ASCII has the characters from @ to _, and then those from the space to ?.
spec fn character_at(sextets: [Sextet], at: Int) -> u8 {
  u8(32 + (number_at(sextets, at, 6) + 32) % 64)
}

pub spec fn is_text_at(value: Text?, sextets: [Sextet], at: Int, characters: Int) -> Bool {
  written = characters_at(sextets, at, characters).cut('@').0.trim()
  if value is some(text) { text.bytes == written and written.size > 0 } else { written.size == 0 }
}

spec fn characters_at(sextets: [Sextet], at: Int, count: Int) -> [u8] {
  range_list(0, count).map(index => character_at(sextets, at + 6 * index))
}

// Reads six-bit ASCII. The text ends at the first @, and is unavailable if nothing but spaces is
// left.
pub fn Payload.text(self, at: Size, characters: Size) -> Text? {
  claim is_text_at(result, @sextets, at, characters)

  spec field = characters_at(@sextets, at, characters)
  var text = ""
  for index in 0..characters {
    invariant text.bytes == field[..index]
    invariant every byte in text.bytes { 32 <= byte < 96 and byte != '@' }

    code = @unsigned(at + 6 * index, 6)
    if code == 0 { break }
    text.push(u8(if code < 32 { code + 64 } else { code }))
  }

  prove text.bytes == field.cut('@').0
  trimmed = text.trim()
  if trimmed.is_empty() { none } else { trimmed }
}
