// A message's bits, numbered from 0 as in ITU-R M.1371. Fields begin with their highest bit.
import ./nmea { FillBits, Sextet }

// The widest field, an MMSI, has 30 bits.
pub type Width = Int where 1 <= it <= 30

pub data Payload { sextets: List<Sextet>, fill_bits: FillBits }

pub fn Payload.bit_count(self) -> Int { 6 * @sextets.size - @fill_bits }

pub fn Payload.unsigned(self, at: Size, width: Width) -> Int {
  require at + width <= @bit_count()

  // A field spans at most six sextets.
  end = (at + width).ceil_div(6)
  var span: u64 = 0
  for sextet in @sextets[at / 6..end] { span = (span <<% 6) | u64(sextet) }
  Int(span >> (6 * end - at - width)) % (1 << width)
}

// Reads a field in two's complement.
pub fn Payload.signed(self, at: Size, width: Width) -> Int {
  require at + width <= @bit_count()

  code = @unsigned(at, width)
  if code < 1 << (width - 1) { code } else { code - (1 << width) }
}

pub fn Payload.flag(self, at: Size) -> Bool { @unsigned(at, 1) == 1 }

// Reads six-bit ASCII. The text ends at the first @, and is unavailable if nothing but spaces is
// left.
pub fn Payload.text(self, at: Size, characters: Size) -> Text? {
  var text = ""
  for index in 0..characters {
    code = @unsigned(at + 6 * index, 6)
    if code == 0 { break }
    text.push(u8(if code < 32 { code + 64 } else { code }))
  }

  if text.is_blank() { none } else { text.trim() }
}
