// Helpers that write what a ship and a receiver would. They share no code with the decoder.

// Adds the ! and the checksum.
pub fn sealed(body: Str) -> Text {
  var sum: u8 = 0
  for byte in body.bytes { sum ^= byte }
  "!{body}*{Int(sum).hex(2).upper_ascii()}"
}
