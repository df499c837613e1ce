test "a field is the number that its bits spell" (sextets: [Sextet; 7]) {
  payload = Payload { sextets: copy sextets[..], fill_bits: 0 }
  bits = sextets.map(sextet => Int(sextet).to_radix(2, 6)).join("")
  for at in 0..=12 {
    for width in 1..=30 {
      code = Int(bits[at..at + width].parse_digits(2) else panic("these are bits"))
      expect payload.unsigned(at, width) == code
      expect payload.signed(at, width) == if bits[at] == '1' { code - 2.pow(width) } else { code }
    }
  }
}

fn text_of(sextets: [Sextet]) -> Text? {
  Payload { sextets, fill_bits: 0 }.text(at: 0, characters: sextets.size)
}

test "text is six-bit ASCII, without its padding" {
  expect text_of([1, 26, 31, 32, 33, 48, 63]) == "AZ_ !0?"
  expect text_of([32, 1, 32, 0, 2]) == "A"
  expect text_of([0, 0]) is none
  expect text_of([32, 32]) is none
}
