// Why shifting whole sextets gives the same number as reading one bit at a time.
part of payload

proof fn numbers_join(sextets: [Sextet], at: Int, high: Int, low: Int) {
  require high >= 0, low >= 0
  claim number_at(sextets, at, high + low)
    == number_at(sextets, at, high) * (1 << low) + number_at(sextets, at + high, low)

  if low > 0 { numbers_join(sextets, at, high, low - 1) }
}

proof fn one_more_sextet(sextets: [Sextet], first: Int, count: Int, span: u64) {
  require 0 <= first, 0 <= count <= 5, first + count < sextets.size
  require span == number_at(sextets, 6 * first, 6 * count)
  claim (span <<% 6) | u64(sextets[first + count]) == number_at(sextets, 6 * first, 6 * count + 6)
}

// A span has some bits before the field, and some after it.
proof fn field_in_span(sextets: [Sextet], at: Int, width: Width, before: Int, after: Int) {
  require 0 <= before <= 5, 0 <= after <= 5
  claim number_at(sextets, at - before, before + width + after) / (1 << after) % (1 << width)
    == number_at(sextets, at, width)

  numbers_join(sextets, at - before, before + width, after)
  numbers_join(sextets, at - before, before, width)
  prove number_at(sextets, at - before, before + width + after) / (1 << after)
    == number_at(sextets, at - before, before + width)
}

// Comparing payloads with zero fill is the same as comparing their messages a bit at a time.
pub proof fn zero_fill_is_enough(one: Payload, other: Payload) {
  claim have_same_bits(one, other) == (one.with_zero_fill() == other.with_zero_fill())

  size = one.sextets.size
  if size > 0 and size == other.sextets.size and one.fill_bits == other.fill_bits {
    same_sextet(one.sextets, other.sextets, size - 1, one.fill_bits)
    if have_same_bits(one, other) {
      prove every index in 0..size - 1 { one.sextets[index] == other.sextets[index] } by {
        same_sextet(one.sextets, other.sextets, index, 0)
      }
    }
  }
}

proof fn same_sextet(one: [Sextet], other: [Sextet], index: Int, fill: FillBits) {
  require 0 <= index < one.size, index < other.size
  claim (every at in 6 * index..6 * index + 6 - fill { bit_at(one, at) == bit_at(other, at) })
    == (one[index] >> fill << fill == other[index] >> fill << fill)

  prove number_at(one, 6 * index, 6 - fill) == one[index] >> fill by { cases fill }
  prove number_at(other, 6 * index, 6 - fill) == other[index] >> fill

  same_number(one, other, 6 * index, 6 - fill)
}

proof fn same_number(one: [Sextet], other: [Sextet], start: Int, width: Int) {
  require width >= 0
  claim (every at in start..start + width { bit_at(one, at) == bit_at(other, at) })
    == (number_at(one, start, width) == number_at(other, start, width))

  if width > 0 { same_number(one, other, start, width - 1) }
}
