// Why shifting whole sextets gives the same number as reading one bit at a time.
part of payload

proof fn numbers_join(sextets: [Sextet], at: Int, high: Int, low: Int) {
  require high >= 0, low >= 0
  claim number_at(sextets, at, high + low)
    == number_at(sextets, at, high) * (1 << low) + number_at(sextets, at + high, low)

  if low > 0 { numbers_join(sextets, at, high, low - 1) }
}

proof fn one_more_sextet(sextets: [Sextet], first: Int, count: Int, span: u64) {
  require 0 <= first, 0 <= count <= 5, first + count < sextets.size
  require span == number_at(sextets, 6 * first, 6 * count)
  claim (span <<% 6) | u64(sextets[first + count]) == number_at(sextets, 6 * first, 6 * count + 6)
}

// A span has some bits before the field, and some after it.
proof fn field_in_span(sextets: [Sextet], at: Int, width: Width, before: Int, after: Int) {
  require 0 <= before <= 5, 0 <= after <= 5
  claim number_at(sextets, at - before, before + width + after) / (1 << after) % (1 << width)
    == number_at(sextets, at, width)

  numbers_join(sextets, at - before, before + width, after)
  numbers_join(sextets, at - before, before, width)
  prove number_at(sextets, at - before, before + width + after) / (1 << after)
    == number_at(sextets, at - before, before + width)
}
