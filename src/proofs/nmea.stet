// Why `has_header` answers as syntax.stet does.
part of nmea

proof fn some_header_found(fields: [List<u8>], end: Int, headers: [Header]) {
  require syntax.are_headers_before(fields, end, headers)
  claim (headers.size > 0) == any at in 0..end { syntax.is_legible_at(fields, at) }

  if end > 0 and not syntax.is_legible_at(fields, end - 1) {
    some_header_found(fields, end - 1, headers)
  }
}

proof fn header_has_v(text: [u8]) {
  claim if syntax.has_legible_header(text) { text.has('V') }

  repair_adds_no_v(text)
  fields_add_no_v(text.utf8_lossy().bytes)
}

proof fn repair_adds_no_v(text: [u8]) {
  decreases text.size
  claim if text.utf8_lossy().bytes.has('V') { text.has('V') }

  if text.size > 0 {
    utf8_lossy_step(text)
    repair_adds_no_v(text[utf8_first_size(text)..])
  }
}

proof fn fields_add_no_v(text: [u8]) {
  decreases text.size
  claim every field in text.parts(',') {
    if field.has('V') { text.has('V') }
  }

  end = text.find_or_end(',')
  if end < text.size { fields_add_no_v(text[end + 1..]) }
}
