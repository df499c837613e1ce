// Reads the fields of the tag blocks that a logger puts before its sentence:
//
//     \g:1-2-41,s:north,c:1799211600*hh\!AIVDM,...
import ./nmea
import ./syntax

// The fields of all the blocks, in order, whether or not their checksums are right.
pub fn fields_in(blocks: [[u8]]) -> List<[u8]> { blocks.flat_map(block => fields_of(block)) }

// These two are empty if the fields name nothing.
pub fn receiver_in(fields: [[u8]]) -> [u8] { first_value(fields, "s:") }

pub fn group_in(fields: [[u8]]) -> [u8] {
  group = first_value(fields, "g:").cut_last('-').1 else []
  if group.is_empty() { older_group_in(fields) } else { group }
}

// Older loggers write 1G2:41 where newer ones write g:1-2-41.
fn older_group_in(fields: [[u8]]) -> [u8] {
  claim result == syntax.older_group_in(fields)

  for field in fields {
    if field.cut(':') is (name, some(value)) and is_older_group_tag(name) { return value }
  }

  []
}

fn is_older_group_tag(name: [u8]) -> Bool {
  claim result == syntax.is_older_group_tag(name)

  name.cut('G') is (number, some(count)) and is_number(number) and is_number(count)
}

fn is_number(text: [u8]) -> Bool { not text.is_empty() and text.all(byte => byte.is_digit()) }

// Returns the value of the first field with this name, if its block's checksum is right.
pub fn checked_value(blocks: [[u8]], name: [u8]) -> [u8]? {
  claim result == syntax.checked_value(blocks, name)

  for block in blocks {
    fields = fields_of(block)
    if not fields.any(field => field.starts_with(name)) { continue }

    // This step shortens the search for a proof.
    prove blocks.first_where(other => syntax.has_field(other, name)) == block
    return if has_right_checksum(block) { first_value(fields, name) } else { none }
  }

  none
}

fn fields_of(block: [u8]) -> List<[u8]> { block.cut('*').0.split(',').list() }

fn has_right_checksum(block: [u8]) -> Bool {
  claim result == syntax.is_sealed(block)

  (body, some(digits)) = block.cut_last('*') else return false
  digits.size == 2 and digits.parse_digits(16) == Int(nmea.checksum(body))
}

fn first_value(fields: [[u8]], name: [u8]) -> [u8] {
  claim result == syntax.first_value(fields, name)

  for field in fields {
    if field.strip_prefix(name) is some(value) { return value }
  }

  []
}
