// Reads where a line came from, in the tag blocks that a logger puts before its sentence:
//
//     \g:1-2-41,s:north*hh\!AIVDM,...
import ./syntax

// A name is empty if the line doesn't give it.
pub data Origin { receiver: List<u8> = [], group: List<u8> = [] }

pub fn origin_of(line: [u8]) -> Origin {
  claim syntax.is_origin_of(line, result)

  pieces = line.cut('!').0.split('\\').list()
  if pieces.size < 3 { return Origin {} }

  fields = pieces[1..pieces.size - 1].flat_map(block => block.cut('*').0.split(',').list())
  prove fields == syntax.tag_fields(line)
  Origin {
    receiver: first_value(fields, "s:"),
    group: first_value(fields, "g:").cut_last('-').1 else [],
  }
}

fn first_value(fields: [[u8]], name: [u8]) -> [u8] {
  claim result == syntax.first_value(fields, name)

  for field in fields {
    if field.strip_prefix(name) is some(value) { return value }
  }

  []
}

pub fn Origin.clashes_with(self, other: Origin) -> Bool {
  claim result == not syntax.origins_agree(self, other)

  differ(@receiver, other.receiver) or differ(@group, other.group)
}

fn differ(one: [u8], other: [u8]) -> Bool {
  not one.is_empty() and not other.is_empty() and one != other
}
