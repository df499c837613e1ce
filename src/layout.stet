// How a line of a log is laid out. A logger may put a date and tag blocks before the sentence, and
// fields of its own after the checksum:
//
//     2027-01-06 05:00:00 \s:north*26\!AIVDM,1,1,,A,13`dU2E,0*hh,r003669945,1799211600
//     |------------ before ----------| |-------- body ------| |------- ending -------|
//     |------ lead ------| |- block-|                            |--- added fields --|
import ./syntax

// A line, cut at the edges of its sentence. Nothing here says whether that sentence is sound.
pub type Line {
  pub readonly text: [u8],

  // A sentence that carries packed data begins with !. On a line with none, it begins with $.
  pub readonly start: u8,
  pub readonly before: [u8],

  // All that follows the start, if the line has one. Its first * divides the body from the ending.
  pub readonly sentence: [u8]?,
  pub readonly body: [u8],
  pub readonly ending: [u8]?,
}
  claim @start == syntax.start_of(@text)
  claim @before == @text.cut(@start).0 and @sentence == @text.cut(@start).1
  claim @body == syntax.body_of(@text) and @ending == (@sentence else []).cut('*').1

pub fn Line.new(text: [u8]) -> Line {
  claim result.text == text

  start: u8 = if text.has('!') { '!' } else { '$' }
  (before, sentence) = text.cut(start)
  (body, ending) = (sentence else []).cut('*')
  Line { text, start, before, sentence, body, ending }
}

// Whatever stands between one backslash and the next, before the sentence.
pub fn Line.tag_blocks(self) -> List<[u8]> {
  claim if @start == '!' { result == syntax.tag_blocks(@text) }

  // Many logs have no tag blocks, and then there's no need to make a list.
  if not @before.has('\\') { return [] }

  pieces = @before.split('\\').list()
  if pieces.size < 3 { [] } else { pieces[1..pieces.size - 1] }
}

// What comes before both the sentence and its tag blocks.
pub fn Line.lead(self) -> [u8] { @before.cut('\\').0 }

// What follows the first comma after the checksum.
pub fn Line.added_fields(self) -> [u8]? { (try @ending).cut(',').1 }

// If the logger added no field, this is the sentence's own last one, which has the * in it.
pub fn Line.last_field(self) -> [u8]? { @text.cut_last(',').1 }
