// Why the assembler's maps are enough to keep the rules in history.stet.
part of fragments

// How many unfinished messages the assembler knows of, with one key, from a line on.
spec fn tracked(open: OpenSet?, contest: Deque<Size>?, from: Int) -> Int {
  if contest is some(lines) { return lines.items().count(line => line >= from) }
  set = open else return 0
  if set.fragments[0].line >= from and not set.has_damaged_ending { 1 } else { 0 }
}

// Lines that haven't been read yet make no difference.
proof fn nothing_yet(heard: [Heard], line: Int) {
  require every earlier in heard { earlier.line < line }
  claim every key: SetKey {
    every from: Int {
      every to: Int {
        if to >= line {
          history.unfinished(heard, key, from, to) == history.unfinished(heard, key, from, line)
        }
      }
    }
  }
}
