// Why the assembler's maps are enough to keep the rules in history.stet.
part of fragments

// How many unfinished messages the assembler knows of, with one key, from a line on.
spec fn tracked(open: OpenSet?, contest: Deque<Size>?, from: Int) -> Int {
  if contest is some(lines) { return lines.items().count(line => line >= from) }
  set = open else return 0
  if set.first_line >= from { 1 } else { 0 }
}

// Lines that haven't been read yet make no difference.
proof fn nothing_yet(heard: [Heard], line: Int) {
  require every earlier in heard { earlier.line < line }
  claim every key: SetKey {
    every from: Int {
      every to: Int {
        if to >= line {
          history.unfinished(heard, key, from, to) == history.unfinished(heard, key, from, line)
        }
      }
    }
  }
}

spec fn is_queue_of(arrivals: [(Size, SetKey)], heard: [Heard], now: Int) -> Bool {
  (every later in 0..arrivals.size {
    every earlier in 0..later { arrivals[earlier].0 <= arrivals[later].0 }
  })
    and every arrival in arrivals {
      arrival.0 <= now
        and any other in heard { other.line == arrival.0 and other.header.key == arrival.1 }
    }
}

spec fn is_rising(lines: [Size]) -> Bool {
  every later in 0..lines.size {
    every earlier in 0..later { lines[earlier] <= lines[later] }
  }
}

spec fn is_queued(lines: [Size], key: SetKey, arrivals: [(Size, SetKey)]) -> Bool {
  lines.size > 0 and is_rising(lines) and every line in lines { arrivals.has((line, key)) }
}

proof fn still_queued(contested: Contests, arrivals: [(Size, SetKey)], next: (Size, SetKey)) {
  require every key, lines in contested { is_queued(lines.items(), key, arrivals) }
  claim every key, lines in contested { is_queued(lines.items(), key, arrivals + [next]) }
  claim (arrivals + [next]).has(next)
}

proof fn rest_of_queue(arrivals: [(Size, SetKey)]) {
  require arrivals.size > 0
  claim every arrival in arrivals { arrival == arrivals[0] or arrivals[1..].has(arrival) }
}

spec fn is_kept(run: [Heard], open: OpenSet?, from: Int, now: Int, window: Int) -> Bool {
  if history.is_clean_start(run, from, now, window) and run.size < run[0].header.key.count {
    open is some(set)
      and set.fragments.size == run.size
      and set.last_number == run.size
      and set.first_line == run[0].line
      and every at, fragment in set.fragments { fragment.origin == run[at].origin }
  } else {
    true
  }
}

// An arrival lengthens its own key's runs, and a run that's clean with it was clean without it.
proof fn runs_after(heard: [Heard], arrival: Heard, window: Int) {
  claim every key: SetKey {
    every from: Int {
      before = history.since(heard, key, from)
      after = history.since(heard + [arrival], key, from)
      if key == arrival.header.key and from <= arrival.line {
        after == before + [arrival]
          and if history.is_clean_start(after, from, arrival.line, window) {
            arrival.is_sound
              and arrival.header.number == before.size + 1
              and (every earlier in before { syntax.origins_agree(earlier.origin, arrival.origin) })
              and (before.size == 0 or history.is_clean_start(before, from, arrival.line, window))
          }
      } else {
        after == before
      }
    }
  }
}

// The queue has no key that hasn't been heard within the window.
proof fn quiet_key(arrivals: [(Size, SetKey)], heard: [Heard], key: SetKey, now: Int, window: Int) {
  require is_queue_of(arrivals, heard, now), every arrival in arrivals { now - arrival.0 <= window }
  claim every from: Int {
    if from <= now - window and history.since(heard, key, from).size == 0 {
      every arrival in arrivals { arrival.1 != key }
    }
  }
}

// An arrival changes the count for its own key alone, by at most one message.
proof fn unfinished_after(heard: [Heard], arrival: Heard) {
  claim every key: SetKey {
    every from: Int {
      before = history.unfinished(heard, key, from, arrival.line + 1)
      after = history.unfinished(heard + [arrival], key, from, arrival.line + 1)
      if key != arrival.header.key or from > arrival.line {
        after == before
      } else if arrival.header.number == key.count {
        after == max(before - 1, 0)
      } else {
        after == before + (if arrival.header.number == 1 { 1 } else { 0 })
      }
    }
  }
}

proof fn without_newest(lines: [Size]) {
  claim every from: Int {
    lines.size == 0
      or lines[..lines.size - 1].count(line => line >= from)
        >= lines.count(line => line >= from) - 1
  }
}
