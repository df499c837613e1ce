// Why the assembler's maps are enough to keep the rules in history.stet.
part of fragments

// How many unfinished messages the assembler knows of, with one key, from a line on.
spec fn tracked(open: OpenSet?, contest: Deque<Size>?, from: Int) -> Int {
  if contest is some(lines) { return lines.items().count(line => line >= from) }
  set = open else return 0
  if set.first_line >= from { 1 } else { 0 }
}

// Lines that haven't been read yet make no difference.
proof fn nothing_yet(heard: [Heard], line: Int) {
  require every earlier in heard { earlier.line < line }
  claim every key: SetKey {
    every from: Int {
      every to: Int {
        if to >= line {
          history.unfinished(heard, key, from, to) == history.unfinished(heard, key, from, line)
        }
      }
    }
  }
}

spec fn is_queue_of(arrivals: [(Size, SetKey)], heard: [Heard], now: Int) -> Bool {
  (every later in 0..arrivals.size {
    every earlier in 0..later { arrivals[earlier].0 <= arrivals[later].0 }
  })
    and every arrival in arrivals {
      arrival.0 <= now
        and any other in heard { other.line == arrival.0 and other.header.key == arrival.1 }
    }
}

spec fn is_rising(lines: [Size]) -> Bool {
  every later in 0..lines.size {
    every earlier in 0..later { lines[earlier] <= lines[later] }
  }
}

spec fn is_queued(lines: [Size], key: SetKey, arrivals: [(Size, SetKey)]) -> Bool {
  lines.size > 0 and is_rising(lines) and every line in lines { arrivals.has((line, key)) }
}

proof fn rest_of_queue(arrivals: [(Size, SetKey)]) {
  require arrivals.size > 0
  claim every arrival in arrivals { arrival == arrivals[0] or arrivals[1..].has(arrival) }
}

spec fn is_kept(run: [Heard], open: OpenSet?, from: Int, now: Int, window: Int) -> Bool {
  if history.is_clean_start(run, from, now, window) and run.size < run[0].header.key.count {
    open is some(set)
      and set.fragments.size == run.size
      and set.last_number == run.size
      and set.first_line == run[0].line
      and every at, fragment in set.fragments { fragment.origin == run[at].origin }
  } else {
    true
  }
}

proof fn without_newest(lines: [Size]) {
  claim every from: Int {
    lines.size == 0
      or lines[..lines.size - 1].count(line => line >= from)
        >= lines.count(line => line >= from) - 1
  }
}

// What `advance` does to the counts of unfinished messages, a key at a time.
spec fn keeps_track(
  open: Map<SetKey, OpenSet>,
  contested: Contests,
  old_open: Map<SetKey, OpenSet>,
  old_contested: Contests,
  header: Header,
  line: Int,
) -> Bool {
  change = if header.number == header.key.count { -1 } else if header.number == 1 { 1 } else { 0 }
  every key: SetKey {
    every from: Int {
      before = tracked(old_open.get(key), old_contested.get(key), from)
      after = tracked(open.get(key), contested.get(key), from)
      if key == header.key {
        after >= 0 and if from <= line { after >= before + change }
      } else {
        after == before
      }
    }
  }
}

// What's needed to show that the assembler's claims outlast one more header, sound or damaged.
proof fn before_hearing(assembler: Assembler, arrival: Heard) {
  require assembler.is_at(arrival.line)

  spec heard = assembler.heard
  spec queue = assembler.arrivals.items()
  spec now = arrival.line
  spec window = assembler.window

  // An arrival changes the count of unfinished messages for its own key alone, by at most one.
  claim every key: SetKey {
    every from: Int {
      before = history.unfinished(heard, key, from, now + 1)
      after = history.unfinished(heard + [arrival], key, from, now + 1)
      if from > now {
        after == 0
      } else if key != arrival.header.key {
        after == before
      } else if arrival.header.number == key.count {
        after == max(before - 1, 0)
      } else {
        after == before + (if arrival.header.number == 1 { 1 } else { 0 })
      }
    }
  }

  // It changes no count that stops before its line. If it begins a set, that set has no rival.
  claim every key: SetKey {
    every from: Int {
      every to: Int {
        if to <= now {
          history.unfinished(heard + [arrival], key, from, to)
            == history.unfinished(heard, key, from, to)
        }
      }
    }
  }

  claim if not assembler.open.has(arrival.header.key)
      and not assembler.contested.has(arrival.header.key) {
    history.unfinished(heard, arrival.header.key, now - window, now + 1) == 0
  }

  // It lengthens its own key's runs, and a run that's clean with it was clean without it.
  claim every key: SetKey {
    every from: Int {
      before = history.since(heard, key, from)
      after = history.since(heard + [arrival], key, from)
      if key == arrival.header.key and from <= now {
        after == before + [arrival]
          and if history.is_clean_start(after, from, now, window) {
            arrival.is_sound
              and arrival.header.number == before.size + 1
              and (every earlier in before { syntax.origins_agree(earlier.origin, arrival.origin) })
              and (before.size == 0 or history.is_clean_start(before, from, now, window))
          }
      } else {
        after == before
      }
    }
  }

  // Its key isn't in the queue unless it has been heard within the window.
  claim every from: Int {
    if from <= now - window and history.since(heard, arrival.header.key, from).size == 0 {
      every queued in queue { queued.1 != arrival.header.key }
    }
  }

  // Every doubt is still in the queue once the arrival has joined it.
  spec next = (now, arrival.header.key)
  claim every key, lines in assembler.contested { is_queued(lines.items(), key, queue + [next]) }
  claim (queue + [next]).has(next)
}
