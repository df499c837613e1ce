// Why the assembler's maps are enough to keep the rules in history.stet. Nothing here runs, and no
// caller needs to read it.
part of fragments

// Some of a message's fragments, in order and of one origin, with room for those that are missing.
spec fn is_partial_set(fragments: [Fragment], first_line: Int, last_number: Int) -> Bool {
  (every at in 0..fragments.size {
    at + 1 <= fragments[at].number()
      and fragments[at].number() + (fragments.size - 1 - at) <= last_number
  })
    and (every at in 1..fragments.size { fragments[at - 1].line < fragments[at].line })
    and all_agree(fragments)
    and fragments.size <= last_number
    and if fragments.size == last_number { fragments.size > 0 and fragments[0].line == first_line }
}

// Each open set is unfinished, holds only what has been heard with its key, and isn't contested. If
// it has no gap, it has no rival.
spec fn are_sets_consistent(
  open: OpenSets,
  contested: Contests,
  heard: [Heard],
  now: Int,
  window: Int,
) -> Bool {
  (every earlier in heard { earlier.line <= now })
    and (every key, set in open {
      set.last_number < key.count and every fragment in set.fragments { fragment.key() == key }
    })
    and (every _, set in open {
      set.fragments.size == 0
        or heard.size > 0
          and set.fragments[set.fragments.size - 1].line <= heard[heard.size - 1].line
    })
    and (every key, set in open { set.first_line <= now and not contested.has(key) })
    and every _, set in open {
      if set.fragments.size == set.last_number { is_unrivaled(set.fragments, heard, window) }
    }
}

// No message that began within the window is forgotten before it ends.
spec fn tracks_all_unfinished(
  open: OpenSets,
  contested: Contests,
  heard: [Heard],
  now: Int,
  window: Int,
) -> Bool {
  every key: SetKey {
    every from: Int {
      if from >= now - window {
        history.unfinished(heard, key, from, now + 1)
          <= tracked(open.get(key), contested.get(key), from)
      }
    }
  }
}

// Every open set and every doubt has an arrival that will expire it.
spec fn will_all_expire(
  open: OpenSets,
  contested: Contests,
  arrivals: [(Size, SetKey)],
  heard: [Heard],
  now: Int,
) -> Bool {
  is_queue_of(arrivals, heard, now)
    and (every key, set in open { arrivals.has((set.first_line, key)) })
    and every key, lines in contested { is_queued(lines.items(), key, arrivals) }
}

// A message that has had its key to itself is still being put together.
spec fn keeps_clean_starts(open: OpenSets, heard: [Heard], now: Int, window: Int) -> Bool {
  every key: SetKey {
    every from: Int {
      is_kept(history.since(heard, key, from), open.get(key), from, now, window)
    }
  }
}

// How many unfinished messages the assembler knows of, with one key, from a line on.
spec fn tracked(open: OpenSet?, contest: Deque<Size>?, from: Int) -> Int {
  if contest is some(lines) { return lines.items().count(line => line >= from) }
  set = open else return 0
  if set.first_line >= from { 1 } else { 0 }
}

// Lines that haven't been read yet make no difference.
proof fn nothing_yet(heard: [Heard], line: Int) {
  require every earlier in heard { earlier.line < line }
  claim every key: SetKey {
    every from: Int {
      every to: Int {
        if to >= line {
          history.unfinished(heard, key, from, to) == history.unfinished(heard, key, from, line)
        }
      }
    }
  }
}

spec fn is_queue_of(arrivals: [(Size, SetKey)], heard: [Heard], now: Int) -> Bool {
  (every later in 0..arrivals.size {
    every earlier in 0..later { arrivals[earlier].0 <= arrivals[later].0 }
  })
    and every arrival in arrivals {
      arrival.0 <= now
        and any other in heard { other.line == arrival.0 and other.header.key == arrival.1 }
    }
}

spec fn is_rising(lines: [Size]) -> Bool {
  every later in 0..lines.size {
    every earlier in 0..later { lines[earlier] <= lines[later] }
  }
}

spec fn is_queued(lines: [Size], key: SetKey, arrivals: [(Size, SetKey)]) -> Bool {
  lines.size > 0 and is_rising(lines) and every line in lines { arrivals.has((line, key)) }
}

proof fn rest_of_queue(arrivals: [(Size, SetKey)]) {
  require arrivals.size > 0
  claim every arrival in arrivals { arrival == arrivals[0] or arrivals[1..].has(arrival) }
}

spec fn is_kept(run: [Heard], open: OpenSet?, from: Int, now: Int, window: Int) -> Bool {
  if history.is_clean_start(run, from, now, window) and run.size < run[0].header.key.count {
    open is some(set)
      and set.fragments.size == run.size
      and set.last_number == run.size
      and set.first_line == run[0].line
      and every at, fragment in set.fragments { fragment.origin == run[at].origin }
  } else {
    true
  }
}

proof fn without_newest(lines: [Size]) {
  claim every from: Int {
    lines.size == 0
      or lines[..lines.size - 1].count(line => line >= from)
        >= lines.count(line => line >= from) - 1
  }
}

// Whether a fragment has this header and line, and comes after all those in its key's set.
spec fn is_next_for(open: OpenSet?, fragment: Fragment, header: Header, line: Int) -> Bool {
  fragment.sentence.header == header
    and fragment.line == line
    and if open is some(set) {
      every earlier in set.fragments { earlier.line < line and earlier.key() == header.key }
    }
}

// Whether `left` is what `doubts` has after this line.
spec fn are_doubts_after(left: [Size], doubts: [Size], line: Int) -> Bool {
  is_rising(left)
    and (every doubt in left { doubt > line and doubts.has(doubt) })
    and every from: Int {
      if from > line {
        left.count(doubt => doubt >= from) == doubts.count(doubt => doubt >= from)
      }
    }
}

// What `advance` does to the doubts: they stay in order, and only this line's key can gain one.
spec fn keeps_doubts(
  contested: Contests,
  old_contested: Contests,
  key: SetKey,
  line: Size,
) -> Bool {
  before: [Size] = old_contested.get(key)?.items() else []
  (every other: SetKey {
    other == key or identical(contested.get(other), old_contested.get(other))
  })
    and if contested.get(key) is some(lines)
        and is_rising(before)
        and every doubt in before { doubt <= line } {
          lines.size > 0
            and is_rising(lines.items())
            and every doubt in lines.items() { doubt == line or before.has(doubt) }
        }
}

// What `advance` does to the counts of unfinished messages, a key at a time.
spec fn keeps_track(
  open: OpenSets,
  contested: Contests,
  old_open: OpenSets,
  old_contested: Contests,
  header: Header,
  line: Int,
) -> Bool {
  change = if header.number == header.key.count { -1 } else if header.number == 1 { 1 } else { 0 }
  every key: SetKey {
    every from: Int {
      before = tracked(old_open.get(key), old_contested.get(key), from)
      after = tracked(open.get(key), contested.get(key), from)
      if key == header.key {
        after >= 0 and if from <= line { after >= before + change }
      } else {
        after == before
      }
    }
  }
}

// What's needed to show that the assembler's claims outlast one more header, sound or damaged.
proof fn before_hearing(assembler: Assembler, arrival: Heard) {
  require assembler.is_at(arrival.line)

  spec heard = assembler.heard
  spec queue = assembler.arrivals.items()
  spec now = arrival.line
  spec window = assembler.window

  // An arrival changes the count of unfinished messages for its own key alone, by at most one.
  claim every key: SetKey {
    every from: Int {
      before = history.unfinished(heard, key, from, now + 1)
      after = history.unfinished(heard + [arrival], key, from, now + 1)
      if from > now {
        after == 0
      } else if key != arrival.header.key {
        after == before
      } else if arrival.header.number == key.count {
        after == max(before - 1, 0)
      } else {
        after == before + (if arrival.header.number == 1 { 1 } else { 0 })
      }
    }
  }

  // It changes no count that stops before its line. If it begins a set, that set has no rival.
  claim every key: SetKey {
    every from: Int {
      every to: Int {
        if to <= now {
          history.unfinished(heard + [arrival], key, from, to)
            == history.unfinished(heard, key, from, to)
        }
      }
    }
  }

  claim if not assembler.open.has(arrival.header.key)
      and not assembler.contested.has(arrival.header.key) {
    history.unfinished(heard, arrival.header.key, now - window, now + 1) == 0
  }

  // It lengthens its own key's runs, and a run that's clean with it was clean without it.
  claim every key: SetKey {
    every from: Int {
      before = history.since(heard, key, from)
      after = history.since(heard + [arrival], key, from)
      if key == arrival.header.key and from <= now {
        after == before + [arrival]
          and if history.is_clean_start(after, from, now, window) {
            arrival.is_sound
              and arrival.header.number == before.size + 1
              and (every earlier in before { syntax.origins_agree(earlier.origin, arrival.origin) })
              and (before.size == 0 or history.is_clean_start(before, from, now, window))
          }
      } else {
        after == before
      }
    }
  }

  // Its key has no set and no doubt unless it has been heard within the window.
  claim every from: Int {
    if from <= now - window and history.since(heard, arrival.header.key, from).size == 0 {
      not assembler.open.has(arrival.header.key) and not assembler.contested.has(arrival.header.key)
    }
  }

  // Every doubt is still in the queue once the arrival has joined it.
  spec next = (now, arrival.header.key)
  claim every key, lines in assembler.contested { is_queued(lines.items(), key, queue + [next]) }
  claim (queue + [next]).has(next) and is_queue_of(queue + [next], heard + [arrival], now)

  // No doubt is newer than the arrival, so one that it adds keeps them in order.
  claim every _, lines in assembler.contested {
    every doubt in lines.items() { doubt <= now }
  }

  prove every key, lines in assembler.contested { queue.has((lines.items()[0], key)) }
  prove every from: Int {
    if from <= now - window and history.since(heard, arrival.header.key, from).size == 0 {
      every queued in queue { queued.1 != arrival.header.key }
    }
  }
}
