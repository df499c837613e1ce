// Joins the fragments of long messages. Only its key ties a fragment to its message, so while two
// messages with the same key are unfinished, nothing with that key is joined. A fragment's origin
// can show that there are two such messages, but is never used to choose between them.
//
// Callers rely on the claims of `Whole` and of the public functions, whose terms are at the end of
// this file. The other claims, and the steps, only help the prover. Their terms are in this part.
part proofs/fragments

import ./history { Heard }
import ./nmea { Header, Ordinal, Sentence, SetKey }
import ./origins { Origin }
import ./payload { Payload }
import ./syntax

// How many lines after a set's first fragment its last one may come.
pub type Window = Int where it >= 1

pub data Fragment { line: Size, sentence: Sentence, origin: Origin }

pub fn Fragment.key(self) -> read SetKey { @sentence.header.key }
pub fn Fragment.number(self) -> Int { @sentence.header.number }

// All the fragments of one message. Only this module can make one.
pub type Whole { pub readonly fragments: List<Fragment> }
  // They agree on the address, channel, sequence identifier and count, and are numbered 1 to that
  // count, so none is missing, repeated or out of order.
  claim @fragments.size >= 1
  claim every at in 0..@fragments.size {
    @fragments[at].sentence.header.key == @fragments[0].sentence.header.key
      and @fragments[at].sentence.header.key.count == @fragments.size
      and @fragments[at].sentence.header.number == at + 1
  }

  // That's also the order in which they arrived.
  claim every at in 1..@fragments.size { @fragments[at - 1].line < @fragments[at].line }

  // No two of them name different receivers, stations or groups, or times more than 5 seconds
  // apart.
  claim all_agree(@fragments)

pub fn Whole.payload(self) -> Payload {
  claim is_payload_of(result, @fragments)

  Payload {
    sextets: @fragments.flat_map(fragment => fragment.sentence.sextets),
    fill_bits: @fragments[@fragments.size - 1].sentence.fill_bits,
  }
}

pub type Fragments = List<Fragment> where it.size > 0

pub type Outcome = whole(Whole) | incomplete(Fragments) | ambiguous(Fragments)

// Lines with one key, whose numbers rise and haven't reached the last. A damaged line takes its
// place in the numbering, but adds no fragment, so its set can never be whole.
type OpenSet { first_line: Size, last_number: Ordinal, fragments: List<Fragment> }
  claim is_partial_set(@fragments, @first_line, @last_number)

type OpenSets = Map<SetKey, OpenSet>

// For each key that several messages share, a line for each that hasn't ended, oldest first.
type Contests = Map<SetKey, Deque<Size>>

pub type Assembler {
  pub readonly window: Window,
  open: OpenSets = Map(),
  contested: Contests = Map(),

  // The lines that are still in the window, so that `expire` needn't search the maps.
  arrivals: Deque<(Size, SetKey)> = Deque(),

  // The line that's being read, and all that has been passed in.
  pub readonly line: ProofOnly<Size> = proof_only(0),
  pub readonly heard: ProofOnly<List<Heard>> = proof_only([]),
}
  claim are_sets_consistent(@open, @contested, @heard, @line, @window)
  claim tracks_all_unfinished(@open, @contested, @heard, @line, @window)
  claim will_all_expire(@open, @contested, @arrivals.items(), @heard, @line)
  claim keeps_clean_starts(@open, @heard, @line, @window)

pub fn Assembler.new(window: Window) -> Assembler {
  claim result.window == window and result.line == 0 and result.heard == []
  claim every line: Int { result.waiting(line) == 0 }
  claim every fragment: Fragment { not result.holds(fragment) }

  Assembler { window }
}

// Returns none if the fragment is kept for later. Call `expire` with its line first.
pub fn Assembler.add(edit self, take fragment: Fragment) -> Outcome? {
  proved require @is_at(fragment.line), every earlier in @heard { earlier.line < @line }

  spec key = (old fragment).key()

  // What's joined couldn't have been joined in any other way.
  claim if result is some(:whole(whole)) and whole.fragments.size > 1 {
    is_unrivaled(whole.fragments, @heard, @window)
  }

  // It arrived within the window.
  claim if result is some(:whole(whole)) { @line - whole.fragments[0].line <= @window }

  // A message that arrives whole and in order within the window, from one origin, is joined if
  // nothing else has had its key since a window before it began.
  claim if history.is_complete(@heard, key, @line, @window) { result is some(:whole(_)) }

  // It's joined just if this is the one fragment that it lacked.
  claim (result is some(:whole(_))) == (old self).is_completed_by(old fragment)

  // Traffic with one key never disturbs the set of another.
  claim every other: SetKey { other == key or @open.get(other) == (old @open).get(other) }

  // No fragment is lost or repeated.
  claim every line: Int {
    count_on_line(fragments_in(result), line) + @waiting(line)
      == (old self).waiting(line) + count_on_line([old fragment], line)
  }

  // No fragment is made up or altered.
  claim every held: Fragment {
    if @holds(held) { held == old fragment or (old self).holds(held) }
  }

  claim if result is some(:whole(whole)) {
    whole.fragments.last() == old fragment
      and every part in whole.fragments { part == old fragment or (old self).holds(part) }
  }

  claim @heard == old @heard + [heard_as(old fragment)]
  claim @line == old @line and @window == old @window

  proof nothing_yet(@heard, @line)
  proof before_hearing(self, heard_as(fragment))
  @heard = proof_only(@heard + [heard_as(fragment)])

  header = fragment.sentence.header
  if header.key.count == 1 { return :whole(Whole { fragments: [fragment] }) }

  @arrivals.push_back((fragment.line, header.key))
  advance(edit @open, edit @contested, header, fragment.line, fragment)
}

// A damaged line is never joined to anything, but its header begins, ends or clashes with a set
// just as a sound one would. Call `expire` with its line first.
pub fn Assembler.note_damaged(edit self, header: Header, line: Size) -> Outcome? {
  proved require @is_at(line)
  claim @heard == old @heard + [Heard { line, header, is_sound: false }]
  claim @is_at(line) and @window == old @window

  // A damaged line never completes a message.
  claim result is not some(:whole(_))

  claim @holds_no_more_than(old self)

  claim every any_line: Int {
    count_on_line(fragments_in(result), any_line) + @waiting(any_line)
      == (old self).waiting(any_line)
  }

  proof before_hearing(self, Heard { line, header, is_sound: false })
  @heard = proof_only(@heard + [Heard { line, header, is_sound: false }])

  @arrivals.push_back((line, header.key))
  advance(edit @open, edit @contested, header, line, none)
}

// Moves a key on by one line, which has no fragment if it's damaged.
inline fn advance(
  edit open: OpenSets,
  edit contested: Contests,
  header: Header,
  line: Size,
  take fragment: Fragment?,
) -> Outcome? {
  proved require if fragment is some(sound) {
    is_next_for(open.get(header.key), sound, header, line)
  }

  claim keeps_track(open, contested, old open, old contested, header, line)
  claim keeps_doubts(contested, old contested, header.key, line)

  key = header.key
  if contested.has(key) {
    follow_contest(edit contested, key, header.number, line)
    return :ambiguous([try fragment])
  }

  var first_line = line, last_number = 0, fragments = List<Fragment>()
  if open.swap_remove(key) is some(set) {
    first_line = set.first_line
    last_number = set.last_number
    fragments = set.fragments
  }

  is_foreign = fragment is some(next) and has_other_origin(fragments, next.origin)
  if fragment is some(sound) { fragments.push(sound) }
  if header.number <= last_number or is_foreign {
    begin_contest(edit contested, key, line)
    return :ambiguous(try Fragments.of(fragments))
  }

  if header.number < key.count {
    open[key] = OpenSet { first_line, last_number: header.number, fragments }
    return none
  }

  if fragments.size == key.count { return :whole(Whole { fragments }) }
  :incomplete(try Fragments.of(fragments))
}

fn has_other_origin(fragments: [Fragment], origin: Origin) -> Bool {
  claim result == not every earlier in fragments { syntax.origins_agree(earlier.origin, origin) }

  fragments.any(earlier => earlier.origin.clashes_with(origin))
}

// Both messages count from this line, since the next ending may be either one's.
fn begin_contest(edit contested: Contests, key: SetKey, line: Size) {
  contested[key] = Deque.of([line, line])
}

// An ending is put down to the newest message. If it went to the oldest, one lost fragment would
// keep a busy key contested to the end of the log.
fn follow_contest(edit contested: Contests, key: SetKey, number: Int, line: Size) {
  proved require contested.has(key)

  edit unfinished = contested.get(key) else panic("the key is contested")
  if number == 1 { unfinished.push_back(line) }

  // This step shortens the search for a proof.
  proof without_newest(unfinished.items())
  if number == key.count { unfinished.pop_back() }
  if unfinished.is_empty() { _ = contested.swap_remove(key) }
}

// Gives up on the sets that a fragment on this line would be too late for, oldest first.
pub fn Assembler.expire(edit self, line: Size) -> List<Fragments> {
  proved require line > @line
  claim @is_at(line) and @heard == old @heard and @window == old @window
  claim @holds_no_more_than(old self)

  claim every any_line: Int {
    result.sum(set => count_on_line(set, any_line)) + @waiting(any_line)
      == (old self).waiting(any_line)
  }

  proof nothing_yet(@heard, @line + 1)
  @line = proof_only(line)
  var expired = List<Fragments>()
  while @arrivals.first() is some((arrived, _)) and line - arrived > @window {
    // Each fragment is either still waiting, or in one of the expired sets.
    invariant every any_line: Int {
      expired.sum(set => count_on_line(set, any_line)) + @waiting(any_line)
        == (old self).waiting(any_line)
    }

    if @forget_oldest_arrival() is some(fragments) { expired.push(fragments) }
  }

  expired
}

// Gives up on every set that's left at the end of a log, oldest first.
pub fn Assembler.finish(take self) -> List<Fragments> {
  claim every line: Int {
    result.sum(set => count_on_line(set, line)) == (old self).waiting(line)
  }

  @open.values()
    .filter_map(set => Fragments.of(set.fragments))
    .sorted_by(fragments => fragments[0].line)
}

fn Assembler.forget_oldest_arrival(edit self) -> Fragments? {
  proved require @arrivals.first() is some((arrived, _)) and @line - arrived > @window
  claim @holds_no_more_than(old self)

  claim every line: Int {
    count_on_line(result else [], line) + @waiting(line) == (old self).waiting(line)
  }

  proof rest_of_queue(@arrivals.items())
  (line, key) = try @arrivals.pop_front()
  if edit @contested.get(key) is some(unfinished) {
    forget_doubts(edit unfinished, line)
    if unfinished.is_empty() { _ = @contested.swap_remove(key) }
  }

  if (try @open.get(key)).first_line != line { return none }
  Fragments.of((try @open.swap_remove(key)).fragments)
}

fn forget_doubts(edit unfinished: Deque<Size>, line: Size) {
  proved require is_rising(unfinished.items()), every doubt in unfinished { doubt >= line }
  claim are_doubts_after(unfinished.items(), (old unfinished).items(), line)

  while unfinished.first() == line { unfinished.pop_front() }
}

// The rest of this file defines the terms that the public claims use. None of it runs.

pub spec fn heard_as(fragment: Fragment) -> Heard {
  Heard {
    line: fragment.line,
    header: fragment.sentence.header,
    is_sound: true,
    origin: fragment.origin,
  }
}

spec fn all_agree(fragments: [Fragment]) -> Bool {
  every later in 0..fragments.size {
    every earlier in 0..later {
      syntax.origins_agree(fragments[earlier].origin, fragments[later].origin)
    }
  }
}

pub spec fn is_payload_of(payload: Payload, fragments: [Fragment]) -> Bool {
  fragments.last() is some(last)
    and payload.sextets == fragments.flat_map(fragment => fragment.sentence.sextets)
    and payload.fill_bits == last.sentence.fill_bits
}

pub spec fn fragments_in(outcome: Outcome?) -> [Fragment] {
  match outcome {
    some(:whole(whole)) => whole.fragments
    some(:incomplete(fragments)) | some(:ambiguous(fragments)) => fragments
    none => []
  }
}

pub spec fn count_on_line(fragments: [Fragment], line: Int) -> Int {
  fragments.count(fragment => fragment.line == line)
}

// How many fragments from this line are waiting for the rest of their message.
pub spec fn Assembler.waiting(self, line: Int) -> Int {
  @open.values().sum(set => count_on_line(set.fragments, line))
}

pub spec fn Assembler.holds(self, fragment: Fragment) -> Bool {
  @open.get(fragment.key()) is some(set) and set.fragments.has(fragment)
}

pub spec fn Assembler.holds_no_more_than(self, earlier: Assembler) -> Bool {
  every held: Fragment {
    if @holds(held) { earlier.holds(held) }
  }
}

// Whether a fragment is a whole message, or else its key isn't contested, and it's the last of a
// set that has all the others, and agrees with their origins.
pub spec fn Assembler.is_completed_by(self, fragment: Fragment) -> Bool {
  key = fragment.key()
  key.count == 1
    or (fragment.number() == key.count
      and not @contested.has(key)
      and @open.get(key) is some(set)
      and set.fragments.size == key.count - 1
      and every earlier in set.fragments { syntax.origins_agree(earlier.origin, fragment.origin) })
}

// Whether `expire` has been called with this line.
pub spec fn Assembler.is_at(self, line: Int) -> Bool {
  @line == line and every arrival in @arrivals.items() { line - arrival.0 <= @window }
}

// No other message could own any of these fragments. Every message with their key that began within
// the window before them had been followed by one more ending, and no other line has had their key
// since they began. Damaged lines count as sound ones do.
pub spec fn is_unrivaled(fragments: [Fragment], heard: [Heard], window: Int) -> Bool {
  first = fragments.first() else return false
  key = first.sentence.header.key
  history.unfinished(heard, key, first.line - window, first.line) == 0 and every other in heard {
    if other.header.key == key and other.line > first.line {
      any fragment in fragments { fragment.line == other.line }
    }
  }
}
