import ./samples { five_oclock }
import ./transmitter { Motion, Particulars, bits_of, checksum_of, fragments_of, sentence_of }

fn decode_log(lines: [List<u8>], window: Window = 50) -> List<Event> {
  var decoder = Decoder.new(window), events = List<Event>()
  for line in lines { events.append(decoder.read_line(line)) }
  events + decoder.finish()
}

fn records_in(events: [Event]) -> List<Record> {
  events.filter_map(event => if event is :record(record) { record } else { none })
}

fn reported_lines(events: [Event]) -> List<Int> {
  events
    .flat_map(event => match event {
      :record(record) => record.lines
      :problem(problem) => problem.lines
    })
    .sorted()
}

fn split(bits: Str, size: Int, sequence: Str, channel: Str) -> List<List<u8>> {
  fragments_of(bits, size, sequence, channel).map(line => copy line.bytes)
}

const ferry = Particulars { mmsi: 235_000_001, name: "FERRY", destination: "CALAIS EAST BERTH 12" }
const tanker = Particulars { mmsi: 244_000_002, name: "TANKER", destination: "ROTTERDAM EUROPOORT" }

test "a message is the same wherever it's cut" {
  whole = records_in(decode_log([sentence_of(ferry.voyage()).into_bytes()]))
  parts = split(ferry.voyage(), size: each(8..71), sequence: "", channel: "")
  expect records_in(decode_log(parts)).map(record => record.message) == [whole[0].message]
}

fn busy_log() -> List<List<u8>> {
  first = split(ferry.voyage(), size: 60, sequence: "1", channel: "A")
  second = split(tanker.voyage(), size: 30, sequence: "2", channel: "B")
  position = sentence_of(Motion { speed: 0 }.class_a()).into_bytes()
  [first[0], second[0], position, second[1], first[1], second[2], position]
}

test "damage anywhere in a line costs only that line's message" {
  sound = records_in(decode_log(busy_log()))
  expect sound.map(record => record.lines) == [[3], [1, 5], [2, 4, 6], [7]]

  index = each(0..7)
  others = sound.filter(record => not record.lines.has(index + 1))
  var log = busy_log()
  original = copy log[index]
  for at in 0..original.size {
    for ending in "12AB,*!\0".bytes.map(byte => [byte] + original[at + 1..]) + [[]] {
      log[index] = original[..at] + ending
      if log[index] == original or log[index].is_empty() { continue }

      events = decode_log(log)
      expect records_in(events) == others
      expect reported_lines(events) == [1, 2, 3, 4, 5, 6, 7]
    }
  }
}

test "a beginning that ran into another line still casts doubt on an open set" {
  first = split(ferry.voyage(), size: 60, sequence: "1", channel: "A")
  second = split(tanker.voyage(), size: 60, sequence: "1", channel: "A")
  run_together = sentence_of(Motion {}.class_a()).into_bytes() + second[0]
  events = decode_log([first[0], run_together, second[1]])
  expect records_in(events) == []
  expect reported_lines(events) == [1, 2, 3]
}

test "a damaged line doesn't give one ship the end of another's message" {
  first = split(ferry.voyage(), size: 60, sequence: "1", channel: "A")
  second = split(tanker.voyage(), size: 60, sequence: "1", channel: "A")
  beginning_cut_short = [copy first[0][..40], second[0], first[1], second[1]]
  bytes_dropped = [first[0], first[1][..20] + second[0][40..], second[1]]
  start_lost = [first[0], copy second[0][1..], second[1], first[1]]
  log = each(beginning_cut_short, bytes_dropped, start_lost)
  expect records_in(decode_log(log)).map(record => record.message.voyage?.destination) == []
}

type BusyLine = Int where 0 <= it < 7
type SmallWindow = Int where 1 <= it <= 8
type Received = sound(BusyLine) | cut_short(BusyLine, kept: u8) | noise(List<u8>)

test "every line that isn't blank is in one record or one report" (
  lines: List<Received>,
  window: SmallWindow,
) {
  busy = busy_log()
  log: List<List<u8>> = lines.map(line => match line {
    :sound(index) => copy busy[index]
    :cut_short(index, kept) => copy busy[index].first_items(Int(kept) % 40)
    :noise(bytes) => copy bytes
  })

  expect reported_lines(decode_log(log, window))
    == List.filled_by(log.size, at => at + 1).filter(line => not log[line - 1].trim().is_empty())
}

// These spare the header, which ends at byte 15.
type Damage =
  | cut_short
  | wrong_checksum
  | lost_start
  | wrong_start
  | taken_for_prefix
  | taken_for_suffix
  | after_other_sentence
  | before_other_sentence

fn damage_line(line: [u8], damage: Damage) -> List<u8> {
  match damage {
    :cut_short => line[..15]
    :wrong_checksum => concat([line[..15], "0", line[15..]])
    :lost_start => line[1..]
    :wrong_start => concat(["$", line[1..]])
    :taken_for_prefix => concat([line[1..], sentence_of(Motion {}.class_a())])
    :taken_for_suffix => concat([sentence_of(Motion {}.class_a()), " ", line[1..]])
    :after_other_sentence => concat(["$GPZDA,050000,06,01,2027,00,00*4D", line])
    :before_other_sentence => concat([line, ",1799211600$PGHP,1"])
  }
}

// A ship sends the next fragment of its voyage, and begins again after the last.
data Transmission { is_ferry: Bool, damage: Damage? }

test "damage costs just the records that it's in, and never makes one" (
  transmissions: List<Transmission>,
  has_three_fragments: Bool,
  window: SmallWindow,
) {
  size = if has_three_fragments { 30 } else { 60 }
  messages = [tanker, ferry].map(ship => split(ship.voyage(), size, sequence: "1", channel: "A"))
  var sent = [0, 0], sound = List<List<u8>>(), received = List<List<u8>>()
  for transmission in transmissions {
    ship = if transmission.is_ferry { 1 } else { 0 }
    line = messages[ship][sent[ship] % messages[ship].size]
    sent[ship] += 1
    sound.push(line)
    received.push(
      if transmission.damage is some(damage) { damage_line(line, damage) } else { line }
    )
  }

  expect records_in(decode_log(received, window)) == records_in(decode_log(sound, window))
    .filter(record => record.lines.all(line => transmissions[line - 1].damage is none))
}

// Name 0 is empty, name 1 is also a station's, and the last two differ only in a byte that isn't
// UTF-8.
type Name = Int where 0 <= it <= 3
const names: List<List<u8>> = [[], ['r', '1'], ['r', '1', 0xfe], ['r', '1', 0xff]]

type Station = Int where 1 <= it <= 2

// What a line names, in every form that a logger may use.
data Sources {
  receiver: Name?,
  station: Station?,
  group: Name?,
  older_group: Name?,
  has_two_blocks: Bool,
  has_wrong_checksums: Bool,
  has_more_fields: Bool,
}

fn Sources.around(self, line: [u8]) -> List<u8> {
  var first = List<List<u8>>(), second = List<List<u8>>()
  if @has_more_fields { first.push(copy "t:x".bytes) }
  if @older_group is some(name) { first.push(concat(["1G3:", names[name]])) }
  if @group is some(name) { first.push(concat(["g:1-3-", names[name]])) }
  if @receiver is some(name) { second.push(concat(["s:", names[name]])) }

  blocks = if @has_two_blocks {
    @block_of(first) + @block_of(second)
  } else {
    @block_of(first + second)
  }

  station = @station.map(id => ",r{id}") else ""
  concat([blocks, line, if @has_more_fields { ",rssi80{station},d-083" } else { station }])
}

fn Sources.block_of(self, fields: [List<u8>]) -> List<u8> {
  if fields.is_empty() { return [] }

  text = fields.join(",".bytes)
  checksum = checksum_of(text) ^ (if @has_wrong_checksums { 1 } else { 0 })
  concat([`\`, text, "*{Int(checksum).hex(2)}\\"])
}

fn if_not_empty(name: Name?) -> Name? {
  if name == 0 { none } else { name }
}

test "a message is joined just if its lines agree on their source, however they name it" (
  drawn: [Sources; 3],
) {
  // Three lines seldom agree on everything, so also try those that can differ in only one way.
  sources = each(
    drawn.map(line => line),
    drawn.map(line => Sources { ..line, station: none, group: none, older_group: none }),
    drawn.map(line => Sources { ..line, receiver: none, group: none, older_group: none }),
    drawn.map(line => Sources { ..line, receiver: none, station: none }),
  )
  parts = split(ferry.voyage(), size: 30, sequence: "1", channel: "A")
  events = decode_log(List.filled_by(3, at => sources[at].around(parts[at])))

  receivers = Set.of(sources.filter_map(line => if_not_empty(line.receiver)))
  stations = Set.of(sources.filter_map(line => line.station))
  groups =
    Set.of(sources.filter_map(line => if_not_empty(line.group) else if_not_empty(line.older_group)))
  if receivers.size <= 1 and stations.size <= 1 and groups.size <= 1 {
    receiver = receivers.keys().first().map(name => names[name])
    expect events == [:record(Record { ..records_in(decode_log(parts))[0], receiver })]
  } else {
    expect events.all(event => event is :problem(problem) and problem.kind is :ambiguous)
    expect reported_lines(events) == [1, 2, 3]
  }
}

fn timed(line: [u8], seconds: Int?) -> List<u8> {
  if seconds is some(late) { concat([line, ",{five_oclock + late}"]) } else { line }
}

test "a record's time is the first on its own lines, and never a neighbor's" {
  parts = split(ferry.voyage(), size: 30, sequence: "1", channel: "A")
  position = sentence_of(Motion {}.class_a()).into_bytes()
  times: [Int?; 3] = [each(none, 2), each(none, 3), each(none, 1)]
  log = [
    timed(position, 4),
    timed(parts[0], times[0]),
    timed(position[..20], 4),
    timed(parts[1], times[1]),
    position,
    timed(parts[2], times[2]),
  ]
  expect records_in(decode_log(log)).map(record => record.time.map(time => time - five_oclock))
    == [4, none, times[0] else times[1] else times[2]]
}

test "a message is joined just if no two of its lines are more than 5 seconds apart" {
  parts = split(ferry.voyage(), size: 30, sequence: "1", channel: "A")
  times: [Int?; 3] = [each(none, 0, 5, 6, 10), each(none, 0, 5, 6, 10), each(none, 0, 5, 6, 10)]
  events = decode_log(List.filled_by(3, at => timed(parts[at], times[at])))

  known = times.filter_map(time => time).sorted()
  if known.is_empty() or known[known.size - 1] - known[0] <= 5 {
    expect records_in(events).map(record => record.lines) == [[1, 2, 3]]
  } else {
    expect events.all(event => event is :problem(problem) and problem.kind is :ambiguous)
  }

  expect reported_lines(events) == [1, 2, 3]
}

test "a late ending clashes as another receiver's does" {
  [start, end] = split(ferry.voyage(), size: 60, sequence: "1", channel: "A") else {
    panic("there are two fragments")
  }

  later = [start, end, start, end, start, end]
  expect decode_log([timed(start, 0), timed(end, 6)] + later)
    == decode_log([concat([`\s:north\`, start]), concat([`\s:south\`, end])] + later)
}

test "a damaged line has no time" {
  parts = split(ferry.voyage(), size: 60, sequence: "1", channel: "A")
  events = decode_log([timed(parts[0], 0), timed(parts[1][..20], 60)] + parts)
  expect records_in(events).map(record => (record.lines, record.time)) == [([3, 4], none)]
}

test "a damaged line names nothing" {
  parts = split(ferry.voyage(), size: 60, sequence: "1", channel: "A")
  log = [concat([`\s:north\`, parts[0]]), concat([`\s:south\`, parts[1][..20]])] + parts
  events = decode_log(log)
  expect events.filter_map(event => if event is :problem(problem) { problem.kind } else { none })
    == [:damaged, :incomplete]
  expect records_in(events).map(record => record.lines) == [[3, 4]]
}

test "a payload of any type and length is decoded only if the standard has that length" {
  lengths: List<(Int, Int)> = [
    (1, 168),
    (2, 168),
    (3, 168),
    (5, 420),
    (5, 424),
    (18, 168),
    (19, 312),
    (24, 160),
    (24, 168),
    (27, 96),
    (27, 168),
  ]
  message_type = each(0..64)
  bits = bits_of([(message_type, 6)]) + each("00", "01", "10", "11").repeat(215)
  for size in 1..=bits.size {
    events = decode_log([sentence_of(bits[..size]).into_bytes()])
    expect events.size == 1

    is_decodable = lengths.any(
      ((number, length)) => number == message_type and 0 <= size - length <= 5
    ) and (message_type != 24 or bits[38..40] == "00" or (bits[38..40] == "01" and size >= 168))
    expect (events[0] is :record(_)) == is_decodable

    // Only damage changes the exit code, so it matters which kind of report the rest get.
    if events[0] is :problem(problem) and size >= 38 {
      is_unknown_part =
        message_type == 24 and (160 <= size <= 165 or 168 <= size <= 173) and bits[38] == '1'
      is_unsupported = is_unknown_part or lengths.all(((number, _)) => number != message_type)
      expect problem.kind == if is_unsupported { :unsupported } else { :damaged }
    }
  }
}
