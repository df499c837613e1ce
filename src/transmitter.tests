// Helpers that write what a ship and a receiver would. They share no code with the decoder.

// Adds the ! and the checksum.
pub fn sealed(body: Str) -> Text { "!" + with_checksum(body) }

pub fn tag_block(fields: Str) -> Text { `\` + with_checksum(fields) + `\` }

// Puts a tag block before a line. `clock` is a time on 2027-01-06, such as "05:00:00".
pub fn heard_at(clock: Str, line: Str, receiver: Str? = none) -> Text {
  var seconds = 0
  for part in clock.split(':') {
    seconds = 60 * seconds + (part.to_int() else panic("it's a time"))
  }

  names = receiver.map(name => "s:{name},") else ""
  tag_block("{names}c:{start_of_the_day + seconds}") + line
}

const start_of_the_day = 1_799_193_600

fn with_checksum(body: Str) -> Text { "{body}*{Int(checksum_of(body)).hex(2).upper_ascii()}" }

pub fn checksum_of(body: [u8]) -> u8 {
  var sum: u8 = 0
  for byte in body { sum ^= byte }
  sum
}

// Writes each (value, width) as a row of the digits 0 and 1.
pub fn bits_of(fields: [(Int, Int)]) -> Text {
  fields.map(((value, width)) => value.floor_mod(2.pow(width)).to_radix(2, width)).join("")
}

const payload_characters = "0123456789:;<=>?@ABCDEFGHIJKLMNOPQRSTUVW`abcdefghijklmnopqrstuvw"

// Returns the payload's characters and its number of fill bits.
pub fn armored(bits: Str) -> (Text, Int) {
  fill_bits = (-bits.size).floor_mod(6)
  var characters = ""
  for sextet in (bits + "0".repeat(fill_bits)).bytes.chunks(6) {
    characters.push(payload_characters[Int(sextet.parse_digits(2) else panic("these are bits"))])
  }

  (characters, fill_bits)
}

pub fn sentence_of(bits: Str, channel: Str = "A") -> Text {
  (characters, fill_bits) = armored(bits)
  sealed("AIVDM,1,1,,{channel},{characters},{fill_bits}")
}

// Cuts a message into fragments of `size` characters.
pub fn fragments_of(bits: Str, size: Int, sequence: Str = "1", channel: Str = "A") -> List<Text> {
  (characters, fill_bits) = armored(bits)
  count = characters.size.ceil_div(size)
  List.filled_by(count, index => {
    piece = characters[index * size..min((index + 1) * size, characters.size)]
    fill = if index + 1 == count { fill_bits } else { 0 }
    sealed("AIVDM,{count},{index + 1},{sequence},{channel},{piece},{fill}")
  })
}

pub data Halves { start: Text, end: Text }

// Cuts a voyage where receivers do, which is in the middle of its destination.
pub fn halves_of(bits: Str, sequence: Str = "1") -> Halves {
  [start, end] = fragments_of(bits, size: 60, sequence) else panic("there are two fragments")
  Halves { start, end }
}

pub type Degrees = Decimal(2)
pub type Knots = Decimal(1)

// These two give the codes for a Motion.
pub fn degrees(angle: Degrees) -> Int { angle.units * 6000 }
pub fn knots(speed: Knots) -> Int { speed.units }

// The codes in a position report. The defaults all mean unavailable.
pub data Motion {
  mmsi: Int = 2_345_678,
  status: Int = 15,
  turn: Int = -128,
  speed: Int = 1023,
  accuracy: Int = 0,
  longitude: Int = 181 * 600_000,
  latitude: Int = 91 * 600_000,
  course: Int = 3600,
  heading: Int = 511,
  second: Int = 60,
}

fn Motion.speed_to_second(self) -> Text {
  bits_of([(@speed, 10), (@accuracy, 1), (@longitude, 28), (@latitude, 27)])
    + bits_of([(@course, 12), (@heading, 9), (@second, 6)])
}

pub fn Motion.class_a(self, message_type: Int = 1) -> Text {
  bits_of([(message_type, 6), (0, 2), (@mmsi, 30), (@status, 4), (@turn, 8)])
    + @speed_to_second()
    + "1".repeat(25)
}

pub fn Motion.class_b(self) -> Text {
  bits_of([(18, 6), (0, 2), (@mmsi, 30), (0, 8)]) + @speed_to_second() + "1".repeat(29)
}

pub fn long_range(status: Int, longitude: Int, latitude: Int, speed: Int, course: Int) -> Text {
  bits_of([(27, 6), (3, 2), (2_345_678, 30), (0, 1), (1, 1), (status, 4), (longitude, 18)])
    + bits_of([(latitude, 17), (speed, 6), (course, 9), (0, 2)])
}

const text_characters = `@ABCDEFGHIJKLMNOPQRSTUVWXYZ[\]^_ !"#$%&'()*+,-./0123456789:;<=>?`

fn text_bits(text: Str, characters: Int) -> Text {
  bits_of(text.pad_end(characters, '@').bytes.map(character => {
    (Int(text_characters.bytes.find(character) else panic("AIS has this character")), 6)
  }))
}

// The codes in a static or voyage message. The defaults all mean unavailable.
pub data Particulars {
  mmsi: Int = 2_345_678,
  imo: Int = 0,
  call_sign: Text = "",
  name: Text = "",
  ship_type: Int = 0,
  distances: [Int; 4] = [0, 0, 0, 0],
  eta: [Int; 4] = [0, 0, 24, 60],
  draught: Int = 0,
  destination: Text = "",
}

fn Particulars.distance_bits(self) -> Text {
  bits_of([(@distances[0], 9), (@distances[1], 9), (@distances[2], 6), (@distances[3], 6)])
}

pub fn Particulars.voyage(self) -> Text {
  bits_of([(5, 6), (0, 2), (@mmsi, 30), (3, 2), (@imo, 30)])
    + text_bits(@call_sign, 7)
    + text_bits(@name, 20)
    + bits_of([(@ship_type, 8)])
    + @distance_bits()
    + bits_of([(15, 4), (@eta[0], 4), (@eta[1], 5), (@eta[2], 5), (@eta[3], 6), (@draught, 8)])
    + text_bits(@destination, 20)
    + "11"
}

pub fn Particulars.with_position(self, motion: Motion) -> Text {
  bits_of([(19, 6), (0, 2), (@mmsi, 30), (0, 8)])
    + motion.speed_to_second()
    + "1111"
    + text_bits(@name, 20)
    + bits_of([(@ship_type, 8)])
    + @distance_bits()
    + "1".repeat(11)
}

pub fn Particulars.part_a(self) -> Text {
  bits_of([(24, 6), (0, 2), (@mmsi, 30), (0, 2)]) + text_bits(@name, 20)
}

pub fn Particulars.part_b(self) -> Text {
  bits_of([(24, 6), (0, 2), (@mmsi, 30), (1, 2), (@ship_type, 8)])
    + text_bits("VENDOR1", 7)
    + text_bits(@call_sign, 7)
    + @distance_bits()
    + "1".repeat(6)
}

pub fn report_at(clock: Str, motion: Motion, receiver: Str? = none, channel: Str = "A") -> Text {
  heard_at(clock, sentence_of(motion.class_a(), channel), receiver)
}

// Returns two lines, which both have the time.
pub fn voyage_at(clock: Str, ship: Particulars, sequence: Str = "1") -> Text {
  halves = halves_of(ship.voyage(), sequence)
  heard_at(clock, halves.start) + "\n" + heard_at(clock, halves.end)
}
