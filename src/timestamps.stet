// Reads when a line was heard. A logger may write that in any of three places:
//
//     2027-01-06 05:00:00 \c:1799211600*5B\!AIVDM,...*hh,1799211600
import time
import ./layout { Line }
import ./syntax

// Whole seconds since 1970, from 2000 through 2099 in UTC.
pub type Time = Int where 946_684_800 <= it <= 4_102_444_799

// The line has to be sound, since a damaged one has no time. `tagged` is the value of its c: field,
// if a checksum vouches for that.
pub fn time_of(line: Line, tagged: [u8]?) -> Time? {
  proved require line.start == '!'
  proved require tagged == syntax.checked_value(syntax.tag_blocks(line.text), "c:")
  claim result == syntax.time_of(line.text)

  tagged_time(tagged) else leading_time(line) else trailing_time(line)
}

fn tagged_time(tagged: [u8]?) -> Time? { parse_count(try tagged) }

const separators = ascii_set(" \t,;")

fn leading_time(line: Line) -> Time? {
  proved require line.start == '!'
  claim result == syntax.leading_time(line.text)

  parse_date_and_time(line.lead().trim_end_chars(separators))
}

fn trailing_time(line: Line) -> Time? {
  claim result == syntax.trailing_time(line.text)

  parse_count((try line.last_field()).trim_end())
}

// Reads ten digits of seconds, or thirteen of milliseconds.
fn parse_count(digits: [u8]) -> Time? {
  claim result == syntax.counted_time(digits)

  match digits.size {
    10 => Time.of(try digits.parse_digits(10))
    13 => Time.of((try digits.parse_digits(10)) / 1000)
    else => none
  }
}

pub fn parse_date_and_time(text: [u8]) -> Time? {
  claim result == syntax.written_time(text)

  if text.size < 19 or text[10] is not ' ' | 'T' or text[16] != ':' { return none }

  date = try time.Date.parse(text[..10])
  minutes = try parse_minutes(text[11..16])
  second = try text[17..19].parse_digits(10)
  if second > 59 { return none }

  offset = try parse_offset(without_fraction(text[19..]))
  Time.of(86_400 * date.day_number() + 60 * (minutes - offset) + second)
}

const decimal_digits = ascii_set("0123456789")

fn without_fraction(text: [u8]) -> [u8] {
  fraction = text.strip_prefix(".") else return text
  rest = fraction.trim_start_chars(decimal_digits)
  if rest.size < fraction.size { rest } else { text }
}

// Returns how many minutes a zone is ahead of UTC.
fn parse_offset(zone: [u8]) -> Int? {
  claim result == syntax.offset_of(zone)

  match zone {
    [] | ['Z'] => 0
    ['+', ..] => parse_minutes(zone[1..])
    ['-', ..] => -(try parse_minutes(zone[1..]))
    else => none
  }
}

// Reads HH:MM, up to 23:59.
fn parse_minutes(text: [u8]) -> Int? {
  claim result == syntax.minutes_of(text)

  if text.size != 5 or text[2] != ':' { return none }

  hour = try text[..2].parse_digits(10)
  minute = try text[3..].parse_digits(10)
  if hour <= 23 and minute <= 59 { 60 * hour + minute } else { none }
}

// For example, 2027-01-06T05:00:00Z.
pub fn time_text(seconds: Time) -> Text {
  time.format_ms(Moment.from_seconds(seconds)).trim_suffix(".000Z") + "Z"
}
