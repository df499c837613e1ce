import ./origins { origin_of }
import ./samples { five_oclock, moored }
import ./transmitter { tag_block }

fn time_on(before: Str, after: Str = "") -> Time? {
  origin_of(Line("{before}{moored}{after}")).time
}

test "a tag block gives seconds or milliseconds" {
  expect time_on(each(`\c:1799211600*5B\`, `\c:1799211600*5b\`)) == five_oclock
  expect time_on(tag_block(each("c:1799211600999", "s:n,c:1799211600,g:1-2-3"))) == five_oclock
  expect time_on(`\s:north*00\` + tag_block("c:1799211600")) == five_oclock
}

test "a tag block gives no time unless it ends with its own checksum" {
  ending = each("", "*", "*00", "*5", "*05B", "*5B ", "*5B*5B", "*+B")
  expect time_on(`\c:1799211600` + ending + `\` + each("", tag_block("s:north"))) is none
}

test "only the first c: field counts" {
  first = each("c:", "c:x", "c:0000000000")
  expect time_on(tag_block("{first},c:1799211600")) is none
  expect time_on(tag_block(first) + tag_block("c:1799211600")) is none
  expect time_on(`\c:1799211600*00\` + tag_block("c:1799211600")) is none
  expect time_on(tag_block("xc:1,c:1799211600,c:1799211601")) == five_oclock
}

test "a count has just 10 or 13 digits, and is from 2000 through 2099" {
  counts: List<(Str, Time?)> = [
    ("0946684799", none),
    ("0946684799999", none),
    ("0946684800", 946_684_800),
    ("0946684800000", 946_684_800),
    ("4102444799", 4_102_444_799),
    ("4102444799999", 4_102_444_799),
    ("4102444800", none),
    ("946684800", none),
    ("+946684800", none),
    ("01799211600", none),
    ("1799211600.50", none),
    (" 1799211600", none),
  ]
  for (digits, expected) in counts {
    expect time_on(tag_block("c:{digits}")) == expected
    expect time_on("", after: ",{digits}") == expected
  }
}

test "a line may begin with a date and a time" {
  written = each("2027-01-06 05:00:00", "2027-01-06T05:00:00")
  fraction = each("", ".9", ".99999999999999999999999")
  zone = each("", "Z", "+00:00", "-00:00")
  expect time_on(written + fraction + zone + each("", " \t,; ", ` \s:n\ x`)) == five_oclock
}

test "an offset is taken off before the year is tested" {
  expect time_on(each("2027-01-05T23:30:00-05:30", "2027-01-07 04:59:00+23:59")) == five_oclock
  expect time_on("1999-12-31T23:00:00-01:00") == 946_684_800
  expect time_on("2100-01-01T00:59:59+01:00") == 4_102_444_799
  expect time_on(each("2000-01-01T00:59:59+01:00", "2099-12-31T23:00:00-01:00")) is none
}

test "a date or a time that isn't real is ignored" {
  expect time_on(each("2027-02-29", "2027-04-31", "2027-13-01", "2027-01-00") + " 05:00:00") is none
  expect time_on("2016-12-31 " + each("24:00:00", "23:60:00", "23:59:60", "+5:00:00")) is none
  expect time_on("2027-01-06 05:00:00" + each("+24:00", "-00:60")) is none
}

test "nothing else may stand around a date and a time" {
  extra = each(" PM", ".", ".Z", ",5", "0", "z", " Z", "ZZ", " +01:00", "+0100", "+01", "\r", " 1")
  expect time_on("2027-01-06 05:00:00" + extra) is none
  expect time_on(each(" ", "[", `\s:n\`) + "2027-01-06 05:00:00") is none
  expect time_on(each("2027-01-06t05:00:00", "2027/01/06 05:00:00", "2027-01-06 05.00.00")) is none
}

test "a time may follow the last comma" {
  expect time_on("", after: each("", ",north", ";x") + ",1799211600" + each("", " \t\r"))
    == five_oclock
  expect time_on("", after: each(",1799211600,", ",1799211600,n", ";1799211600", " 1799211600"))
    is none
  expect time_on("1799211600,") is none
}

test "the first place that has a valid time wins" {
  (date, tag) = ("2027-01-06 05:00:02 ", tag_block("c:1799211601"))
  bad_tag = each(`\c:1799211601*00\`, tag_block("c:4102444800"))
  expect time_on(date + tag, after: ",1799211603") == five_oclock + 1
  expect time_on(date + bad_tag, after: ",1799211603") == five_oclock + 2
  expect time_on("2027-02-30 05:00:02 " + bad_tag, after: ",1799211603") == five_oclock + 3
}

expect time_text(five_oclock) == "2027-01-06T05:00:00Z"

test "a time reads back as it was printed" (seconds: Time) {
  expect time_on(time_text(seconds)) == seconds
}
