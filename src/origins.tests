fn station_after(ending: Str) -> Text {
  origin_of(Line("r7,\\r8,s:r9\\!AIVDM,1,1,,A,r0,0*{ending}")).station.utf8_lossy()
}

test "a station is r or b, a digit, and then only letters and digits" {
  name = each("r0", "b9", "r003669945", "r01sbzAZ")
  other = each("", "r", "rssi80", "R1", "d1", " r1", "r1-2", "r1 2", "r1é", "r1;r2", "1799211600")
  expect station_after("00,{other}") == ""
  expect station_after("00,{other},{name},r5") == name
}

test "white space after a station is ignored" {
  expect station_after("00,r1" + each(" ", "\t\r") + each("", ",r2")) == "r1"
}

test "only a field that follows a comma after the checksum is a station" {
  expect station_after(each("b1", "00;r1", "00 r1")) == ""
  expect station_after(each("b1", "00;r1", "00 r1") + ",r2") == "r2"
}
