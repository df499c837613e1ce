test "a line is cut at the edges of its sentence" {
  line = Line(`05:00 \s:n*00\ \c:1\!AIVDM,0*5C;x,r1,17`)
  expect line.before == `05:00 \s:n*00\ \c:1\`.bytes and line.lead() == "05:00 ".bytes
  expect line.tag_blocks().map(block => block.utf8_lossy()) == ["s:n*00", " ", "c:1"]
  expect line.body == "AIVDM,0".bytes and line.ending == "5C;x,r1,17".bytes
  expect line.added_fields() == "r1,17".bytes and line.last_field() == "17".bytes
}

test "a sentence begins at a $ only if the line has no !" {
  expect Line("x$GPZDA,1*00").body == "GPZDA,1".bytes
  expect Line("x$GPZDA,1*00!AIVDM*00").body == "AIVDM".bytes
  expect Line("noise*00").sentence is none
}
