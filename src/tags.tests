import ./layout { Line }
import ./origins { origin_of }

fn names_on(before: Str, after: Str = "") -> (Text, Text) {
  origin = origin_of(Line("{before}!AIVDM,1,1,,A,0,0*00{after}"))
  (origin.receiver.utf8_lossy(), origin.group.utf8_lossy())
}

test "the first s: field names the receiver, and the first g: field the group" {
  expect names_on(`\g:2-2-41,s:north,c:1799211600*51\`) == ("north", "41")
  expect names_on(`05:00 \c:1*00\\s:north*00\ \g:1-2-41,s:south,g:1-2-42*00\ `) == ("north", "41")
  expect names_on(`\xs:a,t:s:b,S:c,s:d\`) == ("d", "")
}

test "names are kept as written" {
  expect names_on(`\s: North-1:b ,g:1-2-3-041*zz\`) == (" North-1:b ", "041")
}

test "an empty field names nothing, even if a later one isn't empty" {
  expect names_on(`\s:,g:1-2-,s:north,g:1-2-41*00\`) == ("", "")
  expect names_on(`\g:41,g:1-2-41*00\`) == ("", "")
}

test "only a tag block's fields name anything" {
  expect names_on(each("", "s:north ", `\s:north*00`, `s:north*00\`, `\c:1*00,s:north\`))
    == ("", "")
  expect names_on(`s:north\c:1*00\s:south`) == ("", "")
  expect names_on("", after: `,\s:north*00\`) == ("", "")
}

test "a stray backslash doesn't hide a tag block" {
  expect names_on(each(`\c:17`, `11600*5B\`) + `\s:north*26\`) == ("north", "")
}

test "an older tag names the group if no g: does" {
  no_group = each("", "g:,", "g:42,", "g:1-2-,", "g:,g:1-2-42,")
  older = each("1G2", "02G13", "1G99999999999999999999")
  expect names_on("\\{no_group}{older}:41,2G2:43*00\\") == ("", "41")
  expect names_on(each(`\1G2:41,g:1-2-42\`, `\1G2:41\\g:1-2-42\`)) == ("", "42")
}

test "an older tag's name is digits, G and digits" {
  other = each("G2:9", "1G:9", "1g2:9", "x1G2:9", "1G2x:9", "1G2G3:9", "+1G2:9", "t:1G2:9", "1G2")
  expect names_on("\\{other},1G2:41\\") == ("", "41")
}

test "the first older tag's value is kept as written, even if it's empty" {
  value = each("", "041", " 1-2:41 ")
  expect names_on("\\1G2:{value},1G2:42\\") == ("", value)
}
