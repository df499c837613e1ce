import ./samples { five_oclock }

const at_five = Bound { time: five_oclock }
const at_six = Bound { time: five_oclock + 3600 }

test "a bound may have a space, a fraction and an offset" {
  written = each("2027-01-06T05:00:00Z", "2027-01-06 05:00:00", "2027-01-06 00:00:00.900-05:00")
  expect Bound.read(written) == at_five
}

test "nothing may stand around a bound, not even what may follow it on a line" {
  extra = each(" ", "\t", ",", ";", "\n", "!", `\`)
  expect Bound.read("2027-01-06T05:00:00Z" + extra) is none
  expect Bound.read(extra + "2027-01-06T05:00:00Z") is none
}

test "a bound is a real date and a whole time, from 2000 through 2099" {
  expect Bound.read(each("", "2027-01-06", "2027-01-06T05:00Z", "1799211600")) is none
  expect Bound.read(each("2027-02-29T00:00:00Z", "2016-12-31T23:59:60Z")) is none
  expect Bound.read(each("2000-01-01T00:59:59+01:00", "2100-01-01T00:00:00Z")) is none
}

test "a bound reads back as it was printed" (bound: Bound) { expect Bound.read("{bound}") == bound }

test "a stretch has its start and not its end, and either bound leaves out an unknown time" {
  times: List<Time?> = [at_five.time - 1, at_five.time, at_six.time - 1, at_six.time, none]
  (stretch, kept) = each(
    (Stretch { from: at_five, until: at_six }, [false, true, true, false, false]),
    (Stretch { from: at_five, until: none }, [false, true, true, true, false]),
    (Stretch { from: none, until: at_six }, [true, true, true, false, false]),
    (Stretch { from: none, until: none }, [true, true, true, true, true]),
  )
  expect times.map(time => stretch.keeps(time)) == kept
}
