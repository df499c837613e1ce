// The stretch of time that --from and --until ask for, and a count of the records that it leaves
// out.
import ./timestamps { Time, parse_date_and_time, time_text }

// One end of a stretch. It's written as a date and a time at the start of a line are.
pub data Bound { time: Time }

pub Bound is Shown {
  fn text(self) -> Text { time_text(@time) }
}

pub Bound is FromText {
  misfit = "has to be a time from 2000 through 2099, such as 2027-01-06T05:00:00Z"

  fn read(text: Str) -> Bound? { Bound { time: try parse_date_and_time(text) } }
}

pub data Stretch { from: Bound?, until: Bound? }

// With neither bound, that's every record, even one with no time.
pub spec fn is_asked_for(heard: Time?, from: Bound?, until: Bound?) -> Bool {
  (if from is some(start) { heard is some(time) and start.time <= time })
    and (if until is some(end) { heard is some(time) and time < end.time })
}

pub fn Stretch.keeps(self, heard: Time?) -> Bool {
  claim result == is_asked_for(heard, @from, @until)

  time = heard else return @from is none and @until is none
  is_early = @from is some(from) and time < from.time
  is_late = @until is some(until) and time >= until.time
  not is_early and not is_late
}

pub data LeftOut { outside: Size = 0, with_no_time: Size = 0 }

pub fn LeftOut.add(edit self, time: Time?) {
  if time is none { @with_no_time += 1 } else { @outside += 1 }
}
