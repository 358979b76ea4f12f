// The league's weeks, which begin on Monday at 00:00 UTC.
import time

const length = 7 * 24h
const monday_to_epoch = 3 * 24h  // 1970 began on a Thursday.

pub data Week { starts: Moment }
pub Week is Ordered

pub fn Week.of(moment: Moment) -> Week {
  Week { starts: (moment + monday_to_epoch).round_down(length) - monday_to_epoch }
}

pub fn Week.ends(self) -> Moment { @starts + length }

// A week is named by its Monday, as in 2027-01-04.
pub fn Week.name(self) -> Text { "{time.date(@starts)}" }

pub fn Week.named(name: Str) -> Week? {
  date = try time.Date.parse(name)
  if date.weekday() == 1 { Week { starts: date.start_of_day() } } else { none }
}

test "a week runs from Monday until the next" {
  name = each("2027-01-04", "2026-12-28", "2028-02-28", "1969-12-29", "0000-01-03", "9999-12-20")
  week = Week.named(name) else panic("that's a Monday")
  expect week.name() == name
  for into in [0s, 24h, 7 * 24h - 1us] { expect Week.of(week.starts + into) == week }
  expect Week.of(week.starts - 1us).starts == week.starts - 7 * 24h
  expect Week.of(week.starts + 7 * 24h).starts == week.starts + 7 * 24h
}

test "only a Monday's date, written in full, names a week" {
  name = each(
    "2027-01-03",
    "2027-01-05",
    "2027-1-4",
    "2027-02-29",
    "20270104",
    "2027/01/04",
    "2027-01-04 ",
    "+027-01-04",
    "2027-01-04T00:00:00Z",
    "last",
    "",
  )

  expect Week.named(name) is none
}
