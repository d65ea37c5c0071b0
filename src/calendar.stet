// Puts the contest's minutes on the calendar.
import time
import ./bands { Minute }

pub type Saturday = time.Date where it.weekday() == 6, "has to be a Saturday"

const minutes_in_a_day = 24 * 60

pub fn date_of(start: Saturday, minute: Minute) -> time.Date {
  start.plus_days(minute / minutes_in_a_day) else panic("the calendar's last day is a Friday")
}

// Returns the time in UTC as logs write it, such as 0930.
pub fn time_of(minute: Minute) -> Text {
  "{(minute % minutes_in_a_day / 60).zero_pad(2)}{(minute % 60).zero_pad(2)}"
}

expect [0, 570, 1439, 1440, 2879].map(minute => time_of(minute))
  == ["0000", "0930", "2359", "0000", "2359"]

test "Sunday may be in the next year" {
  start = time.Date { year: 2022, month: 12, day: 31 }
  expect "{date_of(start, 1439)} {date_of(start, 1440)}" == "2022-12-31 2023-01-01"
}

test "every Saturday has a Sunday" (start: Saturday) { expect date_of(start, 2879).weekday() == 7 }
