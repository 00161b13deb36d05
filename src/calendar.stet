// The agency's calendar, which is Warsaw's wherever the server or the reader may be.
import time
import tzdata
import server/backend { Now, User }

pub fn day_of(moment: Moment) -> time.Date {
  tzdata.load("Europe/Warsaw")?.to_local(moment).date else panic("tzdata has Warsaw")
}

export query today(_: User, now: Now) -> time.Date { day_of(now) }

test "the day turns at midnight in Warsaw" {
  expect time.parse("2027-01-08T22:59:00Z").map(moment => "{day_of(moment)}") == "2027-01-08"
  expect time.parse("2027-01-08T23:00:00Z").map(moment => "{day_of(moment)}") == "2027-01-09"
}
