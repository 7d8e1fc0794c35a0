// The cooperative's calendar, wherever the server is.
import time
import tzdata

pub fn day_at(moment: Moment) -> time.Date {
  paris = tzdata.load("Europe/Paris") else panic("tzdata has every zone")
  paris.to_local(moment).date
}

test "a day begins at 23:00 UTC in winter and 22:00 in summer, also around a change of the clocks" {
  (midnight, day) = each(
    ("2027-03-01T23:00:00Z", "2027-03-02"),
    ("2027-03-27T23:00:00Z", "2027-03-28"),
    ("2027-03-28T22:00:00Z", "2027-03-29"),
    ("2027-10-30T22:00:00Z", "2027-10-31"),
    ("2027-10-31T23:00:00Z", "2027-11-01"),
    ("2999-06-30T22:00:00Z", "2999-07-01"),
  )

  start = time.parse(midnight) else panic("that is a time")
  expect "{day_at(start)}" == day
  expect day_at(start - 1ms).plus_days(1) == day_at(start)
}
