// What the scenes share. Each one starts on Monday, March 1, 2027, just after 09:00 UTC.
import time
import ./exam { Details }

pub fn march(day: Int, clock: Str) -> Moment {
  time.parse("2027-03-{day.zero_pad(2)}T{clock}:00Z") else panic("that isn't a time")
}

pub fn midterm() -> Details {
  Details { course: "Statistics 101", title: "Midterm", starts: march(5, "10:00") }
}
