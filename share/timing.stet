// The sums about a plan's length, which its form does too.

pub const max_minutes = 240

pub fn end_of(starts: Moment, minutes: Int) -> Moment { starts + 1m * minutes }

// A trade is two turns, and only a whole one counts.
pub fn trades_that_fit(minutes: Int, turn_minutes: Int) -> Int {
  require 0 < turn_minutes <= max_minutes
  claim result >= 0
  claim if minutes >= 0 {
    2 * result * turn_minutes <= minutes < 2 * (result + 1) * turn_minutes
  }

  max(minutes, 0) / (2 * turn_minutes)
}
