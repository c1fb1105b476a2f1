// The time, for whatever changes as it passes.
import locale
import /share/timing

pub var now = Clock.now()

task tick {
  loop {
    await sleep(1s)
    @now = Clock.now()
  }
}

// As in "Mon, Mar 1, 3:00 PM".
pub fn day_and_time(at: Moment) -> Text {
  weekday = locale.moment_date(at, :short_weekday)
  "{weekday}, {locale.moment_date(at, :month_and_day)}, {locale.moment_time(at)}"
}

// As in "Mon, Mar 1, 3:00 PM to 3:40 PM". The end has its day too, if that's another.
pub fn span(starts: Moment, minutes: Int) -> Text {
  ends = timing.end_of(starts, minutes)
  is_same_day = locale.local_date(starts) == locale.local_date(ends)
  "{day_and_time(starts)} to {if is_same_day { locale.moment_time(ends) } else { day_and_time(ends) }}"
}

// As in "tomorrow" or "in 3 days", by the reader's calendar.
pub fn days_away(at: Moment, from: Moment) -> Text {
  (some(day), some(today)) =
    (locale.local_date(at), locale.local_date(from)) else return locale.relative_time(at, from)
  locale.relative_date(day, today)
}

// Sorts what's ahead first, soonest at the top, and then what's past, latest at the top.
pub fn nearest_first(at: Moment, from: Moment) -> (Bool, Int) {
  (at <= from, (at - from).ms().abs())
}

// The first whole hour, in UTC, that's at least an hour away.
pub fn coming_hour(from: Moment) -> Moment {
  Moment.epoch() + 1h * ((from - Moment.epoch()).ms().ceil_div(1h.ms()) + 1)
}
