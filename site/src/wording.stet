// Phrases that several screens use.
import locale

// Each title is quoted, since it may have commas and an "and" of its own.
pub fn title_list(titles: [Text]) -> Text { locale.list(titles.map(title => "“{title}”")) }

// How many of a pair's trades fit, when there's room for so many.
pub fn fit(trades: Int, room: Int) -> Text {
  fitting = min(trades, room).with_noun("trade fits", "trades fit")
  if trades <= room { return "{fitting}." }
  "{fitting}, and {(trades - room).with_noun("waits", "wait")} for another meeting."
}

expect fit(1, 3) == "1 trade fits." and fit(3, 3) == "3 trades fit."
expect fit(3, 1) == "1 trade fits, and 2 wait for another meeting."
