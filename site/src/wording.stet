// Phrases that several screens use.
import locale

// Each title is quoted, since it may have commas and an "and" of its own.
pub fn title_list(titles: [Text]) -> Text { locale.list(titles.map(title => "“{title}”")) }

pub fn length(trades: Int, turn_minutes: Int) -> Text {
  turns = 2 * trades
  "{turns} turns will take {locale.duration(1m * turn_minutes * turns)}."
}
