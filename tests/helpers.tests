import time { Date }

pub fn date(text: Str) -> Date { Date.parse(text) else panic("{text} isn't a date") }

// A result as the tables of cases write it.
pub fn date_or_none(result: Date?) -> Text {
  if result is some(found) { "{found}" } else { "none" }
}
