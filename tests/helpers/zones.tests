// Dates, times of day and time zones, from how they're written.

import time { Date, TimeOfDay }
import tzdata
import zone { Zone }

// Reads a date such as "2027-01-04".
pub fn date(text: Str) -> Date { Date.parse(text) else panic("not a date") }

// Reads a time such as "22:00".
pub fn time_of_day(text: Str) -> TimeOfDay {
  TimeOfDay.parse("{text}:00") else panic("not a time of day")
}

pub fn zone_named(name: Str) -> Zone { tzdata.load(name) else panic("not a time zone") }
