// Times of day, and a tenant's hours.
import json { Json }
import time { Date }

pub const minutes_in_day = 1440

// Minutes since midnight. The last value is the midnight that ends the day.
pub type Time = Int where 0 <= it <= minutes_in_day

// The present, by the kitchen's clock.
pub data Now { day: Date, time: Time = 0 }

// Counts minutes across days, so that any two times can be compared.
pub fn minute_of(day: Date, time: Int) -> Int { day.day_number() * minutes_in_day + time }

// The last `cleanup` minutes are kept for cleaning.
pub data Hours is Json { from: Time, to: Time, cleanup: Time }
  where from < to and cleanup <= to - from

pub fn Hours.length(self) -> Time { @to - @from }

pub fn Hours.all_for_cleaning(self) -> Hours { Hours { ..self, cleanup: @length() } }

pub fn Hours.overlaps(self, other: Hours) -> Bool { @from < other.to and other.from < @to }

pub fn Hours.text(self) -> Text { "{clock(@from)}–{clock(@to)}" }

pub fn clock(minutes: Int) -> Text { "{(minutes / 60).zero_pad(2)}:{(minutes % 60).zero_pad(2)}" }

pub fn span(minutes: Int) -> Text {
  if minutes < 60 { return "{minutes} min" }
  if minutes % 60 == 0 { "{minutes / 60} h" } else { "{minutes / 60} h {minutes % 60} min" }
}

expect [0, 545, 1440].map(clock) == ["00:00", "09:05", "24:00"]
expect [0, 59, 60, 135].map(span) == ["0 min", "59 min", "1 h", "2 h 15 min"]
