// The hours of the day that the board shows, and where a time falls among them.
import ../rules/hours { Hours, minutes_in_day }

pub data Axis { from: Int, to: Int = minutes_in_day }

// It starts at 04:00 unless someone is in earlier, so that it seldom changes from day to day.
pub fn Axis.around(booked: [Hours]) -> Axis {
  earliest: Int = booked.map(it => it.from).min() else 240
  Axis { from: min(240, earliest / 120 * 120) }
}

// These two are percentages of the board's width.
pub fn Axis.left(self, time: Int) -> F64 { @width(time - @from) }

pub fn Axis.width(self, minutes: Int) -> F64 { 100.0 * F64(minutes) / F64(@to - @from) }

pub fn Axis.marks(self) -> List<Int> { List.filled_by((@to - @from) / 120, n => @from + n * 120) }

// Returns the length of time that's this fraction of the board's width.
pub fn Axis.minutes(self, fraction: F64) -> Int {
  (fraction * F64(@to - @from)).to_int_clamped(-minutes_in_day, minutes_in_day)
}
