// When staff could do a job, which is while no tenant has its thing.
import time { Date }
import ./chores { Chore }
import ./hours { minute_of, minutes_in_day }
import ./overnight { Arrival }

// These count minutes across days. `to` is none if it stays open.
pub data Gap { from: Int, to: Int? }

pub fn Gap.reaches(self, end: Int) -> Bool { end <= (@to else end) }

// No tenant has the thing at any time from `from` until `to`, or ever after if that's none.
pub spec fn is_clear(thing: Int, from: Int, to: Int?, arrivals: [Arrival]) -> Bool {
  every it in arrivals {
    if it.uses.has(thing) {
      it.start + it.length <= from or (to is some(end) and end <= it.start)
    }
  }
}

// Returns a job's gaps, earliest first, whether or not they're long enough for it.
pub fn of(chore: Chore, arrivals: [Arrival]) -> List<Gap> {
  proved require overnight.is_earliest_first(arrivals)
  claim every gap in result { is_clear(chore.thing.id, gap.from, gap.to, arrivals) }

  booking = chore.cause.shift.booking
  if chore.job.occasion == :deep {
    return in_week(booking.day.monday(), chore.thing.id, arrivals)
  }

  [after(minute_of(booking.day, booking.hours.to), chore.thing.id, arrivals) else return []]
}

// Returns the time from a shift's end until the thing's next user arrives.
fn after(end: Int, thing: Int, arrivals: [Arrival]) -> Gap? {
  proved require overnight.is_earliest_first(arrivals)
  claim (result is none) == any it in arrivals {
    it.uses.has(thing) and it.start <= end < it.start + it.length
  }

  claim if result is some(gap) {
    gap.from == end
      and is_clear(thing, end, gap.to, arrivals)
      and if gap.to is some(to) {
        end < to and any it in arrivals { it.uses.has(thing) and it.start == to }
      }
  }

  next = since(end, arrivals).first_where(it => it.end() > end and it.uses.has(thing))?.start
  if next is some(start) and start <= end { none } else { Gap { from: end, to: next } }
}

fn in_week(monday: Date, thing: Int, arrivals: [Arrival]) -> List<Gap> {
  proved require overnight.is_earliest_first(arrivals)
  claim every gap in result { is_clear(thing, gap.from, gap.to, arrivals) }
  claim every gap in result {
    gap.to is some(to)
      and monday.day_number() * minutes_in_day
        <= gap.from
        < to
        <= (monday.day_number() + 7) * minutes_in_day
  }

  (start, end) = (minute_of(monday, 0), minute_of(monday, 7 * minutes_in_day))
  var found = List<Gap>(), free_from = start
  for it in since(start, arrivals) {
    if it.start >= end { break }
    if not it.uses.has(thing) { continue }
    if free_from < it.start { found.push(Gap { from: free_from, to: it.start }) }
    free_from = max(free_from, it.end())
  }

  if free_from < end { found.push(Gap { from: free_from, to: end }) }
  found
}

// Whether no tenant has a thing at any time between these two minutes.
pub fn is_free(thing: Int, from: Int, to: Int, arrivals: [Arrival]) -> Bool {
  proved require overnight.is_earliest_first(arrivals)
  claim result == is_clear(thing, from, to, arrivals)

  for it in since(from, arrivals) {
    if it.start >= to { break }
    if it.end() > from and it.uses.has(thing) { return false }
  }

  true
}

// Passes over the shifts that began a day or more before, since none is that long.
pub fn since(minute: Int, arrivals: [Arrival]) -> [Arrival] {
  arrivals[arrivals.partition_point(it => it.start + minutes_in_day <= minute)..]
}
