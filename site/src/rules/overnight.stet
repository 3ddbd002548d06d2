// Who is the first to use a thing on the next day that anyone does, in whatever week.
import time { Date }
import ./hours { minutes_in_day }
import ./kitchen { Booking, Kitchen, Shift, Tenant }
import ./marks
import ./outline { Entry }

// `start` counts minutes across days, so that any two arrivals can be compared.
pub data Arrival { shift: Int, tenant: Tenant, day: Date, start: Int, uses: List<Int> }

// An allergen-free shift that's the first to use a thing after another tenant's day with it.
pub data Opener { thing: Int, shift: Int, name: Text, day: Date }

// Returns every shift in the kitchen, earliest first.
pub fn arrivals(kitchen: Kitchen, entries: [Entry]) -> List<Arrival> {
  var found = List<Arrival>()
  for id, shift in kitchen.shifts {
    booking = shift.booking
    found.push(Arrival {
      shift: id,
      tenant: kitchen.tenant(booking.tenant),
      day: booking.day,
      start: booking.day.day_number() * minutes_in_day + booking.hours.from,
      uses: marks.things_used(booking.marks, entries),
    })
  }

  found.sort_by(it => (it.start, it.shift))
  found
}

// Returns those who'd need these things washed, if this booking were the day's last to use them.
pub fn openers(leaving: Booking, things: [Int], arrivals: [Arrival]) -> List<Opener> {
  midnight = (leaving.day.day_number() + 1) * minutes_in_day
  later = arrivals[arrivals.partition_point(it => it.start < midnight)..]
  var found = List<Opener>()
  for thing in things {
    for at in first_users(thing, later) {
      next = later[at]
      if next.tenant.is_allergen_free and next.tenant.id != leaving.tenant {
        found.push(Opener { thing, shift: next.shift, name: next.tenant.name, day: next.day })
      }
    }
  }

  found
}

// There are several if they arrive together.
fn first_users(thing: Int, arrivals: [Arrival]) -> List<Size> {
  var found = List<Size>()
  for at, it in arrivals {
    if found.first() is some(first) and arrivals[first].start < it.start { break }
    if it.uses.has(thing) { found.push(at) }
  }

  found
}
