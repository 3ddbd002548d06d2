// Who is the first to use a thing on the next day that anyone does, in whatever week.
import time { Date }
import ./hours { Time, minutes_in_day }
import ./kitchen { Booking, Kitchen, Shift, Tenant }
import ./marks
import ./outline { Entry }

// `start` counts minutes across days, so that any two arrivals can be compared.
pub data Arrival {
  shift: Int,
  tenant: Tenant,
  day: Date,
  start: Int,
  length: Time,
  uses: List<Int>,
}

pub fn Arrival.end(self) -> Int { @start + @length }

// An allergen-free shift that's the first to use a thing after another tenant's day with it.
pub data Opener { thing: Int, shift: Int, name: Text, day: Date }

// Whether a shift is another tenant's, allergen-free, and the first to use a thing on the next day
// that anyone does.
pub spec fn is_opener(
  id: Int,
  thing: Int,
  leaving: Booking,
  kitchen: Kitchen,
  entries: [Entry],
) -> Bool {
  kitchen.shifts.get(id)?.booking is some(next)
    and next.tenant != leaving.tenant
    and kitchen.tenants.get(next.tenant) is some(tenant)
    and tenant.is_allergen_free
    and uses_later(next, thing, leaving, entries)
    and every _, other in kitchen.shifts {
      if uses_later(other.booking, thing, leaving, entries) {
        next.day.day_number() < other.booking.day.day_number()
          or (next.day.day_number() == other.booking.day.day_number()
            and next.hours.from <= other.booking.hours.from)
      }
    }
}

spec fn uses_later(next: Booking, thing: Int, leaving: Booking, entries: [Entry]) -> Bool {
  next.day.day_number() > leaving.day.day_number() and marks.used_by(next.marks, entries).has(thing)
}

spec fn is_arrival_of(it: Arrival, shift: Shift, kitchen: Kitchen, entries: [Entry]) -> Bool {
  it.shift == shift.id
    and kitchen.tenants.get(shift.booking.tenant) == it.tenant
    and it.start == shift.booking.day.day_number() * minutes_in_day + shift.booking.hours.from
    and it.length == shift.booking.hours.to - shift.booking.hours.from
    and it.uses == marks.used_by(shift.booking.marks, entries)
}

pub spec fn are_all_of(arrivals: [Arrival], kitchen: Kitchen, entries: [Entry]) -> Bool {
  (every it in arrivals {
    kitchen.shifts.get(it.shift) is some(shift) and is_arrival_of(it, shift, kitchen, entries)
  })
    and every _, shift in kitchen.shifts {
      any it in arrivals { is_arrival_of(it, shift, kitchen, entries) }
    }
}

pub spec fn is_earliest_first(arrivals: [Arrival]) -> Bool {
  every later in 0..arrivals.size {
    every earlier in 0..later { arrivals[earlier].start <= arrivals[later].start }
  }
}

pub fn arrivals(kitchen: Kitchen, entries: [Entry]) -> List<Arrival> {
  claim are_all_of(result, kitchen, entries) and is_earliest_first(result)

  var found = List<Arrival>()
  for id, shift in kitchen.shifts {
    booking = shift.booking
    found.push(Arrival {
      shift: id,
      tenant: kitchen.tenant(booking.tenant),
      day: booking.day,
      start: booking.day.day_number() * minutes_in_day + booking.hours.from,
      length: booking.hours.length(),
      uses: marks.things_used(booking.marks, entries),
    })
  }

  found.sort_by(it => (it.start, it.shift))
  found
}

// Returns those who'd need these things washed, if this booking were the day's last to use them.
pub fn openers(leaving: Booking, things: [Int], arrivals: [Arrival]) -> List<Opener> {
  proved require is_earliest_first(arrivals)
  claim are_openers(result, leaving, things, arrivals)

  midnight = (leaving.day.day_number() + 1) * minutes_in_day
  later = arrivals[arrivals.partition_point(it => it.start < midnight)..]
  var found = List<Opener>()
  for done, thing in things {
    invariant are_openers(found, leaving, things[..done], arrivals)

    waiting = first_users(thing, later)
      .filter(it => it.tenant.is_allergen_free and it.tenant.id != leaving.tenant)
    prove every it in waiting { arrivals.has(it) and opens(it, thing, leaving, arrivals) }
    prove every it in arrivals {
      if opens(it, thing, leaving, arrivals) { waiting.has(it) }
    }

    found.append(waiting.map(it => Opener {
      thing,
      shift: it.shift,
      name: it.tenant.name,
      day: it.day,
    }))
  }

  found
}

pub spec fn are_openers(
  found: [Opener],
  leaving: Booking,
  things: [Int],
  arrivals: [Arrival],
) -> Bool {
  (every opener in found {
    things.has(opener.thing) and any it in arrivals {
      it.shift == opener.shift and opens(it, opener.thing, leaving, arrivals)
    }
  })
    and every thing in things {
      every it in arrivals {
        if opens(it, thing, leaving, arrivals) {
          any opener in found { opener.thing == thing and opener.shift == it.shift }
        }
      }
    }
}

spec fn opens(it: Arrival, thing: Int, leaving: Booking, arrivals: [Arrival]) -> Bool {
  midnight = (leaving.day.day_number() + 1) * minutes_in_day
  it.tenant.is_allergen_free
    and it.tenant.id != leaving.tenant
    and it.start >= midnight
    and it.uses.has(thing)
    and every other in arrivals {
      if other.start >= midnight and other.uses.has(thing) { it.start <= other.start }
    }
}

// There are several if they arrive together.
fn first_users(thing: Int, arrivals: [Arrival]) -> List<read Arrival> {
  proved require is_earliest_first(arrivals)
  claim every it in result { arrivals.has(it) and is_first_with(thing, it, arrivals) }
  claim every it in arrivals {
    if is_first_with(thing, it, arrivals) { result.has(it) }
  }

  var found = List<read Arrival>()
  for it in arrivals {
    if found.first() is some(first) and first.start < it.start { break }
    if it.uses.has(thing) { found.push(it) }
  }

  found
}

spec fn is_first_with(thing: Int, it: Arrival, arrivals: [Arrival]) -> Bool {
  it.uses.has(thing) and every other in arrivals {
    if other.uses.has(thing) { it.start <= other.start }
  }
}

// The list has just the openers of these things, as the kitchen's bookings have them.
pub spec fn are_as_booked(
  found: [Opener],
  leaving: Booking,
  things: [Int],
  kitchen: Kitchen,
  entries: [Entry],
) -> Bool {
  (every it in found {
    things.has(it.thing) and is_opener(it.shift, it.thing, leaving, kitchen, entries)
  })
    and every thing in things {
      every id, _ in kitchen.shifts {
        if is_opener(id, thing, leaving, kitchen, entries) {
          any it in found { it.thing == thing and it.shift == id }
        }
      }
    }
}

pub proof fn follows_the_bookings(
  found: [Opener],
  leaving: Booking,
  things: [Int],
  arrivals: [Arrival],
  kitchen: Kitchen,
  entries: [Entry],
) {
  require are_all_of(arrivals, kitchen, entries) and are_openers(found, leaving, things, arrivals)
  claim are_as_booked(found, leaving, things, kitchen, entries)

  prove every thing in things {
    every it in arrivals {
      opens(it, thing, leaving, arrivals) == is_opener(it.shift, thing, leaving, kitchen, entries)
    }
  }
}
