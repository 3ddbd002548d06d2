// A shift as a week's plan has it. A shift has five forms, and each is for a different question.
//
// - A Shift (kitchen.stet) is what's saved: a booking, its ticks, and what settling has kept.
// - A Stay (here) is a shift with its tenant, and its position in one week's plan. Screens read it.
// - A Visit (jobs.stet) is a stay with its marks worked out into things, and with no names. The
//   rules of who has each job read only visits, so they're proved and tested without a kitchen.
// - An Arrival (overnight.stet) is a shift on one timeline of all the weeks. It's for what crosses
//   a week's end: who uses a thing next, and when it's free for staff.
// - A Round (rounds.stet) is a staff shift with the minutes that are taken. It outlasts one week's
//   plan, since staff take jobs from earlier weeks too.
import time { Date }
import ./finished_lists
import ./jobs { Job, Visit }
import ./kitchen { Kitchen, Shift, Tenant }
import ./marks
import ./outline { Entry }
import ./overnight { Arrival }

// A shift in a plan. `at` is its position among the plan's visits.
pub data Stay { key at: Size, shift: Shift, tenant: Tenant }

pub fn stays_of(kitchen: Kitchen, monday: Date) -> List<Stay> {
  claim is_permutation(
    result.map(stay => stay.shift),
    kitchen.shifts.values().filter(shift => shift.booking.day.monday() == monday),
  )
  claim every at, stay in result {
    stay.at == at
      and stay.shift.booking.day.monday() == monday
      and kitchen.tenants.get(stay.shift.booking.tenant) == stay.tenant
      and if stay.tenant.is_staff { stay.shift.booking.marks.is_empty() }
  }

  var stays = List<Stay>()
  for at, shift in kitchen.week(monday) {
    stays.push(Stay { at, shift, tenant: kitchen.tenant(shift.booking.tenant) })
  }

  stays
}

pub fn Stay.visit(self, entries: [Entry], arrivals: [Arrival], held: [Job]) -> Visit {
  proved require overnight.is_earliest_first(arrivals)
  claim result.is_sound(entries) and is_visit_of(self, result, entries)
  claim overnight.are_openers(result.openers, @shift.booking, result.uses, arrivals)
  claim every job in result.with_staff {
    (job.occasion == :deep or job.cause == @at) and held.has(job)
  }

  booking = @shift.booking
  uses = marks.things_used(booking.marks, entries)
  Visit {
    tenant: booking.tenant,
    day: booking.day.day_number(),
    hours: booking.hours,
    uses,
    is_allergen_free: @tenant.is_allergen_free,
    openers: overnight.openers(booking, uses, arrivals),
    done: @shift.done,
    locked_deep_cleans: @shift.locked_deep_cleans,
    finished: @shift.finished.map(
      it => finished_lists.lines_of(it.checklist, entries, uses, booking.hours.cleanup)
    ),
    with_staff: held.filter(job => job.occasion == :deep or job.cause == @at),
  }
}

// The rules see a shift just as it was booked.
pub spec fn is_visit_of(stay: Stay, visit: Visit, entries: [Entry]) -> Bool {
  booking = stay.shift.booking
  visit.tenant == booking.tenant
    and visit.day == booking.day.day_number()
    and visit.hours == booking.hours
    and visit.uses == marks.used_by(booking.marks, entries)
    and visit.is_allergen_free == stay.tenant.is_allergen_free
    and visit.done == stay.shift.done
    and visit.locked_deep_cleans == stay.shift.locked_deep_cleans
    and (visit.finished is none) == (stay.shift.finished is none)
    and if visit.finished is some(lines) and stay.shift.finished is some(finished) {
      lines
        == finished_lists.as_read(finished.checklist, entries, visit.uses, booking.hours.cleanup)
    }
}
