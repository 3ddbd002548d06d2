// A booking that's still being filled in, and what would come of it.
import time { Date }
import ./bills { is_late }
import ./changes
import ./chores { Chore, total_minutes }
import ./hours { Hours, Now, Time }
import ./kitchen { Booking, Kitchen, Refusal, Shift }
import ./marks { Mark }
import ./plan

pub data Draft {
  // The shift as it was when the form opened, which is none for a new booking.
  shift: Shift? = none,
  tenant: Int,
  day: Date?,
  from: Time = 540,
  to: Time = 780,
  cleanup: Int? = 45,
  marks: List<Mark> = [],
}

pub type Mistake = no_day | backward | no_cleanup | too_much_cleanup | nothing_marked

pub fn Draft.of(shift: Shift) -> Draft {
  Booking { tenant, day, hours, marks: marked } = copy shift.booking
  Draft {
    shift,
    tenant,
    day,
    from: hours.from,
    to: hours.to,
    cleanup: Int(hours.cleanup),
    marks: marked,
  }
}

pub fn Draft.is_for_staff(self, within: Kitchen) -> Bool {
  within.tenants.get(@tenant)?.is_staff else false
}

pub fn Draft.booking(self, within: Kitchen) -> Booking {
  day = @day else fail Mistake.no_day
  if @to <= @from { fail Mistake.backward }
  person = within.tenants.get(@tenant) else fail Refusal.gone
  if person.is_staff {
    hours = Hours { from: @from, to: @to, cleanup: @to - @from }
    return Booking { tenant: @tenant, day, hours, marks: [] }
  }

  entries = within.outline.entries()
  cleanup = @cleanup else fail Mistake.no_cleanup
  if cleanup < 0 { fail Mistake.no_cleanup }
  if cleanup > @to - @from { fail Mistake.too_much_cleanup }
  if marks.things_used(@marks, entries).is_empty() { fail Mistake.nothing_marked }

  // Another tab may have removed an item since it was marked, and its id may be used again.
  marked = @marks.filter(mark => entries.any(entry => entry.id == mark.item))
  Booking { tenant: @tenant, day, hours: Hours { from: @from, to: @to, cleanup }, marks: marked }
}

// Returns the shift's id.
pub fn Draft.save(self, edit into: Kitchen) -> ignorable Int {
  booking = @booking(into)
  opened = @shift else return into.book(booking)
  into.check_booking(opened)
  into.rebook(opened.id, booking)
  opened.id
}

// The jobs that a shift would be given, those of its own that staff would take or that are let go,
// and the minutes of the rest, which wouldn't fit or fell due after it ended.
pub data Forecast {
  jobs: Int,
  minutes: Int,
  staffed: List<Chore>,
  let_go: List<Chore>,
  minutes_over: Int,
  minutes_late: Int,
}

pub fn Draft.forecast(self, before: Kitchen, now: Now) -> Forecast {
  var id = 0
  trial = changes.changed(before, now, it => id = @save(edit it))
  week = plan.for_week(trial, (@day else now.day).monday())
  own = week.chores().filter(chore => chore.stay().shift.id == id)
  given = week.checklist(week.stays.first_where(it => it.shift.id == id) else panic("it's saved"))
  chased = own.filter(chore => chore.needs_chasing() and chore.job.occasion != :deep)
  Forecast {
    jobs: given.size,
    minutes: total_minutes(given),
    staffed: own.filter(chore => chore.is_with_staff() and chore.job.occasion != :deep),
    let_go: own.filter(chore => chore.is_let_go and chore.job.occasion != :deep),
    minutes_over: total_minutes(chased.filter(chore => not is_late(chore))),
    minutes_late: total_minutes(chased.filter(chore => is_late(chore))),
  }
}
