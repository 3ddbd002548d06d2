import ../helpers { UpTo7, at, bakery, ryes_shift }
import ./changes { Wish, changed }
import ./plan { for_week }
import ./settling { settle }

// `edited` is the id of the shift that the form is for, and any other id books a new one.
test "whatever a form holds and whenever, it foretells the jobs that saving it gives" (
  wish: Wish,
  edited: UpTo7,
  hours_later: UpTo7,
) {
  var kitchen = bakery(), now = at(6 + 2 * hours_later)
  kitchen.set_hours(ryes_shift, Hours { from: 360, to: 600, cleanup: 20 })
  settle(edit kitchen, now)

  // A form that's for a shift mostly keeps its tenant and its day.
  var booked = wish.booking()
  opened = copy kitchen.shifts.get(edited % 5)
  if opened is some(was) and edited < 5 {
    booked = Booking { ..booked, tenant: was.booking.tenant, day: was.booking.day }
  }

  form = Draft { ..Draft.of(Shift { id: 0, booking: booked }), shift: opened }
  forecast = form.forecast(kitchen, now) catch _ { return }
  saved = changed(kitchen, now, it => { form.save(edit it) })
  plan = for_week(saved, booked.day.monday())
  stay = plan.stays.first_where(it => it.shift.booking == booked) else panic("it's saved")
  given = plan.checklist(stay)
  expect forecast.jobs == given.size and forecast.minutes == total_minutes(given)
  unassigned = plan.unassigned().filter(it => it.cause == stay and it.job.occasion != :deep)
  expect forecast.minutes_over + forecast.minutes_late == total_minutes(unassigned)
}
