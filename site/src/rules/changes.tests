// Draws runs of changes as the clock goes on. ticks.tests and draft.tests draw these changes too.
import time { Date }
import ../helpers { Few, UpTo7, bakery, march, ryes_shift }
import ./duties { Occasion }
import ./hours { Hours }
import ./jobs
import ./kitchen { Booking, Tenant, Tick }
import ./marks { Mark }
import ./plan { Plan, for_week }
import ./settling { settle }

// A booking in the bakery that was planned by hand, on Monday, on Tuesday or a week earlier.
pub type Wish { tenant: Few, day: Few, from: UpTo7, length: Few, cleanup: UpTo7, item: UpTo7 }

fn Wish.hours(self) -> Hours {
  Hours {
    from: (2 + 2 * @from) * 60,
    to: (4 + 2 * @from + 2 * @length) * 60,
    cleanup: @cleanup * 7,
  }
}

pub fn Wish.booking(self) -> Booking {
  day = [march(1), march(2), last_week][@day]
  Booking { tenant: @tenant + 1, day, hours: @hours(), marks: [Mark { item: @item % 5 + 1 }] }
}

const last_week = Date { year: 2027, month: 2, day: 22 }

pub type Change =
  | book(Wish)
  | rebook(UpTo7, Wish)
  | drag(UpTo7, Wish)
  | cancel(UpTo7)
  | copy_week(is_forward: Bool)
  | switch_allergens(Few)
  | remove_tenant(Few)

type Event { hours_later: Few, change: Change }

pub fn Change.make(self, edit kitchen: Kitchen) {
  match self {
    :book(wish) => kitchen.book(wish.booking())
    :rebook(id, wish) => kitchen.rebook(id + 1, wish.booking())
    :drag(id, wish) => kitchen.set_hours(id + 1, wish.hours())
    :cancel(id) => kitchen.cancel(id + 1)
    :copy_week(true) => kitchen.repeat_week(last_week, march(1))
    :copy_week(false) => kitchen.repeat_week(march(1), last_week)
    :switch_allergens(id) => if kitchen.tenants.get(id + 1) is some(was) {
      kitchen.put_tenant(Tenant { ..was, is_allergen_free: not was.is_allergen_free })
    }
    :remove_tenant(id) => kitchen.remove_tenant(id + 1)
  }
}

pub fn later(now: Now, hours: Int) -> Now {
  minutes = now.time + hours * 60
  Now { day: now.day.plus_days(minutes / 1440) else now.day, time: minutes % 1440 }
}

// What a shift's checklist shows: each job, and when it starts.
pub type Shown { booking: Booking, lines: List<(Tick, Int?)> }

fn both_weeks(kitchen: Kitchen) -> List<Plan> {
  [last_week, march(1)].map(it => for_week(kitchen, it))
}

pub fn shown(kitchen: Kitchen) -> Map<Int, Shown> {
  var lists = Map<Int, Shown>()
  for plan in both_weeks(kitchen) {
    for stay in plan.stays {
      lines = plan.checklist(stay).map(chore => (chore.tick(), chore.slot?.start))
      lists[stay.shift.id] = Shown { booking: stay.shift.booking, lines }
    }
  }

  lists
}

fn expect_past_kept(before: Map<Int, Shown>, kitchen: Kitchen, now: Now) {
  for id, after in shown(kitchen) {
    if before.get(id) is some(was) and was.booking == after.booking and was.booking.is_over(now) {
      expect after.lines == was.lines
    }
  }
}

// A shift that's over has only deep cleans that it showed before it was, even if its own booking
// changes. `last_open` has what each showed then, and this keeps that up to date.
fn expect_no_deep_clean_too_late(edit last_open: Map<Int, Shown>, kitchen: Kitchen, now: Now) {
  lists = shown(kitchen)
  last_open.retain(
    (id, was) => lists.get(id) is some(it)
      and (it.booking.tenant, it.booking.day) == (was.booking.tenant, was.booking.day)
  )

  for id, list in lists {
    if not list.booking.is_over(now) { last_open[id] = list }
    for (job, _) in list.lines {
      if job.occasion != :deep { continue }
      expect last_open.get(id) is some(was) and was.lines.any(line => line.0 == job)
    }
  }
}

// Whatever the bookings call for is on its shift's checklist or is unassigned, unless another job
// on that checklist stands in for it. Nothing else is unassigned.
fn expect_nothing_lost(plan: Plan) {
  for stay in plan.stays {
    for thing in plan.entries {
      listed = plan.checklist(stay).filter(it => it.thing.id == thing.id).map(it => it.job.occasion)
      var expected = List<Occasion>()
      for due in jobs.occasions_on_leaving(plan.visits, stay.at, thing) {
        is_stood_in_for = due == :handover and (listed.has(:closing) or listed.has(:allergen))
        is_met = listed.has(due) or is_stood_in_for
        if thing.rules.duty(due) is not none and not is_met { expected.push(due) }
      }

      unassigned =
        plan.unassigned().filter(it => it.cause.at == stay.at and it.thing.id == thing.id)
      expect unassigned.map(it => it.job.occasion).filter(it => it != :deep) == expected
    }
  }

  // Only the mixer has a deep clean.
  deep_cleans = plan.chores().count(it => it.job.occasion == :deep)
  expect deep_cleans == min(1, plan.stays.count(stay => plan.uses(stay, 2)))
}

test "whatever changes and whenever, a finished checklist stays, and no duty is lost" (
  events: List<Event>,
  is_rye_rushed: Bool,
) {
  var kitchen = bakery(), now = Now { day: march(1), time: 540 }

  // That leaves the deep clean for whoever first has time.
  if is_rye_rushed {
    kitchen.set_hours(ryes_shift, Hours { from: 360, to: 600, cleanup: 20 })
  }

  var last_open = shown(kitchen)
  for event in events {
    before = shown(kitchen)
    now = later(now, event.hours_later * 2)
    settle(edit kitchen, now)
    expect shown(kitchen) == before

    kitchen = changed(kitchen, now, it => event.change.make(edit it) catch _ {})
    expect_past_kept(before, kitchen, now)
    expect_no_deep_clean_too_late(edit last_open, kitchen, now)
    for plan in both_weeks(kitchen) { expect_nothing_lost(plan) }
  }
}
