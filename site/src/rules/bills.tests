// Draws runs of edits as the clock goes on, and judges the bills by how each shift really ended.
import ../helpers { UpTo4, after_undo, bakery, booking, march, sam_id }
import ./changes
import ./duties { Duty, Occasion, Rule }
import ./hours { Hours, Now }
import ./kitchen { Kitchen }
import ./marks { Mark }
import ./report { Report }
import ./settling

type Act =
  | set_minutes(UpTo4, Occasion, UpTo4)
  | drop_duty(UpTo4, Occasion)
  | remove_thing(UpTo4)
  | book(UpTo4, UpTo4)
  | cancel(UpTo4)
  | book_staff
  | undo_or_redo

type Event { hours_later: UpTo4, act: Act }
type Events = List<Event> where it.size <= 10

// The bakery's things have the ids from 2 to 6.
fn set_rule(edit kitchen: Kitchen, thing: UpTo4, occasion: Occasion, rule: Rule) {
  var item = copy kitchen.outline.item(thing + 2) else return
  item.rules.on(occasion) = rule
  kitchen.put_item(item)
}

fn duty_of(thing: UpTo4, occasion: Occasion, kitchen: Kitchen) -> Duty? {
  kitchen.outline.entries().first_where(it => it.id == thing + 2)?.rules.duty(occasion)
}

// No act corrects a shift that's over.
fn Act.make(self, edit kitchen: Kitchen, now: Now) {
  hour = now.time / 60
  match self {
    :set_minutes(thing, occasion, pick) =>
      set_rule(edit kitchen, thing, occasion, :set(Duty { task: "Clean", minutes: 1 + 5 * pick }))
    :drop_duty(thing, occasion) => set_rule(edit kitchen, thing, occasion, :exempt)
    :remove_thing(thing) => kitchen.remove_branch(thing + 2)
    :book(tenant, thing) =>
      kitchen.book(booking(tenant % 3 + 1, 1, hour, hour + 1, 10, [Mark { item: thing + 1 }]))
    :cancel(id) => if kitchen.shifts.get(id + 1) is some(it) and not it.booking.is_over(now) {
      kitchen.cancel(id + 1)
    }
    :book_staff => kitchen.book(booking(sam_id, 1, hour, hour + 1, 60, []))
    :undo_or_redo => {}
  }
}

fn week_of(kitchen: Kitchen) -> Plan { plan.for_week(kitchen, march(1)) }

// Each is a job, its minutes, its start and whether it's ticked.
fn checklist_lines(week: Plan, stay: Stay) -> List<(Tick, Int, Int?, Bool)> {
  week.checklist(stay).map(it => (it.tick(), Int(it.job.duty.minutes), it.start(), it.is_done()))
}

fn expect_finished_lists_kept(before: Plan, after: Plan, now: Now) {
  for at, stay in before.stays {
    if stay.tenant.is_staff or not stay.shift.booking.is_over(now) { continue }
    expect checklist_lines(after, after.stays[at]) == checklist_lines(before, stay)
  }
}

// What a shift showed in its last minute.
type LastMinute { checklist: List<Tick>, overflow: List<Tick> }

fn last_minute_of(week: Plan, stay: Stay) -> LastMinute {
  own = week.without_tenant.filter(it => it.cause == stay and it.job.occasion != :deep)
  LastMinute {
    checklist: week.checklist(stay).map(it => it.tick()),
    overflow: own.map(it => it.tick()),
  }
}

fn expect_true_to(ending: LastMinute, chore: Chore, week: Plan) {
  if ending.checklist.has(chore.tick()) { expect chore.slot?.owner == chore.cause }
  is_overflow = ending.overflow.has(chore.tick())
  if chore.is_with_staff() { expect chore.is_billed() == is_overflow }
  if chore.slot is none {
    expect Report.of(week).overflows.any(it => it.chores.has(chore)) == is_overflow
  }
}

test "whatever is edited once a tenant has left, they're billed by how their shift ended" (
  events: Events,
  ryes_cleanup: UpTo4,
) {
  var kitchen = bakery(), now = Now { day: march(1), time: 9 * 60 }
  kitchen.put_tenant(Tenant { id: sam_id, name: "Sam", is_staff: true })
  kitchen.set_hours(2, Hours { from: 360, to: 600, cleanup: 8 + 7 * ryes_cleanup })
  kitchen.book(booking(sam_id, 1, 22, 23, 60, []))
  var put_aside = copy kitchen, endings = Map<Int, LastMinute>()
  for event in events {
    showed = week_of(kitchen)
    now.time = min(now.time + 60 * event.hours_later, 23 * 60)
    for stay in showed.stays {
      if stay.shift.finished is none and stay.shift.booking.is_over(now) {
        endings[stay.shift.id] = last_minute_of(showed, stay)
      }
    }

    settling.settle(edit kitchen, now)
    before = copy kitchen
    kitchen = if event.act is :undo_or_redo {
      after_undo(put_aside, before, now)
    } else {
      changes.changed(before, now, it => event.act.make(edit it, now) catch _ {})
    }

    week = week_of(kitchen)
    if event.act is :set_minutes(thing, occasion, _)
        and duty_of(thing, occasion, before) is not none {
      expect_finished_lists_kept(week_of(before), week, now)
    }

    put_aside = before
    endings.retain((id, _) => kitchen.shifts.has(id))
    for chore in week.chores() {
      if endings.get(chore.cause.shift.id) is some(ending) { expect_true_to(ending, chore, week) }
    }
  }
}
