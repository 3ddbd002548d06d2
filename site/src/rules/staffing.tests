// Compares the jobs that staff are given with a plain model, which tries every minute in turn, and
// then draws runs of changes as the clock goes on.
import time { Date }
import ../helpers { Few, UpTo4, after_undo, bakery, march }
import ./bills
import ./changes
import ./chores { total_minutes }
import ./duties { Duty, Occasion, Rules }
import ./hours { Hours, Now }
import ./jobs
import ./kitchen { Booking, Kitchen, Shift, Tenant }
import ./marks { Mark }
import ./outline { Item }
import ./plan
import ./report
import ./settling
import ./warnings

// Tenants 1 to 3 are the bakery's, and 4 and 5 are staff. All come in the first hours of a day.
type Wish { person: UpTo4, day: Few, from: UpTo4, length: Few, cleanup: Few, item: Few }
type Wishes = List<Wish> where it.size <= 14

// These pick the jobs that are let go.
type Choices = List<Line> where it.size <= 3

// A Saturday, a Sunday and the Monday after.
const days = [6, 7, 8]
const mondays = [1, 8]

fn Wish.booking(self) -> Booking {
  (tenant, day, from) = (@person + 1, march(days[@day]), @from * 15)
  hours = Hours { from, to: from + 15 + 15 * @length, cleanup: @cleanup * 7 }
  if tenant > 3 {
    return Booking { tenant, day, hours: hours.all_for_cleaning(), marks: [] }
  }

  Booking { tenant, day, hours, marks: [Mark { item: [1, 3, 5][@item] }] }
}

// The bench has a deep clean too, which is short enough for a tenant to take.
fn kitchen_with(wishes: [Wish]) -> Kitchen {
  var kitchen = bakery()
  for id in 1..=4 { kitchen.cancel(id) }
  rules = Rules { deep: :set(Duty { task: "Oil", minutes: 3 }) }
  kitchen.put_item(Item { id: 5, parent: 1, kind: :surface, name: "Bench", rules })
  kitchen.put_tenant(Tenant { id: 4, name: "Sam", is_staff: true })
  kitchen.put_tenant(Tenant { id: 5, name: "Ana", is_staff: true })
  for wish in wishes {
    _ = kitchen.book(wish.booking()) catch _ { continue }
  }

  kitchen
}

// The model counts minutes from the first Monday, March 1.
fn model_minute(day: Date, time: Int) -> Int { (Int(day.day) - 1) * 1440 + time }

fn starts(shift: Shift) -> Int { model_minute(shift.booking.day, shift.booking.hours.from) }

fn ends(shift: Shift) -> Int { model_minute(shift.booking.day, shift.booking.hours.to) }

fn model_users(thing: Int, kitchen: Kitchen) -> List<Shift> {
  kitchen.shifts.values().filter(shift => match shift.booking.marks.first()?.item {
    some(1) => true
    some(3) => [2, 3, 6].has(thing)
    some(5) => [5, 6].has(thing)
    else => false
  })
}

fn is_in_a_gap(minute: Int, chore: Chore, users: [Shift]) -> Bool {
  if chore.job.occasion == :deep {
    week_start = model_minute(chore.cause.shift.booking.day.monday(), 0)
    return week_start <= minute < week_start + 7 * 1440
      and not users.any(it => starts(it) <= minute < ends(it))
  }

  left = ends(chore.cause.shift)
  left <= minute and not users.any(it => ends(it) > left and starts(it) <= minute)
}

// Nobody here has anything at a week's end, so that's when a deep clean's last gap closes.
fn model_turn(chore: Chore, users: [Shift]) -> (Int, Int, Int, Int) {
  next = users.filter(it => ends(it) > ends(chore.cause.shift)).map(starts).min() else 1_000_000
  rank = [Occasion.allergen, :handover, :closing, :deep].find(chore.job.occasion) else panic("no")
  (rank, if chore.job.occasion == :deep { 0 } else { next }, chore.thing.id, chore.cause.at)
}

// Each is a job, the staff shift that has it, and its start.
fn model(kitchen: Kitchen, without_staff: Kitchen, let_go: [Text]) -> List<(Text, Int, Int)> {
  staff = kitchen.shifts.values().filter(shift => shift.booking.tenant > 3)
  var busy = Set<(Int, Int)>(), given = List<(Text, Int, Int)>()
  for monday in mondays {
    unassigned = plan.for_week(without_staff, march(monday)).unassigned()
    for chore in unassigned.sorted_by(it => model_turn(it, model_users(it.thing.id, kitchen))) {
      if let_go.has(chore.id()) { continue }
      users = model_users(chore.thing.id, kitchen)
      var fits = List<(Int, Int)>()
      for shift in staff {
        var run = 0
        for minute in starts(shift)..ends(shift) {
          is_free = is_in_a_gap(minute, chore, users) and not busy.has((shift.id, minute))
          run = if is_free { run + 1 } else { 0 }
          if run >= chore.job.duty.minutes {
            fits.push((minute + 1 - chore.job.duty.minutes, shift.id))
          }
        }
      }

      (start, id) = fits.min() else continue
      for minute in start..start + chore.job.duty.minutes { busy.add((id, minute)) }
      given.push((chore.id(), id, start))
    }
  }

  given
}

test "staff get just what a plain model gives them, and tenants what they'd have without staff" (
  wishes: Wishes,
  choices: Choices,
) {
  var kitchen = kitchen_with(wishes)
  var without_staff = copy kitchen
  for id in [4, 5] { without_staff.remove_tenant(id) }

  // Nothing is let go in the kitchen without staff, so tenants are compared with that too.
  spare = both_plans(without_staff).flat_map(week => week.unassigned())
  chosen = choices.filter_map(line => spare.get(line))
  kitchen.set_let_go(chosen.map(it => it.job_id()), true)
  let_go = chosen.map(it => it.id())
  var listed = List<(Text, Int, Int)>()
  for monday in mondays {
    (week, bare) =
      (plan.for_week(kitchen, march(monday)), plan.for_week(without_staff, march(monday)))
    expect week.chores().map(it => it.id()).sorted() == bare.chores().map(it => it.id()).sorted()
    expect week.unassigned().size + week.staffed().size == bare.unassigned().size
    expect week.chores().all(it => it.is_let_go == let_go.has(it.id()))
    expect week.carried_on == bare.carried_on
    expect report.Report.of(week).clashes.size == report.Report.of(bare).clashes.size
    for stay in week.stays {
      lines = week.checklist(stay).map(
        it => (it.id(), stay.shift.id, model_minute(stay.shift.booking.day, it.slot?.start else -1))
      )
      if bare.stays.first_where(it => it.shift.id == stay.shift.id) is some(same) {
        expect week.checklist(stay).map(it => (it.id(), it.start()))
          == bare.checklist(same).map(it => (it.id(), it.start()))
      } else {
        expect lines == lines.sorted_by(line => line.2)
        listed.extend(lines)
      }
    }

    // Nobody has left yet, so all but the deep cleans are overflow.
    for id in 1..=3 {
      own = bare.unassigned().filter(it => it.job.occasion != :deep and it.cause.tenant.id == id)
      taken = own.filter(it => not week.unassigned().any(other => other.id() == it.id()))
      expect bills.minutes_billed(week, kitchen.tenant(id)) == total_minutes(taken)
    }
  }

  expect listed.sorted() == model(kitchen, without_staff, let_go).sorted()
}

type Line = Int where 0 <= it <= 9

type Act =
  | book(Wish)
  | book_staff(Wish)
  | drag(Line, Wish)
  | cancel(Line)
  | switch_tick(Line)
  | switch_let_go(Line)
  | set_minutes(UpTo4)
  | undo_or_redo

type Event { minutes_later: Line, act: Act }
type Events = List<Event> where it.size <= 16

// Most of a run is on the Sunday, where its clock is.
fn Wish.near_now(self, person: UpTo4) -> Wish {
  Wish { ..self, person, day: if @day == 2 and @item == 0 { 2 } else { 1 } }
}

fn both_plans(kitchen: Kitchen) -> List<plan.Plan> {
  mondays.map(monday => plan.for_week(kitchen, march(monday)))
}

fn staffed_in(kitchen: Kitchen) -> List<Chore> { both_plans(kitchen).flat_map(it => it.staffed()) }

fn unassigned_in(kitchen: Kitchen) -> List<Chore> {
  both_plans(kitchen).flat_map(it => it.unassigned())
}

fn Act.make(self, edit kitchen: Kitchen) {
  ids = kitchen.shifts.keys().sorted()
  match self {
    :book(wish) => kitchen.book(wish.near_now(wish.person % 3).booking())
    :book_staff(wish) => kitchen.book(wish.near_now(3 + wish.person % 2).booking())
    :drag(line, wish) => if ids.get(line) is some(id) {
      person = (kitchen.shifts.get(id)?.booking.tenant else panic("it's booked")) - 1
      kitchen.set_hours(id, wish.near_now(person).booking().hours)
    }
    :cancel(line) => kitchen.cancel(ids.get(line) else return)
    :switch_tick(line) => if staffed_in(kitchen).get(line) is some(chore) {
      chore.set_done(edit kitchen, not chore.is_done())
    }
    :switch_let_go(line) => {
      unassigned = unassigned_in(kitchen)
      chore = unassigned.get(line % max(1, unassigned.size)) else return
      kitchen.set_let_go([chore.job_id()], not chore.is_let_go)
    }
    :set_minutes(pick) => {
      rules = Rules { closing: :set(Duty { task: "Wash", minutes: 2 + 2 * pick }) }
      kitchen.put_item(Item { ..kitchen.outline.items[3], rules })
    }
    :undo_or_redo => {}
  }
}

// Each job, who has it and when, and whether it's billed.
fn lines_of(chores: [Chore]) -> List<(Text, Int, Int, Bool)> {
  chores
    .map(it => (name_of(it), it.slot?.owner.shift.id else 0, it.start() else 0, it.is_billed()))
    .sorted()
}

fn name_of(chore: Chore) -> Text {
  job = chore.job_id()
  "{job.monday} {job.shift else 0} {job.thing} {job.occasion.name}"
}

fn all_lines(kitchen: Kitchen) -> List<(Text, Int, Int, Bool)> {
  lines_of(both_plans(kitchen).flat_map(week => week.chores()))
}

fn tenants_lines(kitchen: Kitchen) -> List<(Text, Int, Int, Bool)> {
  chores = both_plans(kitchen).flat_map(week => week.chores())
  lines_of(chores.filter(it => it.slot is not none and not it.is_with_staff()))
}

fn span_of(chore: Chore) -> (Int, Int) {
  slot = chore.slot else panic("staff have it")
  start = model_minute(slot.owner.shift.booking.day, slot.start)
  (start, start + chore.job.duty.minutes)
}

// Whether a job's minutes are in its staff shift, after its own shift, and free of tenants.
fn could_stand(chore: Chore, kitchen: Kitchen) -> Bool {
  (from, to) = span_of(chore)
  shift = kitchen.shifts.get(chore.slot?.owner.shift.id else 0) else return false
  starts(shift) <= from
    and to <= ends(shift)
    and not model_users(chore.thing.id, kitchen).any(it => starts(it) < to and from < ends(it))
    and (chore.job.occasion == :deep
      or (kitchen.shifts.get(chore.cause.shift.id) is some(cause) and ends(cause) <= from))
}

fn expect_what_must_hold(kitchen: Kitchen) {
  staffed = staffed_in(kitchen)
  for at, chore in staffed {
    expect could_stand(chore, kitchen) and not kitchen.let_go.has(chore.job_id())
    for other in staffed[..at] {
      if other.slot?.owner.shift.id != chore.slot?.owner.shift.id { continue }
      expect span_of(other).1 <= span_of(chore).0 or span_of(chore).1 <= span_of(other).0
    }
  }

  weeks = both_plans(kitchen)
  on_lists = weeks.flat_map(week => week.stays.flat_map(stay => week.checklist(stay)))
  expect lines_of(on_lists.filter(it => it.is_with_staff())) == lines_of(staffed)
  for week in weeks {
    chores = week.chores()
    for chore in week.staffed() {
      expect chores.count(it => name_of(it) == name_of(chore)) == 1
    }

    for stay in week.stays {
      for thing in week.entries { expect_each_due_listed(week, stay, thing, chores) }
    }
  }
}

fn expect_each_due_listed(week: plan.Plan, stay: Stay, thing: Entry, chores: [Chore]) {
  own = chores.filter(it => it.cause.at == stay.at and it.thing.id == thing.id)
  for due in jobs.occasions_on_leaving(week.visits, stay.at, thing) {
    if thing.rules.duty(due) is none { continue }
    listed = own.filter(it => it.job.occasion == due)
    is_stood_in_for = due == :handover and own.any(it => it.job.occasion is :closing | :allergen)
    expect listed.size == 1 or (listed.is_empty() and is_stood_in_for)
    if due == :allergen and (listed[0].slot is none or listed[0].is_with_staff()) {
      expect warnings.raised_in(week).any(it => it.wash == listed[0]) == not listed[0].is_done()
    }
  }
}

// After a change to the bookings, what had begun or was ticked is still there if it can be, and
// nothing else is in the past.
fn expect_begun_kept(before: Kitchen, after: Kitchen, now: Now) {
  minute = model_minute(now.day, now.time)
  (had, has) = (staffed_in(before), staffed_in(after))
  all = both_plans(after).flat_map(week => week.chores())
  for chore in had {
    is_due = all.any(it => name_of(it) == name_of(chore))
    if could_stand(chore, after) and (span_of(chore).0 < minute or (chore.is_done() and is_due)) {
      expect has.any(it => lines_of([it]) == lines_of([chore]) and it.is_done() == chore.is_done())
    }
  }

  for chore in has {
    shift = chore.slot?.owner.shift else panic("staff have it")
    if ends(shift) <= minute and before.shifts.get(shift.id)?.booking != shift.booking { continue }
    expect span_of(chore).0 >= minute or lines_of(had).has(lines_of([chore])[0])
  }
}

// Rye and then Owl use everything, with no time to clean it, before Crumb comes on the Monday.
const opening = [
  Wish { person: 0, day: 1, from: 0, length: 0, cleanup: 0, item: 0 },
  Wish { person: 2, day: 1, from: 2, length: 0, cleanup: 0, item: 0 },
  Wish { person: 3, day: 1, from: 1, length: 2, cleanup: 0, item: 0 },
  Wish { person: 4, day: 1, from: 3, length: 2, cleanup: 0, item: 0 },
  Wish { person: 1, day: 2, from: 2, length: 0, cleanup: 2, item: 0 },
]

test "whatever changes and whenever, staff's jobs are safe, and those that have begun are kept" (
  events: Events,
  first_minute: Line,
  choices: Choices,
) {
  var kitchen = kitchen_with(opening), now = Now { day: march(7), time: 6 * first_minute }
  for line in choices { Act.switch_let_go(line).make(edit kitchen) }
  var put_aside = copy kitchen, has_edited = false
  for event in events {
    // Time moves nothing, and it makes no difference how often the page has looked at the clock.
    settling.settle(edit kitchen, now)
    var watched = copy kitchen
    showed = all_lines(kitchen)
    for _ in 0..event.minutes_later {
      now.time += 1
      settling.settle(edit watched, now)
    }

    settling.settle(edit kitchen, now)
    expect all_lines(kitchen) == showed and watched == kitchen

    before = copy kitchen
    kitchen = if event.act is :undo_or_redo {
      after_undo(put_aside, before, now)
    } else {
      changes.changed(before, now, it => event.act.make(edit it) catch _ {})
    }

    put_aside = before
    expect_what_must_hold(kitchen)
    match event.act {
      :set_minutes(_) => has_edited = true
      :undo_or_redo => {}
      :switch_tick(line) => if staffed_in(before).get(line) is some(chore) and not chore.is_done() {
        expect all_lines(kitchen) == showed
      }
      else => if not has_edited { expect_begun_kept(before, kitchen, now) }
    }

    if event.act is :book_staff(_) | :switch_let_go(_) {
      expect tenants_lines(kitchen) == tenants_lines(before)
      expect both_plans(kitchen)[1].carried_on == both_plans(before)[1].carried_on
    }

    // Undoing it at once puts everything back.
    if event.act is not :undo_or_redo {
      undone = after_undo(before, kitchen, now)
      expect all_lines(undone) == showed and undone.let_go == before.let_go
    }
  }
}
