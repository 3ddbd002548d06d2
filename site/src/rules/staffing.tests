// Compares the jobs that staff are given with a plain model, which tries every minute in turn.
import time { Date }
import ../helpers { bakery, march }
import ./duties { Duty, Occasion, Rules }
import ./hours { Hours }
import ./kitchen { Booking, Kitchen, Shift, Tenant }
import ./marks { Mark }
import ./outline { Item }
import ./report

type Few = Int where 0 <= it <= 2
type Pick = Int where 0 <= it <= 4

// Tenants 1 to 3 are the bakery's, and 4 and 5 are staff. All come in the first hours of a day.
type Wish { person: Pick, day: Few, from: Pick, length: Few, cleanup: Few, item: Few }
type Wishes = List<Wish> where it.size <= 14

// A Saturday, a Sunday and the Monday after.
const days = [6, 7, 8]
const mondays = [1, 8]

fn Wish.booking(self) -> Booking {
  (tenant, day, from) = (@person + 1, march(days[@day]), @from * 15)
  hours = Hours { from, to: from + 15 + 15 * @length, cleanup: @cleanup * 7 }
  if tenant > 3 {
    return Booking { tenant, day, hours: hours.all_for_cleaning(), marks: [] }
  }

  Booking { tenant, day, hours, marks: [Mark { item: [1, 3, 5][@item] }] }
}

// The bench has a deep clean too, which is short enough for a tenant to take.
fn kitchen_with(wishes: [Wish]) -> Kitchen {
  var kitchen = bakery()
  for id in 1..=4 { kitchen.cancel(id) }
  rules = Rules { deep: :set(Duty { task: "Oil", minutes: 3 }) }
  kitchen.put_item(Item { id: 5, parent: 1, kind: :surface, name: "Bench", rules })
  kitchen.put_tenant(Tenant { id: 4, name: "Sam", is_staff: true })
  kitchen.put_tenant(Tenant { id: 5, name: "Ana", is_staff: true })
  for wish in wishes {
    _ = kitchen.book(wish.booking()) catch _ { continue }
  }

  kitchen
}

// The model counts minutes from the first Monday, March 1.
fn model_minute(day: Date, time: Int) -> Int { (Int(day.day) - 1) * 1440 + time }

fn starts(shift: Shift) -> Int { model_minute(shift.booking.day, shift.booking.hours.from) }

fn ends(shift: Shift) -> Int { model_minute(shift.booking.day, shift.booking.hours.to) }

fn model_users(thing: Int, kitchen: Kitchen) -> List<Shift> {
  kitchen.shifts.values().filter(shift => match shift.booking.marks.first()?.item {
    some(1) => true
    some(3) => [2, 3, 6].has(thing)
    some(5) => [5, 6].has(thing)
    else => false
  })
}

fn is_in_a_gap(minute: Int, chore: Chore, users: [Shift]) -> Bool {
  if chore.job.occasion == :deep {
    week_start = model_minute(chore.cause.shift.booking.day.monday(), 0)
    return week_start <= minute < week_start + 7 * 1440
      and not users.any(it => starts(it) <= minute < ends(it))
  }

  left = ends(chore.cause.shift)
  left <= minute and not users.any(it => ends(it) > left and starts(it) <= minute)
}

// Nobody here has anything at a week's end, so that's when a deep clean's last gap closes.
fn model_turn(chore: Chore, users: [Shift]) -> (Int, Int, Int, Int) {
  next = users.filter(it => ends(it) > ends(chore.cause.shift)).map(starts).min() else 1_000_000
  rank = [Occasion.allergen, :handover, :closing, :deep].find(chore.job.occasion) else panic("no")
  (rank, if chore.job.occasion == :deep { 0 } else { next }, chore.thing.id, chore.cause.at)
}

// Each is a job, the staff shift that has it, and its start.
fn model(kitchen: Kitchen, without_staff: Kitchen) -> List<(Text, Int, Int)> {
  staff = kitchen.shifts.values().filter(shift => shift.booking.tenant > 3)
  var busy = Set<(Int, Int)>(), given = List<(Text, Int, Int)>()
  for monday in mondays {
    left = plan.for_week(without_staff, march(monday)).unassigned()
    for chore in left.sorted_by(it => model_turn(it, model_users(it.thing.id, kitchen))) {
      users = model_users(chore.thing.id, kitchen)
      var fits = List<(Int, Int)>()
      for shift in staff {
        var run = 0
        for minute in starts(shift)..ends(shift) {
          is_free = is_in_a_gap(minute, chore, users) and not busy.has((shift.id, minute))
          run = if is_free { run + 1 } else { 0 }
          if run >= chore.job.duty.minutes {
            fits.push((minute + 1 - chore.job.duty.minutes, shift.id))
          }
        }
      }

      (start, id) = fits.min() else continue
      for minute in start..start + chore.job.duty.minutes { busy.add((id, minute)) }
      given.push((chore.id(), id, start))
    }
  }

  given
}

test "staff get just what a plain model gives them, and tenants what they'd have without staff" (
  wishes: Wishes,
) {
  kitchen = kitchen_with(wishes)
  var without_staff = copy kitchen
  for id in [4, 5] { without_staff.remove_tenant(id) }
  var listed = List<(Text, Int, Int)>()
  for monday in mondays {
    (week, bare) =
      (plan.for_week(kitchen, march(monday)), plan.for_week(without_staff, march(monday)))
    expect week.chores().map(it => it.id()).sorted() == bare.chores().map(it => it.id()).sorted()
    expect week.unassigned().size + week.staffed.size == bare.unassigned().size
    expect week.carried_on == bare.carried_on
    expect report.Report.of(week).clashes.size == report.Report.of(bare).clashes.size
    for stay in week.stays {
      lines = week.checklist(stay).map(
        it => (it.id(), stay.shift.id, model_minute(stay.shift.booking.day, it.slot?.start else -1))
      )
      if bare.stays.first_where(it => it.shift.id == stay.shift.id) is some(same) {
        expect week.checklist(stay).map(it => (it.id(), it.start()))
          == bare.checklist(same).map(it => (it.id(), it.start()))
      } else {
        expect lines == lines.sorted_by(line => line.2)
        listed.extend(lines)
      }
    }

    // Nobody has left yet, so all but the deep cleans are overflow.
    for id in 1..=3 {
      own = bare.unassigned().filter(it => it.job.occasion != :deep and it.cause.tenant.id == id)
      taken = own.filter(it => not week.unassigned().any(left => left.id() == it.id()))
      expect report.minutes_billed(week, kitchen.tenant(id)) == plan.total_minutes(taken)
    }
  }

  expect listed.sorted() == model(kitchen, without_staff).sorted()
}
