// Compares allergen washes and their warnings with a plain model of the bookings.
import time { Date }
import ../helpers { Few, UpTo3, bakery, booking, march }
import ./changes
import ./hours { Now }
import ./kitchen { Kitchen, Shift, Tenant }
import ./marks { Mark }
import ./report { Report }
import ./settling

// Tenants 2 and 4 are allergen-free.
type Wish { tenant: UpTo3, day: UpTo3, from: Few, length: Few, cleanup: Few, item: Few }
type Wishes = List<Wish> where it.size <= 10

const days = [6, 7, 8, 23]
const mondays = [1, 8, 15, 22]

// The mixer, the guard, the whisk and the bench have allergen washes.
const washable = [2, 3, 4, 5]

fn book_all(edit kitchen: Kitchen, wishes: [Wish]) {
  for it in wishes {
    (from, marked) = (6 + it.from, [Mark { item: [1, 3, 5][it.item] }])
    wanted =
      booking(it.tenant + 1, days[it.day], from, from + 1 + it.length, it.cleanup * 12, marked)
    _ = kitchen.book(wanted) catch _ { continue }
  }
}

fn has(shift: Shift, thing: Int) -> Bool {
  match shift.booking.marks[0].item {
    1 => true
    3 => thing == 2 or thing == 3
    else => thing == 5
  }
}

// Returns the allergen-free shifts of other tenants that are the next to use a thing.
fn model_waiting(leaving: Shift, thing: Int, kitchen: Kitchen) -> List<Int> {
  users = kitchen.shifts.values().filter(it => has(it, thing))
  today = users.filter(it => it.booking.day == leaving.booking.day)
  last = today.max_by(it => (it.booking.hours.to, it.booking.hours.from, it.id))
  later = if last?.id == leaving.id {
    users.filter(it => it.booking.day > leaving.booking.day)
  } else {
    today.filter(it => it.booking.hours.to > leaving.booking.hours.to)
  }

  first = later.map(arrival).min()
  later
    .filter(it => arrival(it) == first and it.booking.tenant != leaving.booking.tenant)
    .filter(it => it.booking.tenant % 2 == 0)
    .map(it => it.id)
}

fn arrival(shift: Shift) -> (Date, Int) { (shift.booking.day, shift.booking.hours.from) }

// Ticks off every wash of these things that a tenant has.
fn tick_washes(edit kitchen: Kitchen, things: [Int]) {
  for chore in mondays.flat_map(it => plan.for_week(kitchen, march(it)).chores()) {
    if chore.job.occasion == :allergen and things.has(chore.thing.id) {
      chore.set_done(edit kitchen, true)
    }
  }
}

test "each wash that an allergen-free tenant needs is ticked or still to come, or they hear" (
  early: Wishes,
  late: Wishes,
  today: UpTo3,
  ticked: (UpTo3, UpTo3),
) {
  var kitchen = bakery()
  kitchen.put_tenant(Tenant { id: 4, name: "Oat", is_allergen_free: true })
  for id in 1..=4 { kitchen.cancel(id) }
  book_all(edit kitchen, early)
  now = Now { day: march(days[today]), time: 8 * 60 }
  settling.settle(edit kitchen, now)
  kitchen = changes.changed(kitchen, now, it => book_all(edit it, late))
  things = [washable[ticked.0], washable[ticked.1]]
  kitchen = changes.changed(kitchen, now, it => tick_washes(edit it, things) catch _ {})

  // Each of these is the shift that's warned, the shift that left the thing, and the thing.
  var expected = List<(Int, Int, Int)>(), told = List<(Int, Int, Int)>()
  for monday in mondays {
    week = plan.for_week(kitchen, march(monday))
    washes = week.chores().filter(it => it.job.occasion == :allergen)
    report = Report.of(week)
    reported = report.overflows.flat_map(it => it.chores) + report.late.flat_map(it => it.chores)
    for stay in week.stays {
      for thing in washable {
        waiting = if has(stay.shift, thing) {
          model_waiting(stay.shift, thing, kitchen)
        } else {
          []
        }

        own = washes.filter(it => it.cause == stay and it.thing.id == thing)
        expect own.size == if own.any(it => it.job.is_kept) { 1 } else { min(1, waiting.size) }
        wash = own.first() else continue
        expect reported.has(wash) == (wash.slot is none)
        if wash.slot is none or (stay.shift.booking.is_over(now) and not things.has(thing)) {
          for id in waiting { expected.push((id, stay.shift.id, thing)) }
        }
      }

      unwashed = for_stay(week, stay)
      for it in unwashed { told.push((stay.shift.id, it.cause.shift.id, it.thing.id)) }
      expect washes_for(stay, week.earlier_warnings)
        == unwashed.filter(it => it.cause.shift.booking.day < week.monday)
    }
  }

  expect told.sorted() == expected.sorted()
}

test "two allergen-free tenants who arrive together are both warned, that day or weeks later" {
  for day in [2, 23] {
    var kitchen = bakery()
    bench = [Mark { item: 5 }]
    kitchen.put_tenant(Tenant { id: 4, name: "Oat", is_allergen_free: true })
    kitchen.rebook(4, booking(1, 2, 6, 8, 0, bench))
    for tenant in [2, 3, 4] { kitchen.book(booking(tenant, day, 9, 12, 30, bench)) }
    week = plan.for_week(kitchen, march(day).monday())
    warned = week.stays.filter(stay => not for_stay(week, stay).is_empty())
    expect warned.map(stay => stay.tenant.name) == ["Crumb", "Oat"]
  }
}
