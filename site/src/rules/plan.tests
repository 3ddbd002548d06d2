import ./duties { Duty, Rules }
import ./hours { Hours }
import ./kitchen { Booking }
import ./marks { Mark }
import ./outline { Item }
import ./sample

fn january(day: Int) -> Date { Date { year: 2027, month: 1, day } }

fn dawn(day: Int) -> Now { Now { day: january(day) } }

// It has an oven whose deep clean takes 30 minutes. January 4 is a Monday.
fn bakery() -> Kitchen {
  var kitchen = Kitchen()
  rules = Rules { deep: :set(Duty { task: "Scrub", minutes: 30 }) }
  kitchen.put_item(Item { id: 1, kind: :room, name: "Bakery", rules })
  kitchen.put_item(Item { id: 2, parent: 1, kind: :machine, name: "Oven" })
  kitchen.put_tenant(Tenant { id: 1, name: "Rye" })
  kitchen.put_tenant(Tenant { id: 2, name: "Fig" })
  kitchen
}

fn booking(tenant: Int, day: Int, length: Int) -> Booking {
  hours = Hours { from: 360, to: 360 + length * 60, cleanup: 30 }
  Booking { tenant, day: january(day), hours, marks: [Mark { item: 1 }] }
}

fn scrubbers(kitchen: Kitchen, monday: Int) -> List<Text> {
  for_week(kitchen, january(monday))
    .chores()
    .map(chore => chore.slot?.owner.tenant.name else "nobody")
}

test "what's owed is carried from week to week, across an empty one" {
  var kitchen = bakery()
  for monday in [18, 4] {
    kitchen.book(booking(1, monday, 6), dawn(1))
    kitchen.book(booking(2, monday + 1, 4), dawn(1))
  }

  expect [4, 11, 18].map(monday => scrubbers(kitchen, monday).join("")) == ["Rye", "", "Fig"]
  expect for_week(kitchen, january(18)).carried_in.owed_by(2) == 12 * 60
}

test "a deep clean moves to a heavier user until its shift is over or ticked" {
  for (today, is_ticked, expected) in [(4, false, "Fig"), (4, true, "Rye"), (5, false, "Rye")] {
    var kitchen = bakery()
    id = kitchen.book(booking(1, 4, 2), dawn(1))
    kitchen.set_done(id, Tick { thing: 2, occasion: :deep }, is_ticked)
    settle(edit kitchen, dawn(today))
    kitchen.book(booking(2, 8, 9), dawn(today))
    expect scrubbers(kitchen, 4) == [expected]
  }
}

test "a deep clean is never moved to a day that has gone" {
  var kitchen = bakery()
  kitchen.book(booking(1, 4, 2), dawn(1))
  heavy = kitchen.book(booking(2, 8, 9), dawn(1))
  settle(edit kitchen, dawn(6))
  kitchen.cancel(heavy)
  expect scrubbers(kitchen, 4) == ["nobody"]
  kitchen.book(booking(2, 5, 9), dawn(6))
  expect scrubbers(kitchen, 4) == ["nobody"]
}

test "the screens get each of the rota's jobs once, on whichever day the sample is opened" {
  for day in 4..=10 {
    plan = for_week(sample.around(january(day)), january(4))
    expect plan.chores().size == plan.rota.assignments.size
    expect Set.of(plan.chores().map(chore => chore.id())).size == plan.rota.assignments.size
    expect not plan.unassigned().is_empty()
  }
}

test "a shift is settled from the minute that it ends, and opens again if it's moved later" {
  for (time, new_end, expected) in [(479, 480, "Fig"), (480, 480, "Rye"), (480, 540, "Fig")] {
    var kitchen = bakery()
    now = Now { day: january(4), time }
    id = kitchen.book(booking(1, 4, 2), dawn(1))
    settle(edit kitchen, now)
    kitchen.book(booking(2, 8, 9), now)
    kitchen.set_hours(id, Hours { from: 360, to: new_end, cleanup: 30 })
    settle(edit kitchen, now)
    expect scrubbers(kitchen, 4) == [expected]
  }
}

test "the calendar's last week has only the days that exist" {
  last_day = Date { year: 9999, month: 12, day: 31 }
  expect for_week(bakery(), last_day.monday()).days().map(day => Int(day.day))
    == [27, 28, 29, 30, 31]
}
