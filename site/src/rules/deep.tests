// Who has a deep clean, as weeks go by and shifts end.
import ../helpers { booking, march }
import ./changes { changed }
import ./duties { Duty, Rules }
import ./hours { Hours, Now }
import ./kitchen { Booking, Kitchen, Tenant, Tick }
import ./marks { Mark }
import ./outline { Item }
import ./plan { for_week }
import ./settling { settle }

fn dawn(day: Int) -> Now { Now { day: march(day) } }

// It has an oven whose deep clean takes 30 minutes.
fn oven_only() -> Kitchen {
  var kitchen = Kitchen()
  rules = Rules { deep: :set(Duty { task: "Scrub", minutes: 30 }) }
  kitchen.put_item(Item { id: 1, kind: :room, name: "Bakery", rules })
  kitchen.put_item(Item { id: 2, parent: 1, kind: :machine, name: "Oven" })
  kitchen.put_tenant(Tenant { id: 1, name: "Rye" })
  kitchen.put_tenant(Tenant { id: 2, name: "Fig" })
  kitchen
}

fn baking(tenant: Int, day: Int, length: Int) -> Booking {
  booking(tenant, day, 6, 6 + length, 30, [Mark { item: 1 }])
}

fn scrubbers(kitchen: Kitchen, monday: Int) -> List<Text> {
  for_week(kitchen, march(monday))
    .chores()
    .map(chore => chore.slot?.owner.tenant.name else "nobody")
}

test "what's owed is carried from week to week, across an empty one" {
  var kitchen = oven_only()
  for monday in [15, 1] {
    kitchen.book(baking(1, monday, 6))
    kitchen.book(baking(2, monday + 1, 4))
  }

  expect [1, 8, 15].map(monday => scrubbers(kitchen, monday).join("")) == ["Rye", "", "Fig"]
  expect for_week(kitchen, march(15)).carried_in.owed_by(2) == 12 * 60
}

test "a deep clean moves to a heavier user until its shift is over or ticked" {
  for (today, is_ticked, expected) in [(1, false, "Fig"), (1, true, "Rye"), (2, false, "Rye")] {
    var kitchen = oven_only()
    id = kitchen.book(baking(1, 1, 2))
    kitchen.set_done(id, Tick { thing: 2, occasion: :deep }, is_ticked)
    settle(edit kitchen, dawn(today))
    kitchen.book(baking(2, 5, 9))
    expect scrubbers(kitchen, 1) == [expected]
  }
}

test "a deep clean is never moved to a day that has gone" {
  var kitchen = oven_only()
  kitchen.book(baking(1, 1, 2))
  heavy = kitchen.book(baking(2, 5, 9))
  settle(edit kitchen, dawn(3))
  kitchen.cancel(heavy)
  expect scrubbers(kitchen, 1) == ["nobody"]
  kitchen = changed(kitchen, dawn(3), it => { it.book(baking(2, 2, 9)) })
  expect scrubbers(kitchen, 1) == ["nobody"]
}

test "a shift is settled from the minute that it ends, and opens again if it's moved later" {
  for (time, new_end, expected) in [(479, 480, "Fig"), (480, 480, "Rye"), (480, 540, "Fig")] {
    var kitchen = oven_only()
    now = Now { day: march(1), time }
    id = kitchen.book(baking(1, 1, 2))
    settle(edit kitchen, now)
    kitchen.book(baking(2, 5, 9))
    kitchen.set_hours(id, Hours { from: 360, to: new_end, cleanup: 30 })
    settle(edit kitchen, now)
    expect scrubbers(kitchen, 1) == [expected]
  }
}
