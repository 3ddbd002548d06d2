// In the bakery, Rye is the last to use the bench, on Tuesday, March 2. Crumb is allergen-free.
import json
import ../helpers { bakery, booking, crumb_id, march, owl_id, rye_id, ryes_tuesday }
import ./duties { Rules }
import ./hours { Now }
import ./kitchen { Finished, Listed }
import ./marks { Mark }
import ./outline { Item }
import ./plan
import ./settling

const bench = [Mark { item: 5 }]

fn bench_jobs(kitchen: Kitchen) -> Text {
  chores = plan.for_week(kitchen, march(1)).chores()
  own = chores.filter(it => it.cause.shift.id == ryes_tuesday and it.thing.id == 5)
  own.map(it => "{it.job.occasion.name} {it.slot?.owner.tenant.name else "unassigned"}").join(", ")
}

const washed_and_closed = "allergen Rye, closing Rye"

test "the last user washes a thing for an allergen-free tenant who's next, however far off" {
  for day in [march(3), march(8), Date { year: 9999, month: 12, day: 31 }] {
    var kitchen = bakery()
    kitchen.book(Booking { ..booking(crumb_id, 3, 0, 2, 30, bench), day })
    expect bench_jobs(kitchen) == washed_and_closed
  }
}

test "only the first to arrive counts overnight, and of two it's the one who needs it cleaner" {
  for (other, day, from, marks, expected) in [
    (owl_id, 8, 20, bench, "closing Rye"),
    (rye_id, 9, 8, bench, "closing Rye"),
    (owl_id, 9, 9, bench, washed_and_closed),
    (rye_id, 9, 9, bench, washed_and_closed),
    (owl_id, 9, 10, bench, washed_and_closed),
    (owl_id, 8, 8, [Mark { item: 2 }], washed_and_closed),
  ] {
    bookings = [booking(crumb_id, 9, 9, 12, 30, bench), booking(other, day, from, 22, 30, marks)]
    for order in [[0, 1], [1, 0]] {
      var kitchen = bakery()
      for at in order { kitchen.book(bookings[at]) }
      expect bench_jobs(kitchen) == expected
    }
  }
}

test "nobody washes overnight for themselves, or hands over a thing that has no allergen wash" {
  var own = bakery()
  own.put_tenant(Tenant { ..own.tenant(rye_id), is_allergen_free: true })
  own.book(booking(rye_id, 3, 9, 12, 30, bench))
  expect bench_jobs(own) == "closing Rye"

  var plain = bakery()
  rules = Rules { allergen: :exempt }
  plain.put_item(Item { id: 5, parent: 1, kind: :surface, name: "Bench", rules })
  plain.book(booking(crumb_id, 3, 9, 12, 30, bench))
  expect bench_jobs(plain) == "closing Rye"
}

test "an overnight wash gets time before the end-of-day job, and is unassigned if it doesn't fit" {
  for (cleanup, expected) in [
    (6, "allergen Rye, closing unassigned"),
    (5, "closing Rye, allergen unassigned"),
  ] {
    var kitchen = bakery()
    kitchen.rebook(ryes_tuesday, booking(rye_id, 2, 6, 8, cleanup, bench))
    kitchen.book(booking(crumb_id, 3, 9, 12, 30, bench))
    expect bench_jobs(kitchen) == expected
  }
}

test "a kitchen that was saved earlier keeps its finished checklists, without the washes" {
  var older = bakery()
  older.book(booking(crumb_id, 3, 9, 12, 30, bench))
  closed_up = [5, 6].map(thing => Listed { thing, occasion: :closing })
  older.finish(ryes_tuesday, Finished { checklist: closed_up, overflow: [] })

  var kitchen = json.decode<Kitchen>(json.encode(older))
  settling.settle(edit kitchen, Now { day: march(2), time: 720 })
  expect bench_jobs(kitchen) == "closing Rye, allergen unassigned"
}
