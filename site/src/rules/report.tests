import ../helpers { bakery, booking, march }
import ../views/wording { job_names }
import ./kitchen { Kitchen }
import ./marks { Mark }
import ./outline { Item }
import ./settling

fn report_on(kitchen: Kitchen) -> Report { Report.of(plan.for_week(kitchen, march(1))) }

// Owl has the mixer, but not its whisk, on Monday from 17:00 to 20:00.
fn clashes_with_owl(day: Int, from: Int, to: Int, item: Int) -> List<Text> {
  var kitchen = bakery()
  kitchen.book(booking(2, day, from, to, 30, [Mark { item }]))
  report_on(kitchen).clashes.map(it => {
    things = it.things.map(thing => thing.item.name).join(", ")
    "{it.first.tenant.name} and {it.second.tenant.name}: {things}"
  })
}

test "a clash is reported once, for the same machine at the same time on the same day" {
  expect clashes_with_owl(1, 19, 21, 1) == ["Owl and Crumb: Mixer"]
  expect clashes_with_owl(1, 16, 18, 4) == ["Crumb and Owl: Mixer"]
  expect clashes_with_owl(1, 19, 21, 5).is_empty()
  expect clashes_with_owl(1, 20, 21, 1).is_empty()
  expect clashes_with_owl(2, 19, 21, 1).is_empty()
}

test "a clash names the machine, and not a part that both have marked" {
  var kitchen = bakery()
  kitchen.book(booking(1, 1, 12, 14, 30, [Mark { item: 4 }]))
  expect report_on(kitchen).clashes.map(it => it.things.map(thing => thing.id)) == [[2]]
}

// The sink has the room's allergen wash, and the floor has none. Tenant 2 is allergen-free.
test "an automatic thing is a clash if it has an allergen wash, and either tenant needs that" {
  for (first, second, from, expected) in [
    (1, 2, 11, "Sink"),
    (2, 1, 11, "Sink"),
    (1, 3, 11, ""),
    (1, 2, 12, ""),
  ] {
    var kitchen = bakery()
    kitchen.put_item(Item { id: 7, parent: 1, kind: :surface, name: "Sink", is_automatic: true })
    kitchen.book(booking(first, 3, 9, 12, 30, [Mark { item: 2 }]))
    kitchen.book(booking(second, 3, from, 14, 30, [Mark { item: 5 }]))
    things = report_on(kitchen).clashes.flat_map(it => it.things.map(thing => thing.item.name))
    expect things.join(", ") == expected
  }
}

test "jobs that fell due from two tenants after they left are each under their own shift" {
  var kitchen = bakery()
  settling.settle(edit kitchen, Now { day: march(1), time: 14 * 60 })
  kitchen.cancel(1)
  kitchen.book(booking(2, 1, 15, 16, 60, [Mark { item: 5 }]))
  late = report_on(kitchen).late.map(it => "{it.stay.tenant.name}: {job_names(it.chores)}")
  expect late == ["Rye: Bench (Allergen wash)", "Crumb: Mixer (End of day), Guard (End of day)"]
}
