import ../helpers { bakery, booking, march }
import ./kitchen { Kitchen }
import ./marks { Mark }

fn report_on(kitchen: Kitchen) -> Report { Report.of(plan.for_week(kitchen, march(1))) }

// Owl has the mixer, but not its whisk, on Monday from 17:00 to 20:00.
fn clashes_with_owl(day: Int, from: Int, to: Int, item: Int) -> List<Text> {
  var kitchen = bakery()
  kitchen.book(booking(2, day, from, to, 30, [Mark { item }]))
  report_on(kitchen).clashes.map(it => {
    things = it.things.map(thing => thing.item.name).join(", ")
    "{it.first.tenant.name} and {it.second.tenant.name}: {things}"
  })
}

test "a clash is reported once, for the same machine at the same time on the same day" {
  expect clashes_with_owl(1, 19, 21, 1) == ["Owl and Crumb: Mixer"]
  expect clashes_with_owl(1, 16, 18, 4) == ["Crumb and Owl: Mixer"]
  expect clashes_with_owl(1, 19, 21, 5).is_empty()
  expect clashes_with_owl(1, 20, 21, 1).is_empty()
  expect clashes_with_owl(2, 19, 21, 1).is_empty()
}

test "a clash names the machine, and not a part that both have marked" {
  var kitchen = bakery()
  kitchen.book(booking(1, 1, 12, 14, 30, [Mark { item: 4 }]))
  expect report_on(kitchen).clashes.map(it => it.things.map(thing => thing.id)) == [[2]]
}

test "jobs that fell due from two tenants after they left are each under their own shift" {
  var kitchen = bakery()
  plan.settle(edit kitchen, Now { day: march(1), time: 14 * 60 })
  kitchen.cancel(1)
  kitchen.book(booking(2, 1, 15, 16, 60, [Mark { item: 5 }]))
  late = report_on(kitchen).late.map(it => "{it.stay.tenant.name}: {plan.job_names(it.chores)}")
  expect late == ["Rye: Bench (Allergen wash)", "Crumb: Mixer (End of day), Guard (End of day)"]
}
