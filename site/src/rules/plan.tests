import ../helpers { bakery, booking, jobs_at, march }
import ./marks { Mark }
import ./sample

test "the screens get each of the rota's jobs once, on whichever day the sample is opened" {
  for day in 1..=7 {
    plan = for_week(sample.around(march(day)), march(1))
    expect plan.chores().size == plan.rota.assignments.size
    expect Set.of(plan.chores().map(chore => chore.id())).size == plan.rota.assignments.size
    expect not plan.unassigned().is_empty()
  }
}

test "the calendar's last week has only the days that exist" {
  last_day = Date { year: 9999, month: 12, day: 31 }
  expect for_week(bakery(), last_day.monday()).days().map(day => Int(day.day))
    == [27, 28, 29, 30, 31]
}

test "of two with the very same hours, the one who booked later closes" {
  for (first, second) in [(1, 3), (3, 1)] {
    var kitchen = bakery()
    ids = [first, second].map(tenant => kitchen.book(booking(tenant, 3, 9, 12, 30, [
      Mark { item: 5 },
    ])))
    expect ids.map(id => jobs_at(kitchen, id, 0))
      == ["", "11:46 Bench closing, 11:50 Floor closing"]
  }
}
