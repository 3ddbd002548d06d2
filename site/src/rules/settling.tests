// Shifts end in the bakery that was planned by hand, and then plans change.
import json
import ../helpers {
  at, bakery, bakery_at, booking, crumbs_shift, jobs_at, march, owls_shift, ryes_shift,
}
import ./changes { changed }
import ./duties { Duty, Rule, Rules }
import ./hours { Hours }
import ./marks { Mark }
import ./outline { Item }
import ./plan { for_week }

const ryes_list =
  "09:24 Mixer allergen, 09:30 Mixer deep, 09:50 Guard allergen, 09:56 Bench closing"

test "a finished shift is worked out again when its own booking changes, and only then" {
  var kitchen = bakery_at(16)
  kitchen.cancel(crumbs_shift)
  was = copy kitchen.shifts.get(ryes_shift)?.booking else panic("it's booked")
  kitchen.rebook(ryes_shift, was)
  kitchen.set_hours(ryes_shift, was.hours)
  expect jobs_at(kitchen, ryes_shift, 16) == ryes_list

  kitchen.set_hours(ryes_shift, Hours { ..was.hours, from: 300 })
  settle(edit kitchen, at(16))
  corrected = "09:32 Mixer handover, 09:34 Mixer deep, 09:54 Guard handover, 09:56 Bench closing"
  expect jobs_at(kitchen, ryes_shift, 16) == corrected
  kitchen.cancel(owls_shift)
  expect jobs_at(kitchen, ryes_shift, 16)
    == "{corrected}, unassigned Mixer closing, unassigned Guard closing, unassigned Floor closing"
}

test "a shift that's entered once it's over gets its jobs then, and keeps them" {
  var kitchen = bakery_at(16)
  id = kitchen.book(booking(3, 1, 14, 15, 30, [Mark { item: 5 }]))
  settle(edit kitchen, at(16))
  expect jobs_at(kitchen, id, 16) == "14:56 Bench closing"
    and jobs_at(kitchen, ryes_shift, 16) == ryes_list
  kitchen.book(booking(2, 1, 18, 19, 30, [Mark { item: 5 }]))
  expect jobs_at(kitchen, id, 16) == "14:56 Bench closing, unassigned Bench allergen"
}

test "a shift that's cut short keeps its own deep clean, unless it becomes another tenant's" {
  for (tenant, expected) in [(1, "Rye"), (3, "nobody")] {
    early = booking(tenant, 1, 6, 8, 45, [Mark { item: 2 }])
    kitchen = changed(bakery_at(9), at(9), it => it.rebook(ryes_shift, early))
    deep_cleans = for_week(kitchen, march(1)).chores().filter(it => it.job.occasion == :deep)
    expect deep_cleans.map(it => it.slot?.owner.tenant.name else "nobody") == [expected]
  }
}

test "a deep clean that one correction squeezes out comes back with the next" {
  var kitchen = bakery_at(9)
  for (cleanup, has_it) in [(0, false), (42, true)] {
    early = Hours { from: 120, to: 240, cleanup }
    kitchen = changed(kitchen, at(9), it => it.set_hours(ryes_shift, early))
    expect jobs_at(kitchen, ryes_shift, 9).contains("Mixer deep") == has_it
  }
}

test "a shift that's no longer over takes new jobs again" {
  var kitchen = bakery_at(16)
  kitchen.cancel(owls_shift)
  expect jobs_at(kitchen, crumbs_shift, 16).starts_with("12:52 Mixer handover")
  expect jobs_at(kitchen, crumbs_shift, 12).starts_with("12:45 Mixer closing")
  kitchen.set_hours(crumbs_shift, Hours { from: 660, to: 1020, cleanup: 15 })
  expect jobs_at(kitchen, crumbs_shift, 16).starts_with("16:45 Mixer closing")
}

test "a finished checklist keeps its minutes when a duty is edited, and loses one that has gone" {
  for (rule, expected) in [
    (Rule.set(Duty { task: "Wash", minutes: 13 }), ryes_list),
    (Rule.set(Duty { task: "Wash", minutes: 34 }), ryes_list),
    (:exempt, "09:28 Mixer allergen, 09:34 Mixer deep, 09:54 Guard allergen"),
  ] {
    var kitchen = bakery_at(16)
    kitchen.put_item(Item {
      id: 5,
      parent: 1,
      kind: :surface,
      name: "Bench",
      rules: Rules { closing: rule },
    })

    expect jobs_at(kitchen, ryes_shift, 16) == expected
  }
}

// The version that saved it had already rewritten Crumb's list, when Owl canceled.
test "a kitchen that was saved with no finished checklists opens with those that it showed" {
  var older = bakery()
  older.lock_deep_cleans(ryes_shift, [2])
  older.lock_deep_cleans(crumbs_shift, some([]))
  older.cancel(owls_shift)
  saved = json.encode(older)
  expect not saved.contains("finished")

  kitchen = json.decode<Kitchen>(saved)
  expect jobs_at(kitchen, ryes_shift, 16) == ryes_list
  expect jobs_at(kitchen, crumbs_shift, 16)
    == "12:45 Mixer closing, 12:49 Guard closing, 12:56 Whisk closing, unassigned Floor closing"
}
