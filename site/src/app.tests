import test_tabs { css, open_blank_tab, open_tab, wait }
import ./helpers { alarm_number, checklist, march, open_bakery, open_kitchen }
import ./rules/hours { Hours }
import ./rules/kitchen { Booking, JobId, Tenant }
import ./rules/plan
import ./rules/sample

with test_tabs

const first_job = "09:24 Mixer Hot wash · 6 min Allergen wash"

test "each tenant's checklist is timed to end with their hours" {
  tab = open_bakery("checklists")
  expect tab.texts(css(".docket h2")) == ["Rye", "Crumb", "Owl"]
  expect checklist(tab, "Rye") == ["09:24 Mixer", "09:30 Mixer", "09:50 Guard", "09:56 Bench"]
  expect checklist(tab, "Crumb") == ["12:52 Mixer", "12:54 Guard", "12:56 Whisk"]
  expect checklist(tab, "Owl") == ["19:49 Mixer", "19:53 Guard"]
  expect tab.texts(css(".summary > :first-child"))
    == ["Start at 09:24 · 36 min", "Start at 12:52 · 8 min", "Start at 19:49 · 11 min"]
  expect tab.texts(css(".chase-note"))
    == ["Unassigned, and reported to the manager: Floor (End of day)"]
}

test "a tick is for one job, is saved, and can be undone" {
  tab = open_bakery("checklists")
  tab.click(first_job)
  expect tab.texts(css(".tally")) == ["1 of 4 done", "0 of 3 done", "0 of 2 done"]
  tab.click("Undo")
  expect not tab.is_checked(first_job) and tab.is_disabled("Undo")
  tab.press("ctrl+shift+z")
  tab.reload()
  expect tab.is_checked(first_job)
}

test "a checklist is copied as text" {
  tab = open_bakery("checklists")
  tab.click("19:49 Mixer Wash · 4 min End of day")
  tab.click("Copy the checklist for Owl")
  expect tab.copied() == """
    Owl, Monday, Mar 1, 17:00–20:00
    [x] 19:49 Mixer: Wash (4 min)
    [ ] 19:53 Guard: Soak (7 min)
    """
}

test "the page follows the clock past midnight, unless another day was picked" {
  set_time_limit(120s)
  tab = open_bakery("checklists")
  wait(16h)
  expect checklist(tab, "Rye") == ["07:46 Bench", "07:50 Floor"]
  tab.click("Wednesday, Mar 3")
  wait(48h)
  expect tab.is_visible("Nobody is booked on this day") and tab.is_visible("Wednesday, Mar 3")
  tab.click("Back to today")
  expect tab.texts(css("hgroup p")) == ["Thursday, Mar 4"]
}

test "two tabs keep each other's ticks, and Undo never erases the other's" {
  wall = open_bakery("checklists")
  office = open_tab("/?screen=checklists")
  wall.click(first_job)
  office.click("19:53 Guard Soak · 7 min End of day")
  expect wall.texts(css(".tally")) == ["1 of 4 done", "0 of 3 done", "1 of 2 done"]
  expect wall.is_disabled("Undo")
}

test "no screen is wider than a phone or a tablet" {
  set_time_limit(120s)
  tab = open_tab("/")
  tab.resize(each(360, 768), 740)
  for screen in Screen.all {
    tab.visit("/?screen={screen.name}")
    expect not tab.overflows_horizontally(css("html"))
  }
}

test "random use never panics" {
  set_time_limit(5m)
  open_bakery(each("tonight", "week", "kitchen", "manager")).run_random_steps(50)
}

test "random use never panics with staff in" {
  set_time_limit(5m)
  var kitchen = helpers.bakery()
  kitchen.put_tenant(Tenant { id: 4, name: "Sam", is_staff: true })
  kitchen.book(helpers.booking(4, 1, 5, 22, 17 * 60, []))
  kitchen.set_hours(2, Hours { from: 360, to: 480, cleanup: 0 })
  open_kitchen(kitchen, each("tonight", "checklists", "week")).run_random_steps(50)
}

test "a kitchen with a year behind it still plans and ticks" {
  set_time_limit(5m)
  first_monday = march(1).plus_days(-7) else panic("it's a date")
  var kitchen = sample.around(march(1))
  for weeks_ago in 1..=51 {
    monday = first_monday.plus_days(-7 * weeks_ago) else break
    kitchen.repeat_week(first_monday, monday)
  }

  tab = open_kitchen(kitchen, "checklists")
  tab.click(css(".docket:first-child li:first-child input"))
  expect tab.count(css("li.done")) == 1
  tab.click(css(".docket:first-child li:nth-child(2) input"))
  expect tab.count(css("li.done")) == 2
  tab.click(css(".docket:first-child li:nth-child(3) input"))
  expect tab.count(css("li.done")) == 3
}

// Night Owl Pies keep no time for cleaning, so Sam has all their jobs.
test "a kitchen whose staff have been in every evening for a year still plans and ticks" {
  set_time_limit(5m)
  first_monday = march(1).plus_days(-7) else panic("it's a date")
  var kitchen = sample.around(march(1))
  kitchen.put_tenant(Tenant { id: 6, name: "Sam", color: 5, is_staff: true })
  for shift in kitchen.shifts.values().filter(it => it.booking.tenant == 5) {
    kitchen.set_hours(shift.id, Hours { ..shift.booking.hours, cleanup: 0 })
  }

  for n in 0..14 {
    day = first_monday.plus_days(n) else break
    hours = Hours { from: 1320, to: 1380, cleanup: 60 }
    kitchen.book(Booking { tenant: 6, day, hours, marks: [] })
  }

  for weeks_ago in 1..=51 {
    kitchen.repeat_week(first_monday, first_monday.plus_days(-7 * weeks_ago) else break)
  }

  tab = open_kitchen(kitchen, "checklists")
  for line in 1..=3 {
    tab.click(css(".docket.tenant-5 li:nth-child({line}) input"))
  }

  expect tab.texts(css(".docket.tenant-5 .tally")) == ["3 of 9 done"]
}

// Night Owl Pies keep no time for cleaning, so they leave 36 jobs a week.
test "a kitchen with a year of jobs that were let go still plans, and brings one back" {
  set_time_limit(5m)
  first_monday = march(1).plus_days(-7) else panic("it's a date")
  var kitchen = sample.around(march(1))
  for shift in kitchen.shifts.values().filter(it => it.booking.tenant == 5) {
    kitchen.set_hours(shift.id, Hours { ..shift.booking.hours, cleanup: 0 })
  }

  for weeks_ago in 1..=51 {
    kitchen.repeat_week(first_monday, first_monday.plus_days(-7 * weeks_ago) else break)
  }

  unassigned = plan.for_week(kitchen, march(1)).unassigned()
  mondays_jobs =
    unassigned.filter(it => it.cause.shift.booking.day == march(1)).map(it => it.job_id())
  for id, shift in copy kitchen.shifts {
    if shift.booking.tenant != 5 { continue }
    monday = shift.booking.day.monday()
    kitchen.set_let_go(mondays_jobs.map(job => JobId { ..job, monday, shift: id }), true)
  }

  tab = open_kitchen(kitchen, "manager")
  expect tab.count(css(".let-go")) == 36 and tab.count(css("nav .count")) == 0
  tab.click(css(".note:first-child li:first-child button"))
  expect tab.count(css(".let-go")) == 35 and alarm_number(tab) == "1"
}

test "today is the kitchen's own, and not UTC's" {
  tab = open_blank_tab()
  tab.set_time_zone("Pacific/Honolulu")
  tab.visit("/?screen=checklists")
  expect tab.is_visible("Sunday, Feb 28")
    and tab.attribute(css(".day.today"), "aria-label") == "Sunday, Feb 28"
}
