// Staff in the sample kitchen. It's Monday, March 1, at 09:00.
import test_tabs { BrowserTab, css, open_tab, role, wait }
import ../helpers {
  add_staff, alarm_number, balances, bills, book, book_staff, change_hours, checklist, fill_in,
  keep_for_cleaning, open_shift, owl, remove_shift, set_minutes, show, show_day, texts_on,
  tick_line, totals, warnings_for,
}

with test_tabs

fn open_with_sam() -> BrowserTab {
  tab = open_tab("/?screen=week")
  add_staff(tab, "Sam")
  tab
}

test "staff need a name that nobody else has, and can't be in two shifts at once" {
  tab = open_with_sam()
  for (name, refusal) in [
    ("sam", "A member of staff has that name."),
    ("Rye & Shine", "Another tenant has that name."),
  ] {
    add_staff(tab, name)
    expect tab.is_visible(refusal) and tab.count(role(:checkbox, "Allergen-free")) == 0
    tab.click("Cancel")
  }

  book_staff(tab, "Sam", 5, "21:00", "23:00")
  fill_in(tab, "Sam", 5, "22:45", "24:00")
  expect tab.is_disabled("Save")
  expect tab.is_visible("That member of staff is already booked for 21:00–23:00 on that day.")
}

test "a staff shift has no marks or cleaning time to choose, and staff aren't users" {
  set_time_limit(120s)
  tab = open_with_sam()
  before = balances(tab)
  fill_in(tab, "Clear Crumb", 2, "09:00", "12:00")
  tab.click(role(:checkbox, "Bakehouse"))
  tab.type("Tenant or staff", "Sam")
  expect tab.count(css("dialog input")) == 1 and tab.count(css(".branch")) == 0
  tab.click("Save")
  expect tab.texts(css(".stay.tenant-5 > *"))
    == ["Sam", "09:00–12:00", "Staff", "Cleans 0 of 180 min"]
  expect totals(tab) == "214 jobs due: 212 with an owner, 2 unassigned"
  expect tab.count(css(".clash")) == 0
  expect balances(tab) == before and before.size == 5

  change_hours(tab, "Sam", "09:00", "09:30")
  expect tab.texts(css(".shift.tenant-5 .load")) == ["0 of 30 min"]
  open_shift(tab, "Sam")
  expect tab.texts(css(".fields > :first-child option")) == ["Sam"]
}

fn jobs_on(tab: BrowserTab, day: Int, name: Str) -> List<Text> {
  show_day(tab, day)
  checklist(tab, name)
}

test "staff take a job in its gap, and its tenant takes it back once they have the time" {
  set_time_limit(120s)
  tab = open_with_sam()
  expect texts_on(tab, "manager", ".gaps")[0]
    == "Staff could do it between 22:00 and Saturday at 05:00."
  book_staff(tab, "Sam", 5, "21:00", "23:00")
  expect checklist(tab, "Sam") == ["22:00 Bakehouse floor"]
  expect totals(tab) == "214 jobs due: 213 with an owner, 1 unassigned"
  expect bills(tab) == [owl, "10 min"] and tab.count(css(".gaps")) == 1
  expect tab.texts(css(".staffed :is(h3, li > *)")) == [
    "Sam Friday, Mar 5, 21:00–23:00",
    "22:00 Bakehouse floor Sweep and mop, 10 min",
    "End of day",
    "Overflow from {owl}, Friday, Mar 5",
  ]

  keep_for_cleaning(tab, owl, 40)
  expect checklist(tab, owl).last() == "21:50 Bakehouse floor" and checklist(tab, "Sam").is_empty()
  expect bills(tab).is_empty()
}

test "a job takes the earliest minutes in its gap, and in a tie the shift that was booked first" {
  set_time_limit(120s)
  tab = open_with_sam()
  book_staff(tab, "Sam", 6, "05:00", "06:00")
  expect checklist(tab, "Sam").is_empty()
  change_hours(tab, "Sam", "04:00", "06:00")
  expect checklist(tab, "Sam") == ["04:00 Bakehouse floor"]
  add_staff(tab, "Ana")
  book_staff(tab, "Ana", 6, "04:00", "06:00")
  expect checklist(tab, "Sam") == ["04:00 Bakehouse floor"] and checklist(tab, "Ana").is_empty()
  change_hours(tab, "Ana", "03:45", "06:00")
  expect checklist(tab, "Ana") == ["03:45 Bakehouse floor"] and checklist(tab, "Sam").is_empty()
}

// Sam's color is the sixth.
fn tenants_work(tab: BrowserTab) -> List<List<Text>> {
  var work: List<List<Text>> = [balances(tab)]
  for day in 1..=7 {
    show_day(tab, day)
    work.push(tab.texts(css(".docket:not(.tenant-5) li")))
  }

  work
}

test "staff take a late cancellation's jobs as far as they fit, and change no tenant's" {
  set_time_limit(120s)
  tab = open_with_sam()
  wait(7h)
  remove_shift(tab, owl)
  before = tenants_work(tab)
  book_staff(tab, "Sam", 1, "17:00", "17:30")
  expect checklist(tab, "Sam") == [
    "17:00 Spiral mixer",
    "17:03 Mixer guard",
    "17:08 Mixer bowl",
    "17:11 Dough hook",
    "17:14 Maple bench",
    "17:18 Dough sheeter",
    "17:21 Rollers",
    "17:24 Deck oven",
  ]
  expect tab.count(css(".docket.tenant-5 .occasion-closing")) == 8
  expect totals(tab) == "214 jobs due: 211 with an owner, 3 unassigned"

  book_staff(tab, "Sam", 2, "04:30", "05:30")
  expect checklist(tab, "Sam") == ["04:30 Bakehouse floor"]
  expect tenants_work(tab) == before and bills(tab) == ["Nobody is billed."]
}

test "staff take a deep clean that no tenant has time for, and it changes no balance" {
  set_time_limit(120s)
  tab = open_with_sam()
  set_minutes(tab, "Kitchen floor", "Deep clean", 90)
  before = balances(tab)
  floor = ".cleans tbody tr:last-child td:nth-child(n + 3)"
  book_staff(tab, "Sam", 2, "13:00", "20:45")
  expect texts_on(tab, "deep", floor) == ["1 h 30 min", "Nobody", "", "Unassigned"]
  change_hours(tab, "Sam", "13:00", "21:00")
  expect checklist(tab, "Sam") == ["19:30 Kitchen floor"]
  expect texts_on(tab, "deep", floor) == ["1 h 30 min", "Sam", "Tue 19:30", "To do"]
  expect balances(tab) == before and bills(tab) == ["Nobody is billed."]
}

test "removing a member of staff leaves their jobs unassigned, and Undo gives them back" {
  set_time_limit(120s)
  tab = open_with_sam()
  book_staff(tab, "Sam", 5, "21:00", "23:00")
  tab.click("Change Sam")
  tab.click("Remove")
  tab.click("Remove them")
  expect totals(tab) == "214 jobs due: 212 with an owner, 2 unassigned"
  tab.click("Undo")
  expect jobs_on(tab, 5, "Sam") == ["22:00 Bakehouse floor"]
}

test "wherever a job would show as unassigned, the page says who of the staff has it, and when" {
  set_time_limit(120s)
  tab = open_with_sam()
  book_staff(tab, "Sam", 6, "04:00", "06:00")
  told = "On Saturday, Sam has Bakehouse floor (End of day) at 04:00."
  expect tab.texts(css(".column:nth-child(5) .stay.tenant-4 > :nth-child(n + 4)"))
    == ["Cleans 30 of 30 min", "Sam has 1 job, Sat 04:00"]
  expect tab.texts(css(".stay.tenant-5 .load")) == ["Cleans 10 of 120 min"]

  show_day(tab, 5)
  expect tab.texts(css(".docket.tenant-4 .with-staff")) == [told]
  expect tab.count(css(".chase-note")) == 0 and tab.texts(css(".has-jobs-to-chase")) == ["Sat 6"]

  show(tab, "tonight")
  tab.click(css(".name", text: "Bakehouse floor"))
  expect tab.texts(css(".with-staff")) == [told]
    and tab.count(css(".chase-banner, .unassigned")) == 0
  expect tab.texts(css(".closer .staffed > *")) == ["Sam", "Sat 04:00"]
  expect tab.attribute(css(".pin.tenant-5"), "data-tip") == "End of day: Sam, on Saturday at 04:00"
  expect tab.texts(css(".story .task > small")) == ["Sam has it, on Saturday at 04:00."]

  open_shift(tab, owl)
  expect tab.texts(css(".outlook")) == ["8 jobs, taking 30 min. {told}"]
  tab.click("Cancel")
  show_day(tab, 6)
  expect tab.texts(css(".docket.tenant-5 :is(.summary > span, li small)"))
    == ["Start at 04:00 · 10 min", "0 of 1 done", "Sweep and mop · 10 min · after {owl}"]
  open_shift(tab, "Sam")
  expect tab.texts(css(".outlook")) == ["1 job, taking 10 min."]
}

const first_three: List<Text> = ["16:00 Spiral mixer", "16:03 Mixer guard", "16:08 Mixer bowl"]

// Night Owl Pies cancel at 16:00, while Sam is in, and it's now 16:10.
fn sam_is_cleaning() -> BrowserTab {
  tab = open_with_sam()
  book_staff(tab, "Sam", 1, "09:00", "17:00")
  expect checklist(tab, "Sam").is_empty()
  wait(7h)
  remove_shift(tab, owl)
  jobs = checklist(tab, "Sam")
  expect jobs.size == 9 and jobs[..3] == first_three and jobs[8] == "16:30 Bakehouse floor"
  wait(10m)
  tab
}

fn book_crumb_with_the_slicer(tab: BrowserTab) {
  show_day(tab, 2)
  book(tab, "Clear Crumb", "06:00", "08:00", 45, ["Slicer"])
}

test "jobs that have begun stay where they are, and no other is put at a time that has passed" {
  set_time_limit(120s)
  tab = sam_is_cleaning()
  book_crumb_with_the_slicer(tab)
  for _ in 0..2 {
    jobs = jobs_on(tab, 1, "Sam")
    expect jobs[..3] == first_three
    expect jobs[3..6] == ["16:11 Slicer", "16:15 Slicer blade", "16:19 Dough hook"]
    expect jobs.size == 11 and jobs[10] == "16:38 Bakehouse floor"
    expect totals(tab) == "218 jobs due: 216 with an owner, 2 unassigned"
    tab.reload()
  }
}

test "a staff shift that's entered once it's over records its jobs, which stand in for others" {
  set_time_limit(120s)
  tab = open_with_sam()
  wait(7h)
  remove_shift(tab, owl)
  book_staff(tab, "Sam", 1, "14:00", "15:30")
  recorded: List<Text> = [
    "14:00 Dough hook",
    "14:03 Maple bench",
    "14:07 Dough sheeter",
    "14:10 Rollers",
    "15:00 Spiral mixer",
    "15:03 Mixer guard",
    "15:08 Mixer bowl",
    "15:11 Deck oven",
    "15:17 Bakehouse floor",
  ]
  expect checklist(tab, "Sam") == recorded
  expect tab.texts(css(".docket.tenant-5 .summary > :first-child")) == ["Start at 14:00 · 40 min"]

  book(tab, "Mama Tamal", "18:00", "20:00", 45, ["Deck oven"])
  expect checklist(tab, "Sam") == recorded
  expect tab.texts(css(".docket.tenant-3 li:has(.occasion-closing) strong"))
    == ["Deck oven", "Bakehouse floor"]
  expect totals(tab) == "216 jobs due: 214 with an owner, 2 unassigned"

  // Sam has ticked none of them.
  missed = tab.texts(css(".missed li:has(.tenant-5) div > small")).join("")
  expect missed.starts_with("Dough hook (End of day), ") and missed.split(',').list().size == 9
}

fn switch_tick(tab: BrowserTab, day: Int, line: Int) {
  show_day(tab, day)
  tick_line(tab, "Sam", line)
}

fn crumbs_warnings(tab: BrowserTab, day: Int) -> List<Text> {
  show_day(tab, day)
  warnings_for(tab, "Clear Crumb")
}

test "an allergen wash that staff have goes on warning, and naming them, while it isn't ticked" {
  set_time_limit(120s)
  tab = sam_is_cleaning()
  book_crumb_with_the_slicer(tab)
  both = [("Slicer", "16:11"), ("Slicer blade", "16:15")].map(
    ((
      thing,
      time,
    )) => "{thing} has had no allergen wash since Fig & Fennel used it on Monday, Mar 1. Sam is to do it on Monday, Mar 1 at {time}."
  )
  expect crumbs_warnings(tab, 2) == both
  switch_tick(tab, 1, 4)
  expect crumbs_warnings(tab, 2) == both[1..]
  switch_tick(tab, 1, 5)
  tab.reload()
  expect crumbs_warnings(tab, 2).is_empty()
  switch_tick(tab, 1, 4)
  expect crumbs_warnings(tab, 2) == both[..1]

  // Sam leaves without ticking it.
  wait(1h)
  tab.reload()
  expect crumbs_warnings(tab, 2) == both[..1]
}

test "staff take last week's wash, which is counted there, and warns here until it's ticked" {
  set_time_limit(120s)
  tab = open_with_sam()
  remove_shift(tab, "Fig & Fennel")
  book(tab, "Clear Crumb", "18:00", "20:00", 45, ["Steel bench"])
  expect alarm_number(tab) == "3"
  book_staff(tab, "Sam", 1, "12:00", "13:00")
  expect checklist(tab, "Sam") == ["12:00 Steel bench"] and alarm_number(tab) == "3"
  warning = "Steel bench has had no allergen wash since Mama Tamal used it on Sunday, Feb 28. Sam is to do it on Monday, Mar 1 at 12:00."
  expect crumbs_warnings(tab, 1) == [warning]
  expect totals(tab) == "208 jobs due: 206 with an owner, 2 unassigned"
  expect tab.texts(css(".unwashed li")) == [warning]

  tab.click("Previous week")
  expect totals(tab) == "215 jobs due: 213 with an owner, 2 unassigned"
  expect tab.texts(css(".staffed :is(h3, li strong)"))
    == ["Sam Monday, Mar 1, 12:00–13:00", "12:00 Steel bench"]
  tab.click("Back to today")

  switch_tick(tab, 1, 1)
  expect crumbs_warnings(tab, 1).is_empty() and texts_on(tab, "manager", ".unwashed").is_empty()
  expect alarm_number(tab) == "2"
}

test "Undo and Redo leave the jobs that staff have begun, and put no other in the past" {
  set_time_limit(120s)
  tab = sam_is_cleaning()
  tab.click("Undo")
  expect checklist(tab, "Sam") == first_three and not checklist(tab, owl).is_empty()
  expect totals(tab) == "217 jobs due: 215 with an owner, 2 unassigned"
  wait(10m)
  tab.click("Redo")
  expect checklist(tab, "Sam")[..4] == first_three + ["16:20 Dough hook"]
}

test "a staff shift that Undo brings back goes on from now, unless it's over" {
  set_time_limit(120s)
  (delay, next) = each((10m, "16:20 Dough hook"), (1h, "16:11 Dough hook"))
  tab = sam_is_cleaning()
  remove_shift(tab, "Sam")
  wait(delay)
  tab.click("Undo")
  expect checklist(tab, "Sam")[..4] == first_three + [next]
}

test "undoing a correction to a staff shift that's over brings back what it had recorded" {
  set_time_limit(120s)
  tab = open_with_sam()
  wait(7h + 30m)
  remove_shift(tab, owl)
  book_staff(tab, "Sam", 1, "14:00", "14:15")
  recorded = checklist(tab, "Sam")
  change_hours(tab, "Sam", "15:00", "16:00")
  expect recorded.size == 4 and checklist(tab, "Sam").size == 9
  tab.click("Undo")
  expect checklist(tab, "Sam") == recorded
}

test "two tabs keep each other's ticks on a staff checklist, which is copied as text" {
  set_time_limit(120s)
  wall = sam_is_cleaning()
  office = open_tab("/")
  switch_tick(wall, 1, 1)
  switch_tick(office, 1, 5)
  wall.click("Copy the checklist for Sam")
  expect (wall.copied() else "").lines().filter(line => line.starts_with("[x]")) == [
    "[x] 16:00 Spiral mixer: Wash, rinse and sanitize (3 min · after Clear Crumb)",
    "[x] 16:14 Maple bench: Scrape, wipe and dry (4 min · after Rye & Shine)",
  ]
}

test "a staff shift is copied with its week, and without its ticks" {
  set_time_limit(120s)
  tab = open_with_sam()
  tab.click("Next week")
  book_staff(tab, "Sam", 12, "21:00", "23:00")
  switch_tick(tab, 12, 1)
  show(tab, "week")
  tab.click("Next week")
  tab.click("Copy the shifts of Mar 8 – Mar 14, 2027")
  expect jobs_on(tab, 19, "Sam") == ["22:00 Bakehouse floor"] and tab.count(css("li.done")) == 0
}
