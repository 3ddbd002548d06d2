import json
import test_tabs { BrowserTab, css, open_tab, wait }
import ../helpers {
  add_item, alarm_number, bakery, book, booking, checklist, crumb, fig, march, open_bakery,
  open_kitchen, pick_item, show_day, texts_on,
}
import ../rules/hours { Hours, Now }
import ../rules/kitchen { Booking, Tenant }
import ../rules/marks { Mark }
import ../rules/settling

with test_tabs

test "overflow is reported to the manager, who can make room for it" {
  tab = open_bakery("tonight")
  expect alarm_number(tab) == "1"
  tab.click("See the report")
  expect tab.is_visible("12 jobs due: 11 with an owner, 1 unassigned")
  expect tab.texts(css(".note h3")) == ["Owl Monday, Mar 1, 17:00–20:00"]
  expect tab.texts(css(".note li > :first-child")) == ["Floor Mop, 10 min"]
  expect tab.is_visible("They keep 15 min for cleaning, and their jobs take 21 min.")
  tab.click("Start cleaning at 19:39")
  expect tab.is_visible("Every job that falls due this week has an owner.")
  expect tab.count(css("nav .count")) == 0
  expect checklist(tab, "Owl") == ["19:39 Mixer", "19:43 Guard", "19:50 Floor"]
}

// Crumb leaves with 1 minute to spare, so the later jobs wouldn't have fit either.
test "what didn't fit is still overflow once its tenant has left, and what came later isn't" {
  var kitchen = bakery()
  kitchen.set_hours(3, Hours { from: 660, to: 780, cleanup: 5 })
  afternoon = Now { day: march(1), time: 780 }
  tab = open_kitchen(kitchen, "manager")
  wait(4h)
  settling.settle(edit kitchen, afternoon)
  kitchen.cancel(1)
  tab.store(:local, "kitchen", json.encode(kitchen))
  expect tab.texts(css(".note :is(strong, p)")) == [
    "Mixer",
    "Guard",
    "Floor",
    "They had already left when these fell due.",
    "Whisk",
    "They keep 5 min for cleaning, and their jobs take 8 min.",
  ]
  expect tab.is_visible("12 jobs due: 8 with an owner, 4 unassigned")
}

test "cleaning is never offered a start before the shift's" {
  var kitchen = bakery()
  kitchen.set_hours(1, Hours { from: 1185, to: 1200, cleanup: 15 })
  tab = open_kitchen(kitchen, "manager")
  expect tab.texts(css(".note button")) == ["Let it go", "Change the shift of Owl"]
}

test "a deep clean with no owner names the shift that's nearest to having time" {
  var kitchen = bakery()
  kitchen.set_hours(2, Hours { from: 360, to: 600, cleanup: 35 })
  tab = open_kitchen(kitchen, "manager")
  expect tab.is_visible("12 jobs due: 10 with an owner, 2 unassigned")
  expect tab.has_text(css("main"), "The nearest is Rye on Monday, Mar 1, with 19 min.")
  tab.click("Change the shift of Rye")
  tab.type("Minutes kept for cleaning", "36")
  tab.click("Save")
  expect tab.is_visible("12 jobs due: 11 with an owner, 1 unassigned")
}

test "two tenants on one machine are a clash, but two in one room aren't" {
  var kitchen = bakery()
  kitchen.book(booking(3, 2, 7, 9, 60, [Mark { item: 2 }]))
  kitchen.book(booking(2, 2, 8, 10, 60, [Mark { item: 1 }]))
  tab = open_kitchen(kitchen, "manager")
  expect tab.texts(css(".clash h3"))
    == ["Owl Tuesday, Mar 2, 07:00–09:00", "Crumb Tuesday, Mar 2, 08:00–10:00"]
  expect tab.texts(css(".clash p")) == ["Both have marked Mixer, so there's no gap to clean in."]
  expect alarm_number(tab) == "2"
}

test "as shifts end, the report says who didn't tick what, and offers no remedy for the past" {
  tab = open_bakery("checklists")
  tab.click("19:49 Mixer Wash · 4 min End of day")
  tab.click(css(`nav a[href$="manager"]`))
  expect tab.count(css(".missed")) == 0
  wait(61m)
  ryes = "Mixer (Allergen wash), Mixer (Deep clean), Guard (Allergen wash), Bench (End of day)"
  expect tab.texts(css(".missed div > small")) == [ryes]
  wait(19h)
  expect tab.texts(css(".missed div > small")) == [
    ryes,
    "Mixer (Between users), Guard (Between users), Whisk (End of day)",
    "Guard (End of day)",
  ]
  expect tab.count(css(".note")) == 1 and tab.texts(css(".note button")) == ["Let it go"]
}

test "a long list of unticked jobs is shown whole, on a desktop and on a phone" {
  set_time_limit(120s)
  tab = open_tab("/?screen=manager")
  tab.resize(each(1280, 360), 740)
  wait(7h)
  ryes = css(".missed li:first-child div > small")
  listed = tab.texts(ryes).join("")
  expect listed.split(',').list().size == 9 and listed.ends_with(", Deck oven (Allergen wash)")
  expect not tab.overflows_horizontally(ryes) and not tab.overflows_horizontally(css("html"))

  // It takes more lines than one.
  expect tab.bounding_box(ryes).height > 30.0
}

fn gaps(tab: BrowserTab) -> List<Text> { tab.texts(css(".gaps")) }

// Owl's floor is unassigned as they leave on Monday at 20:00. Rye's Tuesday is the next to use it.
test "the report says when staff could do each unassigned job, or that it has no gap" {
  (next, expected) = each(
    (some(booking(1, 2, 6, 8, 30, [Mark { item: 5 }])), "between 20:00 and Tuesday at 06:00"),
    (some(booking(3, 2, 0, 8, 60, [Mark { item: 5 }])), "between 20:00 and 24:00"),
    (
      some(booking(1, 16, 6, 8, 30, [Mark { item: 5 }])),
      "between 20:00 and Tuesday, Mar 16 at 06:00",
    ),
    (none, "from 20:00 on"),
  )

  var kitchen = bakery()
  kitchen.cancel(4)
  if next is some(wanted) { kitchen.book(wanted) }
  tab = open_kitchen(kitchen, "manager")
  expect tab.texts(css("main h2"))[0] == "Unassigned"
  expect gaps(tab) == ["Staff could do it {expected}."]
}

// Owl has no time to wash the mixer or its guard for Crumb. Each takes 6 minutes.
test "a job has no gap if its next user overlaps, or comes straight after" {
  (from, expected) = each(
    (1140, "It has no gap for staff to do it in."),
    (1200, "It has no gap for staff to do it in."),
    (1205, "It has no gap that's long enough for staff to do it in."),
    (1206, "Staff could do it between 20:00 and 20:06."),
  )

  var kitchen = bakery()
  kitchen.set_hours(1, Hours { from: 1020, to: 1200, cleanup: 0 })
  id = kitchen.book(booking(2, 1, 21, 23, 60, [Mark { item: 2 }]))
  kitchen.set_hours(id, Hours { from, to: 1380, cleanup: 60 })
  expect gaps(open_kitchen(kitchen, "manager")) == [expected, expected]
}

test "a deep clean could be done whenever in its week no tenant has the thing" {
  var kitchen = bakery()
  kitchen.set_hours(2, Hours { from: 360, to: 645, cleanup: 20 })
  expect gaps(open_kitchen(kitchen, "manager")).last()
    == "Staff could do it between Monday at 00:00 and 06:00, or between Monday at 13:00 and 17:00, or between Monday at 20:00 and Sunday at 24:00."
}

// Owl keeps no time. Sam has time for the floor, whose gap closes first, and then for the mixer.
test "making room for what's unassigned makes room for what staff took, too" {
  var kitchen = bakery()
  kitchen.set_hours(1, Hours { from: 1020, to: 1200, cleanup: 0 })
  kitchen.put_tenant(Tenant { id: 4, name: "Sam", is_staff: true })
  hours = Hours { from: 1200, to: 1215, cleanup: 15 }
  kitchen.book(Booking { tenant: 4, day: march(1), hours, marks: [] })
  tab = open_kitchen(kitchen, "manager")
  expect tab.texts(css(".bills li > *")) == ["Owl", "14 min"]
  expect tab.is_visible("They keep 0 min for cleaning, and their jobs take 21 min.")
  tab.click("Start cleaning at 19:39")
  expect tab.is_visible("12 jobs due: 12 with an owner, 0 unassigned")
  expect tab.count(css(".bills")) == 0
}

test "sharing an automatic sink with an allergen-free tenant is a clash, but a floor isn't" {
  tenant = each(crumb, fig)
  tab = open_tab("/?screen=kitchen")
  add_item(tab, "Hot kitchen", "Surface", "Sink")
  pick_item(tab, "Sink")
  tab.click("Automatic for anyone who uses Hot kitchen")
  show_day(tab, 3)
  book(tab, tenant, "16:00", "18:00", 45, ["Slicer"])
  clash = texts_on(tab, "manager", ".clash :is(h3, p)")
  if tenant == fig {
    expect clash.is_empty()
  } else {
    expect clash == [
      "Mama Tamal Wednesday, Mar 3, 14:30–19:00",
      "Clear Crumb Wednesday, Mar 3, 16:00–18:00",
      "Both use Sink, so there's no gap to clean in.",
    ]
  }
}
