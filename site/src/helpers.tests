// A kitchen that's small enough to plan by hand. A test's clock starts on Monday, March 1, 2027.
//
//   Bakery     wipe 2, allergen wash 6, wash 4     Rye    Mon 06-10, 45 min, all but the whisk
//     Mixer    deep clean 20                       Crumb  Mon 11-13, 15 min, the mixer
//       Guard  automatic, soak 7 at the day's end  Owl    Mon 17-20, 15 min, the mixer but no whisk
//       Whisk                                      Rye    Tue 06-08, 30 min, the bench
//     Bench
//     Floor    automatic, only a mop of 10         Crumb is allergen-free.
import json
import test_tabs { BrowserTab, css, open_tab, role, wait }
import time { Date }
import ./rules/changes
import ./rules/chores { Chore }
import ./rules/duties { Duty, Rule, Rules }
import ./rules/hours { Hours, Now }
import ./rules/kitchen { Booking, Kitchen, Refusal, Tenant }
import ./rules/marks { Mark }
import ./rules/outline { Item }
import ./rules/plan
import ./rules/settling

fn duty(task: Str, minutes: Int) -> Rule { :set(Duty { task, minutes }) }

// The ids of the bakery's tenants, and of their shifts.
pub const rye_id = 1
pub const crumb_id = 2
pub const owl_id = 3
pub const sam_id = 4  // A test may add Sam as staff.

pub const owls_shift = 1
pub const ryes_shift = 2
pub const crumbs_shift = 3
pub const ryes_tuesday = 4

// Small numbers for drawn inputs.
pub type Few = Int where 0 <= it <= 2
pub type UpTo3 = Int where 0 <= it <= 3
pub type UpTo4 = Int where 0 <= it <= 4
pub type UpTo7 = Int where 0 <= it <= 7

pub fn march(day: Int) -> Date { Date { year: 2027, month: 3, day } }

// A time on Monday, March 1.
pub fn at(hour: Int, minute: Int = 0) -> Now { Now { day: march(1), time: hour * 60 + minute } }

pub fn booking(tenant: Int, day: Int, from: Int, to: Int, cleanup: Int, marks: [Mark]) -> Booking {
  Booking { tenant, day: march(day), hours: Hours { from: from * 60, to: to * 60, cleanup }, marks }
}

pub fn bakery() -> Kitchen {
  usual = Rules {
    handover: duty("Wipe", 2),
    allergen: duty("Hot wash", 6),
    closing: duty("Wash", 4),
  }

  soak = Rules { closing: duty("Soak", 7), deep: :exempt }
  mop = Rules { handover: :exempt, allergen: :exempt, closing: duty("Mop", 10) }
  degrease = Rules { deep: duty("Degrease", 20) }

  var kitchen = Kitchen()
  kitchen.put_item(Item { id: 1, kind: :room, name: "Bakery", rules: usual })
  kitchen.put_item(Item { id: 2, parent: 1, kind: :machine, name: "Mixer", rules: degrease })
  kitchen.put_item(Item {
    id: 3,
    parent: 2,
    kind: :part,
    name: "Guard",
    rules: soak,
    is_automatic: true,
  })

  kitchen.put_item(Item {
    id: 4,
    parent: 2,
    kind: :part,
    name: "Whisk",
    rules: Rules { deep: :exempt },
  })

  kitchen.put_item(Item { id: 5, parent: 1, kind: :surface, name: "Bench" })
  kitchen.put_item(Item {
    id: 6,
    parent: 1,
    kind: :surface,
    name: "Floor",
    rules: mop,
    is_automatic: true,
  })

  kitchen.put_tenant(Tenant { id: 1, name: "Rye" })
  kitchen.put_tenant(Tenant { id: 2, name: "Crumb", color: 1, is_allergen_free: true })
  kitchen.put_tenant(Tenant { id: 3, name: "Owl", color: 2 })

  no_whisk = Mark { item: 4, is_used: false }
  kitchen.book(booking(3, 1, 17, 20, 15, [Mark { item: 2 }, no_whisk]))
  kitchen.book(booking(1, 1, 6, 10, 45, [Mark { item: 1 }, no_whisk]))
  kitchen.book(booking(2, 1, 11, 13, 15, [Mark { item: 2 }]))
  kitchen.book(booking(1, 2, 6, 8, 30, [Mark { item: 5 }]))
  kitchen
}

pub fn bakery_at(hour: Int) -> Kitchen {
  var kitchen = bakery()
  settling.settle(edit kitchen, at(hour))
  kitchen
}

// Returns the jobs that show beside a shift, at an hour on Monday.
pub fn jobs_at(take kitchen: Kitchen, id: Int, hour: Int) -> Text {
  settling.settle(edit kitchen, at(hour))
  timed_jobs(plan.for_week(kitchen, march(1)).chores().filter(chore => chore.stay().shift.id == id))
}

pub fn timed_jobs(chores: [Chore]) -> Text {
  chores
    .map(it => {
      start = it.slot.map(slot => hours.clock(slot.start)) else "unassigned"
      "{start} {it.thing.item.name} {it.job.occasion.name}"
    })
    .join(", ")
}

// Makes a change as the page does.
pub fn change(edit kitchen: Kitchen, now: Now, make_change: fn(edit Kitchen) fails Refusal) {
  changes.bring_up_to_date(edit kitchen, now)
  kitchen = changes.changed(kitchen, now, make_change)
}

// Returns the kitchen that the page shows once Undo or Redo has brought back a version.
pub fn after_undo(version: Kitchen, present: Kitchen, now: Now) -> Kitchen {
  var saved = changes.restored(version, present, now)
  changes.bring_up_to_date(edit saved, now)
  saved
}

// The sample kitchen's tenants, as the page names them. These are their hours on a Monday.
pub const rye = "Rye & Shine"     // 05:00-10:30
pub const fig = "Fig & Fennel"    // 08:30-14:00
pub const crumb = "Clear Crumb"   // 11:00-15:00, allergen-free
pub const owl = "Night Owl Pies"  // 17:00-22:00
pub const tamal = "Mama Tamal"    // They aren't in.

pub fn open_kitchen(kitchen: Kitchen, screen: Str) -> BrowserTab {
  tab = open_tab("/?screen={screen}")
  tab.store(:local, "kitchen", json.encode(kitchen))
  tab.reload()
  tab
}

pub fn open_bakery(screen: Str) -> BrowserTab { open_kitchen(bakery(), screen) }

// The page is closed meanwhile, which is quicker than drawing it each minute.
pub fn reopened_after(tab: BrowserTab, delay: Duration) -> BrowserTab {
  tab.close()
  wait(delay)
  open_tab("/")
}

// Returns a tenant's checklist for the day that's showing, as times and things.
pub fn checklist(tab: BrowserTab, tenant: Str) -> List<Text> {
  tab.click(css(`nav a[href$="checklists"]`))
  docket = ".docket[aria-label^='{tenant}'] li"
  things = tab.texts(css("{docket} strong"))
  times = tab.texts(css("{docket} time"))
  List.filled_by(things.size, i => "{times[i]} {things[i]}")
}

pub fn show(tab: BrowserTab, screen: Str) { tab.click(css(`nav a[href$="` + screen + `"]`)) }

pub fn show_day(tab: BrowserTab, day: Int) {
  show(tab, "checklists")
  tab.click(css(".day[aria-label$=' {day}']"))
}

pub fn texts_on(tab: BrowserTab, screen: Str, selector: Str) -> List<Text> {
  show(tab, screen)
  tab.texts(css(selector))
}

pub fn totals(tab: BrowserTab) -> Text {
  texts_on(tab, "manager", "main > header hgroup p").join("")
}

// The number beside "Manager", which is empty if there's none.
pub fn alarm_number(tab: BrowserTab) -> Text { tab.texts(css("nav .count")).join("") }

pub fn summary(tab: BrowserTab, tenant: Str) -> List<Text> {
  texts_on(tab, "checklists", ".docket[aria-label^='{tenant}'] .summary > span")
}

// Returns the things on a tenant's checklist that have a job of this kind.
pub fn things_with(tab: BrowserTab, tenant: Str, occasion: Str) -> List<Text> {
  texts_on(tab, "checklists", ".docket[aria-label^='{tenant}'] li:has(.occasion-{occasion}) strong")
}

pub fn jobs_to_chase(tab: BrowserTab) -> List<Text> {
  texts_on(tab, "checklists", ".chase-note")
    .map(line => line.replace("Unassigned, and reported to the manager: ", ""))
}

pub fn warnings_for(tab: BrowserTab, tenant: Str) -> List<Text> {
  texts_on(tab, "checklists", ".docket[aria-label^='{tenant}'] .unwashed")
}

pub fn open_shift(tab: BrowserTab, tenant: Str) {
  show(tab, "tonight")
  tab.click(css(".bar[aria-label*='{tenant}']"))
}

// Monday is weekday 1. This goes by the Week screen, since Tonight moves a test to Chromium, which
// is much slower.
pub fn remove_shift(tab: BrowserTab, tenant: Str, weekday: Int = 1) {
  show(tab, "week")
  tab.click(css(".column:nth-child({weekday}) .stay strong", text: tenant))
  tab.click("Remove")
}

pub fn keep_for_cleaning(tab: BrowserTab, tenant: Str, minutes: Int) {
  open_shift(tab, tenant)
  tab.type("Minutes kept for cleaning", "{minutes}")
  tab.click("Save")
}

pub fn change_hours(tab: BrowserTab, name: Str, from: Str, until: Str) {
  open_shift(tab, name)
  tab.type("From", from)
  tab.type("Until", until)
  tab.click("Save")
}

pub fn tick_line(tab: BrowserTab, name: Str, line: Int) {
  tab.click(css(".docket[aria-label^='{name}'] li:nth-child({line}) input"))
}

pub fn tick_every_line(tab: BrowserTab, name: Str) {
  for line in 1..=checklist(tab, name).size { tick_line(tab, name, line) }
}

// Opens an item's editor on the Kitchen screen.
pub fn pick_item(tab: BrowserTab, name: Str) {
  show(tab, "kitchen")
  tab.click(css(".rows .name", text: name))
}

pub fn add_item(tab: BrowserTab, place: Str, kind: Str, name: Str) {
  pick_item(tab, place)
  tab.type("Kind", kind)
  tab.type("Add to {place}", name)
  tab.press("enter")
}

pub fn set_minutes(tab: BrowserTab, item: Str, occasion: Str, minutes: Int) {
  pick_item(tab, item)
  tab.type("{occasion}: minutes", "{minutes}")
  tab.press("enter")
}

pub fn book(tab: BrowserTab, tenant: Str, from: Str, until: Str, cleanup: Int, marks: [Str]) {
  show(tab, "tonight")
  tab.click("Book a shift")
  tab.type(css(".fields > :first-child select"), tenant)
  tab.type("From", from)
  tab.type("Until", until)
  tab.type("Minutes kept for cleaning", "{cleanup}")
  for name in marks { tab.click(role(:checkbox, name)) }
  tab.click("Save")
}

pub fn add_staff(tab: BrowserTab, name: Str) {
  show(tab, "week")
  tab.click("Add a member of staff")
  tab.type("Name", name)
  tab.click("Save")
}

pub fn fill_in(tab: BrowserTab, name: Str, day: Int, from: Str, until: Str) {
  show(tab, "week")
  tab.click(css(".add[aria-label$=' {day}']"))
  tab.type("Tenant or staff", name)
  tab.type("From", from)
  tab.type("Until", until)
}

pub fn book_staff(tab: BrowserTab, name: Str, day: Int, from: Str, until: Str) {
  fill_in(tab, name, day, from, until)
  tab.click("Save")
}

pub fn balances(tab: BrowserTab) -> List<Text> { texts_on(tab, "deep", ".accounts tbody tr") }

pub fn bills(tab: BrowserTab) -> List<Text> { texts_on(tab, "manager", ".bills :is(li > *, p)") }
