// Editing the outline once a tenant has left, in the sample kitchen. It's Monday, March 1, at
// 09:00.
import json
import test_tabs { BrowserTab, css, open_tab }
import ../helpers {
  add_staff, bakery, balances, bills, book_staff, booking, checklist, keep_for_cleaning, march, owl,
  pick_item, reopened_after, set_minutes, show, summary, texts_on, tick_every_line, totals,
}
import ../rules/duties { Duty, Rules }
import ../rules/hours { Hours }
import ../rules/kitchen { Finished, Held, JobId, Kitchen, Listed, Logbook, Tenant }
import ../rules/outline { Item }

with test_tabs

test "a duty that's made longer leaves a finished checklist as it ended, and bills nobody" {
  set_time_limit(120s)
  morning = open_tab("/")
  keep_for_cleaning(morning, owl, 40)
  add_staff(morning, "Sam")
  book_staff(morning, "Sam", 1, "22:00", "23:00")
  ended = checklist(morning, owl)
  expect ended.size == 9 and ended[8] == "21:50 Bakehouse floor"
  tick_every_line(morning, owl)

  tab = reopened_after(morning, 13h + 5m)
  set_minutes(tab, "Deck oven", "End of day", 7)
  for _ in 0..2 {
    expect checklist(tab, owl) == ended and checklist(tab, "Sam").is_empty()
    expect summary(tab, owl) == ["Start at 21:20 · 40 min", "All done"] and bills(tab).is_empty()
    expect totals(tab) == "214 jobs due: 210 with an owner, 4 unassigned"
    tab.reload()
  }
}

test "a deep clean that's made longer stays done in a past week, and counts as it did" {
  set_time_limit(120s)
  tab = open_tab("/")
  tab.click("Previous week")
  before = balances(tab)
  set_minutes(tab, "Kitchen floor", "Deep clean", 90)
  expect texts_on(tab, "deep", ".cleans tbody tr:last-child td:nth-child(n + 3)")
    == ["20 min", "Mama Tamal", "Wed 18:40", "Done"]
  expect balances(tab) == before and tab.texts(css(".accounts td strong"))[1] == "Owes 9 min"
  expect totals(tab) == "214 jobs due: 212 with an owner, 2 unassigned"
  tab.click("Back to today")
  expect totals(tab) == "214 jobs due: 211 with an owner, 3 unassigned"
}

fn remove_mixer(tab: BrowserTab) {
  pick_item(tab, "Spiral mixer")
  tab.click("Remove Spiral mixer")
}

fn shorten_duties(tab: BrowserTab) {
  set_minutes(tab, "Deck oven", "End of day", 1)
  set_minutes(tab, "Bakehouse floor", "End of day", 5)
}

test "overflow is still billed once the outline frees some minutes, by its duty's minutes" {
  set_time_limit(120s)
  morning = open_tab("/")
  keep_for_cleaning(morning, owl, 30)
  add_staff(morning, "Sam")
  book_staff(morning, "Sam", 1, "23:00", "24:00")
  tab = reopened_after(morning, 13h + 5m)
  overflow = "Overflow from {owl}, Monday, Mar 1"
  remove_mixer(tab)
  expect bills(tab) == [owl, "10 min"] and tab.texts(css(".staffed li small")) == [overflow]
  tab.click("Undo")
  shorten_duties(tab)
  expect bills(tab) == [owl, "5 min"] and tab.texts(css(".staffed li small")) == [overflow]
}

test "with no staff, it still reads as overflow in the report and in its thing's story" {
  set_time_limit(120s)
  morning = open_tab("/")
  keep_for_cleaning(morning, owl, 30)
  tab = reopened_after(morning, 13h + 5m)
  card = ".note:first-child :is(h3, strong, p)"
  heading: List<Text> = ["{owl} Monday, Mar 1, 17:00–22:00", "Bakehouse floor"]
  remove_mixer(tab)
  expect texts_on(tab, "manager", card)
    == heading + ["This didn't fit in the 30 min that they kept for cleaning."]
  show(tab, "tonight")
  tab.click(css(".name", text: "Bakehouse floor"))
  expect tab.texts(css(".story .unassigned p"))
    == ["Unassigned. It didn't fit in the cleaning time that {owl} kept."]

  tab.click("Undo")
  shorten_duties(tab)
  expect texts_on(tab, "manager", card)
    == heading + ["They keep 30 min for cleaning, and their jobs take 35 min."]
}

// As an earlier version saved the bakery at 23:00. Owl left with all three of their jobs. Then the
// guard's was made a minute longer, which pushed out the floor, and Sam mopped it at their cost.
fn saved_without_minutes() -> Kitchen {
  var kitchen = bakery()
  kitchen.set_hours(1, Hours { from: 1020, to: 1200, cleanup: 21 })
  kitchen.finish(1, Finished {
    checklist: [2, 3, 6].map(thing => Listed { thing, occasion: :closing }),
    overflow: [],
  })

  guard = Rules { closing: :set(Duty { task: "Soak", minutes: 8 }), deep: :exempt }
  kitchen.put_item(Item { ..kitchen.outline.items[2], rules: guard })
  kitchen.put_tenant(Tenant { id: 4, name: "Sam", is_staff: true })
  floor = JobId { monday: march(1), shift: 1, thing: 6, occasion: :closing }
  kitchen.set_log(kitchen.book(booking(4, 1, 21, 22, 60, [])), Logbook {
    open_from: 1320,
    held: [Held { job: floor, start: 1260, was_billed: true, is_kept: true }],
  })

  kitchen
}

test "a checklist that was saved without minutes keeps those that it showed, and isn't billed" {
  kitchen = saved_without_minutes()
  expect json.encode(kitchen).contains(`"checklist":[{"thing":2,"occasion":"closing"},`)
  tab = reopened_after(open_tab("/"), 14h)
  tab.store(:local, "kitchen", json.encode(kitchen))
  tab.reload()
  for minutes in [8, 30, 1] {
    set_minutes(tab, "Guard", "End of day", minutes)
    tab.reload()
    expect checklist(tab, "Owl") == ["19:48 Mixer", "19:52 Guard"]
    expect checklist(tab, "Sam") == ["21:00 Floor"] and bills(tab) == ["Nobody is billed."]
  }
}
