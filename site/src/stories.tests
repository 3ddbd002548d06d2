// Whole stories in the sample kitchen, each of which crosses several rules and screens. A test's
// clock starts at 09:00 on Monday, March 1.
import test_tabs { BrowserTab, css, open_tab, role, wait }
import ./helpers {
  add_item, add_staff, alarm_number, bills, book, book_staff, change_hours, checklist, crumb,
  keep_for_cleaning, open_shift, owl, pick_item, remove_shift, reopened_after, rye, set_minutes,
  show_day, summary, tamal, texts_on, things_with, tick_every_line, tick_line, totals, warnings_for,
}

with test_tabs

test "the README's example works on whatever day the page is opened" {
  set_time_limit(120s)
  wait(24h * each(0..7))
  tab = open_tab("/")
  tab.click(css(".day small", text: "Mon"))
  tab.click(css(".name", text: "Mixer guard"))
  expect tab.texts(css(".story li :is(h3, .why, .occasion)")) == [
    "{rye} 05:00–10:30",
    "{crumb} comes next, at 11:00, and is allergen-free.",
    "Allergen wash",
    "{crumb} 11:00–15:00",
    "{owl} comes next, at 17:00.",
    "Between users",
    "{owl} 17:00–22:00",
    "Last to use it.",
    "End of day",
  ]
  expect things_with(tab, owl, "closing").has("Mixer guard")
}

const washed_for_crumb: List<Text> = ["Spiral mixer", "Mixer guard", "Mixer bowl", "Deck oven"]

test "removing a finished shift moves its warnings back to the users before it, until Undo" {
  set_time_limit(120s)
  tab = reopened_after(open_tab("/"), 2h)
  remove_shift(tab, rye)
  expect warnings_for(tab, crumb) == washed_for_crumb.map(thing => {
    user = if thing == "Deck oven" { rye } else { tamal }
    "{thing} has had no allergen wash since {user} used it on Sunday, Feb 28."
  })

  expect totals(tab) == "206 jobs due: 204 with an owner, 2 unassigned" and alarm_number(tab) == "6"
  tab.click("Undo")
  expect warnings_for(tab, crumb) == washed_for_crumb.map(
    thing => "{rye} left on Monday, Mar 1 without ticking off the allergen wash of {thing}."
  )
  expect alarm_number(tab) == "2"
}

test "an allergen-free shift that's wholly inside another is a clash, and has no warning" {
  set_time_limit(120s)
  tab = open_tab("/")
  book(tab, crumb, "19:00", "21:00", 30, ["Deck oven"])
  inside = "{crumb}, 19:00"
  expect warnings_for(tab, inside).is_empty() and checklist(tab, inside) == ["20:57 Deck oven"]
  expect things_with(tab, inside, "handover") == ["Deck oven"]
  expect texts_on(tab, "manager", ".clash p")
    == ["Both have marked Deck oven, so there's no gap to clean in."]
  expect totals(tab) == "215 jobs due: 213 with an owner, 2 unassigned" and alarm_number(tab) == "3"
}

test "a staff shift that's passed to someone else starts over" {
  set_time_limit(120s)
  morning = open_tab("/")
  keep_for_cleaning(morning, rye, 0)
  for name in ["Sam", "Pat"] { add_staff(morning, name) }
  book_staff(morning, "Sam", 1, "10:30", "12:00")
  tab = reopened_after(morning, 150m)
  tick_every_line(tab, "Sam")
  expect checklist(tab, "Sam").size == 8 and bills(tab) == [rye, "24 min"]

  open_shift(tab, "Sam")
  tab.type(css(".fields > :first-child select"), "Pat")
  tab.click("Save")
  expect summary(tab, "Pat") == ["Start at 11:30 · 8 min", "0 of 4 done"]
  expect things_with(tab, "Pat", "handover").size == 4 and warnings_for(tab, crumb).size == 4
  expect bills(tab) == [rye, "8 min"]
  expect totals(tab) == "214 jobs due: 208 with an owner, 6 unassigned"
}

test "a tenant's ticks outlast a longer shift" {
  set_time_limit(120s)
  tab = reopened_after(open_tab("/"), 12h + 50m)
  tick_every_line(tab, owl)
  change_hours(tab, owl, "17:00", "24:00")
  expect checklist(tab, owl).size == 10
  expect summary(tab, owl) == ["Start at 22:55 · 1 h 5 min", "All done"]
}

test "a finished checklist takes today's minutes only once its shift is corrected" {
  set_time_limit(120s)
  tab = reopened_after(open_tab("/"), 13h + 5m)
  set_minutes(tab, "Deck oven", "End of day", 7)
  expect summary(tab, owl)[0].starts_with("Start at 20:55")
  change_hours(tab, owl, "17:15", "22:00")
  expect summary(tab, owl)[0].starts_with("Start at 20:54")
  tab.click("Undo")
  expect summary(tab, owl)[0].starts_with("Start at 20:55")
}

test "a new machine's job is unassigned in a shift that's over, and given out in one that isn't" {
  set_time_limit(120s)
  tab = reopened_after(open_tab("/"), 2h)
  before = checklist(tab, rye)
  add_item(tab, "Bakehouse", "Machine", "Proofer")
  expect checklist(tab, rye) == before and before.size == 9
  expect checklist(tab, owl).last() == "21:57 Proofer"
  expect texts_on(tab, "manager", ".note:first-child :is(h3, strong, .occasion, p)") == [
    "{rye} Monday, Mar 1, 05:00–10:30",
    "Proofer",
    "Between users",
    "They had already left when this fell due.",
  ]
  expect totals(tab) == "225 jobs due: 220 with an owner, 5 unassigned"
}

test "a deep clean that's pushed off a ticked checklist goes to no other tenant" {
  set_time_limit(120s)
  tab = reopened_after(open_tab("/"), 12h)
  expect things_with(tab, owl, "deep") == ["Deck oven"]
  tick_line(tab, owl, 1)
  show_day(tab, 2)
  book(tab, crumb, "03:00", "04:00", 30, ["Mixing station", "Deck oven"])
  show_day(tab, 1)
  expect summary(tab, owl) == ["Start at 21:00 · 1 h", "1 of 14 done"]
  expect things_with(tab, owl, "deep").is_empty()
  expect texts_on(tab, "deep", ".cleans tr:has(.badge.danger) strong") == ["Deck oven"]
  expect totals(tab) == "225 jobs due: 222 with an owner, 3 unassigned"
}

fn checked(tab: BrowserTab) -> List<Text> { tab.texts(css(".branch[aria-checked=true]")) }

test "a station with only an automatic sink keeps its room's floor in use until it's unmarked" {
  set_time_limit(120s)
  tab = open_tab("/")
  add_item(tab, "Bakehouse", "Station", "Wash-up")
  add_item(tab, "Wash-up", "Surface", "Sink")
  pick_item(tab, "Sink")
  tab.click("Automatic for anyone who uses Wash-up")

  open_shift(tab, owl)
  for name in ["Mixing station", "Mixing station", "Shaping station", "Deck oven"] {
    tab.click(role(:checkbox, name))
  }

  expect checked(tab) == ["Bakehouse floor · automatic", "Wash-up", "Sink · automatic"]
  tab.click(role(:checkbox, "Wash-up"))
  expect checked(tab).is_empty() and tab.is_visible("Mark at least one thing to use.")
  tab.click(role(:checkbox, "Wash-up"))
  tab.click("Save")
  expect checklist(tab, owl) == ["21:27 Bakehouse floor", "21:37 Bakehouse floor", "21:57 Sink"]
  expect things_with(tab, owl, "deep") == ["Bakehouse floor"]
}
