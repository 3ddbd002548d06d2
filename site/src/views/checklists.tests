// Plans change during the day, in the sample kitchen. A test's clock starts at 09:00 on a Monday.
import test_tabs { BrowserTab, css, open_tab, wait }
import ../helpers {
  add_item, alarm_number, book, checklist, crumb, fig, jobs_to_chase, open_shift, owl, pick_item,
  remove_shift, rye, show, show_day, summary, tamal, texts_on, things_with, tick_every_line, totals,
  warnings_for,
}

with test_tabs

fn end_of_day(names: [Str]) -> Text { names.map(name => "{name} (End of day)").join(", ") }

// Everyone who has left by then has ticked everything.
fn at_four_o_clock() -> BrowserTab {
  tab = open_tab("/?screen=checklists")
  wait(7h)
  for tenant in [rye, fig, crumb] { tick_every_line(tab, tenant) }
  tab
}

fn expect_nine_to_chase(tab: BrowserTab) {
  expect summary(tab, rye) == ["Start at 09:51 · 39 min", "All done"]
  expect summary(tab, crumb) == ["Start at 14:33 · 27 min", "All done"]
  expect jobs_to_chase(tab) == [
    end_of_day(["Dough hook", "Maple bench", "Dough sheeter", "Rollers"]),
    end_of_day(["Spiral mixer", "Mixer guard", "Mixer bowl", "Deck oven", "Bakehouse floor"]),
  ]
  expect totals(tab) == "214 jobs due: 203 with an owner, 11 unassigned"
  expect not tab.is_visible("Not ticked off")
}

test "when the evening is canceled, those who have left stay done, even in a copy" {
  set_time_limit(120s)
  tab = at_four_o_clock()
  remove_shift(tab, owl)
  expect_nine_to_chase(tab)
  tab.reload()
  expect_nine_to_chase(tab)

  tab.click("Download a copy")
  phone = open_tab("/?screen=manager", browser: "phone")
  phone.add_file("copy.json", "application/json", tab.downloads()[0].text().bytes)
  phone.click("Open a copy")
  phone.type(css("input[type=file]"), "copy.json")
  phone.click("Replace it")
  expect_nine_to_chase(phone)
}

test "those unassigned jobs go when the evening is booked again, or Undo brings it back" {
  set_time_limit(120s)
  tab = at_four_o_clock()
  before = checklist(tab, owl)
  remove_shift(tab, owl)
  if each(true, false) {
    book(tab, owl, "17:00", "22:00", 75, ["Bakehouse", "Whisk"])
  } else {
    tab.click("Undo")
  }

  expect checklist(tab, owl) == before and things_with(tab, owl, "closing").size == 9
  expect jobs_to_chase(tab).is_empty()
  expect totals(tab) == "214 jobs due: 212 with an owner, 2 unassigned"
}

test "an allergen wash that falls due after its tenant has left is unassigned" {
  set_time_limit(120s)
  tab = at_four_o_clock()
  before = checklist(tab, fig)
  book(tab, crumb, "18:00", "20:00", 45, ["Steel bench"])
  expect checklist(tab, fig) == before and before.size == 8
  expect summary(tab, fig) == ["Start at 13:17 · 43 min", "All done"]
  expect jobs_to_chase(tab) == ["Steel bench (Allergen wash)"]
  expect tab.texts(css(".docket[aria-label^='{crumb}, 18:00'] .unwashed"))
    == ["Steel bench has had no allergen wash since Fig & Fennel used it on Monday, Mar 1."]
  expect things_with(tab, "{crumb}, 18:00", "closing") == ["Steel bench", "Kitchen floor"]
  expect totals(tab) == "217 jobs due: 214 with an owner, 3 unassigned"
}

test "the report and the board say that the tenant had left, and who now closes" {
  set_time_limit(120s)
  tab = open_tab("/")
  wait(7h)
  book(tab, crumb, "18:00", "20:00", 45, ["Steel bench"])
  tab.click(css(".name", text: "Steel bench"))
  expect tab.texts(css(".lane[aria-selected=true] .closer")) == [crumb]
  expect tab.has_text(css(".chase-banner"), "1 job is unassigned: Steel bench (Allergen wash)")
  expect tab.texts(css(".story li .occasion")) == ["End of day", "Allergen wash", "End of day"]
  expect tab.texts(css(".story li .task > :is(p, small)")) == [
    "They left with this job, before plans changed.",
    "Unassigned. Fig & Fennel had already left when it fell due.",
  ]

  open_shift(tab, fig)
  expect tab.texts(css(".outlook"))
    == ["8 jobs, taking 43 min. Another 4 min fell due after they had left, and is unassigned."]
  tab.click("Save")
  expect texts_on(tab, "week", ".today .badge") == ["1 unassigned"]
  expect texts_on(tab, "manager", ".note:first-child :is(h3, li > span, p)") == [
    "Fig & Fennel Monday, Mar 1, 08:30–14:00",
    "Steel bench Hot wash and sanitize, 4 min",
    "Allergen wash",
    "They had already left when this fell due.",
  ]
  expect alarm_number(tab) == "3"
}

test "a finished end-of-day job stands in for a between-users one" {
  set_time_limit(120s)
  tab = at_four_o_clock()
  book(tab, tamal, "18:00", "20:00", 45, ["Steel bench"])
  expect summary(tab, fig) == ["Start at 13:17 · 43 min", "All done"]
  expect totals(tab) == "216 jobs due: 214 with an owner, 2 unassigned"
}

test "a tenant who's still in takes new jobs, and one who has left doesn't, ticks or no ticks" {
  tab = open_tab("/")
  wait(3h)
  remove_shift(tab, owl)
  expect summary(tab, rye) == ["Start at 09:51 · 39 min", "0 of 9 done"]
  expect jobs_to_chase(tab)
    == [end_of_day(["Dough hook", "Maple bench", "Dough sheeter", "Rollers"])]
  expect things_with(tab, crumb, "closing")
    == ["Spiral mixer", "Mixer guard", "Mixer bowl", "Whisk", "Deck oven", "Bakehouse floor"]
  expect totals(tab) == "210 jobs due: 204 with an owner, 6 unassigned"
}

test "before anyone has left, a canceled evening's jobs go to the earlier users" {
  tab = open_tab("/")
  remove_shift(tab, owl)
  expect things_with(tab, rye, "closing")
    == ["Dough hook", "Maple bench", "Dough sheeter", "Rollers"]
  expect totals(tab) == "206 jobs due: 204 with an owner, 2 unassigned"
}

test "a finished allergen wash is kept, and stands in for a between-users job" {
  tab = open_tab("/")
  wait(100m)
  remove_shift(tab, crumb)
  expect summary(tab, rye) == ["Start at 09:51 · 39 min", "0 of 9 done"]
  expect things_with(tab, rye, "allergen")
    == ["Spiral mixer", "Mixer guard", "Mixer bowl", "Deck oven"]
  expect totals(tab).ends_with(", 2 unassigned")
}

// Returns the lines of every checklist in the week that's showing, apart from Night Owl's.
fn others_lines(tab: BrowserTab) -> List<Text> {
  show(tab, "checklists")
  var lines = List<Text>()
  for day in 22..=28 {
    tab.click(css(".day[aria-label$='Feb {day}']"))
    lines.append(tab.texts(css(".docket:not([aria-label^='{owl}']) li.done")))
    expect tab.count(css(".docket li:not(.done)")) == 0
  }

  lines
}

test "removing a tenant leaves the others' past checklists as they were" {
  tab = open_tab("/")
  tab.click("Previous week")
  before = others_lines(tab)
  show(tab, "week")
  tab.click("Change {owl}")
  tab.click("Remove")
  tab.click("Remove them")
  expect others_lines(tab) == before and before.size > 100
  show(tab, "manager")
  expect not tab.is_visible("Not ticked off")
}

test "sharing an automatic sink with an allergen-free tenant is a clash, but a floor isn't" {
  tenant = each(crumb, fig)
  tab = open_tab("/?screen=kitchen")
  add_item(tab, "Hot kitchen", "Surface", "Sink")
  pick_item(tab, "Sink")
  tab.click("Automatic for anyone who uses Hot kitchen")
  show_day(tab, 3)
  book(tab, tenant, "16:00", "18:00", 45, ["Slicer"])
  clash = texts_on(tab, "manager", ".clash :is(h3, p)")
  if tenant == fig {
    expect clash.is_empty()
  } else {
    expect clash == [
      "Mama Tamal Wednesday, Mar 3, 14:30–19:00",
      "Clear Crumb Wednesday, Mar 3, 16:00–18:00",
      "Both use Sink, so there's no gap to clean in.",
    ]
  }
}

// Returns the kinds of job that a tenant has for one thing.
fn kinds(tab: BrowserTab, tenant: Str, thing: Str) -> List<Text> {
  all = texts_on(tab, "checklists", ".docket[aria-label^='{tenant}'] li :is(strong, .occasion)")
  all.chunks(2).filter(line => line[0] == thing).map(line => line[1])
}

fn whisks_story(tab: BrowserTab) -> List<Text> {
  show(tab, "tonight")
  tab.click(css(".name", text: "Whisk"))
  tab.texts(css(".story li :is(.why, .task > small)"))
}

test "the whisk is washed overnight for Clear Crumb, even for next week" {
  set_time_limit(120s)
  tab = open_tab("/")
  for (day, next) in [(2, "Wednesday, Mar 3"), (4, "Friday, Mar 5"), (7, "Monday, Mar 8")] {
    show_day(tab, day)
    expect kinds(tab, tamal, "Whisk") == ["Allergen wash", "End of day"]
    expect whisks_story(tab)
      == ["Last to use it. Clear Crumb comes next, on {next}, and is allergen-free."]
  }

  expect totals(tab) == "214 jobs due: 212 with an owner, 2 unassigned"
  tab.click("Next week")
  expect totals(tab).starts_with("213 jobs due")
  expect whisks_story(tab) == ["Last to use it."]
  tab.click("Previous week")
  tab.click("Previous week")
  expect whisks_story(tab)
    == ["Last to use it. Clear Crumb comes next, on Monday, Mar 1, and is allergen-free."]
}

test "when time is short, an overnight wash stays and an end-of-day job is overflow" {
  tab = open_tab("/")
  show_day(tab, 2)
  expect summary(tab, tamal)[0].starts_with("Start at 18:17")
  open_shift(tab, tamal)
  tab.type("Minutes kept for cleaning", "60")
  tab.click("Save")
  expect things_with(tab, tamal, "allergen") == ["Whisk"]
  expect jobs_to_chase(tab) == ["Kitchen floor (End of day)"]
}

test "an overnight wash falls to the last user, however many days before" {
  tab = open_tab("/")
  for day in [2, 3] { remove_shift(tab, rye, weekday: day) }
  expect things_with(tab, owl, "allergen") == ["Deck oven"]
  show_day(tab, 2)
  expect things_with(tab, tamal, "allergen")
    == ["Spiral mixer", "Mixer guard", "Mixer bowl", "Whisk"]
  expect totals(tab).starts_with("202 jobs due")
}

test "an allergen-free tenant is warned of the washes that fell due after the last user had left" {
  tab = open_tab("/")
  before = checklist(tab, fig)
  wait(7h)
  show_day(tab, 2)
  book(tab, crumb, "06:00", "08:00", 45, ["Slicer"])
  unwashed = ["Slicer", "Slicer blade"].map(
    thing => "{thing} has had no allergen wash since Fig & Fennel used it on Monday, Mar 1."
  )
  expect warnings_for(tab, crumb) == unwashed and tab.count(css(".unwashed")) == 2
  tab.set_printing(true)
  expect unwashed.all(it => tab.is_visible(it)) and not tab.is_visible("Print these checklists")
  tab.set_printing(false)
  tab.click("Copy the checklist for {crumb}")
  expect (tab.copied() else "").lines()[1..3].join("|")
    == unwashed.map(it => "Warning: {it}").join("|")

  show_day(tab, 1)
  expect checklist(tab, fig) == before and before.size == 8 and before[0].starts_with("13:17")
  expect jobs_to_chase(tab) == ["Slicer (Allergen wash), Slicer blade (Allergen wash)"]
  expect totals(tab) == "218 jobs due: 214 with an owner, 4 unassigned"
  expect tab.count(css(".unwashed")) == 0
}

test "there's no warning if they book while the last user is still in" {
  tab = open_tab("/")
  show_day(tab, 2)
  book(tab, crumb, "06:00", "08:00", 45, ["Slicer"])
  expect warnings_for(tab, crumb).is_empty()
  show_day(tab, 1)
  expect things_with(tab, fig, "allergen") == ["Slicer", "Slicer blade"]
  expect summary(tab, fig)[0].starts_with("Start at 13:09")
}

test "last week's unassigned wash is a warning in this week, but is counted only in its own" {
  tab = open_tab("/")
  remove_shift(tab, fig)
  book(tab, crumb, "18:00", "20:00", 45, ["Steel bench"])
  warning = "Steel bench has had no allergen wash since Mama Tamal used it on Sunday, Feb 28."
  expect warnings_for(tab, "{crumb}, 18:00") == [warning] and tab.count(css(".unwashed")) == 1
  expect totals(tab) == "208 jobs due: 206 with an owner, 2 unassigned"
  expect tab.texts(css(".unwashed :is(h3, li)"))
    == ["Clear Crumb Monday, Mar 1, 18:00–20:00", warning]
  expect alarm_number(tab) == "3"

  tab.click("Previous week")
  expect totals(tab) == "215 jobs due: 212 with an owner, 3 unassigned"
  expect tab.texts(css(".note li:has(.occasion-allergen) strong")) == ["Steel bench"]
  expect tab.count(css(".unwashed")) == 0
}

test "a deep clean that's been done stays when another tenant cancels, until it's unticked" {
  set_time_limit(120s)
  tab = open_tab("/?screen=checklists")
  wait(28h + 30m)
  deep_clean = css(".docket[aria-label^='{fig}'] li:last-of-type:has(.occasion-deep) input")
  expect things_with(tab, fig, "deep").last() == "Kitchen floor"
  tab.click(deep_clean)
  remove_shift(tab, tamal, weekday: 2)
  expect things_with(tab, fig, "deep") == ["Kitchen floor"] and tab.is_checked(deep_clean)
  expect things_with(tab, fig, "closing").size == 7
  expect summary(tab, fig) == ["Start at 13:07 · 53 min", "1 of 8 done"]
  expect jobs_to_chase(tab).has("Kitchen floor (End of day)")
  expect texts_on(tab, "deep", ".cleans tbody tr:last-child :is(strong, .tenant-name, .badge)")
    == ["Kitchen floor", fig, "Done"]

  show(tab, "checklists")
  tab.click(deep_clean)
  expect not things_with(tab, fig, "deep").has("Kitchen floor")
  expect things_with(tab, fig, "closing").size == 8
}

fn move(tab: BrowserTab, item: Str, place: Str) {
  pick_item(tab, item)
  tab.type("Inside", place)
}

// Returns which of these things a tenant's form shows as used.
fn used(tab: BrowserTab, tenant: Str, names: [Str]) -> List<Text> {
  open_shift(tab, tenant)
  marked = tab.texts(css(".branch:not([aria-checked=false])"))
  tab.click("Cancel")
  marked.filter(name => names.has(name))
}

test "a mixer that's moved keeps its users, and Undo puts everything back" {
  set_time_limit(120s)
  tab = open_tab("/?screen=manager")
  wait(7h)
  tab.click("Download a copy")
  if each(true, false) {
    move(tab, "Spiral mixer", "Bakehouse › Shaping station")
  } else {
    show(tab, "kitchen")
    tab.drag(css(".rows .name", text: "Spiral mixer"), css(".rows .name", text: "Shaping station"))
  }

  expect tab.texts(css(".rows .name"))[1..3] == ["Mixing station", "Shaping station"]
  expect totals(tab) == "214 jobs due: 212 with an owner, 2 unassigned"
  expect things_with(tab, rye, "allergen")
    == ["Spiral mixer", "Mixer guard", "Mixer bowl", "Deck oven"]
  for (day, tenant) in [(1, crumb), (2, tamal)] {
    show_day(tab, day)
    expect used(tab, tenant, ["Spiral mixer", "Whisk", "Dough hook", "Maple bench"])
      == ["Spiral mixer", "Whisk"]
  }

  tab.click("Undo")
  show(tab, "manager")
  tab.click("Download a copy")
  expect tab.downloads()[1].text() == tab.downloads()[0].text()
}

test "a slicer that's moved gets its new station's duties, but not its users" {
  tab = open_tab("/")
  move(tab, "Slicer", "Hot kitchen › Stove line")
  expect totals(tab).starts_with("216 jobs due")
  show_day(tab, 2)
  expect used(tab, tamal, ["Range", "Slicer", "Slicer blade · automatic"]) == ["Range"]
  expect texts_on(tab, "deep", ".cleans .thing strong").filter(it => it.starts_with("Slicer"))
    == ["Slicer", "Slicer blade"]
}
