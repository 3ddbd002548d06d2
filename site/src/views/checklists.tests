// Plans change during the day, in the sample kitchen. A test's clock starts at 09:00 on a Monday.
import test_tabs { BrowserTab, css, open_tab, wait }
import ../helpers {
  alarm_number, book, checklist, crumb, fig, jobs_to_chase, open_shift, owl, remove_shift, rye,
  show, summary, tamal, texts_on, things_with, tick_every_line, totals,
}

with test_tabs

fn end_of_day(names: [Str]) -> Text { names.map(name => "{name} (End of day)").join(", ") }

// Everyone who has left by then has ticked everything.
fn at_four_o_clock() -> BrowserTab {
  tab = open_tab("/?screen=checklists")
  wait(7h)
  for tenant in [rye, fig, crumb] { tick_every_line(tab, tenant) }
  tab
}

fn expect_nine_to_chase(tab: BrowserTab) {
  expect summary(tab, rye) == ["Start at 09:51 · 39 min", "All done"]
  expect summary(tab, crumb) == ["Start at 14:33 · 27 min", "All done"]
  expect jobs_to_chase(tab) == [
    end_of_day(["Dough hook", "Maple bench", "Dough sheeter", "Rollers"]),
    end_of_day(["Spiral mixer", "Mixer guard", "Mixer bowl", "Deck oven", "Bakehouse floor"]),
  ]
  expect totals(tab) == "214 jobs due: 203 with an owner, 11 unassigned"
  expect not tab.is_visible("Not ticked off")
}

test "when the evening is canceled, those who have left stay done, even in a copy" {
  set_time_limit(120s)
  tab = at_four_o_clock()
  remove_shift(tab, owl)
  expect_nine_to_chase(tab)
  tab.reload()
  expect_nine_to_chase(tab)

  tab.click("Download a copy")
  phone = open_tab("/?screen=manager", browser: "phone")
  phone.add_file("copy.json", "application/json", tab.downloads()[0].text().bytes)
  phone.click("Open a copy")
  phone.type(css("input[type=file]"), "copy.json")
  phone.click("Replace it")
  expect_nine_to_chase(phone)
}

test "those unassigned jobs go when the evening is booked again, or Undo brings it back" {
  set_time_limit(120s)
  tab = at_four_o_clock()
  before = checklist(tab, owl)
  remove_shift(tab, owl)
  if each(true, false) {
    book(tab, owl, "17:00", "22:00", 75, ["Bakehouse", "Whisk"])
  } else {
    tab.click("Undo")
  }

  expect checklist(tab, owl) == before and things_with(tab, owl, "closing").size == 9
  expect jobs_to_chase(tab).is_empty()
  expect totals(tab) == "214 jobs due: 212 with an owner, 2 unassigned"
}

test "an allergen wash that falls due after its tenant has left is unassigned" {
  set_time_limit(120s)
  tab = at_four_o_clock()
  before = checklist(tab, fig)
  book(tab, crumb, "18:00", "20:00", 45, ["Steel bench"])
  expect checklist(tab, fig) == before and before.size == 8
  expect summary(tab, fig) == ["Start at 13:17 · 43 min", "All done"]
  expect jobs_to_chase(tab) == ["Steel bench (Allergen wash)"]
  expect tab.texts(css(".docket[aria-label^='{crumb}, 18:00'] .unwashed"))
    == ["Steel bench has had no allergen wash since Fig & Fennel used it on Monday, Mar 1."]
  expect things_with(tab, "{crumb}, 18:00", "closing") == ["Steel bench", "Kitchen floor"]
  expect totals(tab) == "217 jobs due: 214 with an owner, 3 unassigned"
}

test "the report and the board say that the tenant had left, and who now closes" {
  set_time_limit(120s)
  tab = open_tab("/")
  wait(7h)
  book(tab, crumb, "18:00", "20:00", 45, ["Steel bench"])
  tab.click(css(".name", text: "Steel bench"))
  expect tab.texts(css(".lane[aria-selected=true] .closer")) == [crumb]
  expect tab.has_text(css(".chase-banner"), "1 job is unassigned: Steel bench (Allergen wash)")
  expect tab.texts(css(".story li .occasion")) == ["End of day", "Allergen wash", "End of day"]
  expect tab.texts(css(".story li .task > :is(p, small)")) == [
    "They left with this job, before plans changed.",
    "Unassigned. Fig & Fennel had already left when it fell due.",
  ]

  open_shift(tab, fig)
  expect tab.texts(css(".outlook"))
    == ["8 jobs, taking 43 min. Another 4 min fell due after they had left, and is unassigned."]
  tab.click("Save")
  expect texts_on(tab, "week", ".today .badge") == ["1 unassigned"]
  expect texts_on(tab, "manager", ".note:first-child :is(h3, li > span, p)") == [
    "Fig & Fennel Monday, Mar 1, 08:30–14:00",
    "Steel bench Hot wash and sanitize, 4 min",
    "Allergen wash",
    "They had already left when this fell due.",
  ]
  expect alarm_number(tab) == "3"
}

test "a finished end-of-day job stands in for a between-users one" {
  set_time_limit(120s)
  tab = at_four_o_clock()
  book(tab, tamal, "18:00", "20:00", 45, ["Steel bench"])
  expect summary(tab, fig) == ["Start at 13:17 · 43 min", "All done"]
  expect totals(tab) == "216 jobs due: 214 with an owner, 2 unassigned"
}

test "a tenant who's still in takes new jobs, and one who has left doesn't, ticks or no ticks" {
  set_time_limit(120s)
  tab = open_tab("/")
  wait(3h)
  remove_shift(tab, owl)
  expect summary(tab, rye) == ["Start at 09:51 · 39 min", "0 of 9 done"]
  expect jobs_to_chase(tab)
    == [end_of_day(["Dough hook", "Maple bench", "Dough sheeter", "Rollers"])]
  expect things_with(tab, crumb, "closing")
    == ["Spiral mixer", "Mixer guard", "Mixer bowl", "Whisk", "Deck oven", "Bakehouse floor"]
  expect totals(tab) == "210 jobs due: 204 with an owner, 6 unassigned"
}

test "before anyone has left, a canceled evening's jobs go to the earlier users" {
  set_time_limit(120s)
  tab = open_tab("/")
  remove_shift(tab, owl)
  expect things_with(tab, rye, "closing")
    == ["Dough hook", "Maple bench", "Dough sheeter", "Rollers"]
  expect totals(tab) == "206 jobs due: 204 with an owner, 2 unassigned"
}

test "a finished allergen wash is kept, and stands in for a between-users job" {
  set_time_limit(120s)
  tab = open_tab("/")
  wait(100m)
  remove_shift(tab, crumb)
  expect summary(tab, rye) == ["Start at 09:51 · 39 min", "0 of 9 done"]
  expect things_with(tab, rye, "allergen")
    == ["Spiral mixer", "Mixer guard", "Mixer bowl", "Deck oven"]
  expect totals(tab).ends_with(", 2 unassigned")
}

// Returns the lines of every checklist in the week that's showing, apart from Night Owl's.
fn others_lines(tab: BrowserTab) -> List<Text> {
  show(tab, "checklists")
  var lines = List<Text>()
  for day in 22..=28 {
    tab.click(css(".day[aria-label$='Feb {day}']"))
    lines.append(tab.texts(css(".docket:not([aria-label^='{owl}']) li.done")))
    expect tab.count(css(".docket li:not(.done)")) == 0
  }

  lines
}

test "removing a tenant leaves the others' past checklists as they were" {
  set_time_limit(120s)
  tab = open_tab("/")
  tab.click("Previous week")
  before = others_lines(tab)
  show(tab, "week")
  tab.click("Change {owl}")
  tab.click("Remove")
  tab.click("Remove them")
  expect others_lines(tab) == before and before.size > 100
  show(tab, "manager")
  expect not tab.is_visible("Not ticked off")
}

test "a deep clean that's been done stays when another tenant cancels, until it's unticked" {
  set_time_limit(120s)
  tab = open_tab("/?screen=checklists")
  wait(28h + 30m)
  deep_clean = css(".docket[aria-label^='{fig}'] li:last-of-type:has(.occasion-deep) input")
  expect things_with(tab, fig, "deep").last() == "Kitchen floor"
  tab.click(deep_clean)
  remove_shift(tab, tamal, weekday: 2)
  expect things_with(tab, fig, "deep") == ["Kitchen floor"] and tab.is_checked(deep_clean)
  expect things_with(tab, fig, "closing").size == 7
  expect summary(tab, fig) == ["Start at 13:07 · 53 min", "1 of 8 done"]
  expect jobs_to_chase(tab).has("Kitchen floor (End of day)")
  expect texts_on(tab, "deep", ".cleans tbody tr:last-child :is(strong, .tenant-name, .badge)")
    == ["Kitchen floor", fig, "Done"]

  show(tab, "checklists")
  tab.click(deep_clean)
  expect not things_with(tab, fig, "deep").has("Kitchen floor")
  expect things_with(tab, fig, "closing").size == 8
}
