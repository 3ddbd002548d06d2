// Allergen washes for a tenant who comes on a later day, in the sample kitchen. It's Monday, March
// 1, at 09:00.
import test_tabs { BrowserTab, css, open_tab }
import ../helpers {
  jobs_to_chase, open_shift, owl, remove_shift, rye, show, show_day, summary, tamal, texts_on,
  things_with, totals,
}

with test_tabs

// Returns the kinds of job that a tenant has for one thing.
fn kinds(tab: BrowserTab, tenant: Str, thing: Str) -> List<Text> {
  all = texts_on(tab, "checklists", ".docket[aria-label^='{tenant}'] li :is(strong, .occasion)")
  all.chunks(2).filter(line => line[0] == thing).map(line => line[1])
}

fn whisks_story(tab: BrowserTab) -> List<Text> {
  show(tab, "tonight")
  tab.click(css(".name", text: "Whisk"))
  tab.texts(css(".story li :is(.why, .task > small)"))
}

test "the whisk is washed overnight for Clear Crumb, even for next week" {
  set_time_limit(120s)
  tab = open_tab("/")
  for (day, next) in [(2, "Wednesday, Mar 3"), (4, "Friday, Mar 5"), (7, "Monday, Mar 8")] {
    show_day(tab, day)
    expect kinds(tab, tamal, "Whisk") == ["Allergen wash", "End of day"]
    expect whisks_story(tab)
      == ["Last to use it. Clear Crumb comes next, on {next}, and is allergen-free."]
  }

  expect totals(tab) == "214 jobs due: 212 with an owner, 2 unassigned"
  tab.click("Next week")
  expect totals(tab).starts_with("213 jobs due")
  expect whisks_story(tab) == ["Last to use it."]
  tab.click("Previous week")
  tab.click("Previous week")
  expect whisks_story(tab)
    == ["Last to use it. Clear Crumb comes next, on Monday, Mar 1, and is allergen-free."]
}

test "when time is short, an overnight wash stays and an end-of-day job is overflow" {
  set_time_limit(120s)
  tab = open_tab("/")
  show_day(tab, 2)
  expect summary(tab, tamal)[0].starts_with("Start at 18:17")
  open_shift(tab, tamal)
  tab.type("Minutes kept for cleaning", "60")
  tab.click("Save")
  expect things_with(tab, tamal, "allergen") == ["Whisk"]
  expect jobs_to_chase(tab) == ["Kitchen floor (End of day)"]
}

test "an overnight wash falls to the last user, however many days before" {
  set_time_limit(120s)
  tab = open_tab("/")
  for day in [2, 3] { remove_shift(tab, rye, weekday: day) }
  expect things_with(tab, owl, "allergen") == ["Deck oven"]
  show_day(tab, 2)
  expect things_with(tab, tamal, "allergen")
    == ["Spiral mixer", "Mixer guard", "Mixer bowl", "Whisk"]
  expect totals(tab).starts_with("202 jobs due")
}
