// The warnings of allergen washes that are unticked or unassigned, in the sample kitchen. It's
// Monday, March 1, at 09:00.
import test_tabs { BrowserTab, css, open_tab, wait }
import ../helpers {
  add_staff, alarm_number, book, change_hours, checklist, crumb, fig, jobs_to_chase, owl,
  remove_shift, reopened_after, show_day, summary, texts_on, things_with, totals, warnings_for,
}

with test_tabs

fn switch_wash(tab: BrowserTab, tenant: Str, thing: Str) {
  washes = ".docket[aria-label^='{tenant}'] li:has(.occasion-allergen)"
  tab.click(css("{washes} strong", text: thing))
}

test "a tenant's unticked washes warn from the minute that they leave, until they're ticked" {
  set_time_limit(120s)
  tab = open_tab("/")
  wait(89m)
  expect warnings_for(tab, crumb).is_empty()
  wait(1m)
  four = ["Spiral mixer", "Mixer guard", "Mixer bowl", "Deck oven"].map(
    it => "Rye & Shine left on Monday, Mar 1 without ticking off the allergen wash of {it}."
  )
  expect warnings_for(tab, crumb) == four and tab.count(css(".unwashed")) == 4
  tab.click("Copy the checklist for {crumb}")
  expect (tab.copied() else "").lines()[1..5].join("|") == four.map(it => "Warning: {it}").join("|")

  for expected in [four[..3], four[..]] {
    switch_wash(tab, "Rye & Shine", "Deck oven")
    for _ in 0..2 {
      expect totals(tab) == "214 jobs due: 212 with an owner, 2 unassigned"
        and alarm_number(tab) == "2"
      expect warnings_for(tab, crumb) == expected
      tab.reload()
    }
  }
}

const owl_left =
  "Night Owl Pies left on Monday, Mar 1 without ticking off the allergen wash of Deck oven."

fn book_crumb_before_dawn(tab: BrowserTab) {
  show_day(tab, 2)
  book(tab, crumb, "03:00", "04:00", 45, ["Deck oven"])
}

test "a wash that a correction puts on a finished checklist goes on warning" {
  set_time_limit(120s)
  tab = reopened_after(open_tab("/"), 13h + 30m)
  book_crumb_before_dawn(tab)
  expect warnings_for(tab, crumb)
    == ["Deck oven has had no allergen wash since {owl} used it on Monday, Mar 1."]
  show_day(tab, 1)
  change_hours(tab, owl, "17:15", "22:00")
  expect checklist(tab, owl).has("21:15 Deck oven")
  show_day(tab, 2)
  expect warnings_for(tab, crumb) == [owl_left]
}

test "a wash that falls due in a shift's last minute warns once that's over" {
  set_time_limit(120s)
  tab = reopened_after(open_tab("/"), 12h + 59m)
  book_crumb_before_dawn(tab)
  expect warnings_for(tab, crumb).is_empty()
  wait(1m)
  expect warnings_for(tab, crumb) == [owl_left]
}

test "last week's unticked wash is a warning in this week's report, and counts beside Manager" {
  set_time_limit(120s)
  first = open_tab("/")
  add_staff(first, "Sam")
  tab = reopened_after(first, 24h * 7)
  warning = "Mama Tamal left on Sunday, Mar 7 without ticking off the allergen wash of Whisk."
  expect warnings_for(tab, crumb) == [warning]
  expect texts_on(tab, "manager", ".unwashed li") == [warning] and alarm_number(tab) == "3"

  tab.click("Previous week")
  show_day(tab, 7)
  switch_wash(tab, "Mama Tamal", "Whisk")
  tab.click("Back to today")
  expect warnings_for(tab, crumb).is_empty()
  expect texts_on(tab, "manager", ".unwashed").is_empty() and alarm_number(tab) == "2"
}

test "an allergen-free tenant is warned of the washes that fell due after the last user had left" {
  set_time_limit(120s)
  tab = open_tab("/")
  before = checklist(tab, fig)
  wait(7h)
  show_day(tab, 2)
  book(tab, crumb, "06:00", "08:00", 45, ["Slicer"])
  unwashed = ["Slicer", "Slicer blade"].map(
    thing => "{thing} has had no allergen wash since Fig & Fennel used it on Monday, Mar 1."
  )
  expect warnings_for(tab, crumb) == unwashed and tab.count(css(".unwashed")) == 2
  tab.set_printing(true)
  expect unwashed.all(it => tab.is_visible(it)) and not tab.is_visible("Print these checklists")
  tab.set_printing(false)
  tab.click("Copy the checklist for {crumb}")
  expect (tab.copied() else "").lines()[1..3].join("|")
    == unwashed.map(it => "Warning: {it}").join("|")

  show_day(tab, 1)
  expect checklist(tab, fig) == before and before.size == 8 and before[0].starts_with("13:17")
  expect jobs_to_chase(tab) == ["Slicer (Allergen wash), Slicer blade (Allergen wash)"]
  expect totals(tab) == "218 jobs due: 214 with an owner, 4 unassigned"
  expect tab.count(css(".unwashed")) == 0
}

test "there's no warning if they book while the last user is still in" {
  set_time_limit(120s)
  tab = open_tab("/")
  show_day(tab, 2)
  book(tab, crumb, "06:00", "08:00", 45, ["Slicer"])
  expect warnings_for(tab, crumb).is_empty()
  show_day(tab, 1)
  expect things_with(tab, fig, "allergen") == ["Slicer", "Slicer blade"]
  expect summary(tab, fig)[0].starts_with("Start at 13:09")
}

test "last week's unassigned wash is a warning in this week, but is counted only in its own" {
  set_time_limit(120s)
  tab = open_tab("/")
  remove_shift(tab, fig)
  book(tab, crumb, "18:00", "20:00", 45, ["Steel bench"])
  warning = "Steel bench has had no allergen wash since Mama Tamal used it on Sunday, Feb 28."
  expect warnings_for(tab, "{crumb}, 18:00") == [warning] and tab.count(css(".unwashed")) == 1
  expect totals(tab) == "208 jobs due: 206 with an owner, 2 unassigned"
  expect tab.texts(css(".unwashed :is(h3, li)"))
    == ["Clear Crumb Monday, Mar 1, 18:00–20:00", warning]
  expect alarm_number(tab) == "3"

  tab.click("Previous week")
  expect totals(tab) == "215 jobs due: 212 with an owner, 3 unassigned"
  expect tab.texts(css(".note li:has(.occasion-allergen) strong")) == ["Steel bench"]
  expect tab.count(css(".unwashed")) == 0
}
