// Allergen washes that a tenant leaves unticked, in the sample kitchen. It's Monday, March 1, at
// 09:00.
import test_tabs { BrowserTab, css, open_tab, wait }
import ../helpers {
  add_staff, alarm_number, book, change_hours, checklist, crumb, owl, reopened_after, show_day,
  texts_on, totals, warnings_for,
}

with test_tabs

fn switch_wash(tab: BrowserTab, tenant: Str, thing: Str) {
  washes = ".docket[aria-label^='{tenant}'] li:has(.occasion-allergen)"
  tab.click(css("{washes} strong", text: thing))
}

test "a tenant's unticked washes warn from the minute that they leave, until they're ticked" {
  set_time_limit(120s)
  tab = open_tab("/")
  wait(89m)
  expect warnings_for(tab, crumb).is_empty()
  wait(1m)
  four = ["Spiral mixer", "Mixer guard", "Mixer bowl", "Deck oven"].map(
    it => "Rye & Shine left on Monday, Mar 1 without ticking off the allergen wash of {it}."
  )
  expect warnings_for(tab, crumb) == four and tab.count(css(".unwashed")) == 4
  tab.click("Copy the checklist for {crumb}")
  expect (tab.copied() else "").lines()[1..5].join("|") == four.map(it => "Warning: {it}").join("|")

  for expected in [four[..3], four[..]] {
    switch_wash(tab, "Rye & Shine", "Deck oven")
    for _ in 0..2 {
      expect totals(tab) == "214 jobs due: 212 with an owner, 2 unassigned"
        and alarm_number(tab) == "2"
      expect warnings_for(tab, crumb) == expected
      tab.reload()
    }
  }
}

const owl_left =
  "Night Owl Pies left on Monday, Mar 1 without ticking off the allergen wash of Deck oven."

fn book_crumb_before_dawn(tab: BrowserTab) {
  show_day(tab, 2)
  book(tab, crumb, "03:00", "04:00", 45, ["Deck oven"])
}

test "a wash that a correction puts on a finished checklist goes on warning" {
  set_time_limit(120s)
  tab = reopened_after(open_tab("/"), 13h + 30m)
  book_crumb_before_dawn(tab)
  expect warnings_for(tab, crumb)
    == ["Deck oven has had no allergen wash since {owl} used it on Monday, Mar 1."]
  show_day(tab, 1)
  change_hours(tab, owl, "17:15", "22:00")
  expect checklist(tab, owl).has("21:15 Deck oven")
  show_day(tab, 2)
  expect warnings_for(tab, crumb) == [owl_left]
}

test "a wash that falls due in a shift's last minute warns once that's over" {
  set_time_limit(120s)
  tab = reopened_after(open_tab("/"), 12h + 59m)
  book_crumb_before_dawn(tab)
  expect warnings_for(tab, crumb).is_empty()
  wait(1m)
  expect warnings_for(tab, crumb) == [owl_left]
}

test "last week's unticked wash is a warning in this week's report, and counts beside Manager" {
  set_time_limit(120s)
  first = open_tab("/")
  add_staff(first, "Sam")
  tab = reopened_after(first, 24h * 7)
  warning = "Mama Tamal left on Sunday, Mar 7 without ticking off the allergen wash of Whisk."
  expect warnings_for(tab, crumb) == [warning]
  expect texts_on(tab, "manager", ".unwashed li") == [warning] and alarm_number(tab) == "3"

  tab.click("Previous week")
  show_day(tab, 7)
  switch_wash(tab, "Mama Tamal", "Whisk")
  tab.click("Back to today")
  expect warnings_for(tab, crumb).is_empty()
  expect texts_on(tab, "manager", ".unwashed").is_empty() and alarm_number(tab) == "2"
}
