// Editing the outline once a tenant has left, in the sample kitchen. It's Monday, March 1, at
// 09:00.
import test_tabs { BrowserTab, css, open_tab }
import ../helpers {
  add_staff, balances, bills, book_staff, checklist, open_shift, reopened_after, show, summary,
  texts_on, totals,
}

with test_tabs

const owl = "Night Owl Pies"

fn with_owl_keeping(minutes: Int) -> BrowserTab {
  tab = open_tab("/")
  open_shift(tab, owl)
  tab.type("Minutes kept for cleaning", "{minutes}")
  tab.click("Save")
  tab
}

fn set_minutes(tab: BrowserTab, item: Str, occasion: Str, minutes: Int) {
  show(tab, "kitchen")
  tab.click(css(".rows .name", text: item))
  tab.type("{occasion}: minutes", "{minutes}")
  tab.press("enter")
}

test "a duty that's made longer leaves a finished checklist as it ended, and bills nobody" {
  set_time_limit(120s)
  morning = with_owl_keeping(40)
  add_staff(morning, "Sam")
  book_staff(morning, "Sam", 1, "22:00", "23:00")
  ended = checklist(morning, owl)
  expect ended.size == 9 and ended[8] == "21:50 Bakehouse floor"
  for line in 1..=9 {
    morning.click(css(".docket[aria-label^='{owl}'] li:nth-child({line}) input"))
  }

  tab = reopened_after(morning, 13h + 5m)
  set_minutes(tab, "Deck oven", "End of day", 7)
  for _ in 0..2 {
    expect checklist(tab, owl) == ended and checklist(tab, "Sam").is_empty()
    expect summary(tab, owl) == ["Start at 21:20 · 40 min", "All done"] and bills(tab).is_empty()
    expect totals(tab) == "214 jobs due: 210 with an owner, 4 unassigned"
    tab.reload()
  }
}

test "a deep clean that's made longer stays done in a past week, and counts as it did" {
  set_time_limit(120s)
  tab = open_tab("/")
  tab.click("Previous week")
  before = balances(tab)
  set_minutes(tab, "Kitchen floor", "Deep clean", 90)
  expect texts_on(tab, "deep", ".cleans tbody tr:last-child td:nth-child(n + 3)")
    == ["20 min", "Mama Tamal", "Wed 18:40", "Done"]
  expect balances(tab) == before and tab.texts(css(".accounts td strong"))[1] == "Owes 9 min"
  expect totals(tab) == "214 jobs due: 212 with an owner, 2 unassigned"
  tab.click("Back to today")
  expect totals(tab) == "214 jobs due: 211 with an owner, 3 unassigned"
}
