// Staff in the sample kitchen, whose hours are in checklists.tests. It's Monday, March 1, at 09:00.
import test_tabs { BrowserTab, css, open_tab, role }
import ../helpers { open_shift, show, texts_on, totals }

with test_tabs

fn add_staff(tab: BrowserTab, name: Str) {
  show(tab, "week")
  tab.click("Add a member of staff")
  tab.type("Name", name)
  tab.click("Save")
}

fn open_with_sam() -> BrowserTab {
  tab = open_tab("/?screen=week")
  add_staff(tab, "Sam")
  tab
}

fn fill_in(tab: BrowserTab, name: Str, day: Int, from: Str, until: Str) {
  show(tab, "week")
  tab.click(css(".add[aria-label$=' {day}']"))
  tab.type("Tenant or staff", name)
  tab.type("From", from)
  tab.type("Until", until)
}

fn book_staff(tab: BrowserTab, name: Str, day: Int, from: Str, until: Str) {
  fill_in(tab, name, day, from, until)
  tab.click("Save")
}

fn change_hours(tab: BrowserTab, name: Str, from: Str, until: Str) {
  open_shift(tab, name)
  tab.type("From", from)
  tab.type("Until", until)
  tab.click("Save")
}

fn balances(tab: BrowserTab) -> List<Text> { texts_on(tab, "deep", ".accounts tbody tr") }

test "staff need a name that nobody else has, and can't be in two shifts at once" {
  tab = open_with_sam()
  for (name, refusal) in [
    ("sam", "A member of staff has that name."),
    ("Rye & Shine", "Another tenant has that name."),
  ] {
    add_staff(tab, name)
    expect tab.is_visible(refusal) and tab.count(role(:checkbox, "Allergen-free")) == 0
    tab.click("Cancel")
  }

  book_staff(tab, "Sam", 5, "21:00", "23:00")
  fill_in(tab, "Sam", 5, "22:45", "24:00")
  expect tab.is_disabled("Save")
  expect tab.is_visible("That member of staff is already booked for 21:00–23:00 on that day.")
}

test "a staff shift has no marks or cleaning time to choose, and staff aren't users" {
  set_time_limit(120s)
  tab = open_with_sam()
  before = balances(tab)
  fill_in(tab, "Clear Crumb", 2, "09:00", "12:00")
  tab.click(role(:checkbox, "Bakehouse"))
  tab.type("Tenant or staff", "Sam")
  expect tab.count(css("dialog input")) == 1 and tab.count(css(".branch")) == 0
  tab.click("Save")
  expect tab.texts(css(".stay.tenant-5 > *"))
    == ["Sam", "09:00–12:00", "Staff", "Cleans 0 of 180 min"]
  expect totals(tab) == "214 jobs due: 212 with an owner, 2 unassigned"
  expect tab.count(css(".clash")) == 0
  expect balances(tab) == before and before.size == 5

  change_hours(tab, "Sam", "09:00", "09:30")
  expect tab.texts(css(".shift.tenant-5 .load")) == ["0 of 30 min"]
  open_shift(tab, "Sam")
  expect tab.texts(css(".fields > :first-child option")) == ["Sam"]
}
