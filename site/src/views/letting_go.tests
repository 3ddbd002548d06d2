// Letting jobs go in the sample kitchen. It's Monday, March 1, at 09:00.
import test_tabs { BrowserTab, css, open_tab, wait }
import ../helpers {
  add_staff, alarm_number, balances, bills, book, book_staff, checklist, keep_for_cleaning,
  open_shift, owl, remove_shift, set_minutes, show, show_day, texts_on, totals, warnings_for,
}

with test_tabs

// Presses the button of the only job on one of the report's cards.
fn press(tab: BrowserTab, label: Str, card: Int = 1) {
  show(tab, "manager")
  tab.click(css(".note:nth-child({card}) li button", text: label))
}

fn with_fridays_floor_let_go() -> BrowserTab {
  tab = open_tab("/?screen=manager")
  expect alarm_number(tab) == "2" and tab.count(css(".all")) == 0
  press(tab, "Let it go")
  tab
}

fn let_go_in_report(tab: BrowserTab) -> List<Text> {
  texts_on(tab, "manager", ".let-go :is(strong, .badge, button)")
}

const floor_is_let_go: List<Text> = ["Bakehouse floor", "Let go", "Bring it back"]

test "a job that's let go stays on its card and leaves the number, until it's brought back" {
  set_time_limit(120s)
  tab = with_fridays_floor_let_go()
  for _ in 0..2 {
    expect alarm_number(tab) == "1" and let_go_in_report(tab) == floor_is_let_go
    expect totals(tab) == "214 jobs due: 212 with an owner, 2 unassigned (1 let go)"
    expect tab.texts(css(".note:has(.let-go) h3")) == ["{owl} Friday, Mar 5, 17:00–22:00"]
    tab.reload()
  }

  press(tab, "Bring it back")
  expect alarm_number(tab) == "2" and totals(tab) == "214 jobs due: 212 with an owner, 2 unassigned"
  tab.click("Undo")
  expect alarm_number(tab) == "1"
}

test "a job that's let go leaves the red dots, the banner, the badges and the red notes" {
  set_time_limit(120s)
  tab = open_tab("/")
  show_day(tab, 5)
  jobs = checklist(tab, owl)
  expect jobs.size == 8 and jobs[0].starts_with("21:30")
  expect alarms(tab) == ["Fri 5", "Sat 6", "note", "banner", "Fri badge", "Sat badge"]
  press(tab, "Let it go")
  for _ in 0..2 {
    show_day(tab, 5)
    expect alarms(tab) == ["Sat 6", "Sat badge"] and checklist(tab, owl) == jobs
    tab.reload()
  }
}

// Names what's red in the week, and on the day that's showing.
fn alarms(tab: BrowserTab) -> List<Text> {
  var found = texts_on(tab, "checklists", ".has-jobs-to-chase")
  for (screen, selector, name) in [
    ("checklists", ".chase-note", "note"),
    ("tonight", ".chase-banner", "banner"),
    ("week", ".column:nth-child(5) .badge", "Fri badge"),
    ("week", ".column:nth-child(6) .badge", "Sat badge"),
  ] {
    if not texts_on(tab, screen, selector).is_empty() { found.push(name) }
  }

  found
}

test "wherever else a job would show as unassigned, it reads Let go, and isn't red" {
  set_time_limit(120s)
  tab = with_fridays_floor_let_go()
  show_day(tab, 5)
  show(tab, "tonight")
  tab.click(css(".name", text: "Bakehouse floor"))
  expect tab.texts(css(".lane[aria-selected=true] .closer .muted")) == ["Let go"]
  expect tab.attribute(css(".pin.let-go"), "data-tip") == "End of day: Let go"
  expect tab.texts(css(".story .let-go p"))
    == ["Let go. {owl} has 0 min of cleaning time left, and it takes 10 min."]
  expect tab.texts(css(".key.grey")) == ["Let go"] and tab.count(css(".unassigned, .danger")) == 0

  open_shift(tab, owl)
  let_go = "Let go: Bakehouse floor (End of day)."
  expect tab.texts(css(".outlook:not(.danger)")) == ["8 jobs, taking 30 min. {let_go}"]
  tab.type("Minutes kept for cleaning", "24")
  expect tab.texts(css(".outlook.danger")) == [
    "7 jobs, taking 24 min. Another 6 min won't fit, and will be reported to the manager. {let_go}",
  ]
}

test "staff take a job, and its tenant is billed, only once it's brought back" {
  set_time_limit(120s)
  tab = with_fridays_floor_let_go()
  add_staff(tab, "Sam")
  book_staff(tab, "Sam", 5, "21:00", "23:00")
  expect checklist(tab, "Sam").is_empty() and bills(tab).is_empty()
  press(tab, "Bring it back")
  expect checklist(tab, "Sam") == ["22:00 Bakehouse floor"] and bills(tab) == [owl, "10 min"]
  expect totals(tab) == "214 jobs due: 213 with an owner, 1 unassigned"
}

test "Undo lets a job go again, unless staff have begun it since it was brought back" {
  set_time_limit(120s)
  (delay, is_begun) = each((59m, false), (61m, true))
  tab = open_tab("/")
  wait(7h)
  remove_shift(tab, owl)
  show(tab, "manager")
  tab.click("Let it go: Spiral mixer (End of day)")
  add_staff(tab, "Sam")
  book_staff(tab, "Sam", 1, "17:00", "18:00")
  show(tab, "manager")
  tab.click("Bring it back: Spiral mixer (End of day)")
  wait(delay)
  tab.click("Undo")
  expect checklist(tab, "Sam")[0]
    == if is_begun { "17:00 Spiral mixer" } else { "17:00 Mixer guard" }
  expect let_go_in_report(tab).is_empty() == is_begun

  // Without Sam's shift, nobody has begun it.
  tab.click("Undo")
  expect let_go_in_report(tab).first() == "Spiral mixer"
}

test "a tenant who gets the time takes the job, and it's let go again once they haven't" {
  set_time_limit(120s)
  tab = with_fridays_floor_let_go()
  show_day(tab, 5)
  keep_for_cleaning(tab, owl, 40)
  expect checklist(tab, owl).last() == "21:50 Bakehouse floor"
  expect totals(tab) == "214 jobs due: 213 with an owner, 1 unassigned"
  keep_for_cleaning(tab, owl, 30)
  expect let_go_in_report(tab) == floor_is_let_go
}

test "a card's jobs are all let go in one step, and staff take the others" {
  set_time_limit(120s)
  tab = open_tab("/")
  wait(7h)
  remove_shift(tab, owl)
  expect alarm_number(tab) == "11"
  show(tab, "manager")
  tab.click(css(".note:has(.tenant-0) button", text: "Let them all go"))
  expect alarm_number(tab) == "7" and tab.count(css(".note:has(.tenant-0) .all")) == 0
  expect totals(tab) == "214 jobs due: 203 with an owner, 11 unassigned (4 let go)"
  expect texts_on(tab, "tonight", ".chase-banner span") == [
    "5 jobs are unassigned: Spiral mixer (End of day), Mixer guard (End of day), Mixer bowl (End of day), Deck oven (End of day), Bakehouse floor (End of day)",
  ]
  tab.click("Undo")
  expect alarm_number(tab) == "11"
  tab.click("Redo")
  expect alarm_number(tab) == "7"

  add_staff(tab, "Sam")
  book_staff(tab, "Sam", 1, "17:00", "17:30")
  expect checklist(tab, "Sam") == [
    "17:00 Spiral mixer",
    "17:03 Mixer guard",
    "17:08 Mixer bowl",
    "17:11 Deck oven",
    "17:17 Bakehouse floor",
  ]
  expect alarm_number(tab) == "2"
}

test "a deep clean is let go for its own week, and that changes no balance" {
  set_time_limit(120s)
  tab = open_tab("/?screen=kitchen")
  set_minutes(tab, "Kitchen floor", "Deep clean", 90)
  before = balances(tab)
  press(tab, "Let it go", card: 3)
  expect totals(tab) == "214 jobs due: 211 with an owner, 3 unassigned (1 let go)"
  expect balances(tab) == before and alarm_number(tab) == "2"
  status = css(".cleans tbody tr:last-child .badge")
  expect tab.texts(status) == ["Let go"] and tab.count(css(".badge.danger")) == 0
  tab.click("Next week")
  expect alarm_number(tab) == "3" and tab.texts(css(".badge.danger")) == ["Unassigned"]
}

test "the choice isn't copied with a week" {
  set_time_limit(120s)
  tab = open_tab("/?screen=manager")
  tab.click("Next week")
  press(tab, "Let it go")
  show(tab, "week")
  tab.click("Next week")
  tab.click("Copy the shifts of Mar 8 – Mar 14, 2027")
  expect alarm_number(tab) == "2"
  tab.click("Previous week")
  expect alarm_number(tab) == "1"
}

test "an allergen wash that's let go leaves the number, but still warns the shift that it's for" {
  set_time_limit(120s)
  tab = open_tab("/")
  remove_shift(tab, "Fig & Fennel")
  book(tab, "Clear Crumb", "18:00", "20:00", 45, ["Steel bench"])
  expect alarm_number(tab) == "3"
  show(tab, "manager")
  tab.click("Previous week")
  tab.click("Let it go: Steel bench (Allergen wash)")
  expect alarm_number(tab) == "2"
  expect tab.is_visible("The allergen-free tenant who comes next is still warned.")

  tab.click("Back to today")
  warning = "Steel bench has had no allergen wash since Mama Tamal used it on Sunday, Feb 28."
  expect tab.texts(css(".unwashed li > *")) == [warning, "Let go"]
  expect warnings_for(tab, "Clear Crumb") == [warning] and alarm_number(tab) == "2"
}

test "two tabs keep each other's choices" {
  set_time_limit(120s)
  wall = with_fridays_floor_let_go()
  office = open_tab("/")
  press(office, "Let it go", card: 2)
  expect alarm_number(wall) == "" and totals(wall).ends_with("2 unassigned (2 let go)")
  press(wall, "Bring it back")
  expect office.texts(css(".note li button")) == ["Let it go", "Bring it back"]
}
