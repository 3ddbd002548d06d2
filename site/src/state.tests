// In the bakery, Rye leaves at 10:00 and Crumb at 13:00. A test's clock starts at 09:00.
import test_tabs { BrowserTab, css, open_tab, role, wait }
import ./helpers { bakery, checklist, open_bakery, open_kitchen }
import ./rules/hours { Hours }

with test_tabs

const handing_over: List<Text> = ["12:52 Mixer", "12:54 Guard", "12:56 Whisk"]
const closing_up: List<Text> = ["12:45 Mixer", "12:49 Guard", "12:56 Whisk"]

fn remove_shift(tab: BrowserTab, tenant: Str) {
  tab.click("Week")
  tab.click(css(".today .stay strong", text: tenant))
  tab.click("Remove")
}

test "undoing a change from before a shift ended leaves its checklist alone" {
  tab = open_bakery("week")
  remove_shift(tab, "Owl")
  wait(4h)
  tab.click("Undo")
  expect checklist(tab, "Owl").size == 2 and checklist(tab, "Crumb") == closing_up
  tab.reload()
  expect checklist(tab, "Crumb") == closing_up
}

test "redoing a change from before a shift ended leaves its checklist alone" {
  tab = open_bakery("week")
  remove_shift(tab, "Owl")
  tab.click("Undo")
  wait(4h)
  tab.click("Redo")
  expect checklist(tab, "Owl").is_empty() and checklist(tab, "Crumb") == handing_over
}

test "a shift ends with the deep cleans that it showed, after a tick was taken back" {
  tab = open_bakery("checklists")
  first_job = "09:24 Mixer Hot wash · 6 min Allergen wash"
  tab.click(first_job)
  tab.click("Week")
  tab.click("Book a shift on Friday, Mar 5")
  tab.type("Until", "22:00")
  tab.type("Minutes kept for cleaning", "90")
  tab.click(role(:checkbox, "Mixer"))
  tab.click("Save")
  tab.click("Checklists")
  tab.click("Back to today")
  tab.click(first_job)
  expect checklist(tab, "Rye") == ["09:44 Mixer", "09:50 Guard", "09:56 Bench"]
  wait(1h)
  expect checklist(tab, "Rye") == ["09:44 Mixer", "09:50 Guard", "09:56 Bench"]
}

// These tabs load at 20 seconds past the minute, so their timers next read the clock at 13:00:20.
test "a change in the first seconds after a shift ends leaves its checklist alone, in every tab" {
  office = open_bakery("week")
  wait(20s)
  office.reload()
  wall = open_tab("/?screen=checklists")
  wait(4h - 15s)
  remove_shift(office, "Owl")
  expect checklist(wall, "Crumb") == handing_over and checklist(office, "Crumb") == handing_over
  expect checklist(wall, "Owl").is_empty()
}

table Baker | title: Str | leaves_at: Int {
  rye       | "Rye"      | 10
  crumb     | "Crumb"    | 13
  owl       | "Owl"      | 20
}

type Step = next_leaves | remove(Baker) | tick(Baker) | undo | redo
type Steps = List<Step> where it.size <= 12

fn Step.take_in(self, tab: BrowserTab) {
  match self {
    :next_leaves => {}
    :remove(baker) => if tab.count(css(".docket h2", text: baker.title)) == 1 {
      remove_shift(tab, baker.title)
    }
    :tick(baker) => click_if_there(tab, ".docket[aria-label^='{baker.title}'] li:first-child input")
    :undo => click_if_there(tab, "[aria-label=Undo]:not(:disabled)")
    :redo => click_if_there(tab, "[aria-label=Redo]:not(:disabled)")
  }
}

fn click_if_there(tab: BrowserTab, selector: Str) {
  if tab.count(css(selector)) == 1 { tab.click(css(selector)) }
}

// A list is none if its shift has been removed.
fn lists(tab: BrowserTab) -> List<List<Text>?> {
  Baker.all.map(baker => {
    lines = checklist(tab, baker.title)
    if tab.count(css(".docket h2", text: baker.title)) == 1 { some(lines) } else { none }
  })
}

test "through any use of the page, a checklist stays as it showed when its shift ended" (
  steps: Steps,
) {
  set_time_limit(5m)

  // With an hour each, any of them has time for the deep clean.
  var kitchen = bakery()
  for shift in kitchen.shifts.values() {
    kitchen.set_hours(shift.id, Hours { ..shift.booking.hours, cleanup: 60 })
  }

  tab = open_kitchen(kitchen, "checklists")
  midnight = Clock.now() - 9h
  wait(20s)
  tab.reload()

  var gone = 0
  for step in steps {
    before = lists(tab)
    if step == :next_leaves and gone < 3 {
      wait(midnight + 1h * Baker.all[gone].leaves_at - Clock.now())
      gone += 1
    }

    step.take_in(tab)
    after = lists(tab)
    for at in 0..gone {
      if before[at] is some(was) and after[at] is some(lines) { expect lines == was }
    }
  }
}
