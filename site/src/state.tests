// In the bakery, Rye leaves at 10:00 and Crumb at 13:00. A test's clock starts at 09:00.
import test_tabs { BrowserTab, css, open_tab, role, wait }
import ./helpers { bakery, checklist, open_bakery, open_kitchen }
import ./rules/hours { Hours }

with test_tabs

const handing_over: List<Text> = ["12:52 Mixer", "12:54 Guard", "12:56 Whisk"]
const closing_up: List<Text> = ["12:45 Mixer", "12:49 Guard", "12:56 Whisk"]

fn remove_shift(tab: BrowserTab, tenant: Str) {
  tab.click("Week")
  tab.click(css(".today .stay strong", text: tenant))
  tab.click("Remove")
}

test "undoing a change from before a shift ended leaves its checklist alone" {
  tab = open_bakery("week")
  remove_shift(tab, "Owl")
  wait(4h)
  tab.click("Undo")
  expect checklist(tab, "Owl").size == 2 and checklist(tab, "Crumb") == closing_up
  tab.reload()
  expect checklist(tab, "Crumb") == closing_up
}

test "redoing a change from before a shift ended leaves its checklist alone" {
  tab = open_bakery("week")
  remove_shift(tab, "Owl")
  tab.click("Undo")
  wait(4h)
  tab.click("Redo")
  expect checklist(tab, "Owl").is_empty() and checklist(tab, "Crumb") == handing_over
}

test "a deep clean that two finished shifts were each given stays with both" {
  var kitchen = bakery()
  kitchen.set_hours(3, Hours { from: 660, to: 780, cleanup: 60 })
  tab = open_kitchen(kitchen, "week")
  wait(1h)
  remove_shift(tab, "Rye")
  wait(3h)
  tab.click("Undo")
  tab.click("Deep cleans")
  expect tab.texts(css(".cleans .tenant-name")) == ["Rye", "Crumb"]
  tab.click("Tonight")
  tab.click(css(".name", text: "Mixer"))
  expect tab.count(css(".weekly")) == 2
}

test "a shift ends with the deep cleans that it showed, after a tick was taken back" {
  tab = open_bakery("checklists")
  first_job = "09:24 Mixer Hot wash · 6 min Allergen wash"
  tab.click(first_job)
  tab.click("Week")
  tab.click("Book a shift on Friday, Mar 5")
  tab.type("Until", "22:00")
  tab.type("Minutes kept for cleaning", "90")
  tab.click(role(:checkbox, "Mixer"))
  tab.click("Save")
  tab.click("Checklists")
  tab.click("Back to today")
  tab.click(first_job)
  expect checklist(tab, "Rye") == ["09:44 Mixer", "09:50 Guard", "09:56 Bench"]
  wait(1h)
  expect checklist(tab, "Rye") == ["09:44 Mixer", "09:50 Guard", "09:56 Bench"]
}

// These tabs load at 20 seconds past the minute, so their timers next read the clock at 13:00:20.
test "a change in the first seconds after a shift ends leaves its checklist alone, in every tab" {
  office = open_bakery("week")
  wait(20s)
  office.reload()
  wall = open_tab("/?screen=checklists")
  wait(4h - 15s)
  remove_shift(office, "Owl")
  expect checklist(wall, "Crumb") == handing_over and checklist(office, "Crumb") == handing_over
  expect checklist(wall, "Owl").is_empty()
}

// They leave by 09:45, so that there's little to wait for.
table Baker | title: Str | shift: Int | leaves_at: Int {
  rye       | "Rye"      | 2          | 555
  crumb     | "Crumb"    | 3          | 570
  owl       | "Owl"      | 1          | 585
}

type Step = next_leaves | remove(Baker) | tick(Baker) | undo | redo
type Steps = List<Step> where it.size <= 12

fn Step.take_in(self, tab: BrowserTab) {
  match self {
    :next_leaves => {}
    :remove(baker) => if tab.count(css(".docket h2", text: baker.title)) == 1 {
      remove_shift(tab, baker.title)
    }
    :tick(baker) => click_if_there(tab, ".docket[aria-label^='{baker.title}'] li:first-child input")
    :undo => click_if_there(tab, "[aria-label=Undo]:not(:disabled)")
    :redo => click_if_there(tab, "[aria-label=Redo]:not(:disabled)")
  }
}

fn click_if_there(tab: BrowserTab, selector: Str) {
  if tab.count(css(selector)) == 1 { tab.click(css(selector)) }
}

// A list is none if its shift has been removed.
fn lists(tab: BrowserTab) -> List<List<Text>?> {
  click_if_there(tab, `nav a[href$="checklists"]:not([aria-current])`)
  present = tab.texts(css(".docket h2"))
  Baker.all.map(baker => if present.has(baker.title) {
    some(tab.texts(css(".docket[aria-label^='{baker.title}'] li")))
  } else {
    none
  })
}

test "through any use of the page, a checklist stays as it showed when its shift ended" (
  steps: Steps,
) {
  // With an hour each, any of them has time for the deep clean.
  var kitchen = bakery()
  for baker in Baker.all {
    kitchen.set_hours(baker.shift, Hours { from: 360, to: baker.leaves_at, cleanup: 60 })
  }

  tab = open_kitchen(kitchen, "checklists")
  midnight = Clock.now() - 9h
  wait(20s)
  tab.reload()

  var gone = 0, before = lists(tab)
  for step in steps {
    if step == :next_leaves and gone < 3 {
      wait(midnight + 1m * Baker.all[gone].leaves_at - Clock.now())
      gone += 1
    }

    step.take_in(tab)
    after = lists(tab)
    for at in 0..gone {
      if before[at] is some(was) and after[at] is some(lines) { expect lines == was }
    }

    before = after
  }
}
