// In the bakery, Rye leaves at 10:00 and Crumb at 13:00. A test's clock starts at 09:00.
import json
import test_tabs { BrowserTab, css, open_tab, role, wait }
import ./helpers {
  bakery, booking, checklist, open_bakery, open_kitchen, owl_id, remove_shift, ryes_tuesday,
}
import ./rules/hours { Hours }
import ./rules/kitchen { Booking, Tick }
import ./rules/marks { Mark }
import ./rules/outline { Item }

with test_tabs

const handing_over: List<Text> = ["12:52 Mixer", "12:54 Guard", "12:56 Whisk"]
const closing_up: List<Text> = ["12:45 Mixer", "12:49 Guard", "12:56 Whisk"]

test "undoing a change from before a shift ended leaves its checklist alone" {
  tab = open_bakery("week")
  remove_shift(tab, "Owl")
  wait(4h)
  tab.click("Undo")
  expect checklist(tab, "Owl").size == 2 and checklist(tab, "Crumb") == closing_up
  tab.reload()
  expect checklist(tab, "Crumb") == closing_up
}

test "redoing a change from before a shift ended leaves its checklist alone" {
  tab = open_bakery("week")
  remove_shift(tab, "Owl")
  tab.click("Undo")
  wait(4h)
  tab.click("Redo")
  expect checklist(tab, "Owl").is_empty() and checklist(tab, "Crumb") == handing_over
}

test "bringing back a removed machine gives no jobs to those who have left meanwhile" {
  tab = open_bakery("kitchen")
  tab.click(css(".rows .name", text: "Mixer"))
  tab.click("Remove Mixer")
  wait(5h)
  tab.click("Undo")
  expect checklist(tab, "Rye") == ["09:46 Bench", "09:50 Floor"]
  expect checklist(tab, "Crumb").is_empty()
  expect tab.texts(css(".chase-note")).map(line => line.cut_last(':').1 else "") == [
    " Mixer (Allergen wash), Guard (Allergen wash)",
    " Mixer (Between users), Guard (Between users), Whisk (End of day)",
    " Floor (End of day), Mixer (Deep clean)",
  ]
}

// Crumb and Owl have marked the mixer, and Rye the room that it's in.
test "undoing or redoing a move from before a shift ended leaves its checklist alone" {
  var kitchen = bakery()
  kitchen.put_item(Item { id: 7, kind: :room, name: "Scullery" })
  tab = open_kitchen(kitchen, "kitchen")
  tab.click(css(".rows .name", text: "Mixer"))
  tab.type("Inside", "Scullery")
  is_redone = each(true, false)
  if is_redone { tab.click("Undo") }
  wait(1h)
  tab.click(if is_redone { "Redo" } else { "Undo" })

  // With the mixer in the scullery, it has no allergen wash, and only Rye uses the bakery's floor.
  expect checklist(tab, "Rye")
    == if is_redone {
      ["09:36 Bench", "09:40 Mixer"]
    } else {
      ["09:26 Mixer", "09:46 Bench", "09:50 Floor"]
    }
}

test "a deep clean that two finished shifts were each given stays with both" {
  var kitchen = bakery()
  kitchen.set_hours(3, Hours { from: 660, to: 780, cleanup: 60 })
  tab = open_kitchen(kitchen, "week")
  wait(1h)
  remove_shift(tab, "Rye")
  wait(3h)
  tab.click("Undo")
  tab.click("Deep cleans")
  expect tab.texts(css(".cleans .tenant-name")) == ["Rye", "Crumb"]
  tab.click("Tonight")
  tab.click(css(".name", text: "Mixer"))
  expect tab.count(css(".weekly")) == 2
}

test "a shift ends with the deep cleans that it showed, after a tick was taken back" {
  tab = open_bakery("checklists")
  first_job = "09:24 Mixer Hot wash · 6 min Allergen wash"
  tab.click(first_job)
  tab.click("Week")
  tab.click("Book a shift on Friday, Mar 5")
  tab.type("Until", "22:00")
  tab.type("Minutes kept for cleaning", "90")
  tab.click(role(:checkbox, "Mixer"))
  tab.click("Save")
  tab.click("Checklists")
  tab.click("Back to today")
  tab.click(first_job)
  expect checklist(tab, "Rye") == ["09:44 Mixer", "09:50 Guard", "09:56 Bench"]
  wait(1h)
  expect checklist(tab, "Rye") == ["09:44 Mixer", "09:50 Guard", "09:56 Bench"]
}

// These tabs load at 20 seconds past the minute, so their timers next read the clock at 13:00:20.
test "a change in the first seconds after a shift ends leaves its checklist alone, in every tab" {
  office = open_bakery("week")
  wait(20s)
  office.reload()
  wall = open_tab("/?screen=checklists")
  wait(4h - 15s)
  remove_shift(office, "Owl")
  expect checklist(wall, "Crumb") == handing_over and checklist(office, "Crumb") == handing_over
  expect checklist(wall, "Owl").is_empty()
}

// Rye has no time for the mixer's deep clean, so it's unassigned.
fn bakery_short_of_time() -> Kitchen {
  var kitchen = bakery()
  kitchen.set_hours(2, Hours { from: 360, to: 600, cleanup: 20 })
  kitchen
}

test "a shift that's corrected to hours that have gone takes no deep clean" {
  tab = open_kitchen(bakery_short_of_time(), "tonight")
  wait(7h)
  tab.click("Change the shift of Owl, 17:00–20:00")
  tab.type("From", "13:00")
  tab.type("Until", "15:00")
  tab.type("Minutes kept for cleaning", "45")
  tab.click("Save")
  expect checklist(tab, "Owl") == ["14:39 Mixer", "14:43 Guard", "14:50 Floor"]
}

test "nor does one that's booked in the first seconds after it has ended" {
  set_time_limit(120s)
  tab = open_kitchen(bakery_short_of_time(), "tonight")
  wait(20s)
  tab.reload()
  wait(7h - 15s)
  tab.click("Book a shift")
  tab.type("Tenant", "Rye")
  tab.type("From", "14:00")
  tab.type("Until", "16:00")
  tab.click(role(:checkbox, "Mixer"))
  tab.click("Save")
  expect checklist(tab, "Rye, 14:00") == ["15:52 Mixer", "15:54 Guard", "15:56 Whisk"]
}

// They leave by 09:45, so that there's little to wait for.
table Baker | title: Str | shift: Int | leaves_at: Int {
  rye       | "Rye"      | 2          | 555
  crumb     | "Crumb"    | 3          | 570
  owl       | "Owl"      | 1          | 585
}

type Step = next_leaves | remove(Baker) | tick(Baker) | undo | redo
type Steps = List<Step> where it.size <= 12

fn Step.take_in(self, tab: BrowserTab) {
  match self {
    :next_leaves => {}
    :remove(baker) => if tab.count(css(".docket h2", text: baker.title)) == 1 {
      remove_shift(tab, baker.title)
    }
    :tick(baker) => click_if_there(tab, ".docket[aria-label^='{baker.title}'] li:first-child input")
    :undo => click_if_there(tab, "[aria-label=Undo]:not(:disabled)")
    :redo => click_if_there(tab, "[aria-label=Redo]:not(:disabled)")
  }
}

fn click_if_there(tab: BrowserTab, selector: Str) {
  if tab.count(css(selector)) == 1 { tab.click(css(selector)) }
}

// A list is none if its shift has been removed.
fn lists(tab: BrowserTab) -> List<List<Text>?> {
  click_if_there(tab, `nav a[href$="checklists"]:not([aria-current])`)
  present = tab.texts(css(".docket h2"))
  Baker.all.map(baker => if present.has(baker.title) {
    some(tab.texts(css(".docket[aria-label^='{baker.title}'] li")))
  } else {
    none
  })
}

test "through any use of the page, a checklist stays as it showed when its shift ended" (
  steps: Steps,
) {
  // With an hour each, any of them has time for the deep clean.
  var kitchen = bakery()
  for baker in Baker.all {
    kitchen.set_hours(baker.shift, Hours { from: 360, to: baker.leaves_at, cleanup: 60 })
  }

  tab = open_kitchen(kitchen, "checklists")
  midnight = Clock.now() - 9h
  wait(20s)
  tab.reload()

  var gone = 0, before = lists(tab)
  for step in steps {
    if step == :next_leaves and gone < 3 {
      wait(midnight + 1m * Baker.all[gone].leaves_at - Clock.now())
      gone += 1
    }

    step.take_in(tab)
    after = lists(tab)
    for at in 0..gone {
      if before[at] is some(was) and after[at] is some(lines) { expect lines == was }
    }

    before = after
  }
}

// What another tab may do while a form is open on Owl, or on Rye's Tuesday. Both have the highest
// id of their kind, so whatever's added once they've gone takes it.
type Meanwhile =
  | change_shift
  | remove_shift
  | add_shift
  | tick
  | change_tenant
  | remove_tenant
  | add_tenant
  | remove_whisk

const whisk_id = 4

fn Meanwhile.make(self, edit kitchen: Kitchen) {
  match self {
    :change_shift => kitchen.set_hours(ryes_tuesday, Hours { from: 300, to: 480, cleanup: 30 })
    :remove_shift => kitchen.cancel(ryes_tuesday)
    :add_shift => kitchen.book(booking(2, 5, 9, 12, 30, [Mark { item: 2 }]))
    :tick => kitchen.set_done(ryes_tuesday, Tick { thing: 5, occasion: :closing }, true)
    :change_tenant => kitchen.put_tenant(Tenant { id: owl_id, name: "Owl", is_allergen_free: true })
    :remove_tenant => kitchen.remove_tenant(owl_id)
    :add_tenant => kitchen.put_tenant(Tenant { ..kitchen.blank_tenant(), name: "Fig" })
    :remove_whisk => kitchen.remove_branch(whisk_id)
  }
}

// Returns the runs of one or two changes that begin with this one.
fn runs_from(first: Meanwhile) -> List<List<Meanwhile>> {
  var runs: List<List<Meanwhile>> = [[first]]
  for second in Meanwhile.all { runs.push([first, second]) }
  runs
}

fn change_elsewhere(tab: BrowserTab, changes: [Meanwhile]) -> Kitchen {
  var kitchen = bakery()
  for it in changes {
    it.make(edit kitchen) catch _ {}
  }

  tab.store(:local, "kitchen", json.encode(kitchen))
  kitchen
}

// It then closes the form and puts the bakery back, which is quicker than loading the page again.
fn expect_saved(tab: BrowserTab, expected: Kitchen) {
  saved = json.decode<Kitchen>(tab.stored(:local, "kitchen") else "")
  expect saved.tenants == expected.tenants and saved.shifts.size == expected.shifts.size
  for id, shift in expected.shifts {
    expect saved.shifts.get(id).map(it => (it.booking, it.done))
      == some((shift.booking, shift.done))
  }

  if tab.is_visible(role(:button, "Cancel")) { tab.click("Cancel") }
  _ = change_elsewhere(tab, [])
}

test "a shift's form takes effect just when that booking is still as it opened" {
  was = copy bakery().shifts.get(ryes_tuesday)?.booking else panic("it's booked")
  removes = each(true, false)
  tab = open_bakery("week")
  for changes in runs_from(each(Meanwhile.all)) {
    tab.click(css(".column:nth-child(2) .stay"))
    tab.click(role(:checkbox, "Whisk"))
    var expected = change_elsewhere(tab, changes)
    click_if_there(tab, if removes { "dialog button.danger" } else { "dialog .primary:enabled" })

    if expected.shifts.get(ryes_tuesday)?.booking == was {
      var marks = copy was.marks
      if expected.outline.item(whisk_id) is not none { marks.push(Mark { item: whisk_id }) }
      if removes {
        expected.cancel(ryes_tuesday)
      } else {
        expected.rebook(ryes_tuesday, Booking { ..was, marks })
      }
    }

    expect_saved(tab, expected)
  }
}

test "a tenant's form takes effect just when that tenant is still as it opened" {
  was = bakery().tenant(owl_id)
  removes = each(true, false)
  tab = open_bakery("week")
  for changes in runs_from(each(Meanwhile.all)) {
    tab.click("Change Owl")
    tab.type("Name", "Night Owl")
    var expected = change_elsewhere(tab, changes)
    tab.click(if removes { "Remove" } else { "Save" })
    if tab.is_visible("Remove them") { tab.click("Remove them") }

    if expected.tenants.get(owl_id) == was {
      if removes {
        expected.remove_tenant(owl_id)
      } else {
        expected.put_tenant(Tenant { ..was, name: "Night Owl" })
      }
    }

    expect_saved(tab, expected)
  }
}
