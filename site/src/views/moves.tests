// Moving a machine in the sample kitchen's outline. It's Monday, March 1, at 09:00.
import test_tabs { BrowserTab, css, open_tab, wait }
import ../helpers {
  crumb, open_shift, pick_item, rye, show, show_day, tamal, texts_on, things_with, totals,
}

with test_tabs

fn move(tab: BrowserTab, item: Str, place: Str) {
  pick_item(tab, item)
  tab.type("Inside", place)
}

// Returns which of these things a tenant's form shows as used.
fn used(tab: BrowserTab, tenant: Str, names: [Str]) -> List<Text> {
  open_shift(tab, tenant)
  marked = tab.texts(css(".branch:not([aria-checked=false])"))
  tab.click("Cancel")
  marked.filter(name => names.has(name))
}

test "a mixer that's moved keeps its users, and Undo puts everything back" {
  set_time_limit(120s)
  tab = open_tab("/?screen=manager")
  wait(7h)
  tab.click("Download a copy")
  if each(true, false) {
    move(tab, "Spiral mixer", "Bakehouse › Shaping station")
  } else {
    show(tab, "kitchen")
    tab.drag(css(".rows .name", text: "Spiral mixer"), css(".rows .name", text: "Shaping station"))
  }

  expect tab.texts(css(".rows .name"))[1..3] == ["Mixing station", "Shaping station"]
  expect totals(tab) == "214 jobs due: 212 with an owner, 2 unassigned"
  expect things_with(tab, rye, "allergen")
    == ["Spiral mixer", "Mixer guard", "Mixer bowl", "Deck oven"]
  for (day, tenant) in [(1, crumb), (2, tamal)] {
    show_day(tab, day)
    expect used(tab, tenant, ["Spiral mixer", "Whisk", "Dough hook", "Maple bench"])
      == ["Spiral mixer", "Whisk"]
  }

  tab.click("Undo")
  show(tab, "manager")
  tab.click("Download a copy")
  expect tab.downloads()[1].text() == tab.downloads()[0].text()
}

test "a slicer that's moved gets its new station's duties, but not its users" {
  set_time_limit(120s)
  tab = open_tab("/")
  move(tab, "Slicer", "Hot kitchen › Stove line")
  expect totals(tab).starts_with("216 jobs due")
  show_day(tab, 2)
  expect used(tab, tamal, ["Range", "Slicer", "Slicer blade · automatic"]) == ["Range"]
  expect texts_on(tab, "deep", ".cleans .thing strong").filter(it => it.starts_with("Slicer"))
    == ["Slicer", "Slicer blade"]
}
