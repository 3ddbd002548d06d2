import json
import test_tabs { BrowserTab, css }
import ../helpers { bakery, checklist, open_bakery, open_kitchen, pick_item }
import ../rules/kitchen { Kitchen }
import ../rules/outline { Item }

with test_tabs

fn choose(tab: BrowserTab, occasion: Str, choice: Str) {
  tab.click(css(".rule-{occasion} button", text: choice))
}

fn enter(tab: BrowserTab, field: Str, text: Str) {
  tab.type(field, text)
  tab.press("enter")
}

fn names(tab: BrowserTab) -> Text { tab.texts(css(".rows .name")).join(" ") }

fn closing_column(tab: BrowserTab) -> Text {
  tab.texts(css(".rows .cells > :nth-child(3)")).join(", ")
}

test "the outline shows which duties are set and which are passed down" {
  tab = open_bakery("kitchen")
  expect closing_column(tab) == "4 min, 4 min, 7 min, 4 min, 4 min, 10 min"
  expect tab.texts(css(".rows .cells > :nth-child(4)")) == ["–", "20 min", "None", "None", "–", "–"]
  expect tab.texts(css(".rows .cells > .own:nth-child(3)")) == ["4 min", "7 min", "10 min"]
  pick_item(tab, "Whisk")
  expect tab.texts(css(".rule-closing p")) == ["Wash, 4 min. From Bakery."]
}

test "an override passes down, stops at a nearer one, and reaches the checklists" {
  tab = open_bakery("kitchen")
  pick_item(tab, "Mixer")
  choose(tab, "closing", "Own")
  enter(tab, "End of day: minutes", "8")
  choose(tab, "closing", "Own")
  expect closing_column(tab) == "4 min, 8 min, 7 min, 8 min, 4 min, 10 min"
  choose(tab, "closing", "None")
  expect closing_column(tab) == "4 min, None, 7 min, –, 4 min, 10 min"
  expect tab.is_visible("It's left as it is overnight, apart from any allergen wash.")
  expect checklist(tab, "Owl") == ["19:53 Guard"]
}

test "a blank name, a blank task or impossible minutes change nothing" {
  tab = open_bakery("kitchen")
  enter(tab, "Room name", " ")
  expect tab.is_visible("Give it a name.") and tab.value("Room name") == "Bakery"
  enter(tab, "End of day: task", "")
  expect tab.is_visible("Say what has to be done.") and tab.value("End of day: task") == "Wash"
  for wrong in ["0", "2.5", "9999", "soon"] { enter(tab, "End of day: minutes", wrong) }
  expect tab.is_disabled("Undo")
}

test "a name that's still being typed is saved to its own item when another is picked" {
  tab = open_bakery("kitchen")
  pick_item(tab, "Bench")
  tab.type("Surface name", "Table")
  pick_item(tab, "Floor")
  expect names(tab) == "Bakery Mixer Guard Whisk Table Floor"
    and tab.value("Surface name") == "Floor"
}

test "a new part inherits its duties, and is used by whoever marked its machine" {
  tab = open_bakery("kitchen")
  pick_item(tab, "Mixer")
  enter(tab, "Add to Mixer", "Hook")
  expect names(tab) == "Bakery Mixer Guard Whisk Hook Bench Floor"
    and tab.value("Add to Mixer") == ""
  expect checklist(tab, "Crumb") == ["12:50 Mixer", "12:52 Guard", "12:54 Whisk", "12:58 Hook"]
}

test "a thing that's no longer automatic falls to whoever marked it" {
  tab = open_bakery("kitchen")
  pick_item(tab, "Floor")
  tab.click("Automatic for anyone who uses Bakery")
  expect checklist(tab, "Rye").has("09:50 Floor")
}

test "a branch is removed whole, and comes back with Undo" {
  tab = open_bakery("kitchen")
  pick_item(tab, "Mixer")
  tab.click("Remove Mixer")
  expect names(tab) == "Bakery Bench Floor"
  expect tab.is_visible("Removed Mixer, with 2 items in it. Undo brings it back.")
  tab.click("Undo")
  expect checklist(tab, "Owl") == ["19:49 Mixer", "19:53 Guard"]
}

test "moving a row reorders the checklists, and a move that makes no sense is refused" {
  tab = open_bakery("kitchen")
  pick_item(tab, "Bench")
  tab.press("alt+shift+right")
  expect names(tab) == "Bakery Mixer Guard Whisk Bench Floor" and tab.is_disabled("Undo")
  expect tab.has_text(css(".toasts"), "It can't go there.")
  tab.press("alt+shift+up")
  expect checklist(tab, "Rye") == ["09:24 Bench", "09:28 Mixer", "09:34 Mixer", "09:54 Guard"]
}

// The bakery with an oven in it, and a second room that has a station.
fn two_rooms() -> Kitchen {
  var kitchen = bakery()
  kitchen.put_item(Item { id: 7, parent: 1, kind: :machine, name: "Oven" })
  kitchen.put_item(Item { id: 8, kind: :room, name: "Scullery" })
  kitchen.put_item(Item { id: 9, parent: 8, kind: :station, name: "Sinks" })
  kitchen
}

test "a part moves to another machine without being dragged" {
  tab = open_kitchen(two_rooms(), "kitchen")
  pick_item(tab, "Whisk")
  tab.type("Inside", "Bakery › Oven")
  expect names(tab) == "Bakery Mixer Guard Bench Floor Oven Whisk Scullery Sinks"
  tab.click("Undo")
  expect tab.value("Inside") == "2"
}

test "the editor offers each move that the outline allows, and no other" {
  kitchen = two_rooms()
  tab = open_kitchen(kitchen, "kitchen")
  for item in kitchen.outline.items {
    pick_item(tab, item.name)
    places =
      kitchen.outline.items.filter(it => kitchen.outline.moved(item.id, it.id, none) is not none)
    expect tab.count(css(".place option")) == places.size
    for place in places {
      tab.type("Inside", "{place.id}")
      saved = json.decode<Kitchen>(tab.stored(:local, "kitchen") else "")
      expect saved.outline.item(item.id) == Item { ..item, parent: place.id }
    }
  }
}

test "a kitchen is outlined from nothing" {
  tab = open_kitchen(Kitchen(), "kitchen")
  enter(tab, "Add a room", "Scullery")
  choose(tab, "closing", "Own")
  tab.type("Kind", "Surface")
  enter(tab, "Add to Scullery", "Sink")
  expect names(tab) == "Scullery Sink" and closing_column(tab) == "5 min, 5 min"
}
