import json
import test_tabs { BrowserTab, css, wait }
import ../helpers { bakery, booking, checklist, open_bakery, open_kitchen }
import ../rules/hours { Hours }
import ../rules/kitchen { Kitchen, Tenant }

with test_tabs

// Points into the second row, which is Crumb's. The board runs from 04:00 to 24:00.
fn point_at_hour(tab: BrowserTab, hour: F64) {
  (board, scale) = (tab.bounding_box(css(".board")), tab.bounding_box(css(".scale .track")))
  x = scale.x - board.x + scale.width * (hour - 4.0) / 20.0
  tab.point_at(css(".board"), x, scale.y - board.y + 80.0)
}

fn start_drag(tab: BrowserTab, from: F64, to: F64) {
  point_at_hour(tab, from)
  tab.pointer_down()
  point_at_hour(tab, to)
}

test "a drag shows the new plan as it goes, and is one step to undo" {
  tab = open_bakery("tonight")
  start_drag(tab, 12.0, 15.0)
  point_at_hour(tab, 22.0)
  expect tab.texts(css(".bar")) == ["06:00–10:00", "21:00–23:00", "17:00–20:00"]
  expect tab.texts(css(".closer"))[..3] == ["Crumb", "Crumb", "Crumb"]
  tab.pointer_up()
  expect tab.count(css("dialog")) == 0
  expect tab.texts(css(".bar")) == ["06:00–10:00", "17:00–20:00", "21:00–23:00"]
  tab.click("Undo")
  expect tab.texts(css(".bar"))[1] == "11:00–13:00" and tab.is_disabled("Undo")
}

// Crumb's shift was entered once it was over, and Rye had no time for the deep clean.
test "a drag shows the deep clean that a finished shift takes once it's moved later" {
  var kitchen = bakery()
  kitchen.set_hours(2, Hours { from: 360, to: 600, cleanup: 20 })
  kitchen.set_hours(3, Hours { from: 660, to: 780, cleanup: 45 })
  kitchen.lock_deep_cleans(3, some([]))
  tab = open_bakery("tonight")
  wait(5h)
  tab.store(:local, "kitchen", json.encode(kitchen))
  expect tab.texts(css(".load"))[1] == "8 of 45 min"
  start_drag(tab, 12.0, 15.0)
  expect tab.texts(css(".load"))[1] == "28 of 45 min"
  tab.pointer_up()
  expect tab.texts(css(".load"))[1] == "28 of 45 min"
}

test "dragging an end changes just that end" {
  tab = open_bakery("tonight")
  start_drag(tab, 12.95, 14.45)
  tab.pointer_up()
  start_drag(tab, 11.05, 10.05)
  tab.pointer_up()
  expect tab.texts(css(".bar"))[1] == "10:00–14:30"
}

test "Escape abandons a drag, and the bar still opens afterward" {
  tab = open_bakery("tonight")
  start_drag(tab, 12.0, 22.0)
  tab.press("escape")
  point_at_hour(tab, 20.0)
  tab.pointer_up()
  expect tab.count(css("dialog")) == 0 and tab.is_disabled("Undo")
  tab.press_in("Change the shift of Crumb, 11:00–13:00", "enter")
  expect tab.is_visible("Change this shift")
}

test "going Back in the middle of a drag abandons it" {
  tab = open_bakery("checklists")
  tab.click("Tonight")
  start_drag(tab, 12.0, 22.0)
  tab.back()
  tab.pointer_up()
  expect checklist(tab, "Crumb")[0] == "12:52 Mixer"
}

// Crumb's bar is then there only because its removal was undone.
fn open_after_undo() -> BrowserTab {
  tab = open_bakery("tonight")
  tab.click("Change the shift of Crumb, 11:00–13:00")
  tab.click("Remove")
  tab.click("Undo")
  tab
}

test "a shift that's taken away in the middle of a drag comes back with its saved hours" {
  tab = open_after_undo()
  start_drag(tab, 12.0, 15.0)
  expect tab.texts(css(".bar"))[1] == "14:00–16:00"
  tab.press("ctrl+shift+z")
  point_at_hour(tab, 5.0)
  tab.pointer_up()
  tab.click("Undo")
  expect tab.texts(css(".bar"))[1] == "11:00–13:00"
}

type Interruption = redo | other_tab | other_day | other_week | other_screen | midnight

test "however a held bar goes from the board, the board then shows what's saved" {
  set_time_limit(120s)
  tab = open_after_undo()
  cause = each(Interruption.all)
  if cause == :midnight { wait(15h - 1m) }
  start_drag(tab, 12.0, 15.0)
  expect tab.texts(css(".bar"))[1] == "14:00–16:00"
  match cause {
    :redo => tab.press("ctrl+shift+z")
    :other_tab => tab.store(:local, "kitchen", json.encode(Kitchen()))
    :other_day => tab.press_in("Tuesday, Mar 2", "enter")
    :other_week => tab.press_in("Next week", "enter")
    :other_screen => tab.press_in("Checklists", "enter")
    :midnight => wait(2m)
  }

  tab.point_at(css("main h1"), 1.0, 1.0)
  tab.pointer_up()
  match cause {
    :redo => tab.click("Undo")
    :other_tab => tab.store(:local, "kitchen", json.encode(bakery()))
    :other_day | :midnight => tab.click("Monday, Mar 1")
    :other_week => tab.click("Previous week")
    :other_screen => tab.back()
  }

  expect tab.texts(css(".bar")) == ["06:00–10:00", "11:00–13:00", "17:00–20:00"]
}

test "a bar can't be dropped on its own tenant's other shift" {
  var kitchen = bakery()
  kitchen.book(booking(2, 1, 15, 16, 15, []))
  tab = open_kitchen(kitchen, "tonight")
  start_drag(tab, 12.0, 14.0)
  point_at_hour(tab, 15.0)
  tab.pointer_up()
  expect tab.texts(css(".bar"))[1..3] == ["13:00–15:00", "15:00–16:00"]
}

test "a touch that the browser takes over for scrolling changes nothing" {
  tab = open_bakery("tonight")
  lane = css(".shift.tenant-1 .track")
  width = tab.bounding_box(lane).width
  tab.finger_down(lane, width * 0.4, 18.0)
  tab.finger_move(lane, width * 0.5, 18.0)
  expect tab.texts(css(".bar"))[1] == "13:00–15:00"
  tab.cancel_touch()
  expect tab.texts(css(".bar"))[1] == "11:00–13:00" and tab.is_disabled("Undo")
}

test "a staff shift is dragged like any other, and stays all for cleaning" {
  var kitchen = bakery()
  kitchen.put_tenant(Tenant { id: 4, name: "Sam", is_staff: true })
  kitchen.book(booking(4, 1, 10, 13, 180, []))
  tab = open_kitchen(kitchen, "tonight")
  start_drag(tab, 12.95, 11.45)
  tab.pointer_up()
  expect tab.texts(css(".bar"))[1] == "10:00–11:30" and tab.texts(css(".load"))[1] == "0 of 90 min"
}
