import json
import test_tabs { BrowserTab, css, open_tab, wait }
import ../helpers { bakery, checklist, open_bakery }

with test_tabs

fn open_copy(tab: BrowserTab, text: Str) {
  tab.add_file("copy.json", "application/json", text.bytes)
  tab.click("Open a copy")
  tab.type(css("input[type=file]"), "copy.json")
}

test "a downloaded copy opens in another browser" {
  office = open_bakery("manager")
  office.click("Download a copy")
  expect office.downloads().map(file => file.name) == ["kitchen-2027-03-01.json"]

  phone = open_tab("/?screen=manager", browser: "phone")
  open_copy(phone, office.downloads()[0].text())
  phone.click("Replace it")
  expect checklist(phone, "Owl") == ["19:49 Mixer", "19:53 Guard"]
}

test "a copy that's opened after a shift has ended gives it the jobs that it left with" {
  tab = open_tab("/?screen=manager")
  wait(2h)
  open_copy(tab, json.encode(bakery()))
  tab.click("Replace it")
  expect checklist(tab, "Rye") == ["09:24 Mixer", "09:30 Mixer", "09:50 Guard", "09:56 Bench"]
}

test "a file that isn't a kitchen changes nothing" {
  tab = open_bakery("manager")
  open_copy(tab, each("", `{"name": "a recipe"}`, "[1, 2"))
  expect tab.is_visible("That file isn't a copy of a kitchen, so nothing has changed.")
  expect tab.is_disabled("Undo")
}

test "starting over asks first, and can be undone" {
  tab = open_bakery("manager")
  tab.click("Start an empty kitchen")
  tab.click("Cancel")
  expect tab.is_disabled("Undo")
  tab.click("Start an empty kitchen")
  tab.click("Replace it")
  expect tab.is_visible("0 jobs due: 0 with an owner, 0 unassigned")
  tab.click("Undo")
  expect tab.is_visible("12 jobs due: 11 with an owner, 1 unassigned")
}

test "a newcomer can leave the sample for a kitchen of their own" {
  tab = open_tab("/")
  tab.click("Start my own kitchen")
  tab.reload()
  expect tab.is_visible("Add a room") and tab.count(css(".welcome, .rows")) == 0
}

test "saved data that can't be read is announced, and is kept after the next save" {
  tab = open_tab("/?screen=checklists")
  tab.store(:local, "kitchen", "torn")
  tab.reload()
  expect tab.has_text(css("main"), "can't be read, so this is the sample")
  tab.click(css(".docket:first-child li:first-child input"))
  expect tab.stored(:local, "kitchen.unread") == "torn"
}
