import test_tabs { css, open_tab, role }
import ../helpers { bakery, booking, checklist, open_bakery, open_kitchen }
import ../rules/kitchen { Kitchen }

with test_tabs

test "each shift's card says what it uses and how much it cleans" {
  tab = open_bakery("week")
  expect tab.texts(css(".stay strong")) == ["Rye", "Crumb", "Owl", "Rye"]
  expect tab.texts(css(".today .marks"))
    == ["Bakery, but not Whisk", "Mixer", "Mixer, but not Whisk"]
  expect tab.texts(css(".load"))
    == ["Cleans 36 of 45 min", "Cleans 8 of 15 min", "Cleans 11 of 15 min", "Cleans 14 of 30 min"]
  expect tab.texts(css(".stay.tenant-2 .badge")) == ["1 unassigned"]
    and tab.count(css(".stay .badge")) == 1
  tab.click("Book a shift on Thursday, Mar 4")
  expect tab.value("Day") == "2027-03-04"
}

test "a later week is filled from the last booked one, around what's there, and without its ticks" {
  var kitchen = bakery()
  kitchen.book(booking(3, 15, 19, 22, 30, []))
  tab = open_kitchen(kitchen, "checklists")
  tab.click("09:56 Bench Wash · 4 min End of day")
  tab.click("Week")
  tab.click("Next week")
  tab.click("Next week")
  tab.click("Copy the shifts of Mar 1 – Mar 7, 2027")
  expect tab.is_visible("Booked 3 shifts.") and tab.count(css(".repeat")) == 0
  expect tab.texts(css(".stay strong + span"))
    == ["06:00–10:00", "11:00–13:00", "19:00–22:00", "06:00–08:00"]
  expect checklist(tab, "Rye").has("09:56 Bench") and tab.count(css("li.done")) == 0
}

test "a tenant needs a name that nobody else has" {
  tab = open_bakery("week")
  tab.click("Add a tenant")
  tab.click("Save")
  expect tab.texts(role(:alert)).has("Give it a name.")
  tab.type("Name", " owl")
  tab.click("Save")
  expect tab.is_visible("Another tenant has that name.")
  tab.type("Name", "Fig")
  tab.click("Teal")
  tab.click("Save")
  expect tab.texts(css(".person strong")) == ["Crumb", "Fig", "Owl", "Rye"]
  expect tab.count(css(".person .tenant-6")) == 1
}

test "a tenant who's no longer allergen-free gets an ordinary handover" {
  tab = open_bakery("week")
  tab.click("Change Crumb")
  tab.click(role(:checkbox, "Allergen-free"))
  tab.click("Save")
  expect checklist(tab, "Rye") == ["09:32 Mixer", "09:34 Mixer", "09:54 Guard", "09:56 Bench"]
}

test "a form that was left open doesn't take back another tab's allergen warning" {
  tab = open_bakery("week")
  other = open_tab("/?screen=week")
  for it in [tab, other] { it.click("Change Owl") }
  other.click(role(:checkbox, "Allergen-free"))
  other.click("Save")

  tab.click("Teal")
  tab.click("Save")
  expect other.texts(css(".person span:has(small) strong")) == ["Crumb", "Owl"]
  expect tab.has_text(css("dialog"), "That has been changed meanwhile.")
}

test "removing a tenant asks first, and takes their shifts" {
  tab = open_bakery("week")
  tab.click("Change Rye")
  tab.click("Remove")
  expect tab.is_visible("This also removes their 2 shifts, past and future.")
  tab.click("Remove them")
  expect tab.texts(css(".stay strong")) == ["Crumb", "Owl"] and tab.count(css("dialog")) == 0
}

test "nothing can be booked until there's a tenant, and something to use" {
  tab = open_kitchen(Kitchen(), "week")
  tab.click("Book a shift")
  expect tab.is_visible("Add a tenant first, on the Week screen.") and tab.count(css("dialog")) == 0
  tab.click("Add a tenant")
  tab.type("Name", "Fig")
  tab.press("enter")
  tab.click("Book a shift")
  expect tab.is_visible("Add a surface or a machine first, on the Kitchen screen.")
}
