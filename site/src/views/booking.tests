import test_tabs { BrowserTab, css, open_tab, role, wait }
import ../helpers { bakery, checklist, open_bakery, open_kitchen, open_shift }
import ../rules/hours { Hours }

with test_tabs

const owls_bar = "Change the shift of Owl, 17:00–20:00"

fn outlook(tab: BrowserTab) -> Text { tab.texts(css(".outlook")).join("") }

fn marked(tab: BrowserTab, state: Str) -> List<Text> {
  tab.texts(css(".branch[aria-checked={state}]"))
}

test "a later booking takes over the end-of-day jobs for what it uses" {
  tab = open_bakery("tonight")
  tab.click("Book a shift")
  tab.type("Tenant", "Rye")
  tab.type("From", "21:00")
  tab.type("Until", "24:00")
  tab.click(role(:checkbox, "Whisk"))
  expect marked(tab, "true") == ["Mixer", "Guard · automatic", "Whisk", "Floor · automatic"]
  expect marked(tab, "mixed") == ["Bakery"]

  // The deep clean stays in Rye's morning shift, which has more time to spare.
  expect outlook(tab) == "4 jobs, taking 25 min."
  tab.click("Save")
  expect tab.texts(css(".closer")) == ["Rye", "Rye", "Rye", "Rye", "Rye"]
  expect checklist(tab, "Owl") == ["19:56 Mixer", "19:58 Guard"]
}

test "the form warns of overflow before it's saved" {
  tab = open_bakery("tonight")
  tab.click(owls_bar)
  expect outlook(tab)
    == "2 jobs, taking 11 min. Another 10 min won't fit, and will be reported to the manager."
  tab.type("Minutes kept for cleaning", "21")
  expect outlook(tab) == "3 jobs, taking 21 min."
  tab.click("Save")
  expect checklist(tab, "Owl") == ["19:39 Mixer", "19:43 Guard", "19:50 Floor"]
}

test "the form counts the deep clean that a finished shift takes once it's made longer" {
  var kitchen = bakery()
  kitchen.set_hours(2, Hours { from: 360, to: 600, cleanup: 20 })
  tab = open_kitchen(kitchen, "tonight")
  wait(5h)
  tab.click("Change the shift of Crumb, 11:00–13:00")
  tab.type("Until", "16:00")
  tab.type("Minutes kept for cleaning", "45")
  expect outlook(tab) == "4 jobs, taking 28 min."
  tab.click("Save")
  expect checklist(tab, "Crumb") == ["15:32 Mixer", "15:34 Mixer", "15:54 Guard", "15:56 Whisk"]
}

test "each mistake is explained, and can't be saved" {
  tab = open_bakery("tonight")
  tab.click("Book a shift")
  expect outlook(tab) == "Mark at least one thing to use." and tab.is_disabled("Save")
  tab.click(role(:checkbox, "Bench"))
  expect outlook(tab) == "That tenant is already booked for 11:00–13:00 on that day."
  expect tab.is_disabled("Save")
  tab.type("Until", "09:00")
  expect outlook(tab).starts_with("The shift has to end after it starts.")
  tab.type("Until", "09:30")
  expect outlook(tab) == "The cleaning time has to fit inside the shift."
  for wrong in ["", "-5"] {
    tab.type("Minutes kept for cleaning", wrong)
    expect outlook(tab) == "Say how many minutes to keep for cleaning."
  }

  tab.type("Day", "")
  expect outlook(tab) == "Choose a day."
  tab.press("escape")
  expect tab.count(css(".bar")) == 3 and tab.is_disabled("Undo")
}

test "a canceled change is forgotten, and a removed shift comes back with Undo" {
  tab = open_bakery("tonight")
  tab.click(owls_bar)
  tab.type("Until", "23:00")
  tab.click("Cancel")
  tab.click(owls_bar)
  expect tab.value("Until") == "1200"
  tab.click("Remove")
  expect tab.texts(css(".closer")) == ["Crumb", "Crumb", "Crumb", "Rye", "Unassigned"]
  tab.click("Undo")
  expect tab.is_visible(owls_bar)
}

test "a shift that's moved to another day is followed there" {
  tab = open_bakery("tonight")
  tab.click(owls_bar)
  tab.type("Day", "2027-03-11")
  tab.click("Save")
  expect tab.texts(css("h1")) == ["Thursday, Mar 11"] and tab.is_visible(owls_bar)
}

test "a shift that another tab has removed can't be saved" {
  tab = open_bakery("tonight")
  tab.click(owls_bar)
  other = open_tab("/")
  other.click(owls_bar)
  other.click("Remove")
  expect outlook(tab) == "That has been removed meanwhile." and tab.is_disabled("Save")
}

// Rye's Tuesday has the highest id, which the next booking takes once it's free.
test "a form that was left open can't touch the shift that has taken its id" {
  tab = open_bakery("week")
  other = open_tab("/?screen=week")
  for it in [tab, other] { it.click(css(".column:nth-child(2) .stay")) }
  other.click("Remove")
  other.click("Book a shift on Friday, Mar 5")
  other.click(role(:checkbox, "Mixer"))
  other.click("Save")

  tab.click("Remove")
  expect other.texts(css(".stay strong")) == ["Rye", "Crumb", "Owl", "Crumb"]
  expect tab.is_disabled("Save")
}

test "unmarking all that can be in a room clears its floor, which goes to the last real user" {
  set_time_limit(120s)
  tab = open_tab("/")
  open_shift(tab, "Night Owl Pies")
  for name in ["Mixing station", "Mixing station", "Shaping station"] {
    tab.click(role(:checkbox, name))
  }

  expect marked(tab, "true") == ["Deck oven", "Bakehouse floor · automatic"]
  tab.click(role(:checkbox, "Deck oven"))
  expect marked(tab, "true").is_empty() and marked(tab, "mixed").is_empty()
  tab.click(role(:checkbox, "Steel bench"))
  tab.click("Save")

  // They have the Kitchen floor's deep clean too.
  expect checklist(tab, "Night Owl Pies")
    == ["21:27 Steel bench", "21:30 Kitchen floor", "21:40 Kitchen floor"]
  expect checklist(tab, "Clear Crumb").last() == "14:50 Bakehouse floor"
}
