import test_tabs { BrowserTab, css, role, wait }
import ../helpers {
  add_staff, bakery, book_staff, booking, march, open_bakery, open_kitchen, show, texts_on,
}
import ../rules/duties { Duty, Rules }
import ../rules/kitchen { Kitchen, Tenant }
import ../rules/marks { Mark }
import ../rules/outline { Item }

with test_tabs

// The mixer's 20 minutes are split 4 to 2 to 3, which is 8.9, 4.4 and 6.7.
test "the accounts show each tenant's share of the deep cleans" {
  tab = open_bakery("deep")
  expect tab.is_visible("1 due this week, 20 min in all")
  expect tab.texts(css(".accounts td")) == [
    "Crumb", "2 h", "Even", "4 min", "0 min", "Owes 4 min",
    "Owl", "3 h", "Even", "7 min", "0 min", "Owes 7 min",
    "Rye", "6 h", "Even", "9 min", "20 min", "11 min ahead",
  ]
  expect tab.texts(css(".cleans td"))[2..] == ["20 min", "Rye", "Mon 09:30", "To do"]
  expect tab.name_of(css(".use-bar")) == "Rye 4 h, Owl 3 h, Crumb 2 h"
  widths = tab.bounding_boxes(css(".use-bar span")).map(box => box.width)
  expect (widths[0] / widths[1] - 2.0).abs() < 0.05 and (widths[2] / widths[1] - 1.5).abs() < 0.05
}

test "next week it goes to whoever is furthest behind" {
  var kitchen = bakery()
  kitchen.repeat_week(march(1), march(8))
  owls = kitchen.week(march(8))[2]
  kitchen.set_hours(owls.id, hours.Hours { ..owls.booking.hours, cleanup: 41 })
  tab = open_kitchen(kitchen, "deep")
  tab.click("Next week")
  expect tab.texts(css(".cleans td"))[3..5] == ["Owl", "Mon 19:23"]
  expect tab.texts(css(".accounts td"))[6..] == [
    "Owl", "3 h", "Owes 7 min", "7 min", "20 min", "7 min ahead",
    "Rye", "6 h", "11 min ahead", "9 min", "0 min", "2 min ahead",
  ]
  tab.click("Next week")
  expect tab.is_visible("None falls due this week.")
}

test "a deep clean that nobody has time for is shown as unassigned, and charged to nobody" {
  var kitchen = bakery()
  kitchen.set_hours(2, hours.Hours { from: 360, to: 600, cleanup: 35 })
  tab = open_kitchen(kitchen, "deep")
  expect tab.texts(css(".cleans .badge")) == ["Unassigned"]
  expect tab.texts(css(".accounts td strong")) == ["Even", "Even", "Even"]
}

test "a deep clean stays with a shift that's over, even if a heavier user books later" {
  tab = open_bakery("deep")
  wait(2h)
  expect tab.texts(css(".cleans .badge")) == ["Not ticked"]
  tab.click("Week")
  tab.click("Book a shift on Friday, Mar 5")
  tab.type("Until", "22:00")
  tab.type("Minutes kept for cleaning", "90")
  tab.click(role(:checkbox, "Mixer"))
  tab.click("Save")
  tab.click("Deep cleans")
  expect tab.texts(css(".cleans td"))[3..] == ["Rye", "Mon 09:30", "Not ticked"]
}

// Ann and Bob use the mixer equally, and Ann hasn't the time for her hood.
fn mixer_and_hood() -> Kitchen {
  var kitchen = Kitchen()
  kitchen.put_item(Item { id: 1, kind: :room, name: "Kitchen" })
  for (id, name, minutes) in [(2, "Mixer", 20), (3, "Hood", 240)] {
    rules = Rules { deep: :set(Duty { task: "Scrub", minutes }) }
    kitchen.put_item(Item { id, parent: 1, kind: :machine, name, rules })
  }

  kitchen.put_tenant(Tenant { id: 1, name: "Ann" })
  kitchen.put_tenant(Tenant { id: 2, name: "Bob" })
  for monday in [1, 8, 15, 22] {
    kitchen.book(booking(1, monday + 1, 9, 13, 45, [Mark { item: 2 }, Mark { item: 3 }]))
    kitchen.book(booking(2, monday + 2, 9, 13, 45, [Mark { item: 2 }]))
  }

  kitchen
}

fn owners_and_balances(tab: BrowserTab) -> Text {
  owners = texts_on(tab, "deep", ".cleans td:nth-child(4)")
  (owners + tab.texts(css(".accounts td strong"))).join(", ")
}

test "a deep clean that's unassigned, let go or staff's doesn't stop the others from alternating" {
  set_time_limit(120s)
  fate = each("unassigned", "let go", "staff's")
  tab = open_kitchen(mixer_and_hood(), "deep")
  add_staff(tab, "Sam")
  hood = if fate == "staff's" { "Sam" } else { "Nobody" }
  for monday in [1, 8, 15, 22] {
    if fate == "staff's" { book_staff(tab, "Sam", monday + 3, "09:00", "13:00") }
    show(tab, "manager")
    if fate == "let go" { tab.click("Let it go: Hood (Deep clean)") }
    expect owners_and_balances(tab)
      == if monday % 2 == 1 {
        "Ann, {hood}, 10 min ahead, Owes 10 min"
      } else {
        "Bob, {hood}, Even, Even"
      }

    tab.click("Next week")
  }
}
