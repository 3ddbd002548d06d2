import test_tabs { css, open_tab }
import ../helpers { bakery, booking, open_bakery, open_kitchen }
import ../rules/kitchen { Kitchen, Tick }
import ../rules/marks { Mark }

with test_tabs

test "the board shows who's in, how full they are, and who closes each thing" {
  tab = open_bakery("tonight")
  expect tab.is_visible("Monday, Mar 1 · 10 jobs, 1 h 5 min in all · 0 done")
  expect tab.texts(css(".bar")) == ["06:00–10:00", "11:00–13:00", "17:00–20:00"]
  expect tab.texts(css(".load")) == ["36 of 45 min", "8 of 15 min", "11 of 15 min"]
  expect tab.texts(css(".lane .name")) == ["Bakery", "Mixer", "Guard", "Whisk", "Bench", "Floor"]
  expect tab.texts(css(".closer")) == ["Owl", "Owl", "Crumb", "Rye", "Unassigned"]
  expect tab.has_text(css(".chase-banner"), "1 job is unassigned: Floor (End of day)")
  expect tab.count(css(".pin")) == 10 and tab.count(css(".pin.unassigned")) == 1

  tab.click("Tuesday, Mar 2")
  expect tab.texts(css(".closer")) == ["Not used", "Not used", "Not used", "Rye", "Rye"]
  expect tab.count(css(".chase-banner")) == 0 and tab.count(css(".has-jobs-to-chase")) == 1
}

test "bars, lanes and the scale are drawn to the same hours" {
  tab = open_bakery("tonight")
  track = tab.bounding_box(css(".scale .track"))
  hour = track.width / 20.0
  for target in [".shift.tenant-1 .bar", ".lane[aria-selected=true] .use.tenant-1"] {
    box = tab.bounding_box(css(target))
    expect (box.x - track.x - 7.0 * hour).abs() < 1.5 and (box.width - 2.0 * hour).abs() < 1.5
  }

  now = tab.bounding_box(css(".now"))
  expect (now.x + now.width / 2.0 - track.x - 5.0 * hour).abs() < 1.5
}

test "a thing's story says who has it, and why" {
  tab = open_bakery("tonight")
  expect tab.texts(css(".story h2")) == ["Guard"]
  expect tab.texts(css(".story .why")) == [
    "Crumb comes next, at 11:00, and is allergen-free.",
    "Owl comes next, at 17:00.",
    "Last to use it.",
  ]
  expect tab.texts(css(".story .when")) == ["09:50 · 6 min", "12:54 · 2 min", "19:53 · 7 min"]

  tab.click(css(".name", text: "Mixer"))
  expect tab.is_visible("This week's deep clean: Rye, Monday")
  expect tab.is_visible("Use this week: Rye 4 h, Owl 3 h, Crumb 2 h.")

  tab.click(css(".name", text: "Floor"))
  expect tab.is_visible("Owl comes next, at 17:00. Nothing falls due.")
  expect tab.is_visible("Unassigned. Owl has 4 min of cleaning time left, and it takes 10 min.")
}

test "the story explains a return, an overlap and a tie" {
  var kitchen = bakery()
  bench = [Mark { item: 5 }]
  kitchen.book(booking(1, 2, 9, 12, 30, bench))
  kitchen.book(booking(2, 2, 11, 18, 30, bench))
  kitchen.book(booking(3, 2, 16, 18, 30, bench))
  tab = open_kitchen(kitchen, "tonight")
  tab.click("Tuesday, Mar 2")
  tab.click(css(".name", text: "Bench"))
  expect tab.texts(css(".story .why")) == [
    "Uses it again at 09:00. Nothing falls due.",
    "Crumb is still using it, and is allergen-free.",
    "Leaves together with its last user. Nothing falls due.",
    "Last to use it.",
  ]
}

test "on a phone the story opens in a sheet" {
  tab = open_bakery("tonight")
  tab.resize(390, 800)
  tab.click(css(".name", text: "Whisk"))
  expect tab.texts(css("dialog h2")) == ["Whisk"]
  tab.click("Close")
  tab.click(css(".name", text: "Whisk"))
  expect tab.texts(css("dialog h2")) == ["Whisk"]
}

test "a first visit shows the sample, and an empty kitchen says what to do" {
  expect open_tab("/").texts(css(".story h2")) == ["Mixer guard"]
  expect open_kitchen(Kitchen(), "tonight").is_visible("There's nothing to clean yet")
}

test "each pin sits on the shift that has its job, and the hatching is the cleaning time" {
  tab = open_bakery("tonight")
  expect [0, 1, 2].map(color => Int(tab.count(css(".use.tenant-{color} .pin")))) == [4, 3, 3]
  expect tab.count(css(".use.tenant-0 .pin-deep")) == 1
  bar = tab.bounding_box(css(".shift.tenant-0 .bar"))
  hatching = tab.bounding_box(css(".shift.tenant-0 .cleanup"))
  expect (hatching.width - bar.width * 45.0 / 240.0).abs() < 1.0
}

test "a day counts only its own ticks" {
  var kitchen = bakery()
  kitchen.set_done(4, Tick { thing: 5, occasion: :closing }, true)
  tab = open_kitchen(kitchen, "tonight")
  expect tab.is_visible("Monday, Mar 1 · 10 jobs, 1 h 5 min in all · 0 done")
  tab.click("Tuesday, Mar 2")
  expect tab.is_visible("2 jobs, 14 min in all · 1 done") and tab.count(css(".pin.done")) == 1
}
