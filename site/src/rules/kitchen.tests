const friday = Date { year: 2027, month: 1, day: 8 }
const saturday = Date { year: 2027, month: 1, day: 9 }
const washed = Tick { thing: 2, occasion: :closing }

fn bakery() -> Kitchen {
  var kitchen = Kitchen()
  kitchen.put_item(Item { id: 1, kind: :room, name: "Bakery" })
  kitchen.put_item(Item { id: 2, parent: 1, kind: :machine, name: "Mixer" })
  kitchen.put_tenant(Tenant { id: 1, name: " Rye " })
  kitchen.put_tenant(Tenant { ..kitchen.blank_tenant(), name: "Fig" })
  kitchen
}

fn booking(tenant: Int, from: Int, to: Int, day: Date = friday) -> Booking {
  hours = Hours { from: from * 60, to: to * 60, cleanup: 30 }
  Booking { tenant, day, hours, marks: [Mark { item: 2 }] }
}

test "a tenant needs a name of their own, and gets a color of their own" {
  var kitchen = bakery()
  expect kitchen.tenants.values().map(it => (it.name, it.color)) == [("Rye", 0), ("Fig", 1)]
  expect kitchen.put_tenant(Tenant { id: 3, name: "RYE" }) fails Refusal.name_taken
  expect kitchen.put_tenant(Tenant { id: 3, name: "  " }) fails Refusal.blank_name
  kitchen.put_tenant(Tenant { id: 1, name: "RYE" })
  expect kitchen.tenant(1).name == "RYE"
}

test "a tenant can't be in two shifts at once, though two tenants can" {
  var kitchen = bakery()
  first = kitchen.book(booking(1, 6, 10))
  expect kitchen.book(booking(1, 9, 12)) fails Refusal.double_booked(_)
  kitchen.book(booking(1, 10, 12))
  kitchen.book(booking(2, 6, 10))
  kitchen.rebook(first, booking(1, 5, 10))
  expect kitchen.rebook(first, booking(1, 5, 11)) fails Refusal.double_booked(_)
  expect kitchen.week(friday.monday()).map(shift => shift.id) == [1, 3, 2]
}

test "a shift keeps its ticks when its hours change, but not when its day does" {
  var kitchen = bakery()
  id = kitchen.book(booking(1, 6, 10))
  kitchen.set_done(id, washed, true)
  kitchen.set_done(id, washed, true)
  kitchen.rebook(id, booking(1, 6, 11))
  expect kitchen.shifts.get(id)?.done == some([washed])
  kitchen.rebook(id, booking(1, 6, 11, day: saturday))
  expect kitchen.shifts.get(id) is some(shift) and shift.done.is_empty()
}

test "a tenant's shifts go with them" {
  var kitchen = bakery()
  id = kitchen.book(booking(1, 6, 10))
  kitchen.book(booking(2, 6, 10))
  kitchen.remove_tenant(1)
  expect kitchen.shifts.keys() == [2]
  expect kitchen.rebook(id, booking(2, 12, 13)) fails Refusal.gone
  expect kitchen.book(booking(1, 6, 10)) fails Refusal.gone
}

test "a new item doesn't take over the marks and ticks of a removed one" {
  var kitchen = bakery()
  id = kitchen.book(booking(1, 6, 10))
  kitchen.set_done(id, washed, true)
  kitchen.settle(id, [2])
  kitchen.finish(id, Finished {
    checklist: [washed],
    overflow: [Tick { ..washed, occasion: :handover }],
  })

  kitchen.remove_branch(2)
  expect kitchen.unused_item_id() == 2
  expect kitchen.shifts.get(id) == Shift {
    id,
    booking: Booking { ..booking(1, 6, 10), marks: [] },
    settled: some([]),
    finished: Finished { checklist: [], overflow: [] },
  }
}

test "an earlier version takes a finished checklist only for the same booking, and its own items" {
  var earlier = bakery()
  same = earlier.book(booking(1, 6, 10))
  moved = earlier.book(booking(2, 6, 10))
  var present = copy earlier
  present.put_item(Item { id: 3, parent: 1, kind: :machine, name: "Oven" })
  present.rebook(moved, booking(2, 6, 11))
  for id in [same, moved] {
    present.finish(id, Finished { checklist: [washed, Tick { ..washed, thing: 3 }], overflow: [] })
  }

  earlier.keep_finished(present)
  expect earlier.shifts.get(same)?.finished == Finished { checklist: [washed], overflow: [] }
  expect earlier.shifts.get(moved)?.finished is none
}

test "a saved kitchen reads back, unless it has been changed to break a rule" {
  var kitchen = bakery()
  kitchen.book(booking(1, 6, 10))
  kitchen.book(booking(2, 6, 10))
  kitchen.finish(1, Finished {
    checklist: [washed, Tick { ..washed, occasion: :deep }],
    overflow: [],
  })

  saved = json.encode(kitchen)
  expect json.try_decode<Kitchen>(saved) == kitchen
  expect json.try_decode<Kitchen>(saved.replace(`"tenant":2`, `"tenant":1`)) is none
  expect json.try_decode<Kitchen>(saved.replace(`"tenant":2`, `"tenant":7`)) is none
  expect json.try_decode<Kitchen>(saved.replace(`"parent":1`, `"parent":2`)) is none
  expect json.try_decode<Kitchen>(saved.replace(`"cleanup":30`, `"cleanup":300`)) is none
  expect json.try_decode<Kitchen>(saved.replace(`"occasion":"deep"`, `"occasion":"closing"`))
    is none
}
