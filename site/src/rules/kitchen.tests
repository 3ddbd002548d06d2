import ../helpers { booking, march }

const washed = Tick { thing: 2, occasion: :closing }
const listed = Listed { thing: 2, occasion: :closing, minutes: 4 }

fn mixer_only() -> Kitchen {
  var kitchen = Kitchen()
  kitchen.put_item(Item { id: 1, kind: :room, name: "Bakery" })
  kitchen.put_item(Item { id: 2, parent: 1, kind: :machine, name: "Mixer" })
  kitchen.put_tenant(Tenant { id: 1, name: " Rye " })
  kitchen.put_tenant(Tenant { ..kitchen.blank_tenant(), name: "Fig" })
  kitchen
}

fn mixing(tenant: Int, from: Int, to: Int, day: Int = 1) -> Booking {
  booking(tenant, day, from, to, 30, [Mark { item: 2 }])
}

test "a tenant needs a name of their own, and gets a color of their own" {
  var kitchen = mixer_only()
  expect kitchen.tenants.values().map(it => (it.name, it.color)) == [("Rye", 0), ("Fig", 1)]
  expect kitchen.put_tenant(Tenant { id: 3, name: "RYE" }) fails Refusal.name_taken
  expect kitchen.put_tenant(Tenant { id: 3, name: "  " }) fails Refusal.blank_name
  kitchen.put_tenant(Tenant { id: 1, name: "RYE" })
  expect kitchen.tenant(1).name == "RYE"
}

test "a tenant can't be in two shifts at once, though two tenants can" {
  var kitchen = mixer_only()
  first = kitchen.book(mixing(1, 6, 10))
  expect kitchen.book(mixing(1, 9, 12)) fails Refusal.double_booked(_)
  kitchen.book(mixing(1, 10, 12))
  kitchen.book(mixing(2, 6, 10))
  kitchen.rebook(first, mixing(1, 5, 10))
  expect kitchen.rebook(first, mixing(1, 5, 11)) fails Refusal.double_booked(_)
  expect kitchen.week(march(1)).map(shift => shift.id) == [1, 3, 2]
}

test "a shift keeps its ticks when its hours change, but not when its day does" {
  var kitchen = mixer_only()
  id = kitchen.book(mixing(1, 6, 10))
  kitchen.set_done(id, washed, true)
  kitchen.set_done(id, washed, true)
  kitchen.rebook(id, mixing(1, 6, 11))
  expect kitchen.shifts.get(id)?.done == some([washed])
  kitchen.rebook(id, mixing(1, 6, 11, day: 2))
  expect kitchen.shifts.get(id) is some(shift) and shift.done.is_empty()
}

test "a tenant's shifts go with them" {
  var kitchen = mixer_only()
  id = kitchen.book(mixing(1, 6, 10))
  kitchen.book(mixing(2, 6, 10))
  kitchen.remove_tenant(1)
  expect kitchen.shifts.keys() == [2]
  expect kitchen.rebook(id, mixing(2, 12, 13)) fails Refusal.gone
  expect kitchen.book(mixing(1, 6, 10)) fails Refusal.gone
}

test "a new item doesn't take over the marks and ticks of a removed one" {
  var kitchen = mixer_only()
  id = kitchen.book(mixing(1, 6, 10))
  kitchen.set_done(id, washed, true)
  kitchen.lock_deep_cleans(id, [2])
  kitchen.finish(id, Finished {
    checklist: [listed],
    overflow: [Tick { ..washed, occasion: :handover }],
  })

  kitchen.remove_branch(2)
  expect kitchen.unused_item_id() == 2
  expect kitchen.shifts.get(id) == Shift {
    id,
    booking: Booking { ..mixing(1, 6, 10), marks: [] },
    locked_deep_cleans: some([]),
    finished: Finished { checklist: [], overflow: [] },
  }
}

test "an earlier version takes a finished checklist only for the same booking, and its own items" {
  var earlier = mixer_only()
  same = earlier.book(mixing(1, 6, 10))
  moved = earlier.book(mixing(2, 6, 10))
  var present = copy earlier
  present.put_item(Item { id: 3, parent: 1, kind: :machine, name: "Oven" })
  present.rebook(moved, mixing(2, 6, 11))
  for id in [same, moved] {
    present.finish(id, Finished {
      checklist: [listed, Listed { ..listed, thing: 3 }],
      overflow: [],
    })
  }

  earlier.keep_finished(present)
  expect earlier.shifts.get(same)?.finished == Finished { checklist: [listed], overflow: [] }
  expect earlier.shifts.get(moved)?.finished is none
}

test "a saved kitchen reads back, unless it has been changed to break a rule" {
  var kitchen = mixer_only()
  kitchen.book(mixing(1, 6, 10))
  kitchen.book(mixing(2, 6, 10))
  kitchen.finish(1, Finished {
    checklist: [listed, Listed { ..listed, occasion: :deep, minutes: 20 }],
    overflow: [],
  })

  saved = json.encode(kitchen)
  expect json.try_decode<Kitchen>(saved) == kitchen
  expect json.try_decode<Kitchen>(saved.replace(`"tenant":2`, `"tenant":1`)) is none
  expect json.try_decode<Kitchen>(saved.replace(`"tenant":2`, `"tenant":7`)) is none
  expect json.try_decode<Kitchen>(saved.replace(`"parent":1`, `"parent":2`)) is none
  expect json.try_decode<Kitchen>(saved.replace(`"cleanup":30`, `"cleanup":300`)) is none
  expect json.try_decode<Kitchen>(saved.replace(`"occasion":"deep"`, `"occasion":"closing"`))
    is none
}

// Each has its parent, its kind and whether it's automatic. An item's id is its position here.
const layout: List<(Int?, outline.Kind, Bool)> = [
  (none, :room, false),
  (none, :room, false),
  (0, :station, false),
  (1, :station, false),
  (2, :machine, false),
  (1, :machine, false),
  (4, :part, false),
  (4, :part, true),
  (2, :surface, false),
  (2, :surface, true),
]

type Id = Int where 0 <= it <= 9

fn laid_out(marked: [(Id, Bool)]) -> Kitchen {
  var kitchen = Kitchen()
  for id, (parent, kind, is_automatic) in layout {
    kitchen.put_item(Item { id, parent, kind, name: "Item", is_automatic })
  }

  kitchen.put_tenant(Tenant { id: 1, name: "Rye" })
  chosen = marked.map(((item, is_used)) => Mark { item, is_used })
  kitchen.book(Booking { ..mixing(1, 6, 10), marks: chosen })
  kitchen
}

fn only_shift(kitchen: Kitchen) -> Shift { kitchen.shifts.values()[0] }

fn has_marked(kitchen: Kitchen, id: Int) -> Bool {
  if only_shift(kitchen).booking.marks.first_where(it => it.item == id) is some(mark) {
    return mark.is_used
  }

  kitchen.outline.item(id)?.parent is some(parent) and has_marked(kitchen, parent)
}

fn machines_used(kitchen: Kitchen) -> List<Int> {
  used = marks.things_used(only_shift(kitchen).booking.marks, kitchen.outline.entries())
  used.filter(id => layout[id].1 == :machine).sorted()
}

test "whatever is marked and wherever things move, a booking keeps what it had marked" (
  marked: List<(Id, Bool)>,
  moves: List<(Id, Id)>,
) {
  ended = Finished { checklist: [Listed { ..listed, thing: 4 }], overflow: [] }
  var kitchen = laid_out(marked)
  for (id, choice) in moves {
    (_, kind, is_automatic) = layout[id]
    places = kitchen.outline.items.filter(it => outline.can_hold(it.kind, kind))
    place = if places.is_empty() { none } else { some(places[choice % places.size].id) }
    before = copy kitchen
    kitchen.move_item(id, place, none)
    if is_automatic {
      expect kitchen.shifts == before.shifts
    } else {
      for other in 0..layout.size {
        expect has_marked(kitchen, other) == has_marked(before, other)
      }
    }

    if kind != :part { expect machines_used(kitchen) == machines_used(before) }

    // Neither the move, nor undoing or redoing it, reopens a finished checklist.
    var over = copy before
    over.finish(1, ended)
    over.move_item(id, place, none)
    expect only_shift(over).finished == ended
    for (restored, present) in [(before, kitchen), (kitchen, before)] {
      var back = copy restored, since = copy present
      since.finish(1, ended)
      back.keep_finished(since)
      expect only_shift(back) == Shift { ..only_shift(restored), finished: ended }
    }
  }
}

test "staff and tenants aren't turned into each other, and a staff shift is all for cleaning" {
  var kitchen = mixer_only()
  kitchen.put_tenant(Tenant { id: 3, name: "Sam", is_staff: true })
  expect kitchen.put_tenant(Tenant { id: 3, name: "Sam" }) fails Refusal.role_switched
  expect kitchen.put_tenant(Tenant {
    id: 1,
    name: "Rye",
    is_staff: true,
  }) fails Refusal.role_switched

  marked = mixing(3, 6, 10)
  cleaning = marked.hours.all_for_cleaning()
  expect kitchen.book(Booking { ..marked, hours: cleaning }) fails Refusal.not_all_cleaning
  expect kitchen.book(Booking { ..marked, marks: [] }) fails Refusal.not_all_cleaning
  kitchen.book(Booking { ..marked, hours: cleaning, marks: [] })
}

// As the page saved it before `is_communal`, `settled`, `is_billed` and `left_out` got other names
// in the code. Rye had no time for the floor, so Sam mopped it.
const saved_at_noon: List<Text> = [
  `{"outline":{"items":[{"id":1,"kind":"room","name":"Bakery","rules":{"handover":"inherit",`,
  `"allergen":"inherit","closing":{"set":{"task":"Mop","minutes":10}},`,
  `"deep":{"set":{"task":"Scrub","minutes":90}}},"is_communal":false},`,
  `{"id":2,"parent":1,"kind":"surface","name":"Floor","rules":{"handover":"inherit",`,
  `"allergen":"inherit","closing":"inherit","deep":"inherit"},"is_communal":true}]},`,
  `"tenants":[[1,{"id":1,"name":"Rye","color":0,"is_allergen_free":false,"is_staff":false}],`,
  `[2,{"id":2,"name":"Sam","color":0,"is_allergen_free":false,"is_staff":true}]],`,
  `"shifts":[[1,{"id":1,"booking":{"tenant":1,"day":"2027-03-01",`,
  `"hours":{"from":360,"to":600,"cleanup":0},"marks":[{"item":1,"is_used":true}]},"done":[],`,
  `"settled":[],"finished":{"checklist":[],"overflow":[{"thing":2,"occasion":"closing"}]}}],`,
  `[2,{"id":2,"booking":{"tenant":2,"day":"2027-03-01",`,
  `"hours":{"from":600,"to":660,"cleanup":60},"marks":[]},"done":[],`,
  `"settled":[],"finished":{"checklist":[],"overflow":[]},"logbook":{"open_from":660,"held":[`,
  `{"job":{"monday":"2027-03-01","shift":1,"thing":2,"occasion":"closing"},`,
  `"start":600,"is_billed":true,"is_kept":true}],"done":[]}}]],`,
  `"let_go":[],"sharings":{"2027-03-01":{"uncounted":[2],"left_out":[2]}}}`,
]

test "a saved kitchen keeps its form, whatever the code calls its fields" {
  saved = saved_at_noon.join("")
  expect json.encode(json.decode<Kitchen>(saved)) == saved
}
