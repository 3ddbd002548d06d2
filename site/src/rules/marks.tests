import ./outline { Item, Outline }

const items = [
  Item { id: 1, kind: :room, name: "Bakery" },
  Item { id: 2, parent: 1, kind: :machine, name: "Mixer" },
  Item { id: 3, parent: 2, kind: :part, name: "Guard", is_automatic: true },
  Item { id: 4, parent: 2, kind: :part, name: "Hook" },
  Item { id: 5, parent: 2, kind: :part, name: "Whisk" },
  Item { id: 6, parent: 1, kind: :surface, name: "Bench" },
  Item { id: 7, parent: 1, kind: :surface, name: "Floor", is_automatic: true },
  Item { id: 8, kind: :room, name: "Scullery" },
  Item { id: 9, parent: 8, kind: :surface, name: "Sink", is_automatic: true },
]

fn all_entries() -> List<Entry> { (Outline.from(items) else panic("it's sound")).entries() }

fn used_after(clicks: [(Int, Bool)]) -> List<Int> {
  entries = all_entries()
  var marks = List<Mark>()
  for (id, is_on) in clicks { marks = with_branch(marks, entries, entries[id - 1], is_on) }
  things_used(marks, entries)
}

test "a marked branch covers the things in it, and no place counts as a thing" {
  expect used_after([]) == []
  expect used_after([(1, true)]) == [2, 3, 4, 5, 6, 7]
  expect used_after([(8, true)]) == [9]
}

test "a part brings its machine, and the automatic things around it" {
  expect used_after([(4, true)]) == [2, 3, 4, 7]
  expect used_after([(6, true)]) == [6, 7]
}

test "a nearer mark wins, until its branch is marked again" {
  expect used_after([(1, true), (5, false)]) == [2, 3, 4, 6, 7]
  expect used_after([(1, true), (2, false)]) == [6, 7]
  expect used_after([(1, true), (2, false), (5, true)]) == [2, 3, 5, 6, 7]
  expect used_after([(2, true), (5, false), (1, true)]) == [2, 3, 4, 5, 6, 7]
  expect used_after([(4, true), (1, false)]) == []
}

test "a branch is covered wholly, partly or not at all" {
  used = used_after([(2, true)])
  expect [2, 1, 8].map(id => coverage(id, used, all_entries())) == [:wholly, :partly, :nothing]
}

// The bakery also has a station with a slab and an automatic mat, and one with just a drain.
const stations = [
  Item { id: 10, parent: 1, kind: :station, name: "Pastry" },
  Item { id: 11, parent: 10, kind: :surface, name: "Slab" },
  Item { id: 12, parent: 10, kind: :surface, name: "Mat", is_automatic: true },
  Item { id: 13, parent: 1, kind: :station, name: "Wash-up" },
  Item { id: 14, parent: 13, kind: :surface, name: "Drain", is_automatic: true },
]

const boxes = [1, 2, 4, 5, 6, 8, 10, 11, 13]

// These are used only by choice. The sink and the drain are all that's in their places.
const chosen_things = [2, 4, 5, 6, 9, 11, 14]

type Box = Int where 0 <= it <= 8

test "whatever is clicked, an automatic thing is used just when something around it is chosen" (
  clicks: List<Box>,
  is_all_marked: Bool,
) {
  entries = (Outline.from(items[..] + stations) else panic("it's sound")).entries()
  var marks: List<Mark> = if is_all_marked { [Mark { item: 1 }, Mark { item: 8 }] } else { [] }
  for click in clicks {
    box = entries.first_where(it => it.id == boxes[click]) else panic("it's listed")
    before = things_used(marks, entries)
    is_on = coverage(box.id, before, entries) != :wholly
    marks = with_branch(marks, entries, box, is_on)
    used = things_used(marks, entries)
    expect used.has(7) == [2, 6, 11, 14].any(id => used.has(id))
    expect used.has(12) == used.has(11) and used.has(3) == used.has(2)

    // A click sets all of its own branch, and no other choice but the machine of a part.
    for thing in entries.filter(it => chosen_things.has(it.id)) {
      if thing.is_within(box.id) {
        expect used.has(thing.id) == is_on
      } else if not box.is_within(thing.id) {
        expect used.has(thing.id) == before.has(thing.id)
      }
    }
  }
}
