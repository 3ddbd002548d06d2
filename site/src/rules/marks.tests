import ./outline { Item, Outline }

const items = [
  Item { id: 1, kind: :room, name: "Bakery" },
  Item { id: 2, parent: 1, kind: :machine, name: "Mixer" },
  Item { id: 3, parent: 2, kind: :part, name: "Guard", is_communal: true },
  Item { id: 4, parent: 2, kind: :part, name: "Hook" },
  Item { id: 5, parent: 2, kind: :part, name: "Whisk" },
  Item { id: 6, parent: 1, kind: :surface, name: "Bench" },
  Item { id: 7, parent: 1, kind: :surface, name: "Floor", is_communal: true },
  Item { id: 8, kind: :room, name: "Scullery" },
  Item { id: 9, parent: 8, kind: :surface, name: "Sink", is_communal: true },
]

fn bakery() -> List<Entry> { (Outline.from(items) else panic("it's sound")).entries() }

fn used_after(clicks: [(Int, Bool)]) -> List<Int> {
  entries = bakery()
  var marks = List<Mark>()
  for (id, is_on) in clicks { marks = with_branch(marks, entries, entries[id - 1], is_on) }
  things_used(marks, entries)
}

test "a marked branch covers the things in it, and no place counts as a thing" {
  expect used_after([]) == []
  expect used_after([(1, true)]) == [2, 3, 4, 5, 6, 7]
  expect used_after([(8, true)]) == [9]
}

test "a part brings its machine, and the communal things around it" {
  expect used_after([(4, true)]) == [2, 3, 4, 7]
  expect used_after([(6, true)]) == [6, 7]
}

test "a nearer mark wins, until its branch is marked again" {
  expect used_after([(1, true), (5, false)]) == [2, 3, 4, 6, 7]
  expect used_after([(1, true), (2, false)]) == [6, 7]
  expect used_after([(1, true), (2, false), (5, true)]) == [2, 3, 5, 6, 7]
  expect used_after([(2, true), (5, false), (1, true)]) == [2, 3, 4, 5, 6, 7]
  expect used_after([(4, true), (1, false)]) == []
}

test "a branch is covered wholly, partly or not at all" {
  used = used_after([(2, true)])
  expect [2, 1, 8].map(id => coverage(id, used, bakery())) == [:wholly, :partly, :nothing]
}
