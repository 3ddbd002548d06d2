import ./duties { Duty, Rule }

const wipe = Duty { task: "Wipe", minutes: 2 }
const soak = Duty { task: "Soak", minutes: 9 }

// The guard is listed before the mixer that it's in, as it may be after a move.
fn nested(room: Rule = :inherit, mixer: Rule = :inherit, guard: Rule = :inherit) -> Outline {
  Outline {
    items: [
      Item { id: 1, kind: :room, name: "Bakery", rules: Rules { closing: room } },
      Item { id: 4, parent: 3, kind: :part, name: "Guard", rules: Rules { closing: guard } },
      Item { id: 2, parent: 1, kind: :station, name: "Mixing" },
      Item { id: 5, parent: 1, kind: :surface, name: "Floor" },
      Item { id: 3, parent: 2, kind: :machine, name: "Mixer", rules: Rules { closing: mixer } },
    ],
  }
}

fn reading_order(outline: Outline) -> Text {
  outline.entries().map(entry => entry.item.name).join(" ")
}

fn closing_minutes(outline: Outline) -> List<Int> {
  outline.entries().map(entry => entry.rules.duty(:closing)?.minutes else 0)
}

test "entries are in reading order, each with its path" {
  expect reading_order(nested()) == "Bakery Mixing Mixer Guard Floor"
  expect nested().entries()[3].path == [1, 2, 3, 4]
}

test "a duty passes down until it's overridden" {
  expect closing_minutes(nested()) == [0, 0, 0, 0, 0]
  expect closing_minutes(nested(room: :set(wipe))) == [2, 2, 2, 2, 2]
  expect closing_minutes(nested(room: :set(wipe), mixer: :set(soak))) == [2, 2, 9, 9, 2]
  expect closing_minutes(nested(room: :set(wipe), mixer: :exempt)) == [2, 2, 0, 0, 2]
  expect closing_minutes(nested(mixer: :exempt, guard: :set(soak))) == [0, 0, 0, 9, 0]
}

test "the source of a duty is the nearest item above that has a rule" {
  outline = nested(room: :set(wipe), mixer: :exempt, guard: :set(soak))
  sources = outline.entries().map(entry => outline.source(entry, :closing)?.id else 0)
  expect sources == [0, 1, 1, 3, 1]
}

test "removing a branch removes all that's in it" {
  expect reading_order(nested().without(2)) == "Bakery Floor"
  expect reading_order(nested().without(1)) == ""
}

test "an item only goes where its kind belongs" {
  expect nested().moved(3, 1, 2).map(reading_order) == "Bakery Mixer Guard Mixing Floor"
  expect nested().moved(3, 1, none).map(reading_order) == "Bakery Mixing Floor Mixer Guard"
  expect nested().moved(4, 1, none) is none
  expect nested().moved(2, 3, none) is none
  expect nested().moved(2, none, none) is none
  expect nested().including(Item { id: 6, parent: 9, kind: :part, name: "Hook" }) is none
}

type SmallId = Int where 0 <= it <= 6
type Edit = put(SmallId, SmallId?, Kind) | move(SmallId, SmallId?, SmallId?) | remove(SmallId)

test "after any edits, every item is listed exactly once" (edits: List<Edit>) {
  var outline = nested()
  for step in edits {
    outline = match step {
      :put(id, parent, kind) => outline.including(Item { id, parent, kind, name: "" }) else outline
      :move(id, parent, before) => outline.moved(id, parent, before) else outline
      :remove(id) => outline.without(id)
    }

    expect outline.entries().map(it => it.id).sorted() == outline.items.map(it => it.id).sorted()
  }
}
