// Proves that moving an item changes neither what a booking has marked nor who uses a machine.
// Nothing here runs.
import ./marks { Mark, is_marked_on, is_used_by }
import ./outline { Entry, Item, Outline, is_move_of, is_walk_of }

// An outline's entries, and one booking's marks on them.
pub spec data Marking { entries: [Entry], marks: [Mark] }

// A part takes its users to its new machine, so that's the one move that may change those.
pub spec fn keeps_use(moved: Item, was: Marking, now: Marking) -> Bool {
  opaque

  marks_the_same(was, now) and (moved.kind == :part or uses_the_same_machines(was, now))
}

// Every item is marked just if it was, whether directly or through a branch above.
spec fn marks_the_same(was: Marking, now: Marking) -> Bool {
  every a in was.entries {
    every b in now.entries {
      if a.id == b.id {
        is_marked_on(a.path, was.marks) == is_marked_on(b.path, now.marks)
      }
    }
  }
}

spec fn uses_the_same_machines(was: Marking, now: Marking) -> Bool {
  every a in was.entries {
    every b in now.entries {
      if a.id == b.id and a.item.kind == :machine and not a.item.is_automatic {
        is_used_by(was.marks, a, was.entries) == is_used_by(now.marks, b, now.entries)
      }
    }
  }
}

// The item `id` has moved and is marked as it was, and no other item's own mark has changed.
spec fn is_one_move(first: Outline, second: Outline, id: Int, was: Marking, now: Marking) -> Bool {
  is_move_of(first, second, id)
    and is_walk_of(was.entries, first.items)
    and is_walk_of(now.entries, second.items)
    and was.entries.all_distinct(entry => entry.id)
    and now.entries.all_distinct(entry => entry.id)
    and marks.differ_only_on(id, was.marks, now.marks)
    and every a in was.entries {
      every b in now.entries {
        if a.id == id and b.id == id {
          is_marked_on(a.path, was.marks) == is_marked_on(b.path, now.marks)
        }
      }
    }
}

pub proof fn keeps_its_users(
  first: Outline,
  second: Outline,
  moved: Item,
  was: Marking,
  now: Marking,
) {
  require first.items.has(moved) and is_one_move(first, second, moved.id, was, now)
  claim keeps_use(moved, was, now)

  prove every a in was.entries {
    every b in now.entries {
      if a.id == b.id {
        is_marked_on(a.path, was.marks) == is_marked_on(b.path, now.marks)
      }
    }
  } by {
    stays_marked(a, b, first, second, moved.id, was, now)
  }

  if moved.kind == :part { return }
  prove every inner in was.entries { is_held_as_a_part(inner, first) } by {
    only_parts_are_in_machines(inner, was.entries, first)
  }

  prove every inner in now.entries { is_held_as_a_part(inner, second) } by {
    only_parts_are_in_machines(inner, now.entries, second)
  }

  prove every a in was.entries {
    any b in now.entries { b.id == a.id }
  }

  prove every b in now.entries {
    any a in was.entries { b.id == a.id }
  }

  // So each machine has the same things in it, and they're marked as they were.
  prove every a in was.entries {
    every b in now.entries {
      if a.id == b.id {
        a.item == Item { ..b.item, parent: a.item.parent }
          and (a.item.kind != :part or a.item == b.item)
      }
    }
  }

  prove every machine in was.entries {
    if machine.item.kind == :machine {
      every a in was.entries {
        every b in now.entries {
          if a.id == b.id { a.path.has(machine.id) == b.path.has(machine.id) }
        }
      }
    }
  }

  prove every machine in was.entries {
    if machine.item.kind == :machine {
      marks.holds_marked(machine.id, was.marks, was.entries)
        == marks.holds_marked(machine.id, now.marks, now.entries)
    }
  }
}

// An item with no mark of its own follows its parent, which is the same unless it's the one that
// moved.
proof fn stays_marked(
  a: Entry,
  b: Entry,
  first: Outline,
  second: Outline,
  id: Int,
  was: Marking,
  now: Marking,
) {
  require is_one_move(first, second, id, was, now) and was.entries.has(a) and now.entries.has(b)
  decreases a.path.size
  claim if a.id == b.id {
    is_marked_on(a.path, was.marks) == is_marked_on(b.path, now.marks)
  }

  if a.id != b.id or a.id == id { return }
  prove a.item == b.item
  if a.item.parent is some(parent) {
    above_a = was.entries.first_where(it => it.id == parent) else a
    above_b = now.entries.first_where(it => it.id == parent) else b
    stays_marked(above_a, above_b, first, second, id, was, now)
    marks.passes_down(above_a.path, a.id, was.marks)
    marks.passes_down(above_b.path, b.id, now.marks)
  } else {
    marks.passes_down([], a.id, was.marks)
  }
}

spec fn is_held_as_a_part(inner: Entry, whole: Outline) -> Bool {
  every machine in whole.items {
    if machine.kind == :machine {
      inner.path.has(machine.id)
        == (inner.id == machine.id
          or (inner.item.kind == :part and inner.item.parent == machine.id))
    }
  }
}

proof fn only_parts_are_in_machines(inner: Entry, entries: [Entry], whole: Outline) {
  require is_walk_of(entries, whole.items)
    and entries.all_distinct(entry => entry.id)
    and entries.has(inner)
  decreases inner.path.size
  claim is_held_as_a_part(inner, whole)

  if inner.item.parent is some(parent) {
    above = entries.first_where(it => it.id == parent) else inner
    prove outline.can_hold(above.item.kind, inner.item.kind)
    only_parts_are_in_machines(above, entries, whole)
  }
}
