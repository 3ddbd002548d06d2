// Which things a tenant uses, given the branches that they've marked.
import json { Json }
import ./outline { Entry }

// A mark passes down as a duty does, so "the mixer, but not its whisk" takes two.
pub data Mark is Json { item: Int, is_used: Bool = true }

// The nearest mark on the way down to an item decides, and with no mark it isn't used.
pub spec fn is_marked_on(path: [Int], marks: [Mark]) -> Bool {
  opaque

  any depth in 0..path.size {
    marks.first_where(mark => mark.item == path[depth]) is some(mark)
      and mark.is_used
      and every deeper in depth + 1..path.size { not marks.any(it => it.item == path[deeper]) }
  }
}

pub proof fn passes_down(path: [Int], item: Int, marks: [Mark]) {
  claim not is_marked_on([], marks)
  claim is_marked_on(path + [item], marks)
    == if marks.first_where(mark => mark.item == item) is some(own) {
      own.is_used
    } else {
      is_marked_on(path, marks)
    }
}

// Whether this item, or anything in it, is a thing that's marked.
pub spec fn holds_marked(item: Int, marks: [Mark], entries: [Entry]) -> Bool {
  any inner in entries {
    inner.item.kind.is_thing and inner.path.has(item) and is_marked_on(inner.path, marks)
  }
}

pub spec fn used_by(marks: [Mark], entries: [Entry]) -> [Int] {
  opaque

  entries.filter(entry => is_used_by(marks, entry, entries)).map(entry => entry.id)
}

pub spec fn is_used_by(marks: [Mark], thing: Entry, entries: [Entry]) -> Bool {
  thing.item.kind is :surface | :machine | :part
    and (holds_marked(thing.id, marks, entries)
      or (thing.item.is_automatic
        and thing.item.parent is some(parent)
        and holds_marked(parent, marks, entries)))
}

pub proof fn no_marks_use_nothing(entries: [Entry]) { claim used_by([], entries).is_empty() }

fn is_marked(path: [Int], marks: [Mark]) -> Bool {
  claim result == is_marked_on(path, marks)

  for depth, id in reverse path {
    invariant every deeper in depth..path.size { not marks.any(it => it.item == path[deeper]) }

    if marks.first_where(mark => mark.item == id) is some(mark) { return mark.is_used }
  }

  false
}

// Returns the ids of the things that are used. Using a part means using its machine, and an
// automatic thing comes with anything else in its parent.
pub fn things_used(marks: [Mark], entries: [Entry]) -> List<Int> {
  claim result == used_by(marks, entries)

  var touched = Set<Int>()
  for at, entry in entries {
    invariant every id: Int { touched.has(id) == holds_marked(id, marks, entries[..at]) }

    if entry.item.kind.is_thing and is_marked(entry.path, marks) { touched.extend(entry.path) }
  }

  prove every entry in entries { is_used(entry, touched) == is_used_by(marks, entry, entries) }
  entries.filter(entry => is_used(entry, touched)).map(entry => entry.id)
}

fn is_used(entry: Entry, touched: Set<Int>) -> Bool {
  if not entry.item.kind.is_thing { return false }
  if touched.has(entry.id) { return true }
  entry.item.is_automatic and entry.item.parent is some(parent) and touched.has(parent)
}

// Returns the marks with a whole branch turned on or off, whatever was marked inside it. Turning
// off the last choice in a room or a station turns that off too, and so its automatic things.
pub fn with_branch(marks: [Mark], entries: [Entry], branch: Entry, is_on: Bool) -> List<Mark> {
  var chosen = overriding(marks, entries, branch, is_on)
  if is_on { return chosen }
  places = entries.filter(entry => not entry.item.kind.is_thing and branch.is_within(entry.id))
  for place in reverse places {
    used = things_used(chosen, entries)
    inside = entries.filter(entry => entry.id != place.id and entry.is_within(place.id))
    if inside.any(entry => is_chosen(entry, used, entries)) { break }
    chosen = overriding(chosen, entries, place, false)
  }

  chosen
}

// Whether it's a thing that's used and isn't automatic, or a place that's marked for the automatic
// things which are all that it holds.
fn is_chosen(entry: Entry, used: [Int], entries: [Entry]) -> Bool {
  if entry.item.kind.is_thing { return not entry.item.is_automatic and used.has(entry.id) }
  things = entries.filter(it => it.item.kind.is_thing and it.is_within(entry.id))
  things.all(it => it.item.is_automatic) and things.any(it => used.has(it.id))
}

fn overriding(marks: [Mark], entries: [Entry], branch: Entry, is_on: Bool) -> List<Mark> {
  inside = entries.filter(entry => entry.is_within(branch.id)).map(entry => entry.id)
  var kept = marks.filter(mark => not inside.has(mark.item))
  if is_marked(branch.path, kept) != is_on { kept.push(Mark { item: branch.id, is_used: is_on }) }
  kept
}

// Returns the marks for when an item has moved, so that it's marked in its new place just if it was
// in the old. All that's inside it follows from that.
pub fn after_move(marks: [Mark], from: Entry, to: Entry) -> List<Mark> {
  proved require from.path.last() == to.id and to.path.last() == to.id
  claim is_marked_on(to.path, result) == is_marked_on(from.path, marks)
  claim differ_only_on(to.id, marks, result)
  claim if marks.is_empty() { result.is_empty() }

  was_marked = is_marked(from.path, marks)
  if is_marked(to.path, marks) == was_marked { return marks }
  marks + [Mark { item: to.id, is_used: was_marked }]
}

pub spec fn differ_only_on(item: Int, first: [Mark], second: [Mark]) -> Bool {
  every other: Int {
    other == item
      or first.first_where(mark => mark.item == other)
        == second.first_where(mark => mark.item == other)
  }
}

pub type Coverage = nothing | partly | wholly

// Says how much of a branch is among the things that are used.
pub fn coverage(branch: Int, used: [Int], entries: [Entry]) -> Coverage {
  things = entries.filter(entry => entry.item.kind.is_thing and entry.is_within(branch))
  count = things.count(thing => used.has(thing.id))
  if count == 0 { :nothing } else if count < things.size { :partly } else { :wholly }
}
