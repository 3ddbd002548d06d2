// Which things a tenant uses, given the branches that they've marked.
import json { Json }
import ./outline { Entry }

// A mark passes down as a duty does, so "the mixer, but not its whisk" takes two.
pub data Mark is Json { item: Int, is_used: Bool = true }

fn is_marked(path: [Int], marks: [Mark]) -> Bool {
  for id in reverse path {
    if marks.first_where(mark => mark.item == id) is some(mark) { return mark.is_used }
  }

  false
}

// Returns the ids of the things that are used. Using a part means using its machine, and a communal
// thing comes with anything else in its parent.
pub fn things_used(marks: [Mark], entries: [Entry]) -> List<Int> {
  var touched = Set<Int>()
  for entry in entries {
    if not entry.item.kind.is_thing or not is_marked(entry.path, marks) { continue }
    for id in entry.path { touched.add(id) }
  }

  entries.filter(entry => is_used(entry, touched)).map(entry => entry.id)
}

fn is_used(entry: Entry, touched: Set<Int>) -> Bool {
  if not entry.item.kind.is_thing { return false }
  if touched.has(entry.id) { return true }
  entry.item.is_communal and entry.item.parent is some(parent) and touched.has(parent)
}

// Returns the marks with a whole branch turned on or off, whatever was marked inside it.
pub fn with_branch(marks: [Mark], entries: [Entry], branch: Entry, is_on: Bool) -> List<Mark> {
  inside = entries.filter(entry => entry.is_within(branch.id)).map(entry => entry.id)
  var kept = marks.filter(mark => not inside.has(mark.item))
  if is_marked(branch.path, kept) != is_on { kept.push(Mark { item: branch.id, is_used: is_on }) }
  kept
}

pub type Coverage = nothing | partly | wholly

// Says how much of a branch is among the things that are used.
pub fn coverage(branch: Int, used: [Int], entries: [Entry]) -> Coverage {
  things = entries.filter(entry => entry.item.kind.is_thing and entry.is_within(branch))
  count = things.count(thing => used.has(thing.id))
  if count == 0 { :nothing } else if count < things.size { :partly } else { :wholly }
}

// Says what's marked in a few words, such as "Bakehouse, but not Whisk".
pub fn describe(marks: [Mark], entries: [Entry]) -> Text {
  used = names_marked(true, marks, entries)
  skipped = names_marked(false, marks, entries)
  if used.is_empty() { return "Nothing marked" }
  if skipped.is_empty() { used } else { "{used}, but not {skipped}" }
}

fn names_marked(is_on: Bool, marks: [Mark], entries: [Entry]) -> Text {
  marked = entries.filter(entry => marks.has(Mark { item: entry.id, is_used: is_on }))
  marked.map(entry => entry.item.name).join(", ")
}
