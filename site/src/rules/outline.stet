// The manager's outline of the kitchen: rooms, and the stations, machines and parts in them.
import json { Json }
import ./duties { Occasion, Rules }

// Rooms and stations are places. Only the things in them are cleaned.
pub table Kind | label: Str | is_thing: Bool {
  room         | "Room"     | false
  station      | "Station"  | false
  surface      | "Surface"  | true
  machine      | "Machine"  | true
  part         | "Part"     | true
}

pub table can_hold(outer: Kind, inner: Kind) -> Bool {
  :room             | :station             => true
  :room or :station | :surface or :machine => true
  :machine          | :part                => true
  _                 | _                    => false
}

pub data Item {
  key id: Int,
  parent: Int? = none,
  kind: Kind,
  name: Text,
  rules: Rules = Rules {},
  // Whoever uses anything in its parent uses this too, as with a floor or a mixer's guard.
  is_automatic: Bool = false,
}

Item is Json { is_automatic as "is_communal" }

// Items that share a parent are shown in the order that they have here.
pub type Outline { pub readonly items: List<Item> = [] } where is_sound(items)
pub Outline is Json

// Since no kind can hold its own kind or a larger one, a sound outline has no loops.
fn is_sound(items: [Item]) -> Bool {
  items.all(item => items.count(other => other.id == item.id) == 1 and has_a_place(item, items))
}

fn has_a_place(item: Item, items: [Item]) -> Bool {
  parent = item.parent else return item.kind == :room
  items.any(outer => outer.id == parent and can_hold(outer.kind, item.kind))
}

pub fn Outline.empty() -> Outline { Outline {} }

// Returns none if an id is repeated, or an item is somewhere that it can't be.
pub fn Outline.from(items: [Item]) -> Outline? {
  if is_sound(items) { Outline { items } } else { none }
}

// An item, with all that follows from its place in the outline.
pub data Entry {
  key id: Int,
  item: Item,
  // The ids from its room down to the item itself.
  path: List<Int>,
  // Its own rules, with those from above filled in.
  rules: Rules,
}

pub fn Entry.is_within(self, branch: Int) -> Bool { @path.has(branch) }

// Returns every item in reading order, each followed by what's in it.
pub fn Outline.entries(self) -> List<Entry> {
  claim is_walk_of(result, @items)
  claim result.all_distinct(entry => entry.id)

  entries = entries_under(@items, [], Rules {})
  proof each_is_listed_once(entries, @items)
  entries
}

// Each item has one entry, and there are no others. A duty passes down from a room to the
// smallest part, unless something on the way overrides it.
pub spec fn is_walk_of(entries: [Entry], items: [Item]) -> Bool {
  (every item in items { entries.count(entry => entry.id == item.id) == 1 })
    and every entry in entries {
      items.has(entry.item)
        and if entry.item.parent is none {
          is_under(entry, [], Rules {})
        } else {
          any outer in entries {
            is_under(entry, outer.path, outer.rules) and entry.item.parent == outer.id
          }
        }
    }
}

spec fn is_under(entry: Entry, path: [Int], above: Rules) -> Bool {
  entry.id == entry.item.id and entry.path == path + [entry.id] and every occasion: Occasion {
    entry.rules.on(occasion)
      == if entry.item.rules.on(occasion) is :inherit {
        above.on(occasion)
      } else {
        entry.item.rules.on(occasion)
      }
  }
}

fn entries_under(items: [Item], path: [Int], above: Rules) -> List<Entry> {
  proved require is_sound(items)
  claim every entry in result { is_reached(entry, result, items, path, above) }

  // An item is listed once for each time that its parent is.
  claim every item in items {
    times_listed(item.id, result)
      == Int(item.parent == path.last()) + times_listed(item.parent, result)
  }

  var entries = List<Entry>()
  for at, item in items {
    invariant every other in items {
      times_listed(other.id, entries)
        == (if other.parent == path.last() {
          items[..at].count(it => it.id == other.id)
        } else {
          0
        }) + times_listed(other.parent, entries)
    }

    if item.parent != path.last() { continue }
    entry = Entry { id: item.id, item, path: path + [item.id], rules: item.rules.under(above) }
    entries.push(entry)
    entries.append(entries_under(items, entry.path, entry.rules))
  }

  entries
}

spec fn is_reached(
  entry: Entry,
  entries: [Entry],
  items: [Item],
  path: [Int],
  above: Rules,
) -> Bool {
  items.has(entry.item)
    and ((entry.item.parent == path.last() and is_under(entry, path, above))
      or any outer in entries {
        is_under(entry, outer.path, outer.rules) and entry.item.parent == outer.id
      })
}

spec fn times_listed(id: Int?, entries: [Entry]) -> Int {
  if id is some(known) { entries.count(entry => entry.id == known) } else { 0 }
}

proof fn each_is_listed_once(entries: [Entry], items: [Item]) {
  require is_sound(items)
  require every item in items {
    times_listed(item.id, entries) == Int(item.parent is none) + times_listed(item.parent, entries)
  }

  claim every item in items { times_listed(item.id, entries) == 1 }

  // A room has no parent, so it's listed once.
  prove every item in items {
    if item.kind == :room { times_listed(item.id, entries) == 1 }
  }

  // A station is in a room.
  prove every item in items {
    if item.kind == :station { times_listed(item.id, entries) == 1 }
  }

  // A surface or a machine is in one of those, which leaves the parts of a machine.
  prove every item in items {
    if item.kind != :part { times_listed(item.id, entries) == 1 }
  }
}

pub fn Outline.item(self, id: Int) -> Item? { @items.first_where(item => item.id == id) }

// Returns the nearest item above this entry that has a rule of its own for the occasion.
pub fn Outline.source(self, entry: Entry, occasion: Occasion) -> Item? {
  above = entry.path.filter(id => id != entry.id).filter_map(id => @item(id))
  above.last_where(item => item.rules.on(occasion) is not :inherit)
}

// Returns the outline with this item added, or in place of the one that has its id.
pub fn Outline.including(self, item: Item) -> Outline? {
  var items = @items.map(other => if other.id == item.id { item } else { other })
  if @item(item.id) is none { items.push(item) }
  Outline.from(items)
}

// Returns the outline without this item and all that's in it.
pub fn Outline.without(self, branch: Int) -> Outline {
  kept = @entries().filter(entry => not entry.is_within(branch)).map(entry => entry.item)
  Outline.from(kept) else panic("what's outside a branch doesn't depend on it")
}

// Returns the outline with an item moved into `parent`, ahead of `before` or else at the end.
pub fn Outline.moved(self, id: Int, parent: Int?, before: Int?) -> Outline? {
  claim if result is some(after) { is_move_of(self, after, id) }

  item = try @item(id)
  var items = @items.filter(other => other.id != id)
  position = items.find_where(other => other.id == before) else items.size
  items.insert(position, Item { ..item, parent })
  Outline.from(items)
}

// They have the same items, apart from their order and what the one with this id is in.
pub spec fn is_move_of(first: Outline, second: Outline, id: Int) -> Bool {
  (every a in first.items {
    any b in second.items { is_same_item(a, b, id) }
  })
    and every b in second.items {
      any a in first.items { is_same_item(a, b, id) }
    }
}

spec fn is_same_item(a: Item, b: Item, moved: Int) -> Bool {
  if a.id == moved { a == Item { ..b, parent: a.parent } } else { a == b }
}
