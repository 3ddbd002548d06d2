// The outline in the form that extra/tree_view draws, where each id is text.
import extra/viewers/trees
import ../rules/outline { Entry }

pub fn tree_of(entries: [Entry]) -> trees.Tree {
  trees.from_records(
    entries,
    entry => trees.Item { id: "{entry.id}", label: entry.item.name, starts_open: true },
    entry => entry.item.parent.map(id => "{id}"),
  )
}

pub fn id_of(text: Str) -> Int { text.to_int() else panic("a row's id is an item's") }
