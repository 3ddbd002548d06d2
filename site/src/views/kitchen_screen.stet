// The Kitchen screen: the manager's outline, with the duties that each item has or inherits.
import extra/tree_view
import extra/tree_view/movable
import widgets/toasts
import ../rules/duties { Occasion }
import ../rules/outline { Entry }
import ../state
import ./item { AddForm, ItemEditor }
import ./parts { OccasionTag }
import ./tree { id_of, tree_of }
import ./wording { explain }

pub view KitchenScreen() {
  var picked: Int? = none
  live entry = state.entries.min_by(it => it.id != @picked)
  live content = tree_of(state.entries)
  live nested = tree_view.tree(
    @content,
    selected: "{@entry?.id else 0}",
    selects_branches: true,
    on.select: pick(id_of(value)),
  )

  fn pick(id: Int) {
    @picked = id
    if Window.matches_media("(max-width: 68rem)") { Window.scroll_to("item-editor") }
  }

  <header>
    <hgroup>
      <h1>"The kitchen"</h1>
      <p>
        "A duty passes down to everything below it, unless it's overridden. Drag a row to move it."
      </p>
    </hgroup>
  </header>
  <div class="kitchen-screen">
    <div class="panel outline">
      if state.entries.is_empty() {
        <p class="muted">
          "Start with a room. Then give it duties, and add the stations, surfaces and machines in it."
        </p>
      } else {
        <div class="cells heads" aria-hidden="true">
          for occasion in Occasion.all { <OccasionTag occasion={occasion}/> }
        </div>
        <movable.Movable
          tree={@nested}
          label="Outline"
          class="rows"
          into_leaves
          on.move={move(value)}
        >
          view text(row) {
            if state.week.entry(id_of(row.id)) is some(found) { <Row entry={found}/> }
          }
        </movable.Movable>
        <p class="legend">
          <span class="own">"5 min"</span>
          " is set on that row, and "
          <span class="passed">"5 min"</span>
          " is passed down."
        </p>
      }
      <AddForm key="room" parent={none} on.add={@picked = value}/>
    </div>
    if @entry is some(shown) {
      <aside id="item-editor" class="panel">
        <ItemEditor key={shown.id} entry={shown} on.remove={@picked = shown.item.parent}/>
      </aside>
    }
  </div>
}

fn move(to: movable.Move) {
  (id, parent, before) =
    (id_of(to.id), to.parent.map(it => id_of(it)), to.before.map(it => id_of(it)))
  state.change(kitchen => kitchen.move_item(id, parent, before)) catch refusal {
    toasts.show(explain(refusal), kind: :warning)
  }
}

view Row(entry: Entry) {
  <span class="name kind-{entry.item.kind.name}">{entry.item.name}</span>
  <span class="cells" aria-hidden="true">
    for occasion in Occasion.all {
      is_own = entry.item.rules.on(occasion) is not :inherit
      <span class={if is_own { "own" } else { "passed" }}>
        if entry.rules.duty(occasion) is some(duty) {
          "{duty.minutes} min"
        } else if is_own {
          "None"
        } else {
          "–"
        }
      </span>
    }
  </span>
}
