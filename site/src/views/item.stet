// The editor for one item of the outline. Each field is saved as it's changed.
import icons { Icon }
import widgets/toasts
import ../rules/duties { Duty, Minutes, Occasion, Rule }
import ../rules/kitchen { Refusal }
import ../rules/outline { Entry, Item, Kind }
import ../state
import ./parts { OccasionIcon }
import ./wording { explain, trail, when_due }

fn change_item(id: Int, make_change: pure fn(edit Item)) {
  state.change(saved => {
    var item = copy saved.outline.item(id) else fail Refusal.gone
    make_change(edit item)
    saved.put_item(item)
  }) catch refusal {
    toasts.show(explain(refusal), kind: :warning)
  }
}

pub view ItemEditor(entry: Entry, on.remove) {
  live parent = state.entries.first_where(it => it.id == entry.item.parent)?.item.name

  fn rename(name: Text) { change_item(entry.id, item => item.name = name) }

  fn set_automatic(is_on: Bool) { change_item(entry.id, item => item.is_automatic = is_on) }

  fn remove() {
    (id, name) = (entry.id, copy entry.item.name)
    inside = state.entries.count(it => it.is_within(id)) - 1
    on.remove()
    state.change(saved => saved.remove_branch(id))
    rest = if inside == 0 { "" } else { ", with {inside.with_noun("item", "items")} in it" }
    toasts.show("Removed {name}{rest}. Undo brings it back.")
  }

  <div class="editor">
    <div class="top">
      <label>
        "{entry.item.kind.label} name"
        <input maxlength="60" value={entry.item.name} on.change={rename(value)}/>
      </label>
      <button class="ghost danger" aria-label="Remove {entry.item.name}" on.click={remove()}>
        <Icon name={icons.trash_2}/>"Remove"
      </button>
    </div>
    <PlaceField item={entry.item}/>
    if entry.item.kind is :surface | :part and @parent is some(place) {
      <label>
        <input
          type="checkbox"
          checked={entry.item.is_automatic}
          on.change={set_automatic(checked)}
        />
        "Automatic for anyone who uses {place}"
      </label>
    }
    for occasion in Occasion.all { <RuleEditor entry={entry} occasion={occasion}/> }
    <AddForm key={entry.id} parent={entry.item}/>
  </div>
}

// The tree's keys move a row one level at a time, which can't reach another machine or room.
view PlaceField(item: Item) {
  fn move_into(place: Int) {
    id = item.id
    state.change(saved => saved.move_item(id, place, none)) catch refusal {
      toasts.show(explain(refusal), kind: :warning)
    }
  }

  parent = item.parent else return

  <label class="place">
    "Inside"
    <select value={parent} on.change={move_into(value)}>
      for place in state.entries if outline.can_hold(place.item.kind, item.kind) {
        above = trail(state.week, place)
        <option value={place.id}>
          if above.is_empty() { {place.item.name} } else { "{above} › {place.item.name}" }
        </option>
      }
    </select>
  </label>
}

view RuleEditor(entry: Entry, occasion: Occasion) {
  live source = state.current.outline.source(entry, occasion)
  live passed_down = @source?.rules.duty(occasion)

  fn set_rule(rule: Rule) {
    (id, chosen) = (entry.id, occasion)
    change_item(id, item => item.rules.on(chosen) = rule)
  }

  // An override starts as a copy of the duty that it replaces.
  fn override() {
    if entry.item.rules.on(occasion) is :set(_) { return }
    set_rule(:set(@passed_down else Duty { task: "Clean", minutes: 5 }))
  }

  rule = entry.item.rules.on(occasion)

  <div class="rule rule-{occasion.name}" role="group" aria-label={occasion.label}>
    <div class="top">
      <h3><OccasionIcon occasion={occasion}/>{occasion.label}</h3>
      <div class="segmented">
        if entry.item.parent is not none {
          <button class="small" aria-pressed={rule is :inherit} on.click={set_rule(:inherit)}>
            "Inherit"
          </button>
        }
        <button class="small" aria-pressed={rule is :set(_)} on.click={override()}>"Own"</button>
        <button
          class="small"
          aria-pressed={rule is :exempt or (rule is :inherit and entry.item.parent is none)}
          on.click={set_rule(:exempt)}
        >
          "None"
        </button>
      </div>
    </div>
    match rule {
      :set(duty) => <DutyFields duty={duty} occasion={occasion} on.change={set_rule(:set(value))}/>
      :exempt => <p>"There's no duty here, and none passes down."</p>
      :inherit => if @source is some(above) and @passed_down is some(duty) {
        <p>"{duty.task}, {duty.minutes} min. From {above.name}."</p>
      } else {
        <p>"No duty comes down from above."</p>
      }
    }
    <small class="when">{when_due(occasion, entry.rules.duty(occasion) is not none)}</small>
  </div>
}

view DutyFields(duty: Duty, occasion: Occasion, on.change: Duty) {
  fn set_task(task: Str) {
    if task.is_blank() {
      return toasts.show("Say what has to be done.", kind: :warning)
    }

    on.change(Duty { ..duty, task: task.trim() })
  }

  fn set_minutes(minutes: Minutes) { on.change(Duty { ..duty, minutes }) }

  <div class="duty">
    <input
      aria-label="{occasion.label}: task"
      maxlength="80"
      value={duty.task}
      on.change={set_task(value)}
    />
    <span class="input">
      <input
        inputmode="numeric"
        aria-label="{occasion.label}: minutes"
        value={duty.minutes}
        on.change={set_minutes(value)}
      />
      "min"
    </span>
  </div>
}

// Adds something to `parent`, or a room if that's none. It stays put, so a list can be typed in.
pub view AddForm(parent: Item?, on.add: Int) {
  live kinds = Kind.all.filter(kind => if parent is some(outer) {
    outline.can_hold(outer.kind, kind)
  } else {
    kind == :room
  })

  var name = ""
  var kind = @kinds.first() else :part

  fn add() {
    blank = Item { id: 0, parent: parent?.id, kind: @kind, name: @name }
    id = state.current.unused_item_id()
    state.change(saved => saved.put_item(Item {
      ..blank,
      id: saved.unused_item_id(),
    })) catch refusal {
      return toasts.show(explain(refusal), kind: :warning)
    }

    @name = ""
    on.add(id)
  }

  if @kinds.is_empty() { return }

  words = if parent is some(outer) { "Add to {outer.name}" } else { "Add a room" }

  <form class="adder" on.submit={add()}>
    <label>{words} <input maxlength="60" placeholder="Name" value={edit @name}/></label>
    if @kinds.size > 1 {
      <select aria-label="Kind" value={edit @kind}>
        for choice in @kinds { <option value={choice.name}>{choice.label}</option> }
      </select>
    }
    <button disabled={@name.is_blank()}><Icon name={icons.plus}/>"Add {@kind.name}"</button>
  </form>
}
