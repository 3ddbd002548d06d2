// The outline as checkboxes, for marking the branches that a shift will use.
import icons { Icon }
import ../rules/marks { Coverage, Mark }
import ../rules/outline { Entry }
import ../state

pub view BranchPicker(edit chosen: List<Mark>) {
  live used = marks.things_used(@chosen, state.entries)

  <fieldset>
    <legend>"What will they use?"</legend>
    <div class="rooms">
      for room in state.entries if room.item.kind == :room {
        <div class="room">
          for entry in state.entries if entry.is_within(room.id) {
            covered = marks.coverage(entry.id, @used, state.entries)
            <Branch
              entry={entry}
              covered={covered}
              on.mark={@chosen = marks.with_branch(@chosen, state.entries, entry, value)}
            />
          }
        </div>
      }
    </div>
  </fieldset>
}

view Branch(entry: Entry, covered: Coverage, on.mark: Bool) {
  <button
    type="button"
    role="checkbox"
    class="plain branch kind-{entry.item.kind.name}"
    style.--depth={entry.path.size - 1}
    aria-label={entry.item.name}
    aria-checked={match covered {
      :nothing => "false"
      :partly => "mixed"
      :wholly => "true"
    }}
    disabled={entry.item.is_automatic}
    on.click={on.mark(covered != :wholly)}
  >
    <span class="box">
      match covered {
        :nothing => {}
        :partly => <Icon name={icons.minus}/>
        :wholly => <Icon name={icons.check}/>
      }
    </span>
    <span>
      {entry.item.name} if entry.item.is_automatic { <small>" · automatic"</small> }
    </span>
  </button>
}
