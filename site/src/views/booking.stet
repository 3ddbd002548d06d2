// The dialog for booking a shift or changing one, which any screen can open.
import icons { Icon }
import time { Date }
import widgets/dialog
import widgets/toasts
import ../rules/chores { Chore }
import ../rules/draft { Draft, Mistake }
import ../rules/hours { Time, clock }
import ../rules/kitchen { Refusal, Shift }
import ../state
import ./picker { BranchPicker }
import ./wording { advice, explain, forecast_text, job_names }

var opened: Draft? = none

pub fn start(day: Date) {
  people = state.tenants + state.staff
  tenant = people.first() else return toasts.show("Add a tenant first, on the Week screen.")
  if not state.entries.any(entry => entry.item.kind.is_thing) {
    return toasts.show("Add a surface or a machine first, on the Kitchen screen.")
  }

  @opened = Draft { tenant: tenant.id, day }
}

pub fn reopen(shift: Shift) { @opened = Draft.of(shift) }

pub view BookButton() {
  <button class="primary" on.click={start(state.day)}>
    <Icon name={icons.plus}/>"Book a shift"
  </button>
}

// A click outside does nothing, so that a slip doesn't lose a half-marked outline.
pub view BookingDialog() {
  first = @opened else return

  <dialog.AlertDialog class="wide-dialog" aria-labelledby="booking-title" on.close={@opened = none}>
    <Form first={first} on.close={@opened = none}/>
  </dialog.AlertDialog>
}

// What the form says about the shift as it stands.
data Outlook { can_save: Bool, is_trouble: Bool, text: Text, let_go: List<Chore> = [] }

fn outlook_for(entered: Draft) -> Outlook {
  forecast = entered.forecast(state.current, state.now) catch problem {
    return match problem {
      Mistake(mistake) => Outlook {
        can_save: false,
        is_trouble: mistake != :nothing_marked,
        text: advice(mistake),
      }
      Refusal(refusal) => Outlook { can_save: false, is_trouble: true, text: explain(refusal) }
    }
  }

  Outlook {
    can_save: true,
    is_trouble: forecast.minutes_over > 0 or forecast.minutes_late > 0,
    text: forecast_text(forecast),
    let_go: forecast.let_go,
  }
}

view Form(first: Draft, on.close) {
  var entered = first
  live outlook = outlook_for(@entered)
  live color = state.current.tenants.get(@entered.tenant)?.color else 0

  fn save() {
    saving = @entered
    state.change(kitchen => { saving.save(edit kitchen) }) catch _ {
      return toasts.show("The kitchen has changed meanwhile, so that wasn't saved.", kind: :error)
    }

    state.show_day(saving.day else state.today)
    on.close()
  }

  fn remove(shift: Shift) {
    state.change(kitchen => {
      kitchen.check_booking(shift)
      kitchen.cancel(shift.id)
    }) catch refusal {
      return toasts.show(explain(refusal), kind: :error)
    }

    toasts.show("The shift is removed. Undo brings it back.")
    on.close()
  }

  <form class="tenant-{@color}" on.submit={save()}>
    <h2 id="booking-title">
      if first.shift is none { "Book a shift" } else { "Change this shift" }
    </h2>
    <Fields entered={edit @entered}/>
    if @entered.is_for_staff(state.current) {
      <p class="muted">
        "A staff shift is all for cleaning, and takes the jobs that no tenant can."
      </p>
    } else {
      <BranchPicker chosen={edit @entered.marks}/>
    }
    <footer>
      <p class="outlook" class.danger={@outlook.is_trouble} role="status">
        {@outlook.text}
        if not @outlook.let_go.is_empty() {
          " " <span class="muted">"Let go: {job_names(@outlook.let_go)}."</span>
        }
      </p>
      if first.shift is some(shift) {
        <button type="button" class="ghost danger" on.click={remove(shift)}>"Remove"</button>
      }
      <button type="button" on.click={on.close()}>"Cancel"</button>
      <button class="primary" disabled={not @outlook.can_save}>"Save"</button>
    </footer>
  </form>
}

view Fields(edit entered: Draft) {
  live is_for_staff = @entered.is_for_staff(state.current)

  // A shift that's booked already stays a tenant's, or stays staff's.
  live offers_tenants = @entered.shift is none or not @is_for_staff
  live offers_staff = (@entered.shift is none or @is_for_staff) and not state.staff.is_empty()

  <div class="fields">
    <label class="long">
      if not @offers_staff {
        "Tenant"
      } else if @offers_tenants {
        "Tenant or staff"
      } else {
        "Staff"
      }
      <select value={edit @entered.tenant}>
        if @offers_tenants {
          for tenant in state.tenants { <option value={tenant.id}>{tenant.name}</option> }
        }
        if @offers_staff {
          <optgroup label="Staff">
            for member in state.staff { <option value={member.id}>{member.name}</option> }
          </optgroup>
        }
      </select>
    </label>
    <label class="long">"Day" <input type="date" value={edit @entered.day}/></label>
    <TimeField label="From" time={edit @entered.from}/>
    <TimeField label="Until" time={edit @entered.to}/>
    if not @is_for_staff {
      <label class="long">
        "Minutes kept for cleaning"
        <input type="number" min="0" value={edit @entered.cleanup}/>
      </label>
    }
  </div>
}

view TimeField(label: Str, edit time: Time) {
  <label>
    {label}
    <select value={edit @time}>
      for choice in 0..=hours.minutes_in_day by 15 {
        <option value={choice}>{clock(choice)}</option>
      }
    </select>
  </label>
}
