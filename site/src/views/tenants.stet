// The kitchen's tenants and staff, and the dialog that adds or changes one.
import icons { Icon }
import widgets/dialog
import ../rules/kitchen { Tenant, color_count }
import ../state
import ./parts { TenantMark }
import ./wording { explain }

const color_names: List<Text> = ["Amber", "Green", "Plum", "Sky", "Violet", "Olive", "Teal", "Blue"]

pub view Tenants() {
  var opened: Tenant? = none

  <section>
    <div class="section-head">
      <hgroup><h2>"Tenants"</h2></hgroup>
      <button on.click={@opened = state.current.blank_tenant()}>
        <Icon name={icons.user_plus}/>"Add a tenant"
      </button>
    </div>
    if state.tenants.is_empty() {
      <p class="muted">"Add the bakers and caterers who share this kitchen."</p>
    }
    <People people={state.tenants} on.open={@opened = value}/>
  </section>
  <section>
    <div class="section-head">
      <hgroup><h2>"Staff"</h2></hgroup>
      <button on.click={@opened = Tenant { ..state.current.blank_tenant(), is_staff: true }}>
        <Icon name={icons.user_plus}/>"Add a member of staff"
      </button>
    </div>
    if state.staff.is_empty() {
      <p class="muted">"Add your own staff, and book them to take the jobs that no tenant can."</p>
    }
    <People people={state.staff} on.open={@opened = value}/>
  </section>
  if @opened is some(tenant) {
    <dialog.Dialog
      aria-label={if tenant.is_staff { "Member of staff" } else { "Tenant" }}
      on.close={@opened = none}
    >
      <Form key={tenant.id} first={tenant} on.close={@opened = none}/>
    </dialog.Dialog>
  }
}

view People(people: List<Tenant>, on.open: Tenant) {
  <div class="tenants">
    for tenant in people {
      <button class="plain person" aria-label="Change {tenant.name}" on.click={on.open(tenant)}>
        <TenantMark tenant={tenant}/>
        <span>
          <strong>{tenant.name}</strong> if tenant.is_allergen_free {
            <small>"Allergen-free"</small>
          }
        </span>
      </button>
    }
  </div>
}

view Form(first: Tenant, on.close) {
  var entered = first
  var problem = ""
  live is_new = first.name.is_empty()

  // A new tenant's id is chosen as they're saved, since another tab may have added one meanwhile.
  fn save() {
    (opened, saving, adds) = (copy first, @entered, @is_new)
    state.change(saved => {
      if not adds { saved.check_tenant(opened) }
      saved.put_tenant(Tenant {
        ..saving,
        id: if adds { saved.blank_tenant().id } else { saving.id },
      })
    }) catch refusal {
      @problem = explain(refusal)
      return
    }

    on.close()
  }

  action remove() {
    skip if running

    opened = copy first
    count = state.current.shifts.count((_, shift) => shift.booking.tenant == opened.id)
    detail = "This also removes their {count.with_noun("shift", "shifts")}, past and future."
    if count > 0
        and not await dialog.confirm(
          "Remove {first.name}?",
          detail: detail,
          accept: "Remove them",
          is_destructive: true,
        ) {
      return
    }

    state.change(saved => {
      saved.check_tenant(opened)
      saved.remove_tenant(opened.id)
    }) catch refusal {
      @problem = explain(refusal)
      return
    }

    await on.close()
  }

  <form on.submit={save()}>
    <h2>
      if not @is_new {
        "Change {first.name}"
      } else if first.is_staff {
        "Add a member of staff"
      } else {
        "Add a tenant"
      }
    </h2>
    <label>
      "Name" <input autofocus maxlength="60" value={edit @entered.name} on.input={@problem = ""}/>
    </label>
    if not @problem.is_empty() { <p class="danger" role="alert">{@problem}</p> }
    <fieldset>
      <legend>"Color"</legend>
      <div class="swatches">
        for color in 0..color_count {
          <input
            type="radio"
            name="color"
            class="tenant-{color}"
            aria-label={color_names[color]}
            checked={@entered.color == color}
            on.change={@entered.color = color}
          />
        }
      </div>
    </fieldset>
    if not first.is_staff {
      <label>
        <input type="checkbox" checked={edit @entered.is_allergen_free}/>
        "Allergen-free"
      </label>
      <small class="muted">
        "Whoever uses a thing just before an allergen-free tenant gives it the allergen wash, even on an earlier day."
      </small>
    }
    <footer>
      if not @is_new {
        <button type="button" class="ghost danger" on.click={remove()}>"Remove"</button>
      }
      <button type="button" on.click={on.close()}>"Cancel"</button>
      <button class="primary">"Save"</button>
    </footer>
  </form>
}
