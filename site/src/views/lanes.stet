// The nested list, with a lane for each thing that shows who has it when, and who cleans it.
import locale
import extra/tree_view
import ../rules/chores { Chore }
import ../rules/hours { clock }
import ../rules/outline { Entry }
import ../state
import ./axis { Axis }
import ./parts { OccasionIcon, TenantName }
import ./tree { id_of, tree_of }
import ./wording { owner_text }

pub view Lanes(axis: Axis, selected: Int, on.select: Int) {
  live content = tree_of(state.entries)
  live nested = tree_view.tree(
    @content,
    selected: "{selected}",
    selects_branches: true,
    on.select: on.select(id_of(value)),
  )

  <div class="line heading" aria-hidden="true">
    <span class="caption">"What they use"</span>
    <span class="caption hint">"Drag a shift above, or pick a row to see why"</span>
    <span class="caption last">"End of day"</span>
  </div>
  <tree_view.Rows tree={@nested} label="Who cleans what" class="lanes">
    view row(it) {
      entry = state.week.entry(id_of(it.id)) else return
      <tree_view.TreeRow tree={@nested} row={it} class="lane kind-{entry.item.kind.name}">
        <span class="name">{it.label}</span>
        if entry.item.kind.is_thing { <Lane thing={entry} axis={axis}/> }
      </tree_view.TreeRow>
    }
  </tree_view.Rows>
}

view Lane(thing: Entry, axis: Axis) {
  live users = state.week.stays_on(state.day).filter(stay => state.week.uses(stay, thing.id))
  live chores = state.days_chores.filter(chore => chore.thing.id == thing.id)

  // An earlier user may have left with an end-of-day job too.
  live last_job = @chores.first_where(
    it => it.job.occasion == :closing and state.week.is_last_user(it.cause, thing.id)
  )

  <span class="uses ruled" style.--columns={axis.marks().size} aria-hidden="true">
    for stay in @users key stay.shift.id {
      booked = stay.shift.booking.hours
      <span
        class="use tenant-{stay.tenant.color}"
        style.left="{axis.left(booked.from)}%"
        style.width="{axis.width(booked.length())}%"
      >
        for chore in @chores if chore.stay().at == stay.at key chore.id() { <Pin chore={chore}/> }
      </span>
    }
  </span>
  <span class="closer">
    if @last_job is some(closing) {
      <Closer job={closing}/>
    } else if @users.is_empty() {
      <span class="muted">"Not used"</span>
    } else {
      <span class="muted">"No duty"</span>
    }
  </span>
}

view Closer(job: Chore) {
  match job.status() {
    :with_tenant(slot) => <TenantName tenant={slot.owner.tenant}/>
    :with_staff(slot) => {
      day = slot.owner.shift.booking.day
      <span class="staffed" data-tip={owner_text(job)}>
        <TenantName tenant={slot.owner.tenant}/>
        <small>
          if day != state.day { "{locale.date(day, :short_weekday)} " }
          {clock(slot.start)}
        </small>
      </span>
    }
    :unassigned => <strong class="danger">"Unassigned"</strong>
    :let_go => <span class="muted">"Let go"</span>
  }
}

view Pin(chore: Chore) {
  <span
    class="pin pin-{chore.job.occasion.name} tenant-{(chore.slot?.owner else chore.cause).tenant.color}"
    class.unassigned={chore.needs_chasing()}
    class.let-go={chore.is_let_go}
    class.done={chore.is_done()}
    data-tip="{chore.job.occasion.label}: {owner_text(chore)}"
  >
    <OccasionIcon occasion={chore.job.occasion}/>
  </span>
}
