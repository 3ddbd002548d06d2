// One thing's day: whose hands it passes through, what each has to do, and why.
import icons { Icon }
import locale
import ../rules/chores { Chore }
import ../rules/hours { clock, span }
import ../rules/outline { Entry }
import ../rules/stays { Stay }
import ../state
import ./parts { OccasionTag, TenantMark }
import ./wording { after_leaving, staff_time, status_text, trail, use_this_week, why_unassigned }

pub view Story(thing: Entry) {
  live users = state.week.stays_on(state.day).filter(stay => state.week.uses(stay, thing.id))
  live chores = state.chores.filter(chore => chore.thing.id == thing.id)

  <div class="story">
    <hgroup>
      <p>{trail(state.week, thing)}</p>
      <h2>{thing.item.name}</h2>
    </hgroup>
    if not thing.item.kind.is_thing {
      <p class="muted">
        "Duties fall on the surfaces, machines and parts in here. Pick one of those."
      </p>
    } else if @users.is_empty() {
      <p class="muted">"Nobody uses it on this day, so nothing falls due."</p>
    } else {
      <ol>
        for stay in @users.sorted_by(it => it.shift.booking.hours.to) key stay.shift.id {
          daily = @chores.filter(it => it.cause.at == stay.at and it.job.occasion != :deep)
          <Turn stay={stay} thing={thing} chores={daily}/>
        }
      </ol>
    }
    for chore in @chores if chore.job.occasion == :deep key chore.id() { <Weekly chore={chore}/> }
  </div>
}

view Turn(stay: Stay, thing: Entry, chores: List<Chore>) {
  <li class="tenant-{stay.tenant.color}">
    <TenantMark tenant={stay.tenant}/>
    <div>
      <h3>{stay.tenant.name} " " <small>{stay.shift.booking.hours.text()}</small></h3>
      <p class="why">
        {after_leaving(state.week, stay, thing)}
        if chores.is_empty() { " Nothing falls due." }
      </p>
      for chore in chores key chore.id() { <Task chore={chore}/> }
    </div>
  </li>
}

view Weekly(chore: Chore) {
  <div class="weekly tenant-{(chore.slot?.owner else chore.cause).tenant.color}">
    <h3>
      "This week's deep clean"
      if chore.slot is some(slot) {
        ": {slot.owner.tenant.name}, {locale.date(slot.owner.shift.booking.day, :weekday)}"
      }
    </h3>
    users = use_this_week(state.week, chore.thing.id)
    <p class="why">"Use this week: {if users.is_empty() { "none" } else { users }}."</p>
    <Task chore={chore}/>
  </div>
}

view Task(chore: Chore) {
  <div class="task" class.unassigned={chore.needs_chasing()} class.let-go={chore.is_let_go}>
    <strong>{chore.job.duty.task}</strong>
    <span class="details">
      <OccasionTag occasion={chore.job.occasion}/>
      if chore.slot is some(slot) {
        <span class="when">"{clock(slot.start)} · {span(chore.job.duty.minutes)}"</span>
      }
      if chore.is_done() {
        <span class="success"><Icon name={icons.check}/>"Done"</span>
      }
    </span>
    match chore.status() {
      :with_tenant(_) => if state.week.is_outdated(chore) {
        <small class="muted">"They left with this job, before plans changed."</small>
      }
      :with_staff(slot) => {
        <small>"{slot.owner.tenant.name} has it, {staff_time(chore)}."</small>
        if state.week.is_outdated(chore) {
          <small class="muted">"It had begun before plans changed."</small>
        }
      }
      :unassigned | :let_go => <p>
        "{status_text(chore, state.now)}. {why_unassigned(state.week, chore)}"
      </p>
    }
  </div>
}
