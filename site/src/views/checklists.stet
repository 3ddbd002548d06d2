// Each shift's timed closing checklist for the day.
import icons { Icon }
import widgets/toasts
import ../rules/chores { Chore, total_minutes }
import ../rules/hours { clock, span }
import ../rules/stays { Stay }
import ../rules/warnings
import ../state
import ./days { DayPicker }
import ./parts { Empty, OccasionTag, TenantMark }
import ./wording { checklist_text, day_title, job_names, origin_text, staff_text, warning_text }

pub view Checklists() {
  live stays = state.week.stays_on(state.day)

  <header>
    <hgroup><h1>"Closing checklists"</h1><p>{day_title(state.day)}</p></hgroup>
    <DayPicker/>
  </header>
  if @stays.is_empty() {
    <Empty title="Nobody is booked on this day"><p>"Each shift gets its checklist here."</p></Empty>
  } else {
    <div class="dockets">
      for stay in @stays key stay.shift.id { <Docket stay={stay}/> }
    </div>
    <div class="row screen-only">
      <button on.click={Window.print()}>
        <Icon name={icons.printer}/>"Print these checklists"
      </button>
    </div>
  }
}

view Docket(stay: Stay) {
  live chores = state.week.checklist(stay)
  live done = @chores.count(chore => chore.is_done())
  live to_chase =
    state.week.unassigned().filter(chore => chore.needs_chasing() and chore.cause.at == stay.at)
  live staffed =
    state.week.staffed().filter(chore => chore.cause.at == stay.at and not stay.tenant.is_staff)
  live unwashed = warnings.for_stay(state.week, stay)

  booked = stay.shift.booking.hours

  <article
    class="docket tenant-{stay.tenant.color}"
    aria-label="{stay.tenant.name}, {booked.text()}"
  >
    <header>
      <TenantMark tenant={stay.tenant}/>
      <hgroup><h2>{stay.tenant.name}</h2><p>{booked.text()}</p></hgroup>
      <button
        class="ghost icon screen-only"
        data-tip="Copy as text"
        aria-label="Copy the checklist for {stay.tenant.name}"
        on.click={copy_list(checklist_text(stay, @chores, @unwashed))}
      >
        <Icon name={icons.copy_icon}/>
      </button>
    </header>
    for wash in @unwashed key wash.id() {
      <p class="unwashed"><Icon name={icons.triangle_alert}/>{warning_text(wash)}</p>
    }
    if @chores.first()?.slot is some(first) {
      <p class="summary">
        <span>
          "Start at " <strong>{clock(first.start)}</strong> " · {span(total_minutes(@chores))}"
        </span>
        <span class="tally">
          if @done == @chores.size { "All done" } else { "{@done} of {@chores.size} done" }
        </span>
      </p>
      <div class="meter" aria-hidden="true">
        <div style.width="{100 * @done / @chores.size}%"></div>
      </div>
      <ol>
        for chore in @chores key chore.id() { <Line chore={chore}/> }
      </ol>
      <p class="out"><time>{clock(booked.to)}</time>"Out of the kitchen"</p>
    } else {
      <p class="summary">"No jobs on this checklist."</p>
    }
    if not @staffed.is_empty() {
      <p class="with-staff"><Icon name={icons.hand_helping}/>{staff_text(@staffed)}</p>
    }
    if not @to_chase.is_empty() {
      <p class="chase-note">
        <Icon name={icons.triangle_alert}/>
        "Unassigned, and reported to the manager: {job_names(@to_chase)}"
      </p>
    }
  </article>
}

view Line(chore: Chore) {
  slot = chore.slot else return

  <li class.done={chore.is_done()}>
    <label>
      <time>{clock(slot.start)}</time>
      <strong>{chore.thing.item.name}</strong>
      <small>"{chore.job.duty.task} · {span(chore.job.duty.minutes)}{origin_text(chore)}"</small>
      <OccasionTag occasion={chore.job.occasion}/>
      <input type="checkbox" checked={chore.is_done()} on.change={state.set_done(chore, checked)}/>
    </label>
  </li>
}

action copy_list(text: Text) {
  skip if running

  if await Clipboard.write(text) {
    toasts.show("Copied, and ready to paste into a message.", kind: :success)
  } else {
    toasts.show("This browser wouldn't copy it.", kind: :error)
  }
}
