// The day at a glance: who's in, what they use, and who's left with each thing.
import icons { Icon }
import widgets/dialog
import ../rules/duties { Occasion }
import ../rules/outline { Entry }
import ../state
import ./axis { Axis }
import ./booking { BookButton }
import ./days { DayPicker }
import ./lanes { Lanes }
import ./parts { Empty, OccasionTag }
import ./story { Story }
import ./timeline { Timeline }
import ./wording { day_summary, day_title, job_names, staff_text }

pub view Tonight() {
  var picked: Int? = none
  var is_sheet_open = false
  live thing = thing_to_show(@picked)
  live axis = Axis.around(state.current.week(state.monday).map(shift => shift.booking.hours))

  fn pick(id: Int) {
    @picked = id
    @is_sheet_open = Window.matches_media("(max-width: 68rem)")
  }

  <header>
    <hgroup>
      <h1>
        if state.day == state.today { "Tonight" } else { {day_title(state.day)} }
      </h1>
      <p>{day_summary(state.day, state.today, state.days_chores)}</p>
    </hgroup>
    <div class="row controls"><DayPicker/><BookButton/></div>
  </header>
  if @thing is some(shown) {
    <div class="tonight">
      <div class="panel board">
        <Timeline axis={@axis}/>
        <JobsToChase/>
        <WithStaff/>
        <Lanes axis={@axis} selected={shown.id} on.select={pick(value)}/>
        <p class="legend">
          for occasion in Occasion.all { <OccasionTag occasion={occasion}/> }
          <span class="key hatched">"Cleaning time"</span>
          <span class="key red">"Unassigned"</span>
          if state.days_chores.any(chore => chore.is_let_go) {
            <span class="key grey">"Let go"</span>
          }
        </p>
      </div>
      <aside class="panel"><Story thing={shown}/></aside>
    </div>
    if @is_sheet_open {
      <dialog.Sheet side={:bottom} aria-label={shown.item.name} on.close={@is_sheet_open = false}>
        <Story thing={shown}/>
        <button on.click={@is_sheet_open = false}>"Close"</button>
      </dialog.Sheet>
    }
  } else {
    <Empty title="There's nothing to clean yet">
      <p>"Outline a room, and the surfaces and machines in it."</p>
      <a class="button primary" href="?screen=kitchen">"Outline the kitchen"</a>
    </Empty>
  }
}

// Removable parts cause the most arguments, so one of those shows until a row is picked.
fn thing_to_show(picked: Int?) -> Entry? {
  if picked is some(id) and state.week.entry(id) is some(entry) { return entry }
  things = state.week.entries.filter(entry => entry.item.kind.is_thing)
  things.min_by(thing => thing.item.kind != :part)
}

view JobsToChase() {
  to_chase = state.days_chores.filter(chore => chore.needs_chasing())

  if to_chase.is_empty() { return }
  <div class="chase-banner" role="status">
    <Icon name={icons.triangle_alert}/>
    <span>
      <strong>"{to_chase.size.with_noun("job is", "jobs are")} unassigned: "</strong>
      {job_names(to_chase)}
    </span>
    <a href="?screen=manager">"See the report"</a>
  </div>
}

view WithStaff() {
  text = staff_text(state.days_chores)

  if text.is_empty() { return }
  <div class="with-staff" role="status"><Icon name={icons.hand_helping}/><span>{text}</span></div>
}
