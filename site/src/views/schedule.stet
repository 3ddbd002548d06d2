// The week's bookings, and the tenants and staff who make them.
import icons { Icon }
import locale
import time { Date }
import widgets/toasts
import ../rules/chores { by_staff_shift, total_minutes }
import ../rules/hours { clock }
import ../rules/plan
import ../rules/stays { Stay }
import ../state
import ./booking { BookButton }
import ./days { WeekPicker }
import ./tenants { Tenants }
import ./wording { day_title, marks_text, week_title }

pub view Week() {
  <header>
    <hgroup><h1>"The week"</h1><p>{state.week.stays.size.with_noun("shift", "shifts")}</p></hgroup>
    <div class="row controls"><WeekPicker/><BookButton/></div>
  </header>
  <Repeat/>
  <div class="calendar">
    for day in state.week.days() key day.day_number() { <Column day={day}/> }
  </div>
  <Tenants/>
}

// Offers to fill a week that's empty, or nearly so, from the last one that has shifts.
view Repeat() {
  source = plan.booked_weeks(state.current).last_where(monday => monday < state.monday) else return

  if state.week.stays.size * 2 >= state.current.week(source).size { return }
  <div class="panel repeat">
    <p>"Most kitchens keep the same hours from week to week."</p>
    <button on.click={repeat_from(source)}>
      <Icon name={icons.repeat}/>
      "Copy the shifts of {week_title(source)}"
    </button>
  </div>
}

fn repeat_from(source: Date) {
  (target, before) = (state.monday, state.week.stays.size)
  state.change(kitchen => kitchen.repeat_week(source, target))
  toasts.show("Booked {(state.week.stays.size - before).with_noun("shift", "shifts")}.")
}

view Column(day: Date) {
  <div class="column" class.today={day == state.today}>
    <h2>{locale.date(day, :short_weekday)} " " <span>"{day.day}"</span></h2>
    for stay in state.week.stays_on(day) key stay.shift.id { <Card stay={stay}/> }
    <button
      class="ghost small add"
      aria-label="Book a shift on {day_title(day)}"
      on.click={booking.start(day)}
    >
      <Icon name={icons.plus}/>
    </button>
  </div>
}

view Card(stay: Stay) {
  live own = state.chores.filter(chore => chore.stay().at == stay.at and not stay.tenant.is_staff)

  booked = stay.shift.booking
  to_chase = @own.count(chore => chore.needs_chasing())
  minutes = total_minutes(state.week.checklist(stay))

  <button class="plain stay tenant-{stay.tenant.color}" on.click={booking.reopen(stay.shift)}>
    <strong>{stay.tenant.name}</strong>
    <span>{booked.hours.text()}</span>
    <small class="marks">
      if stay.tenant.is_staff { "Staff" } else { {marks_text(booked.marks, state.entries)} }
    </small>
    <small class="load">"Cleans {minutes} of {booked.hours.cleanup} min"</small>
    for (owner, chores) in by_staff_shift(@own) key owner.shift.id {
      day = locale.date(owner.shift.booking.day, :short_weekday)
      <small class="with-staff">
        "{owner.tenant.name} has {chores.size.with_noun("job", "jobs")}, {day} {clock(chores[0].slot?.start else 0)}"
      </small>
    }
    if to_chase > 0 { <span class="badge danger">"{to_chase} unassigned"</span> }
  </button>
}
