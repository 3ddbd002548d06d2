// The controls for choosing a week, and a day in it.
import icons { Icon }
import locale
import ../state
import ./wording { day_title, week_title }

fn step(days: Int) { state.show_day(state.day.plus_days(days) else state.day) }

view WeekStepper(is_away: Bool, children: view()) {
  <div class="stepper">
    if is_away {
      <button class="ghost small" on.click={state.show_day(state.today)}>"Back to today"</button>
    }
    <div class="steps">
      <button class="ghost icon" aria-label="Previous week" on.click={step(-7)}>
        <Icon name={icons.chevron_left}/>
      </button>
      children()
      <button class="ghost icon" aria-label="Next week" on.click={step(7)}>
        <Icon name={icons.chevron_right}/>
      </button>
    </div>
  </div>
}

pub view DayPicker() {
  <WeekStepper is_away={state.day != state.today}>
    for day in state.week.days() key day.day_number() {
      has_jobs_to_chase = state.week.unassigned()
        .any(chore => chore.needs_chasing() and chore.cause.shift.booking.day == day)
      <button
        class="plain day"
        class.today={day == state.today}
        class.has-jobs-to-chase={has_jobs_to_chase}
        aria-label={day_title(day)}
        aria-pressed={day == state.day}
        on.click={state.show_day(day)}
      >
        <small>{locale.date(day, :short_weekday)}</small>
        "{day.day}"
      </button>
    }
  </WeekStepper>
}

pub view WeekPicker() {
  <WeekStepper is_away={state.monday != state.today.monday()}>
    <strong class="week-title">{week_title(state.monday)}</strong>
  </WeekStepper>
}
