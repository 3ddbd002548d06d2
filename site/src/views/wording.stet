// The page's sentences. Each function that puts the kitchen or its plan into words is here, and a
// view has only the words that stand in its markup or its handlers.
import locale
import time { Date }
import ../rules/bills { is_late }
import ../rules/chores { Chore, by_staff_shift, total_minutes }
import ../rules/deep
import ../rules/draft { Forecast, Mistake }
import ../rules/duties { Occasion }
import ../rules/gaps { Gap }
import ../rules/hours { Now, clock, minute_of, minutes_in_day, span }
import ../rules/jobs
import ../rules/kitchen { Refusal }
import ../rules/marks { Mark }
import ../rules/outline { Entry }
import ../rules/plan { Plan }
import ../rules/stays { Stay }

pub fn day_title(day: Date) -> Text {
  "{locale.date(day, :weekday)}, {locale.date(day, :month_and_day)}"
}

// A weekday is enough, unless the day is in another week than the one that it's told beside.
pub fn day_name(day: Date, beside: Date) -> Text {
  if day.monday() == beside.monday() { locale.date(day, :weekday) } else { day_title(day) }
}

pub fn week_title(monday: Date) -> Text {
  sunday = monday.plus_days(6) else monday
  "{locale.date(monday, :month_and_day)} – {locale.date(sunday)}"
}

// Any day but today is already in the heading above this.
pub fn day_summary(day: Date, today: Date, due: [Chore]) -> Text {
  title = if day == today { "{day_title(day)} · " } else { "" }
  if due.is_empty() { return "{title}Nothing falls due" }
  done = due.count(chore => chore.is_done())
  "{title}{due.size.with_noun("job", "jobs")}, {span(total_minutes(due))} in all · {done} done"
}

// A thing may have several jobs on one list, so each is named with its kind.
pub fn job_names(chores: [Chore]) -> Text {
  chores.map(chore => "{chore.thing.item.name} ({chore.job.occasion.label})").join(", ")
}

// Returns the names of all that an item is in, such as "Bakehouse › Spiral mixer".
pub fn trail(week: Plan, entry: Entry) -> Text {
  above = entry.path.filter(id => id != entry.id)
  above.filter_map(id => week.entry(id)?.item.name).join(" › ")
}

// Says what's marked in a few words, such as "Bakehouse, but not Whisk".
pub fn marks_text(marks: [Mark], entries: [Entry]) -> Text {
  used = names_marked(true, marks, entries)
  skipped = names_marked(false, marks, entries)
  if used.is_empty() { return "Nothing marked" }
  if skipped.is_empty() { used } else { "{used}, but not {skipped}" }
}

fn names_marked(is_on: Bool, marks: [Mark], entries: [Entry]) -> Text {
  marked = entries.filter(entry => marks.has(Mark { item: entry.id, is_used: is_on }))
  marked.map(entry => entry.item.name).join(", ")
}

pub table when_due(occasion: Occasion, has_duty: Bool) -> Str {
  :handover | _     => "Due when another tenant uses it next on the same day."
  :allergen | true  => "Takes the place of that when the next tenant is allergen-free. It's due overnight too."
  :allergen | false => "An allergen-free tenant gets just the between-users duty."
  :closing  | true  => "Due from the last tenant to use it each day."
  :closing  | false => "It's left as it is overnight, apart from any allergen wash."
  :deep     | _     => "Due once in each week that it's used, and shared by use."
}

// Says what happens to a thing once this stay ends.
pub fn after_leaving(week: Plan, stay: Stay, thing: Entry) -> Text {
  visit = week.visits[stay.at]
  if week.is_last_user(stay, thing.id) {
    if thing.rules.duty(:allergen) is not none
        and visit.openers.first_where(it => it.thing == thing.id) is some(opener) {
      return "Last to use it. {opener.name} comes next, on {day_title(opener.day)}, and is allergen-free."
    }

    return "Last to use it."
  }

  next = next_stay(week, stay, thing.id) else return "Leaves together with its last user."
  (name, arrival) = (next.tenant.name, next.shift.booking.hours.from)
  if next.tenant.id == stay.tenant.id { return "Uses it again at {clock(arrival)}." }
  care = if next.tenant.is_allergen_free { ", and is allergen-free" } else { "" }
  if arrival < visit.hours.to { return "{name} is still using it{care}." }
  "{name} comes next, at {clock(arrival)}{care}."
}

fn next_stay(week: Plan, stay: Stay, thing: Int) -> Stay? {
  week.stays[try jobs.next_user(week.visits, thing, week.visits[stay.at])]
}

// Says how a thing's use was divided this week, heaviest user first.
pub fn use_this_week(week: Plan, thing: Int) -> Text {
  shares = deep.shares(week.visits, thing, 0).sorted_by(share => -share.minutes_used)
  shares.map(share => "{name_of(week, share.tenant)} {span(share.minutes_used)}").join(", ")
}

fn name_of(week: Plan, tenant: Int) -> Text {
  week.stays.first_where(stay => stay.tenant.id == tenant)?.tenant.name else ""
}

pub fn why_unassigned(week: Plan, chore: Chore) -> Text {
  if is_late(chore) {
    return "{chore.cause.tenant.name} had already left when it fell due."
  }

  if chore.job.occasion == :deep {
    has_open_user =
      week.visits.any(it => it.locked_deep_cleans is none and it.uses.has(chore.thing.id))
    if chore.job.candidates.is_empty() and not has_open_user {
      return "Each shift that used it is over, or has begun its cleaning."
    }

    return "Nobody who can take it has enough cleaning time left."
  }

  // The outline may have freed some minutes since the shift ended.
  spare = week.rota.spare[chore.cause.at]
  if chore.job.duty.minutes <= spare {
    return "It didn't fit in the cleaning time that {chore.cause.tenant.name} kept."
  }

  "{chore.cause.tenant.name} has {span(spare)} of cleaning time left, and it takes {span(chore.job.duty.minutes)}."
}

pub fn owner_text(chore: Chore) -> Text {
  match chore.status() {
    :with_tenant(slot) => slot.owner.tenant.name
    :with_staff(slot) => "{slot.owner.tenant.name}, {staff_time(chore)}"
    :unassigned => "unassigned"
    :let_go => "Let go"
  }
}

pub fn status_text(chore: Chore, now: Now) -> Str {
  match chore.status() {
    :with_tenant(_) | :with_staff(_) if chore.is_done() => "Done"
    :with_tenant(slot) | :with_staff(slot) => if slot.owner.shift.booking.is_over(now) {
      "Not ticked"
    } else {
      "To do"
    }
    :unassigned => "Unassigned"
    :let_go => "Let go"
  }
}

// Says when a job that staff have is to be done, such as "on Friday at 22:00".
pub fn staff_time(chore: Chore) -> Text {
  slot = chore.slot else return ""
  "on {staff_day(chore)} at {clock(slot.start)}"
}

fn staff_day(chore: Chore) -> Text {
  due = chore.cause.shift.booking.day
  day_name(chore.slot?.owner.shift.booking.day else due, due)
}

// Says who has each of the jobs that staff have, and when. It's empty if they have none.
pub fn staff_text(chores: [Chore]) -> Text {
  var sentences = List<Text>()
  for (owner, own) in by_staff_shift(chores) {
    timed = own.map(it => "{job_names([it])} at {clock(it.slot?.start else 0)}")
    sentences.push("On {staff_day(own[0])}, {owner.tenant.name} has {timed.join(", ")}.")
  }

  sentences.join(" ")
}

pub fn warning_text(wash: Chore) -> Text {
  (name, day) = (wash.cause.tenant.name, day_title(wash.cause.shift.booking.day))
  unwashed = "{wash.thing.item.name} has had no allergen wash since {name} used it on {day}."
  match wash.status() {
    :with_tenant(_) =>
      "{name} left on {day} without ticking off the allergen wash of {wash.thing.item.name}."
    :with_staff(slot) => {
      when = "{day_title(slot.owner.shift.booking.day)} at {clock(slot.start)}"
      "{unwashed} {slot.owner.tenant.name} is to do it on {when}."
    }
    :unassigned | :let_go => unwashed
  }
}

// A staff checklist may have the same job twice, from two shifts.
pub fn origin_text(chore: Chore) -> Text {
  if not chore.is_with_staff() or chore.job.occasion == :deep { return "" }
  " · after {chore.cause.tenant.name}"
}

pub fn checklist_text(stay: Stay, chores: [Chore], unwashed: [Chore]) -> Text {
  booking = stay.shift.booking
  var lines: List<Text> = ["{stay.tenant.name}, {day_title(booking.day)}, {booking.hours.text()}"]
  for wash in unwashed { lines.push("Warning: {warning_text(wash)}") }
  for chore in chores {
    slot = chore.slot else continue
    duty = chore.job.duty
    box = if chore.is_done() { "[x]" } else { "[ ]" }
    lines.push(
      "{box} {clock(slot.start)} {chore.thing.item.name}: {duty.task} ({span(duty.minutes)}{origin_text(chore)})"
    )
  }

  lines.join("\n")
}

pub fn gaps_text(chore: Chore, all: [Gap]) -> Text {
  if all.is_empty() { return "It has no gap for staff to do it in." }
  roomy = all.filter(gap => gap.reaches(gap.from + chore.job.duty.minutes))
  if roomy.is_empty() {
    return "It has no gap that's long enough for staff to do it in."
  }

  "Staff could do it {roomy.map(gap => gap_text(chore, gap)).join(", or ")}."
}

// A shift's job is listed under its day, so that day goes without saying.
fn gap_text(chore: Chore, gap: Gap) -> Text {
  due = chore.cause.shift.booking.day
  (first_day, from) = day_and_time(gap.from, due)
  is_days_own = chore.job.occasion != :deep and first_day == due
  start = if is_days_own { clock(from) } else { "{day_name(first_day, due)} at {clock(from)}" }

  // The minute before a gap closes is its last, so one that closes at midnight ends at 24:00.
  (last_day, last) = day_and_time((gap.to else return "from {start} on") - 1, due)
  day = if last_day == first_day { "" } else { "{day_name(last_day, due)} at " }
  "between {start} and {day}{clock(last + 1)}"
}

fn day_and_time(minute: Int, near: Date) -> (Date, Int) {
  days = minute.floor_div(minutes_in_day) - near.day_number()

  // Only the calendar's very last midnight has no day after it.
  day = near.plus_days(days) else near
  (day, minute - minute_of(day, 0))
}

pub fn nearest_minute(seconds: Int) -> Int { (seconds.abs() + 30) / 60 }

pub fn standing(seconds: Int) -> Text {
  minutes = nearest_minute(seconds)
  if minutes == 0 {
    "Even"
  } else if seconds > 0 {
    "Owes {minutes} min"
  } else {
    "{minutes} min ahead"
  }
}

expect [29, 30, -90].map(standing) == ["Even", "Owes 1 min", "2 min ahead"]

// Says what a shift would be given if its form were saved.
pub fn forecast_text(forecast: Forecast) -> Text {
  var text = "{forecast.jobs.with_noun("job", "jobs")}, taking {span(forecast.minutes)}."
  if not forecast.staffed.is_empty() { text += " {staff_text(forecast.staffed)}" }
  (over, late) = (forecast.minutes_over, forecast.minutes_late)
  if over > 0 {
    text += " Another {span(over)} won't fit, and will be reported to the manager."
  }

  if late > 0 {
    text += " Another {span(late)} fell due after they had left, and is unassigned."
  }

  text
}

pub table advice(mistake: Mistake) -> Str {
  :no_day           => "Choose a day."
  :backward         => "The shift has to end after it starts. For one that runs past midnight, book each day."
  :no_cleanup       => "Say how many minutes to keep for cleaning."
  :too_much_cleanup => "The cleaning time has to fit inside the shift."
  :nothing_marked   => "Mark at least one thing to use."
}

// Says why the kitchen refused a change.
pub fn explain(refusal: Refusal) -> Text {
  match refusal {
    :blank_name => "Give it a name."
    :name_taken => "Another tenant has that name."
    :name_taken_by_staff => "A member of staff has that name."
    :role_switched => "Neither staff nor tenants can be turned into the other."
    :double_booked(hours) => "That tenant is already booked for {hours.text()} on that day."
    :staff_double_booked(hours) =>
      "That member of staff is already booked for {hours.text()} on that day."
    :not_all_cleaning => "A staff shift is all for cleaning, and has no marks."
    :misplaced => "It can't go there. Stations go in rooms, surfaces and machines in either, and parts in machines."
    :gone => "That has been removed meanwhile."
    :changed => "That has been changed meanwhile. Cancel, and open it again."
  }
}
