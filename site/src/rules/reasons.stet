// Says in words why a job went where it did, which is what settles an argument.
import time { Date }
import ./bills { is_late }
import ./chores { Chore }
import ./deep
import ./hours { clock, span }
import ./jobs
import ./outline { Entry }
import ./plan { Plan }
import ./stays { Stay }

fn next_stay(week: Plan, stay: Stay, thing: Int) -> Stay? {
  week.stays[try jobs.next_user(week.visits, thing, week.visits[stay.at])]
}

// Says what happens to a thing once this stay ends.
pub fn after_leaving(week: Plan, stay: Stay, thing: Entry, day_title: fn(Date) -> Text) -> Text {
  visit = week.visits[stay.at]
  if week.is_last_user(stay, thing.id) {
    if thing.rules.duty(:allergen) is not none
        and visit.openers.first_where(it => it.thing == thing.id) is some(opener) {
      return "Last to use it. {opener.name} comes next, on {day_title(opener.day)}, and is allergen-free."
    }

    return "Last to use it."
  }

  next = next_stay(week, stay, thing.id) else return "Leaves together with its last user."
  (name, arrival) = (next.tenant.name, next.shift.booking.hours.from)
  if next.tenant.id == stay.tenant.id { return "Uses it again at {clock(arrival)}." }
  care = if next.tenant.is_allergen_free { ", and is allergen-free" } else { "" }
  if arrival < visit.hours.to { return "{name} is still using it{care}." }
  "{name} comes next, at {clock(arrival)}{care}."
}

// Whether a finished checklist or staff have kept this job for a reason that no longer holds.
pub fn is_outdated(week: Plan, chore: Chore) -> Bool {
  chore.job.is_kept
    and chore.job.occasion != :deep
    and not jobs.occasions_on_leaving(week.visits, chore.cause.at, chore.thing)
      .has(chore.job.occasion)
}

// Says how a thing's use was divided this week, heaviest user first.
pub fn use_this_week(week: Plan, thing: Int) -> Text {
  shares = deep.shares(week.visits, thing, 0).sorted_by(share => -share.minutes_used)
  shares.map(share => "{name_of(week, share.tenant)} {span(share.minutes_used)}").join(", ")
}

fn name_of(week: Plan, tenant: Int) -> Text {
  week.stays.first_where(stay => stay.tenant.id == tenant)?.tenant.name else ""
}

pub fn why_unassigned(week: Plan, chore: Chore) -> Text {
  if is_late(chore) {
    return "{chore.cause.tenant.name} had already left when it fell due."
  }

  if chore.job.occasion == :deep {
    has_open_user =
      week.visits.any(it => it.locked_deep_cleans is none and it.uses.has(chore.thing.id))
    if chore.job.candidates.is_empty() and not has_open_user {
      return "Each shift that used it is over, or has begun its cleaning."
    }

    return "Nobody who can take it has enough cleaning time left."
  }

  // The outline may have freed some minutes since the shift ended.
  spare = week.rota.spare[chore.cause.at]
  if chore.job.duty.minutes <= spare {
    return "It didn't fit in the cleaning time that {chore.cause.tenant.name} kept."
  }

  "{chore.cause.tenant.name} has {span(spare)} of cleaning time left, and it takes {span(chore.job.duty.minutes)}."
}
