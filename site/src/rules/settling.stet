// What happens as a shift ends, or as its cleaning begins. Settling saves the jobs that the plan
// gives it then, so that no later change can move them.
import ./bills
import ./chores { Chore }
import ./deep { Ledger }
import ./finished_lists
import ./hours { Now }
import ./jobs { Job, Line }
import ./kitchen { Finished, Kitchen, Listed, Shift, Tick }
import ./logbooks
import ./overnight
import ./plan { Plan }
import ./rounds
import ./rulebook
import ./stays { Stay }

// Settling does three things. It finishes the checklist of each shift that's over, locks the deep
// cleans of each that's over or has a tick, and holds the jobs that staff have begun or ticked.
// Without it, a change of plans could give a job to someone who has gone home, or take away one
// that's been done.
pub fn settle(edit kitchen: Kitchen, now: Now) {
  claim is_settling_of(old kitchen, kitchen, now)

  // Every shift that's over has a kept checklist, and no other shift does.
  claim every _, shift in kitchen.shifts {
    (shift.finished is not none) == shift.booking.is_over(now)
  }

  // A shift opens again if its last tick is taken back, it's moved later, or the clock is put back.
  running = kitchen.shifts.values().filter(it => not it.booking.is_over(now))
  for at, shift in running {
    invariant is_settling_of(old kitchen, kitchen, now)
    invariant every id, it in kitchen.shifts {
      if it.finished is not none { (old kitchen).shifts.get(id)?.finished is not none }
    }

    invariant every it in running[..at] { kitchen.shifts.get(it.id)?.finished is none }

    if shift.finished is not none { kitchen.finish(shift.id, none) }
    if shift.locked_deep_cleans is not none and not shift.has_begun(now) {
      kitchen.lock_deep_cleans(shift.id, none)
    }
  }

  waiting = kitchen.shifts.values().filter(it => needs_locking(it, now) or needs_finishing(it, now))
  behind = kitchen.shifts.values().filter(it => logbooks.is_behind(it, kitchen, now))
  last_day = (waiting + behind).map(shift => shift.booking.day).max() else return
  entries = kitchen.outline.entries()
  arrivals = overnight.arrivals(kitchen, entries)
  var ledger = Ledger(), staff_rounds = rounds.all_in(kitchen, entries, arrivals)
  var staffed = List<Chore>()
  mondays = plan.booked_weeks(kitchen).filter(it => it <= last_day)
  for at, monday in mondays {
    invariant is_settling_of(old kitchen, kitchen, now) and finishes_none_early(kitchen, now)
    invariant every _, shift in kitchen.shifts {
      if needs_finishing(shift, now) { mondays[at..].has(shift.booking.day.monday()) }
    }

    week = plan.one_week(kitchen, entries, arrivals, monday, ledger, edit staff_rounds)
    settle_week(edit kitchen, week, now)
    kitchen.keep_sharing(monday, week.sharing)
    ledger = week.carried_on
    staffed.append(week.staffed())
  }

  for shift in behind { logbooks.catch_up(edit kitchen, shift, staffed, now) }
}

fn settle_week(edit kitchen: Kitchen, week: Plan, now: Now) {
  proved require week.has_week_of(kitchen) and finishes_none_early(kitchen, now)
  claim is_settling_of(old kitchen, kitchen, now) and finishes_none_early(kitchen, now)
  claim every _, shift in kitchen.shifts {
    if shift.booking.day.monday() == week.monday { not needs_finishing(shift, now) }
  }

  // A shift that has just ended keeps the jobs that the plan gives it.
  claim every stay in week.stays { has_kept_its_jobs(stay, week, kitchen, now) }

  proof permutation_distinct(
    week.stays.map(stay => stay.shift),
    kitchen.shifts.values().filter(shift => shift.booking.day.monday() == week.monday),
    shift => shift.id,
  )
  prove every i, stay in week.stays {
    every other in week.stays[..i] { other.shift.id != stay.shift.id }
  }

  prove every stay in week.stays { kitchen.shifts.get(stay.shift.id) == stay.shift }
  prove every _, shift in kitchen.shifts {
    if shift.booking.day.monday() == week.monday {
      any stay in week.stays { stay.shift == shift }
    }
  }

  for at, stay in week.stays {
    invariant is_settling_of(old kitchen, kitchen, now) and finishes_none_early(kitchen, now)

    invariant every done in week.stays[..at] { has_kept_its_jobs(done, week, kitchen, now) }

    if needs_locking(stay.shift, now) {
      kitchen.lock_deep_cleans(stay.shift.id, deep_cleans_of(week, stay))
    }

    if needs_finishing(stay.shift, now) { kitchen.finish(stay.shift.id, as_finished(week, stay)) }
  }
}

spec fn has_kept_its_jobs(stay: Stay, week: Plan, kitchen: Kitchen, now: Now) -> Bool {
  if stay.shift.finished is not none or not stay.shift.booking.is_over(now) { return true }
  kitchen.shifts.get(stay.shift.id)?.finished is some(kept)
    and kept.checklist == listed_for(week, stay)
}

// Settling changes nothing that anyone entered, nor a checklist that was kept for a shift that's
// still over.
spec fn is_settling_of(before: Kitchen, after: Kitchen, now: Now) -> Bool {
  identical(after.outline, before.outline)
    and identical(after.tenants, before.tenants)
    and (every id, _ in after.shifts { before.shifts.has(id) })
    and every id, was in before.shifts {
      after.shifts.get(id) is some(shift)
        and shift.booking == was.booking
        and shift.done == was.done
        and if was.finished is not none and was.booking.is_over(now) {
          shift.finished == was.finished
        }
    }
}

spec fn finishes_none_early(kitchen: Kitchen, now: Now) -> Bool {
  every _, shift in kitchen.shifts { shift.finished is none or shift.booking.is_over(now) }
}

fn needs_locking(shift: Shift, now: Now) -> Bool {
  shift.locked_deep_cleans is none and shift.has_begun(now)
}

fn needs_finishing(shift: Shift, now: Now) -> Bool {
  shift.finished is none and shift.booking.is_over(now)
}

// It's too late to give a deep clean to a shift that a change has put in the past, or has given its
// first tick, so it has just those that it had before.
pub fn lock_as_before(edit after: Kitchen, before: Kitchen, now: Now) {
  claim is_settling_of(old after, after, now)

  begun = after.shifts.values().filter(it => needs_locking(it, now))
  for shift in begun {
    // It had none if it was another tenant's, on another day or not there at all.
    if before.shifts.get(shift.id) is some(was) and was.booking.is_same_stay(shift.booking) {
      week = plan.for_week(before, was.booking.day.monday())
      stay = week.stays.first_where(it => it.shift.id == shift.id) else panic("it's booked")
      after.lock_deep_cleans(shift.id, deep_cleans_of(week, stay))
      after.keep_sharing(week.monday, week.sharing)
    } else {
      after.lock_deep_cleans(shift.id, some([]))
    }
  }
}

fn deep_cleans_of(week: Plan, stay: Stay) -> List<Int> {
  week.tenants_checklist(stay)
    .filter(chore => chore.job.occasion == :deep)
    .map(chore => chore.thing.id)
}

// The checklist is kept in the order that its jobs were given time.
fn as_finished(week: Plan, stay: Stay) -> Finished {
  proved require stay.at < week.visits.size
  claim result.checklist == listed_for(week, stay)

  // Its overflow has each job of its own that's unassigned, and only jobs that don't fit.
  claim every chore in week.without_tenant {
    if chore.cause == stay
        and chore.job.occasion != :deep
        and chore.slot is none
        and stay.shift.finished is none {
      result.overflow.has(tick_for(week, chore.job))
    }
  }

  claim every job in result.overflow {
    any chore in week.without_tenant {
      chore.cause.at == stay.at
        and tick_for(week, chore.job) == job
        and chore.job.duty.minutes > week.rota.spare[stay.at]
    }
  }

  // Read by the same outline, it gives back every job that the shift had, with the same duty.
  spec owned = week.rota.assignments.filter(it => it.owner == stay.at)
  spec lines =
    owned.map(it => Line { thing: it.job.thing, occasion: it.job.occasion, duty: it.job.duty })
  spec visit = week.visits[stay.at]
  claim if visit.finished is none {
    finished_lists.as_read(result.checklist, week.entries, visit.uses, visit.hours.cleanup) == lines
  } by {
    prove every it in owned {
      not it.job.is_kept and rulebook.is_due(it.job, week.entries, week.visits)
    }

    prove every i, job in result.checklist {
      finished_lists.line_for(job, week.entries, visit.uses) == lines[i]
    }

    prove lines.sum(line => Int(line.duty.minutes))
      == week.rota.assignments.sum(it => it.minutes_for(stay.at))
    finished_lists.no_job_is_dropped(
      result.checklist, lines, week.entries, visit.uses, visit.hours.cleanup,
    )
  }

  checklist = week.rota.assignments.filter(it => it.owner == stay.at).map(it => Listed {
    thing: week.entries[it.job.thing].id,
    occasion: it.job.occasion,
    minutes: it.job.duty.minutes,
  })

  prove every chore in week.unassigned() {
    if chore.cause == stay and chore.job.occasion != :deep and stay.shift.finished is none {
      chore.job.duty.minutes > week.rota.spare[stay.at]
    }
  }

  Finished { checklist, overflow: bills.overflow_at_end(week, stay) }
}

spec fn listed_for(week: Plan, stay: Stay) -> [Listed] {
  week.rota.assignments.filter(it => it.owner == stay.at).map(it => Listed {
    thing: tick_for(week, it.job).thing,
    occasion: it.job.occasion,
    minutes: it.job.duty.minutes,
  })
}

spec fn tick_for(week: Plan, job: Job) -> Tick {
  Tick { thing: week.entries.get(job.thing)?.id else 0, occasion: job.occasion }
}
