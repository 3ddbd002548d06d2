// Keeps a ticked job on its checklist when other shifts change.
import ./chores { Chore }
import ./kitchen { Kitchen, Shift, Tick }
import ./outline { Entry }
import ./plan

// A tick stays when its job leaves the checklist, and counts again if the job comes back. But it's
// dropped where that would push out a ticked job of a shift that the change has left alone.
pub fn drop_rivals(edit after: Kitchen, before: Kitchen) {
  entries = after.outline.entries()
  contested = before.shifts.values().filter(
    it => it.finished is none
      and after.shifts.get(it.id) == it
      and may_have_rivals(it, after, entries)
  )

  for shift in contested {
    monday = shift.booking.day.monday()
    done = plan.for_week(before, monday).chores().filter(is_ticked_by_tenant)
    while rival_of(shift.id, done, plan.for_week(after, monday).chores()) is some(rival) {
      after.set_done(rival.stay().shift.id, rival.tick(), false) catch _ { panic("it's booked") }
    }
  }
}

fn is_ticked_by_tenant(chore: Chore) -> Bool { chore.is_done() and not chore.is_with_staff() }

// Planning is slow, and isn't needed if all the shift's ticks fit, and none is for a deep clean
// that another shift has ticked too.
fn may_have_rivals(shift: Shift, kitchen: Kitchen, entries: [Entry]) -> Bool {
  shift.done.sum(tick => minutes_for(tick, entries)) > shift.booking.hours.cleanup
    or shift.done.any(
      tick => tick.occasion == :deep
        and kitchen.week(shift.booking.day.monday()).count(it => it.done.has(tick)) > 1
    )
}

// A tick takes no time once the outline has lost its duty.
fn minutes_for(tick: Tick, entries: [Entry]) -> Int {
  entries.first_where(entry => entry.id == tick.thing)?.rules.duty(tick.occasion)?.minutes else 0
}

// If a shift has lost one of the jobs that were `done`, returns the longest ticked job that has
// come back in its place.
fn rival_of(shift: Int, done: [Chore], chores: [Chore]) -> Chore? {
  lost = chores.filter(chore => is_taken_from(shift, chore, done))
  if lost.is_empty() { return none }
  returned = chores.filter(
    it => is_ticked_by_tenant(it) and not has_job(done, it.stay().shift.id, it.tick())
  )
  rivals = returned.filter(it => it.stay().shift.id == shift or lost.has(it))
  rivals.max_by(it => it.job.duty.minutes)
}

fn is_taken_from(shift: Int, chore: Chore, done: [Chore]) -> Bool {
  not chore.job.is_kept
    and (chore.job.occasion == :deep or chore.cause.shift.id == shift)
    and chore.slot?.owner.shift.id != shift
    and has_job(done, shift, chore.tick())
}

fn has_job(chores: [Chore], shift: Int, job: Tick) -> Bool {
  chores.any(chore => chore.stay().shift.id == shift and chore.tick() == job)
}
