// Keeps what staff have begun or ticked where it is, as the clock goes on and the kitchen changes.
import ./chores { Chore }
import ./hours { Now, Time }
import ./kitchen { Booking, Held, JobId, Kitchen, Logbook, Shift }
import ./overnight
import ./rounds

fn staff_shifts(kitchen: Kitchen) -> List<Shift> {
  kitchen.shifts.values().filter(shift => kitchen.tenant(shift.booking.tenant).is_staff)
}

// Returns the time before which all of a shift has passed, which is 0 until it has begun.
fn passed(booking: Booking, now: Now) -> Time {
  if booking.is_over(now) { return booking.hours.to }
  if booking.day == now.day and booking.hours.from < now.time { now.time } else { 0 }
}

// Whether it's a staff shift whose logbook may not say all that it should by now.
pub fn is_behind(shift: Shift, kitchen: Kitchen, now: Now) -> Bool {
  if not kitchen.tenant(shift.booking.tenant).is_staff { return false }
  log = shift.log()
  log.open_from != passed(shift.booking, now)
    or log.held.any(held => not held.is_kept)
    or (not shift.booking.is_over(now)
      and log.done.any(job => not log.held.any(held => held.job == job)))
}

// Of the outline, the tenants and the shifts, only logbooks differ.
pub spec fn changes_only_logbooks(before: Kitchen, after: Kitchen) -> Bool {
  identical(after.outline, before.outline)
    and identical(after.tenants, before.tenants)
    and (every id, _ in after.shifts { before.shifts.has(id) })
    and every id, was in before.shifts {
      after.shifts.get(id) is some(shift) and shift == Shift { ..was, logbook: shift.logbook }
    }
}

// Holds each job of this shift whose start has passed, or that's ticked. `staffed` has all its
// jobs.
pub fn catch_up(edit kitchen: Kitchen, shift: Shift, staffed: [Chore], now: Now) {
  claim changes_only_logbooks(old kitchen, kitchen)

  open_from = passed(shift.booking, now)
  own = staffed.filter(chore => chore.slot?.owner.shift.id == shift.id)
  var held = List<Held>()
  for chore in own.sorted_by(it => it.start() else 0) {
    slot = chore.slot else continue
    is_kept = slot.start < open_from
    if not is_kept and not chore.is_done() { continue }
    held.push(Held { job: chore.job_id(), start: slot.start, was_billed: slot.is_billed, is_kept })
  }

  // As on a finished checklist, a job that an edited duty has pushed out returns if it fits again.
  log = shift.log()
  pushed_out = log.held.filter(
    it => it.is_kept and it.start < open_from and not own.any(chore => chore.job_id() == it.job)
  )
  kitchen.set_log(shift.id, Logbook { open_from, held: held + pushed_out, done: log.done })
}

// For a kitchen that has just been changed. `before` has been settled.
pub fn follow_change(edit after: Kitchen, before: Kitchen, now: Now) {
  claim changes_only_logbooks(old after, after)

  for shift in staff_shifts(after) {
    var log = shift.log()
    log.held.retain(held => is_in_both(held.job, before, after))
    log.done.retain(job => is_in_both(job, before, after))

    // One that's entered or changed once it's over records what was done, anywhere in its hours.
    if before.shifts.get(shift.id)?.booking != shift.booking {
      log.open_from = if shift.booking.is_over(now) { 0 } else { passed(shift.booking, now) }
    }

    if log != shift.log() { after.set_log(shift.id, log) }
  }

  drop_lost(edit after, before)
}

// For a version that Undo or Redo brings back. Its staff shifts keep the jobs that have begun since
// it was put aside, apart from any that another of them held first. One that's brought back into
// the past also gets those that it would have had.
pub fn keep_begun(edit restored: Kitchen, present: Kitchen, now: Now) {
  claim changes_only_logbooks(old restored, restored)

  shifts = staff_shifts(restored)
  if shifts.is_empty() { return }
  held_before = standing(restored)
  for shift in shifts {
    var log = shift.log()
    current: read Shift? = present.shifts.get(shift.id)
    if current is some(same) and same.booking.is_same_stay(shift.booking) {
      (from, to) = (max(shift.booking.hours.from, log.open_from), shift.booking.hours.to)
      begun = same.log().held.filter(
        it => it.is_kept
          and from <= it.start < to
          and is_in_both(it.job, present, restored)
          and not held_before.any(
            (id, held) => id != shift.id and held.any(other => other.job == it.job)
          )
      )
      others = log.held.filter(held => not begun.any(it => it.job == held.job))
      log.held = begun + others
    }

    if current?.booking == shift.booking or not shift.booking.is_over(now) {
      log.open_from = passed(shift.booking, now)
    }

    if log != shift.log() { restored.set_log(shift.id, log) }
  }

  drop_lost(edit restored, present)
  bring_back_begun(edit restored, present, held_before)
}

// It's too late to let go a job that was brought back, and that staff have begun since.
fn bring_back_begun(edit restored: Kitchen, present: Kitchen, held_before: Map<Int, List<Held>>) {
  claim changes_only_logbooks(old restored, restored)

  chosen = restored.let_go.difference(present.let_go)
  if chosen.is_empty() { return }
  had = held_before.values().flat_map(held => held)
  begun = standing(restored).values().flat_map(held => held).filter(it => not had.has(it))
  restored.set_let_go(begun.map(it => it.job).filter(job => chosen.has(job)), false)
}

// A job goes with its thing and with the shift that it came from, whose ids may be used again.
pub fn is_in_both(job: JobId, first: Kitchen, second: Kitchen) -> Bool {
  if first.outline.item(job.thing) is none or second.outline.item(job.thing) is none {
    return false
  }

  id = job.shift else return true
  first.shifts.get(id) is some(a)
    and second.shifts.get(id) is some(b)
    and a.booking.is_same_stay(b.booking)
}

// Drops for good each job that a change to the bookings has displaced. If that wasn't a change to
// its staff shift, then a tenant has used the thing after all, so it loses its tick too.
fn drop_lost(edit after: Kitchen, before: Kitchen) {
  claim changes_only_logbooks(old after, after)

  holders = staff_shifts(after).filter(shift => not shift.log().held.is_empty())
  if holders.is_empty() or after.outline != before.outline { return }
  if after.shifts.all((id, shift) => before.shifts.get(id)?.booking == shift.booking) { return }

  (stood, stands) = (standing(before), standing(after))
  for shift in holders {
    had = stood.get(shift.id) else continue
    has = stands.get(shift.id) else panic("it's a staff shift")
    var log = shift.log()
    lost = log.held.filter(held => had.has(held) and not has.has(held))
    if lost.is_empty() { continue }
    log.held.retain(held => not lost.has(held))
    if before.shifts.get(shift.id)?.booking == shift.booking {
      log.done.retain(job => not lost.any(held => held.job == job))
    }

    after.set_log(shift.id, log)
  }
}

fn standing(kitchen: Kitchen) -> Map<Int, List<Held>> {
  entries = kitchen.outline.entries()
  all = rounds.all_in(kitchen, entries, overnight.arrivals(kitchen, entries))
  Map.of(all.values(), round => (round.stay.shift.id, round.posts.filter_map(post => post.held)))
}
