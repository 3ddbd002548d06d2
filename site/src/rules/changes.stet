// The three ways that a kitchen moves on: the clock, a change, and Undo or Redo. The page and the
// tests both take these steps from here.
import ./hours { Now }
import ./kitchen { Kitchen }
import ./logbooks
import ./settling
import ./ticks

// Readies a kitchen that was saved or copied at some earlier time. An earlier version may have
// saved its finished checklists without their minutes. Settling never alters a finished checklist,
// so filling those in is a step of its own.
pub fn bring_up_to_date(edit saved: Kitchen, now: Now) {
  saved.record_minutes()
  settling.settle(edit saved, now)
}

// Returns the kitchen as it is after a change, and settled. `before` is up to date already.
pub fn changed<E>(before: Kitchen, now: Now, make_change: fn(edit Kitchen) fails E) -> Kitchen
    fails E {
  var after = copy before
  make_change(edit after)
  forget_lost_choices(edit after, before)
  logbooks.follow_change(edit after, before, now)
  settling.lock_as_before(edit after, before, now)
  ticks.drop_rivals(edit after, before)
  settling.settle(edit after, now)
  after
}

// Like a tick, the choice to let a job go is dropped with that job's thing or its shift.
fn forget_lost_choices(edit after: Kitchen, before: Kitchen) {
  lost = after.let_go.keys().filter(job => not logbooks.is_in_both(job, before, after))
  after.set_let_go(lost, false)
}

// Returns what's saved when Undo or Redo brings back a version. Work that's been done can't be
// undone, so it takes the finished checklists and the begun staff jobs of `present`.
pub fn restored(take version: Kitchen, present: Kitchen, now: Now) -> Kitchen {
  version.keep_finished(present)
  logbooks.keep_begun(edit version, present, now)
  version
}
