// Every change to a kitchen goes through here, so that it leaves the past as it was.
import ./hours { Now }
import ./kitchen { Kitchen }
import ./logbooks
import ./settling
import ./ticks

// Returns the kitchen as it is after a change, and settled. `before` has been settled already.
pub fn changed<E>(before: Kitchen, now: Now, make_change: fn(edit Kitchen) fails E) -> Kitchen
    fails E {
  var after = copy before
  make_change(edit after)
  forget_lost_choices(edit after, before)
  logbooks.follow_change(edit after, before, now)
  settling.lock_as_before(edit after, before, now)
  ticks.drop_rivals(edit after, before)
  settling.settle(edit after, now)
  after
}

// Like a tick, the choice to let a job go is dropped with that job's thing or its shift.
fn forget_lost_choices(edit after: Kitchen, before: Kitchen) {
  lost = after.let_go.keys().filter(job => not logbooks.is_in_both(job, before, after))
  after.set_let_go(lost, false)
}
