// The saved kitchen, the day that's being looked at, and the plan that follows from the two.
import locale
import storage
import time { Date }
import extra/undo
import ./rules/changes
import ./rules/chores { Chore }
import ./rules/hours { Hours, Now, minutes_in_day }
import ./rules/kitchen { Kitchen, Tenant }
import ./rules/plan
import ./rules/report { Report }
import ./rules/sample

pub var now = read_clock()

pub live today = @now.day

task keep_time {
  loop {
    await sleep(30s)
    @now = read_clock()
  }
}

fn read_clock() -> Now {
  moment = Clock.now()
  local = moment + (locale.utc_offset(moment) else 0s)
  Now { day: time.date(local), time: (local.ms() / 60_000).floor_mod(minutes_in_day) }
}

// Until someone picks another day the page follows the clock, as a tablet on the wall should.
var picked_day: Date? = none

pub live day = @picked_day else @today
pub live monday = @day.monday()

pub fn show_day(chosen: Date) {
  @picked_day = if chosen == @today { none } else { chosen }
}

var history = undo.History<Kitchen>.new(max_steps: 50)

live store = storage.slot("kitchen", sample.around(@today), on.outside_change: follow_other_tab())

// The other tab may have seen a shift end that this one's timer hasn't yet.
fn follow_other_tab() {
  @history.clear()
  @now = read_clock()
}

// While a shift is dragged, these are its id and the hours that are being tried.
var trial: (Int, Hours)? = none

pub live current = up_to_date(@store.value, @now)
pub live week = plan.for_week(with_trial(), @monday)
pub live chores = @week.chores()
pub live days_chores = @chores.filter(chore => chore.stay().shift.booking.day == @day)
pub live findings = Report.of(@week)
pub live tenants = by_name(@current.tenants.values().filter(it => not it.is_staff))
pub live staff = by_name(@current.tenants.values().filter(it => it.is_staff))
pub live entries = @current.outline.entries()

pub live is_sample = @store.found is none
pub live is_unreadable = @store.is_unreadable
pub live can_undo = @history.can_undo()
pub live can_redo = @history.can_redo()

fn up_to_date(take saved: Kitchen, at: Now) -> Kitchen {
  changes.bring_up_to_date(edit saved, at)
  saved
}

fn by_name(take unsorted: List<Tenant>) -> List<Tenant> {
  locale.sort_by(edit unsorted, tenant => tenant.name)
  unsorted
}

pub fn change<E>(make_change: pure fn(edit Kitchen) fails E) fails E {
  save((was, at) => changes.changed(was, at, make_change))
}

// Its shifts that have ended since it was copied get the jobs that they'd have left with.
pub fn replace_kitchen(replacement: Kitchen) { save((_, at) => up_to_date(replacement, at)) }

// Every change goes through here, so that the past is settled before anything can disturb it.
fn save<E>(successor: pure fn(Kitchen, Now) -> Kitchen fails E) fails E {
  @now = read_clock()
  at = @now
  @trial = none
  (before, is_changed) = @store.change(saved => {
    changes.bring_up_to_date(edit saved, at)
    next = successor(saved, at)
    was = replace(edit saved, next)
    (was, was != saved)
  })

  if is_changed { @history.record(before) }
}

pub fn step_back() { step_through_history(is_back: true) }

pub fn step_forward() { step_through_history(is_back: false) }

fn step_through_history(is_back: Bool) {
  @now = read_clock()
  present = copy @current
  var version = copy present
  has_moved = if is_back { @history.undo(edit version) } else { @history.redo(edit version) }
  if has_moved { @store.set(changes.restored(version, present, @now)) }
}

pub fn set_done(chore: Chore, is_done: Bool) {
  change(saved => chore.set_done(edit saved, is_done))
}

pub fn set_let_go(chosen: [Chore], is_let_go: Bool) {
  jobs = chosen.map(chore => chore.job_id())
  change(saved => saved.set_let_go(jobs, is_let_go))
}

// Returns the kitchen that dropping the dragged shift would save.
fn with_trial() -> Kitchen {
  (id, hours) = @trial else return @current
  changes.changed(@current, @now, it => it.set_hours(id, hours)) catch _ { return @current }
}

// Hours that the kitchen would refuse are passed over, so a bar stops short of its tenant's other
// shift.
pub fn try_hours(id: Int, hours: Hours) {
  @now = read_clock()
  var tried = copy @current
  tried.set_hours(id, hours) catch _ { return }
  @trial = (id, hours)
}

pub fn save_trial() {
  (id, hours) = replace(edit @trial, none) else return
  change(saved => saved.set_hours(id, hours))
}

pub fn abandon_trial() { @trial = none }
