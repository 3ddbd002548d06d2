// Which jobs are overflow, and who pays. A job that no tenant has is one of three kinds.
//
// - Overflow is a shift's own job that doesn't fit, or didn't as the shift ended. If staff take it,
//   that shift's tenant is billed.
// - A late job is any other that comes from a shift that's over. Nobody is billed.
// - A deep clean belongs to the week. Nobody is billed.
import ./chores { Chore, total_minutes }
import ./kitchen { Held, Tenant, Tick }
import ./plan { Plan }
import ./stays { Stay }

// Returns what's saved as a shift's overflow as it ends, which from then on is what counts.
pub fn overflow_at_end(week: Plan, stay: Stay) -> List<Tick> {
  own = week.without_tenant.filter(
    chore => chore.cause.at == stay.at and chore.job.occasion != :deep
  )

  // Staff may hold a job that would fit by now, or one that fell due after a corrected shift ended.
  overflow = own.filter(
    it => (it.slot is none or it.is_billed()) and it.job.duty.minutes > week.rota.spare[stay.at]
  )
  overflow.map(chore => chore.tick())
}

// What was saved of a job when the shift that made it fall due ended.
type Ending = not_over_yet | on_checklist | in_overflow | in_neither

fn ending_of(chore: Chore) -> Ending {
  finished = chore.cause.shift.finished else return :not_over_yet
  if finished.checklist.any(job => job.tick() == chore.tick()) { return :on_checklist }
  if finished.overflow.has(chore.tick()) { :in_overflow } else { :in_neither }
}

fn is_overflow(chore: Chore) -> Bool {
  chore.job.occasion != :deep and ending_of(chore) is :not_over_yet | :in_overflow
}

// Whether it's a late job that's unassigned.
pub fn is_late(chore: Chore) -> Bool {
  chore.slot is none and chore.job.occasion != :deep and not is_overflow(chore)
}

// Decides whether a job that staff have is billed. `held` is its line in their logbook, if they
// have begun or ticked it, and then it keeps the bill that it had.
pub fn decide(chore: Chore, held: Held?) -> Bool {
  if held is some(line) and trusts_saved_bill(chore) { line.was_billed } else { is_overflow(chore) }
}

// This repairs old kitchens. An earlier version could save a bill that went against how its
// tenant's shift ended, so a saved bill only counts where that says nothing.
fn trusts_saved_bill(chore: Chore) -> Bool {
  chore.job.occasion != :deep and ending_of(chore) is :not_over_yet | :in_neither
}

// Returns the minutes of a tenant's overflow, from this week, that staff have taken.
pub fn minutes_billed(week: Plan, tenant: Tenant) -> Int {
  total_minutes(week.staffed().filter(it => it.is_billed() and it.cause.tenant.id == tenant.id))
}

// Nobody is billed for a deep clean, or for a job that was on their checklist as their shift ended.
// A job that didn't fit then is always billed.
pub spec fn is_billed_fairly(chore: Chore) -> Bool {
  slot = chore.slot else return true
  if chore.job.occasion == :deep { return not slot.is_billed }
  finished = chore.cause.shift.finished else return true
  (thing, occasion) = (chore.thing.id, chore.job.occasion)
  if any job in finished.checklist { job.thing == thing and job.occasion == occasion } {
    not slot.is_billed
  } else {
    slot.is_billed or not finished.overflow.has(Tick { thing, occasion })
  }
}
