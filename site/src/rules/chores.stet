// A planned job as the screens read it: what it is, whose shift it came from, and who has it when.
import ./hours
import ./jobs { Job }
import ./kitchen { JobId, Kitchen, Tick }
import ./outline { Entry }
import ./rota { Assignment }
import ./stays { Stay }

// A job, with all that a person needs to know about it. It has a slot unless it's unassigned, and
// only then can it be let go.
pub data Chore { job: Job, thing: Entry, cause: Stay, slot: Slot?, is_let_go: Bool = false }

// Who has a job, and when. Only one that staff have can be billed, which bills.stet decides.
pub data Slot { owner: Stay, start: Int, is_billed: Bool = false }

pub fn Chore.id(self) -> Text { "{@job.occasion.name}-{@thing.id}-{@cause.shift.id}" }

pub fn Chore.tick(self) -> Tick { Tick { thing: @thing.id, occasion: @job.occasion } }

pub fn Chore.job_id(self) -> JobId {
  JobId {
    monday: @cause.shift.booking.day.monday(),
    shift: if @job.occasion == :deep { none } else { @cause.shift.id },
    thing: @thing.id,
    occasion: @job.occasion,
  }
}

// It counts minutes across days, and is none if the job is unassigned.
pub fn Chore.start(self) -> Int? {
  @slot.map(slot => hours.minute_of(slot.owner.shift.booking.day, slot.start))
}

// Where a job stands. A screen that says who has a job matches on this.
pub type Status = with_tenant(read Slot) | with_staff(read Slot) | unassigned | let_go

pub fn Chore.status(self) -> Status {
  claim (result is :with_staff(_)) == @is_with_staff()
  claim (result is :unassigned) == @needs_chasing()

  slot = @slot else return if @is_let_go { :let_go } else { :unassigned }
  if slot.owner.tenant.is_staff { :with_staff(slot) } else { :with_tenant(slot) }
}

pub fn Chore.is_with_staff(self) -> Bool { @slot is some(slot) and slot.owner.tenant.is_staff }

// If it has a slot, then that's within the hours of a staff shift.
pub spec fn Chore.is_in_staff_hours(self) -> Bool {
  slot = @slot else return true
  booked = slot.owner.shift.booking.hours
  slot.owner.tenant.is_staff
    and booked.from <= slot.start
    and slot.start + @job.duty.minutes <= booked.to
}

// Whether it's unassigned and isn't let go, for whatever reason. These are what the page shows in
// red.
pub fn Chore.needs_chasing(self) -> Bool { @slot is none and not @is_let_go }

pub fn Chore.is_billed(self) -> Bool { @slot?.is_billed else false }

pub fn Chore.is_done(self) -> Bool {
  slot = @slot else return false
  if not slot.owner.tenant.is_staff { return slot.owner.shift.done.has(@tick()) }
  slot.owner.shift.logbook is some(log) and log.done.has(@job_id())
}

pub spec fn Chore.is_ticked_by_staff(self) -> Bool {
  @slot is some(slot)
    and slot.owner.tenant.is_staff
    and slot.owner.shift.logbook is some(log)
    and log.done.has(@job_id())
}

pub fn Chore.set_done(self, edit kitchen: Kitchen, is_done: Bool) {
  owner = @slot?.owner else return
  if owner.tenant.is_staff {
    kitchen.set_staff_done(owner.shift.id, @job_id(), is_done)
  } else {
    kitchen.set_done(owner.shift.id, @tick(), is_done)
  }
}

// The stay that it's shown beside. If no tenant has it, that's the one that made it fall due.
pub fn Chore.stay(self) -> Stay {
  if @slot is some(slot) and not slot.owner.tenant.is_staff { slot.owner } else { @cause }
}

pub spec fn Chore.assignment(self) -> Assignment {
  Assignment { job: @job, owner: @slot?.owner.at }
}

// The rota is the tenants', so a job that staff have has no owner there.
pub spec fn Chore.as_in_rota(self) -> Assignment {
  if @is_with_staff() { Assignment { job: @job, owner: none } } else { @assignment() }
}

// A chore is timed within the minutes that its owner keeps for cleaning, at the end of their hours.
pub spec fn Chore.is_in_hours(self) -> Bool {
  slot = @slot else return true
  booked = slot.owner.shift.booking.hours
  booked.from <= booked.to - booked.cleanup <= slot.start
    and slot.start + @job.duty.minutes <= booked.to
}

// Returns the jobs that staff have, with a list for each staff shift, all in the order of time.
pub fn by_staff_shift(chores: [Chore]) -> List<(Stay, List<Chore>)> {
  staffed = chores.filter(chore => chore.is_with_staff())
  var lists = Map<Int, (Stay, List<Chore>)>()
  for chore in staffed.sorted_by(it => it.start() else 0) {
    slot = chore.slot else continue
    lists.get_or_insert(slot.owner.shift.id, (slot.owner, [])).1.push(chore)
  }

  lists.values()
}

pub fn total_minutes(chores: [Chore]) -> Int { chores.sum(chore => Int(chore.job.duty.minutes)) }
