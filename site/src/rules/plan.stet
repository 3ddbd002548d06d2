// Turns a saved kitchen into the plan for a week, in the form that the screens read.
import time { Date }
import ./deep { Ledger }
import ./hours { Now }
import ./jobs { Job, Visit }
import ./kitchen { Kitchen, Shift, Tenant, Tick }
import ./marks
import ./outline { Entry }
import ./rota { Rota }
import ./week

// A shift in a plan. `at` is its position among the plan's visits.
pub data Stay { key at: Size, shift: Shift, tenant: Tenant }

pub data Plan {
  monday: Date,
  entries: List<Entry>,
  stays: List<Stay>,
  visits: List<Visit>,
  rota: Rota,
  carried_in: Ledger,
  carried_on: Ledger,
}

// What's owed at the start of a week depends on all the weeks before, so those are planned too.
pub fn for_week(kitchen: Kitchen, monday: Date) -> Plan {
  entries = kitchen.outline.entries()
  var ledger = Ledger()
  for earlier in booked_weeks(kitchen) {
    if earlier < monday {
      ledger = plan_one(kitchen, entries, earlier, ledger).carried_on
    }
  }

  plan_one(kitchen, entries, monday, ledger)
}

// Returns the Monday of each week that has a shift, earliest first.
pub fn booked_weeks(kitchen: Kitchen) -> List<Date> {
  mondays = Set.of(kitchen.shifts.map((_, shift) => shift.booking.day.monday()))
  mondays.keys().sorted()
}

fn plan_one(kitchen: Kitchen, entries: [Entry], monday: Date, take carried_in: Ledger) -> Plan {
  var stays = List<Stay>()
  for at, shift in kitchen.week(monday) {
    stays.push(Stay { at, shift, tenant: kitchen.tenant(shift.booking.tenant) })
  }

  visits = stays.map(stay => stay.visit(entries))
  rota = week.assign(entries, visits, carried_in)
  carried_on = week.carried_on(entries, visits, carried_in, rota)
  Plan { monday, entries, stays, visits, rota, carried_in, carried_on }
}

fn Stay.visit(self, entries: [Entry]) -> Visit {
  booking = @shift.booking
  Visit {
    tenant: booking.tenant,
    day: booking.day.day_number(),
    hours: booking.hours,
    uses: marks.things_used(booking.marks, entries),
    is_allergen_free: @tenant.is_allergen_free,
    settled: @shift.settled,
  }
}

// Fixes the deep cleans of each shift that's over or whose cleaning has begun. Without this, a
// booking made on Friday could move a deep clean to Monday, or take away one that's been done.
pub fn settle(edit kitchen: Kitchen, now: Now) {
  // A shift opens again if its last tick is taken back, or it's moved later.
  reopened = kitchen.shifts.values().filter(it => it.settled is not none and not it.has_begun(now))
  for shift in reopened { kitchen.settle(shift.id, none) }

  for monday in booked_weeks(kitchen) {
    if not kitchen.week(monday).any(shift => needs_settling(shift, now)) { continue }
    plan = for_week(kitchen, monday)
    for stay in plan.stays {
      if not needs_settling(stay.shift, now) { continue }
      deep_cleans = plan.checklist(stay).filter(chore => chore.job.occasion == :deep)
      kitchen.settle(stay.shift.id, deep_cleans.map(chore => chore.thing.id))
    }
  }
}

fn needs_settling(shift: Shift, now: Now) -> Bool { shift.settled is none and shift.has_begun(now) }

// A job, with all that a person needs to know about it. It has a slot unless it's unassigned.
pub data Chore { job: Job, thing: Entry, cause: Stay, slot: Slot? }
pub data Slot { owner: Stay, start: Int }

pub fn Chore.id(self) -> Text { "{@job.occasion.name}-{@thing.id}-{@cause.shift.id}" }

pub fn Chore.tick(self) -> Tick { Tick { thing: @thing.id, occasion: @job.occasion } }

pub fn Chore.is_done(self) -> Bool { @slot is some(slot) and slot.owner.shift.done.has(@tick()) }

// The stay that it's shown beside, which for an unassigned job is the one that made it fall due.
pub fn Chore.stay(self) -> Stay { @slot?.owner else @cause }

fn Plan.chore(self, job: Job, slot: Slot?) -> Chore {
  Chore { job, thing: @entries[job.thing], cause: @stays[job.cause], slot }
}

pub fn Plan.checklist(self, stay: Stay) -> List<Chore> {
  @rota.checklist(stay.at)
    .map(step => @chore(step.job, Slot { owner: copy stay, start: step.start }))
}

pub fn Plan.unassigned(self) -> List<Chore> {
  @rota.assignments.filter(it => it.owner is none).map(it => @chore(it.job, none))
}

// Returns every job of the week.
pub fn Plan.chores(self) -> List<Chore> {
  @stays.flat_map(stay => @checklist(stay)) + @unassigned()
}

pub fn Plan.stays_on(self, day: Date) -> List<Stay> {
  @stays.filter(stay => stay.shift.booking.day == day)
}

pub fn Plan.uses(self, stay: Stay, thing: Int) -> Bool { @visits[stay.at].uses.has(thing) }

pub fn Plan.days(self) -> List<Date> { [0, 1, 2, 3, 4, 5, 6].filter_map(n => @monday.plus_days(n)) }

pub fn Plan.entry(self, id: Int) -> Entry? { @entries.first_where(entry => entry.id == id) }

// Returns the names of all that an item is in, such as "Bakehouse › Spiral mixer".
pub fn Plan.trail(self, entry: Entry) -> Text {
  above = entry.path.filter(id => id != entry.id)
  above.filter_map(id => @entry(id)?.item.name).join(" › ")
}

pub fn total_minutes(chores: [Chore]) -> Int { chores.sum(chore => Int(chore.job.duty.minutes)) }

pub fn thing_names(chores: [Chore]) -> Text {
  chores.map(chore => chore.thing.item.name).join(", ")
}
