// Turns a saved kitchen into the plan for a week, in the form that the screens read.
import time { Date }
import ./chores { Chore, Slot }
import ./deep { Ledger }
import ./finished_lists
import ./gaps { Gap }
import ./hours { Now }
import ./jobs { Job, Line, Visit }
import ./kitchen { Finished, Kitchen, Listed, Sharing, Shift, Tick }
import ./logbooks
import ./marks
import ./outline { Entry }
import ./overnight { Arrival }
import ./rota { Assignment, Rota }
import ./rounds { Round }
import ./rulebook
import ./staffing
import ./stays { Stay, is_visit_of, stays_of }
import ./ticks
import ./warnings { Warning }
import ./week

// Only this file can make a plan, so these claims hold of any that a screen reads.
pub type Plan {
  pub readonly monday: Date,
  pub readonly entries: List<Entry>,
  pub readonly stays: List<Stay>,
  pub readonly visits: List<Visit>,
  // The tenants' work, which is planned first. A job that staff have has no owner here.
  pub readonly rota: Rota,
  // Each job that has no owner in the rota. Staff have it, in whichever week, or it's unassigned.
  pub readonly left: List<Chore>,
  // The jobs that staff had begun, and that are no longer due.
  pub readonly outdated: List<Chore>,
  // The jobs from earlier weeks that this one's staff shifts have.
  pub readonly earlier_staffed: List<Chore> = [],
  pub readonly carried_in: Ledger,
  pub readonly carried_on: Ledger,
  sharing: Sharing,
  // The warnings that earlier weeks raised for this one's shifts.
  pub readonly earlier_warnings: List<Warning> = [],
  // The gaps of each unassigned job, by the chore's id.
  unassigned_gaps: Map<Text, List<Gap>> = Map(),
}
  claim @entries.all_distinct(entry => entry.id)
  claim @visits.size == @stays.size
  claim every at, stay in @stays { stay.at == at and is_visit_of(stay, @visits[at], @entries) }
  claim rulebook.allows(@rota, @entries, @visits)
  claim staffing.is_all_that_is_left(@left, @rota, @entries, @stays)
  claim staffing.are_outdated(@outdated, @rota, @entries, @stays)
  // No tenant is billed for a job that was on their checklist when their shift ended, and each is
  // billed for those that didn't fit then.
  claim every chore in @left + @outdated { staffing.is_billed_fairly(chore) }
  // A job that's withheld from the tenants is one that staff really have.
  claim every chore in @left {
    if chore.slot is none and @visits.get(chore.job.cause) is some(visit) {
      not rulebook.is_with_staff(visit, chore.job.thing, chore.job.occasion)
    }
  }
  claim every stay in @stays {
    if stay.tenant.is_staff { stay.shift.booking.marks.is_empty() }
  }

// What's owed at the start of a week depends on all the weeks before, so those are planned too.
pub fn for_week(kitchen: Kitchen, monday: Date) -> Plan {
  claim result.monday == monday and outline.is_walk_of(result.entries, kitchen.outline.items)
  claim identical(result.entries, kitchen.outline.entries())
  claim result.has_week_of(kitchen)

  // Each shift knows just who needs its things washed overnight, whatever week they come in.
  claim every at, visit in result.visits {
    overnight.are_as_booked(
      visit.openers,
      result.stays[at].shift.booking,
      visit.uses,
      kitchen,
      result.entries,
    )
  }

  // Staff are never given a job outside their hours, two at once, or a thing that a tenant has.
  spec staff_jobs = result.earlier_staffed + result.left + result.outdated
  claim every chore in staff_jobs { staffing.is_safe(chore, kitchen, result.entries) }
  claim every a in staff_jobs {
    every b in staff_jobs { staffing.are_apart(a, b) }
  }

  // Staff are never given a job while it's let go, and no other job is passed off as let go.
  claim every chore in staff_jobs { staffing.follows_choice(chore, kitchen.let_go) }

  // What the tenants owe each other adds up to zero, at both ends of the week.
  claim kitchen.tenants.keys().sum(tenant => result.carried_in.owed_by(tenant)) == 0
  claim kitchen.tenants.keys().sum(tenant => result.carried_on.owed_by(tenant)) == 0

  entries = kitchen.outline.entries()
  arrivals = overnight.arrivals(kitchen, entries)
  var ledger = Ledger(), raised = List<Warning>(), earlier_staffed = List<Chore>()
  var staff_rounds = rounds.all_in(kitchen, entries, arrivals)
  for earlier in booked_weeks(kitchen) {
    invariant is_balanced(ledger, kitchen)
    invariant rounds.are_sound(staff_rounds, arrivals) and rounds.are_booked(staff_rounds, kitchen)
    invariant every chore in earlier_staffed { staffing.is_posted(chore, staff_rounds) }
    invariant every chore in earlier_staffed { staffing.follows_choice(chore, kitchen.let_go) }

    if earlier < monday {
      past = plan_one(kitchen, entries, arrivals, earlier, ledger, edit staff_rounds)
      staffed = past.staffed()
      prove every chore in staffed { staffing.is_posted(chore, staff_rounds) }
      prove every chore in earlier_staffed { staffing.is_posted(chore, staff_rounds) }
      earlier_staffed.append(
        staffed.filter(it => it.slot?.owner.shift.booking.day.monday() == monday)
      )

      // Only a wash that's due overnight can be for a later week.
      if past.visits.any(visit => visit.openers.any(it => it.day.monday() == monday)) {
        raised.append(warnings.raised_in(past))
      }

      ledger = past.carried_on
    }
  }

  var plan = plan_one(kitchen, entries, arrivals, monday, ledger, edit staff_rounds)
  plan.earlier_staffed = earlier_staffed
  plan.earlier_warnings = raised.filter(it => plan.stays.any(stay => stay.shift.id == it.shift))
  plan.unassigned_gaps = Map.of(plan.unassigned(), chore => (chore.id(), gaps.of(chore, arrivals)))
  prove every at, visit in plan.visits {
    overnight.are_as_booked(
      visit.openers,
      plan.stays[at].shift.booking,
      visit.uses,
      kitchen,
      entries,
    )
  } by {
    overnight.follows_the_bookings(
      visit.openers,
      plan.stays[at].shift.booking,
      visit.uses,
      arrivals,
      kitchen,
      entries,
    )
  }

  proof staffing.posted_jobs_are_safe(
    plan.earlier_staffed + plan.left + plan.outdated,
    staff_rounds,
    kitchen,
    entries,
    arrivals,
  )

  proof deep.adds_up(plan.carried_in, kitchen.tenants.keys())
  proof deep.adds_up(plan.carried_on, kitchen.tenants.keys())
  plan
}

// It has each of the week's shifts once, with that shift's tenant, and no other shift.
spec fn Plan.has_week_of(self, kitchen: Kitchen) -> Bool {
  is_permutation(
    @stays.map(stay => stay.shift),
    kitchen.shifts.values().filter(shift => shift.booking.day.monday() == @monday),
  )
    and every stay in @stays {
      kitchen.tenants.get(stay.shift.booking.tenant) == stay.tenant
    }
}

spec fn is_balanced(ledger: Ledger, kitchen: Kitchen) -> Bool {
  ledger.total() == 0 and every tenant: Int {
    if ledger.has(tenant) { kitchen.tenants.has(tenant) }
  }
}

// Returns the Monday of each week that has a shift, earliest first.
pub fn booked_weeks(kitchen: Kitchen) -> List<Date> {
  claim every _, shift in kitchen.shifts { result.has(shift.booking.day.monday()) }

  mondays = Set.of(kitchen.shifts.map((_, shift) => shift.booking.day.monday()))
  mondays.keys().sorted()
}

fn plan_one(
  kitchen: Kitchen,
  entries: [Entry],
  arrivals: [Arrival],
  monday: Date,
  take carried_in: Ledger,
  edit staff_rounds: Map<Int, Round>,
) -> Plan {
  proved require entries.all_distinct(entry => entry.id) and overnight.is_earliest_first(arrivals)
  claim result.monday == monday and result.entries == entries and result.has_week_of(kitchen)
  claim every at, visit in result.visits {
    overnight.are_openers(visit.openers, result.stays[at].shift.booking, visit.uses, arrivals)
  }

  claim rounds.keeps_posts(old staff_rounds, staff_rounds)
  claim if rounds.are_sound(old staff_rounds, arrivals) {
    rounds.are_sound(staff_rounds, arrivals) and result.is_posted_in(staff_rounds)
  }

  claim every chore in result.left { staffing.follows_choice(chore, kitchen.let_go) }
  claim every chore in result.outdated { staffing.follows_choice(chore, kitchen.let_go) }
  claim identical(result.carried_in, carried_in)
  claim if is_balanced(carried_in, kitchen) { is_balanced(result.carried_on, kitchen) }

  stays = stays_of(kitchen, monday)
  held = staffing.held_in(monday, entries, stays, staff_rounds, kitchen.let_go)
  held_jobs = held.map(chore => chore.job)
  visits = stays.map(stay => stay.visit(entries, arrivals, held_jobs))
  var sharing = kitchen.sharing(monday)
  rota = week.assign(entries, visits, carried_in, edit sharing)
  carried_on = week.carried_on(entries, visits, carried_in, rota)
  (left, outdated) =
    staffing.take_over(rota, entries, stays, held, kitchen.let_go, arrivals, edit staff_rounds)
  Plan { monday, entries, stays, visits, rota, left, outdated, carried_in, carried_on, sharing }
}

spec fn Plan.is_posted_in(self, all: Map<Int, Round>) -> Bool {
  (every chore in @left { staffing.is_posted(chore, all) })
    and (every chore in @outdated { staffing.is_posted(chore, all) })
    and every chore in @earlier_staffed { staffing.is_posted(chore, all) }
}

// Returns the kitchen as it is after a change, and settled. `before` has been settled already.
pub fn changed<E>(before: Kitchen, now: Now, make_change: fn(edit Kitchen) fails E) -> Kitchen
    fails E {
  var after = copy before
  make_change(edit after)
  forget_lost_choices(edit after, before)
  logbooks.follow_change(edit after, before, now)
  hold_deep_cleans(edit after, before, now)
  ticks.drop_rivals(edit after, before)
  settle(edit after, now)
  after
}

// Like a tick, the choice to let a job go is dropped with that job's thing or its shift.
fn forget_lost_choices(edit after: Kitchen, before: Kitchen) {
  lost = after.let_go.keys().filter(job => not logbooks.is_in_both(job, before, after))
  after.set_let_go(lost, false)
}

// It's too late to give a deep clean to a shift that a change has put in the past, or has given its
// first tick, so it has just those that it had before.
pub fn hold_deep_cleans(edit after: Kitchen, before: Kitchen, now: Now) {
  claim is_settling_of(old after, after, now)

  begun = after.shifts.values().filter(it => needs_settling(it, now))
  for shift in begun {
    // It had none if it was another tenant's, on another day or not there at all.
    if before.shifts.get(shift.id) is some(was) and was.booking.is_same_stay(shift.booking) {
      plan = for_week(before, was.booking.day.monday())
      stay = plan.stays.first_where(it => it.shift.id == shift.id) else panic("it's booked")
      after.settle(shift.id, plan.deep_cleans(stay))
      after.keep_sharing(plan.monday, plan.sharing)
    } else {
      after.settle(shift.id, some([]))
    }
  }
}

fn Plan.deep_cleans(self, stay: Stay) -> List<Int> {
  @tenants_checklist(stay).filter(chore => chore.job.occasion == :deep).map(chore => chore.thing.id)
}

// Fixes the checklist of each shift that's over, and the deep cleans of each whose cleaning has
// begun, and the jobs that staff have begun or ticked. Without this, a change of plans could give a
// job to someone who has gone home, or take away one that's been done.
pub fn settle(edit kitchen: Kitchen, now: Now) {
  claim is_settling_of(old kitchen, kitchen, now)

  // Every shift that's over has a kept checklist, and no other shift does.
  claim every _, shift in kitchen.shifts {
    (shift.finished is not none) == shift.booking.is_over(now)
  }

  // A shift opens again if its last tick is taken back, it's moved later, or the clock is put back.
  running = kitchen.shifts.values().filter(it => not it.booking.is_over(now))
  for at, shift in running {
    invariant is_settling_of(old kitchen, kitchen, now)
    invariant every id, it in kitchen.shifts {
      if it.finished is not none { (old kitchen).shifts.get(id)?.finished is not none }
    }

    invariant every it in running[..at] { kitchen.shifts.get(it.id)?.finished is none }

    if shift.finished is not none { kitchen.finish(shift.id, none) }
    if shift.settled is not none and not shift.has_begun(now) { kitchen.settle(shift.id, none) }
  }

  waiting =
    kitchen.shifts.values().filter(it => needs_settling(it, now) or needs_finishing(it, now))
  behind = kitchen.shifts.values().filter(it => logbooks.is_behind(it, kitchen, now))
  last_day = (waiting + behind).map(shift => shift.booking.day).max() else return
  entries = kitchen.outline.entries()
  arrivals = overnight.arrivals(kitchen, entries)
  var ledger = Ledger(), staff_rounds = rounds.all_in(kitchen, entries, arrivals)
  var staffed = List<Chore>()
  mondays = booked_weeks(kitchen).filter(it => it <= last_day)
  for at, monday in mondays {
    invariant is_settling_of(old kitchen, kitchen, now) and finishes_none_early(kitchen, now)
    invariant every _, shift in kitchen.shifts {
      if needs_finishing(shift, now) { mondays[at..].has(shift.booking.day.monday()) }
    }

    plan = plan_one(kitchen, entries, arrivals, monday, ledger, edit staff_rounds)
    settle_week(edit kitchen, plan, now)
    kitchen.keep_sharing(monday, plan.sharing)
    ledger = plan.carried_on
    staffed.append(plan.staffed())
  }

  for shift in behind { logbooks.catch_up(edit kitchen, shift, staffed, now) }
}

fn settle_week(edit kitchen: Kitchen, plan: Plan, now: Now) {
  proved require plan.has_week_of(kitchen) and finishes_none_early(kitchen, now)
  claim is_settling_of(old kitchen, kitchen, now) and finishes_none_early(kitchen, now)
  claim every _, shift in kitchen.shifts {
    if shift.booking.day.monday() == plan.monday { not needs_finishing(shift, now) }
  }

  // A shift that has just ended keeps the jobs that the plan gives it.
  claim every stay in plan.stays { has_kept_its_jobs(stay, plan, kitchen, now) }

  proof permutation_distinct(
    plan.stays.map(stay => stay.shift),
    kitchen.shifts.values().filter(shift => shift.booking.day.monday() == plan.monday),
    shift => shift.id,
  )
  prove every i, stay in plan.stays {
    every other in plan.stays[..i] { other.shift.id != stay.shift.id }
  }

  prove every stay in plan.stays { kitchen.shifts.get(stay.shift.id) == stay.shift }
  prove every _, shift in kitchen.shifts {
    if shift.booking.day.monday() == plan.monday {
      any stay in plan.stays { stay.shift == shift }
    }
  }

  for at, stay in plan.stays {
    invariant is_settling_of(old kitchen, kitchen, now) and finishes_none_early(kitchen, now)

    invariant every done in plan.stays[..at] { has_kept_its_jobs(done, plan, kitchen, now) }

    if needs_settling(stay.shift, now) { kitchen.settle(stay.shift.id, plan.deep_cleans(stay)) }
    if needs_finishing(stay.shift, now) { kitchen.finish(stay.shift.id, plan.as_finished(stay)) }
  }
}

spec fn has_kept_its_jobs(stay: Stay, plan: Plan, kitchen: Kitchen, now: Now) -> Bool {
  if stay.shift.finished is not none or not stay.shift.booking.is_over(now) { return true }
  kitchen.shifts.get(stay.shift.id)?.finished is some(kept)
    and kept.checklist == plan.listed_for(stay)
}

// Settling changes nothing that anyone entered, nor a checklist that was kept for a shift that's
// still over.
spec fn is_settling_of(before: Kitchen, after: Kitchen, now: Now) -> Bool {
  identical(after.outline, before.outline)
    and identical(after.tenants, before.tenants)
    and (every id, _ in after.shifts { before.shifts.has(id) })
    and every id, was in before.shifts {
      after.shifts.get(id) is some(shift)
        and shift.booking == was.booking
        and shift.done == was.done
        and if was.finished is not none and was.booking.is_over(now) {
          shift.finished == was.finished
        }
    }
}

spec fn finishes_none_early(kitchen: Kitchen, now: Now) -> Bool {
  every _, shift in kitchen.shifts { shift.finished is none or shift.booking.is_over(now) }
}

fn needs_settling(shift: Shift, now: Now) -> Bool { shift.settled is none and shift.has_begun(now) }

fn needs_finishing(shift: Shift, now: Now) -> Bool {
  shift.finished is none and shift.booking.is_over(now)
}

// The checklist is kept in the order that its jobs were given time.
fn Plan.as_finished(self, stay: Stay) -> Finished {
  proved require stay.at < @visits.size
  claim result.checklist == @listed_for(stay)

  // Its overflow has each job of its own that's unassigned, and only jobs that don't fit.
  claim every chore in @left {
    if chore.cause == stay
        and chore.job.occasion != :deep
        and chore.slot is none
        and stay.shift.finished is none {
      result.overflow.has(@tick_for(chore.job))
    }
  }

  claim every job in result.overflow {
    any chore in @left {
      chore.cause.at == stay.at
        and @tick_for(chore.job) == job
        and chore.job.duty.minutes > @rota.spare[stay.at]
    }
  }

  // Read by the same outline, it gives back every job that the shift had, with the same duty.
  spec owned = @rota.assignments.filter(it => it.owner == stay.at)
  spec lines =
    owned.map(it => Line { thing: it.job.thing, occasion: it.job.occasion, duty: it.job.duty })
  spec visit = @visits[stay.at]
  claim if visit.finished is none {
    finished_lists.as_read(result.checklist, @entries, visit.uses, visit.hours.cleanup) == lines
  } by {
    prove every it in owned {
      not it.job.is_kept and rulebook.is_due(it.job, @entries, @visits)
    }

    prove every i, job in result.checklist {
      finished_lists.line_for(job, @entries, visit.uses) == lines[i]
    }

    prove lines.sum(line => Int(line.duty.minutes))
      == @rota.assignments.sum(it => it.minutes_for(stay.at))
    finished_lists.no_job_is_dropped(
      result.checklist, lines, @entries, visit.uses, visit.hours.cleanup,
    )
  }

  checklist = @rota.assignments.filter(it => it.owner == stay.at).map(it => Listed {
    thing: @entries[it.job.thing].id,
    occasion: it.job.occasion,
    minutes: it.job.duty.minutes,
  })

  prove every chore in @unassigned() {
    if chore.cause == stay and chore.job.occasion != :deep and stay.shift.finished is none {
      chore.job.duty.minutes > @rota.spare[stay.at]
    }
  }

  // Staff may hold a job that would fit by now, or one that fell due after a corrected shift ended.
  own = @left.filter(chore => chore.cause.at == stay.at and chore.job.occasion != :deep)
  overflow = own.filter(
    it => (it.slot is none or it.is_billed()) and it.job.duty.minutes > @rota.spare[stay.at]
  )
  Finished { checklist, overflow: overflow.map(chore => chore.tick()) }
}

spec fn Plan.listed_for(self, stay: Stay) -> [Listed] {
  @rota.assignments.filter(it => it.owner == stay.at).map(it => Listed {
    thing: @tick_for(it.job).thing,
    occasion: it.job.occasion,
    minutes: it.job.duty.minutes,
  })
}

spec fn Plan.tick_for(self, job: Job) -> Tick {
  Tick { thing: @entries.get(job.thing)?.id else 0, occasion: job.occasion }
}

fn Plan.chore(self, job: Job, slot: Slot?) -> Chore {
  Chore { job, thing: @entries[job.thing], cause: @stays[job.cause], slot }
}

// A chore names its job's own thing, and the shift that made it fall due.
pub spec fn Plan.describes(self, chore: Chore) -> Bool {
  @entries.get(chore.job.thing) == chore.thing and @stays.get(chore.job.cause) == chore.cause
}

// Returns any shift's jobs, a tenant's or staff's, in the order that they're done.
pub fn Plan.checklist(self, stay: Stay) -> List<Chore> {
  claim if stay.tenant.is_staff {
    is_permutation(
      result,
      (@earlier_staffed + @staffed()).filter(it => it.slot?.owner.shift.id == stay.shift.id),
    )
      and every i in 1..result.size {
        (result[i - 1].slot?.start else 0) <= (result[i].slot?.start else 0)
      }
  } else {
    if @tenants_checklist(stay) returns own { result == own }
  }

  if not stay.tenant.is_staff { return @tenants_checklist(stay) }
  own = (@earlier_staffed + @staffed()).filter(it => it.slot?.owner.shift.id == stay.shift.id)
  own.sorted_by(chore => chore.slot?.start else 0)
}

// Returns the jobs that the rota gives a shift, which is none for staff. For a tenant it's the same
// as `checklist`, and it has the claims about a tenant's list.
pub fn Plan.tenants_checklist(self, stay: Stay) -> List<Chore> {
  // It has each job that the rota gives this shift, once, and no others.
  claim is_permutation(
    result.map(chore => chore.assignment()),
    @rota.assignments.filter(it => it.owner == stay.at),
  )
  claim every chore in result { @describes(chore) and chore.slot?.owner == stay }

  // Those jobs and the time that the rota calls spare add up to the time kept for cleaning.
  claim @rota.spare[stay.at] + result.sum(chore => Int(chore.job.duty.minutes))
    == @rota.hours[stay.at].cleanup

  // They run one after another, within the hours that were booked.
  claim if @stays.get(stay.at) == stay {
    every chore in result { chore.is_in_hours() }
  }

  claim every i in 1..result.size {
    result[i - 1].slot is some(slot)
      and result[i].slot?.start == slot.start + result[i - 1].job.duty.minutes
  }

  // The last ends as those hours do, and they're in the outline's order.
  claim if result.last() is some(last) {
    last.slot?.start == @rota.hours[stay.at].to - last.job.duty.minutes
  }

  claim every i in 1..result.size { rota.is_in_order(result[i - 1].job, result[i].job) }

  steps = @rota.checklist(stay.at)
  chores = steps.map(step => @chore(step.job, Slot { owner: copy stay, start: step.start }))
  spec owned = @rota.assignments.filter(it => it.owner == stay.at)
  proof permutation_map(steps.map(step => step.job), owned.map(it => it.job), job => Assignment {
    job,
    owner: stay.at,
  })

  prove chores.map(chore => chore.assignment())
    == steps.map(step => step.job).map(job => Assignment { job, owner: stay.at })
  prove owned == owned.map(it => it.job).map(job => Assignment { job, owner: stay.at })
  chores
}

// Returns the week's jobs that staff have, in whichever week they do them.
pub fn Plan.staffed(self) -> List<Chore> {
  @left.filter(chore => chore.slot is not none) + @outdated
}

pub fn Plan.unassigned(self) -> List<Chore> {
  // With those that staff have, they're the jobs that no tenant has, each once.
  claim is_permutation(
    (result + @left.filter(chore => chore.is_with_staff())).map(chore => chore.as_in_rota()),
    @rota.assignments.filter(it => it.owner is none),
  )
  claim every chore in result { @describes(chore) and chore.slot is none }

  // A job from a shift that isn't over is only unassigned if that shift has too little time left.
  claim every chore in result {
    if chore.job.occasion != :deep and chore.cause.shift.finished is none {
      @rota.spare.get(chore.cause.at) is some(spare) and spare < chore.job.duty.minutes
    }
  }

  prove every it in @rota.assignments {
    if not it.job.is_kept { rulebook.is_due(it.job, @entries, @visits) }
  }

  prove @left.map(chore => chore.as_in_rota()) == @rota.assignments.filter(it => it.owner is none)
  prove every chore in @left {
    @rota.assignments.has(Assignment { job: chore.job, owner: none })
  }

  proof permutation_map(
    @left.filter(chore => chore.slot is none) + @left.filter(chore => chore.is_with_staff()),
    @left,
    chore => chore.as_in_rota(),
  )

  @left.filter(chore => chore.slot is none)
}

// Returns none unless the job is one of the week's unassigned ones.
pub fn Plan.gaps_of(self, chore: Chore) -> List<Gap>? { @unassigned_gaps.get(chore.id()) }

// Returns every job of the week.
pub fn Plan.chores(self) -> List<Chore> {
  claim is_permutation(
    result.map(chore => chore.as_in_rota()),
    @rota.assignments + @outdated.map(chore => chore.as_in_rota()),
  )
  claim every chore in result {
    @describes(chore)
      and if chore.is_with_staff() {
        chore.is_in_staff_hours() and (@left.has(chore) or @outdated.has(chore))
      } else {
        chore.is_in_hours()
          and if chore.slot is some(slot) { @stays.get(slot.owner.at) == slot.owner }
      }
  }

  owned = @tenants_chores()
  proof staff_own_nothing(self)

  prove owned.map(chore => chore.as_in_rota()) == owned.map(chore => chore.assignment())
  prove @left.map(chore => chore.as_in_rota()) == @rota.assignments.filter(it => it.owner is none)
  owned + @left + @outdated
}

fn Plan.tenants_chores(self) -> List<Chore> {
  claim is_permutation(
    result.map(chore => chore.assignment()),
    @rota.assignments.filter(it => it.owner is not none),
  )
  claim every chore in result {
    @describes(chore)
      and chore.is_in_hours()
      and chore.slot is some(slot)
      and @stays.get(slot.owner.at) == slot.owner
  }

  var chores = List<Chore>()
  for at, stay in @stays {
    invariant is_permutation(
      chores.map(chore => chore.assignment()),
      @rota.assignments.filter(it => it.owner is some(owner) and owner < at),
    )

    chores.append(@tenants_checklist(stay))
  }

  chores
}

// Staff are never a thing's users, so no job falls due from them and the rota gives them none.
pub proof fn staff_own_nothing(week: Plan) {
  claim every at, stay in week.stays {
    if stay.tenant.is_staff {
      week.visits[at].uses.is_empty() and every it in week.rota.assignments { it.owner != at }
    }
  }

  marks.no_marks_use_nothing(week.entries)
}

pub fn Plan.stays_on(self, day: Date) -> List<Stay> {
  claim every stay in @stays { result.has(stay) == (stay.shift.booking.day == day) }

  @stays.filter(stay => stay.shift.booking.day == day)
}

pub fn Plan.uses(self, stay: Stay, thing: Int) -> Bool { @visits[stay.at].uses.has(thing) }

pub fn Plan.is_last_user(self, stay: Stay, thing: Int) -> Bool {
  jobs.last_user(@visits, thing, @visits[stay.at].day) == stay.at
}

pub fn Plan.days(self) -> List<Date> { [0, 1, 2, 3, 4, 5, 6].filter_map(n => @monday.plus_days(n)) }

pub fn Plan.entry(self, id: Int) -> Entry? { @entries.first_where(entry => entry.id == id) }

// Returns the names of all that an item is in, such as "Bakehouse › Spiral mixer".
pub fn Plan.trail(self, entry: Entry) -> Text {
  above = entry.path.filter(id => id != entry.id)
  above.filter_map(id => @entry(id)?.item.name).join(" › ")
}

// A thing may have several jobs on one list, so each is named with its kind.
pub fn job_names(chores: [Chore]) -> Text {
  chores.map(chore => "{chore.thing.item.name} ({chore.job.occasion.label})").join(", ")
}
