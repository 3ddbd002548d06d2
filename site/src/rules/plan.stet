// Turns a saved kitchen into the plan for a week, in the form that the screens read.
import time { Date }
import ./bills
import ./chores { Chore, Slot }
import ./deep { Ledger }
import ./gaps { Gap }
import ./jobs { Job, Visit }
import ./kitchen { Kitchen, Sharing }
import ./marks
import ./outline { Entry }
import ./overnight { Arrival }
import ./rota { Assignment, Rota }
import ./rounds { Round }
import ./rulebook
import ./staffing
import ./stays { Stay, is_visit_of, stays_of }
import ./warnings { Warning }
import ./week

// Only this file can make a plan, so these claims hold of any that a screen reads.
pub type Plan {
  pub readonly monday: Date,
  pub readonly entries: List<Entry>,
  pub readonly stays: List<Stay>,
  pub readonly visits: List<Visit>,
  // The tenants' work, which is planned first. A job that staff have has no owner here.
  pub readonly rota: Rota,
  // Each job that has no owner in the rota. Staff have it, in whichever week, or it's unassigned.
  pub readonly without_tenant: List<Chore>,
  // The jobs that staff had begun, and that are no longer due.
  pub readonly outdated: List<Chore>,
  // The jobs from earlier weeks that this one's staff shifts have.
  pub readonly earlier_staffed: List<Chore> = [],
  pub readonly carried_in: Ledger,
  pub readonly carried_on: Ledger,
  pub readonly sharing: Sharing,
  // The warnings that earlier weeks raised for this one's shifts.
  pub readonly earlier_warnings: List<Warning> = [],
  // The gaps of each unassigned job, by the chore's id.
  unassigned_gaps: Map<Text, List<Gap>> = Map(),
}
  claim @entries.all_distinct(entry => entry.id)
  claim @visits.size == @stays.size
  claim every at, stay in @stays { stay.at == at and is_visit_of(stay, @visits[at], @entries) }
  claim rulebook.allows(@rota, @entries, @visits)
  claim staffing.is_all_without_tenant(@without_tenant, @rota, @entries, @stays)
  claim staffing.are_outdated(@outdated, @rota, @entries, @stays)
  // No tenant is billed for a job that was on their checklist when their shift ended, and each is
  // billed for those that didn't fit then.
  claim every chore in @without_tenant + @outdated { bills.is_billed_fairly(chore) }
  // A job that's withheld from the tenants is one that staff really have.
  claim every chore in @without_tenant {
    if chore.slot is none and @visits.get(chore.job.cause) is some(visit) {
      not rulebook.is_with_staff(visit, chore.job.thing, chore.job.occasion)
    }
  }
  claim every stay in @stays {
    if stay.tenant.is_staff { stay.shift.booking.marks.is_empty() }
  }

// What's owed at the start of a week depends on all the weeks before, so those are planned too.
pub fn for_week(kitchen: Kitchen, monday: Date) -> Plan {
  claim result.monday == monday and outline.is_walk_of(result.entries, kitchen.outline.items)
  claim identical(result.entries, kitchen.outline.entries())
  claim result.has_week_of(kitchen)

  // Each shift knows just who needs its things washed overnight, whatever week they come in.
  claim every at, visit in result.visits {
    overnight.are_as_booked(
      visit.openers,
      result.stays[at].shift.booking,
      visit.uses,
      kitchen,
      result.entries,
    )
  }

  // Staff are never given a job outside their hours, two at once, or a thing that a tenant has.
  spec staff_jobs = result.earlier_staffed + result.without_tenant + result.outdated
  claim every chore in staff_jobs { staffing.is_safe(chore, kitchen, result.entries) }
  claim every a in staff_jobs {
    every b in staff_jobs { staffing.are_apart(a, b) }
  }

  // Staff are never given a job while it's let go, and no other job is passed off as let go.
  claim every chore in staff_jobs { staffing.follows_choice(chore, kitchen.let_go) }

  // What the tenants owe each other adds up to zero, at both ends of the week.
  claim kitchen.tenants.keys().sum(tenant => result.carried_in.owed_by(tenant)) == 0
  claim kitchen.tenants.keys().sum(tenant => result.carried_on.owed_by(tenant)) == 0

  entries = kitchen.outline.entries()
  arrivals = overnight.arrivals(kitchen, entries)
  var ledger = Ledger(), raised = List<Warning>(), earlier_staffed = List<Chore>()
  var staff_rounds = rounds.all_in(kitchen, entries, arrivals)
  for earlier in booked_weeks(kitchen) {
    invariant is_balanced(ledger, kitchen)
    invariant rounds.are_sound(staff_rounds, arrivals) and rounds.are_booked(staff_rounds, kitchen)
    invariant every chore in earlier_staffed { staffing.is_posted(chore, staff_rounds) }
    invariant every chore in earlier_staffed { staffing.follows_choice(chore, kitchen.let_go) }

    if earlier < monday {
      past = one_week(kitchen, entries, arrivals, earlier, ledger, edit staff_rounds)
      staffed = past.staffed()
      prove every chore in staffed { staffing.is_posted(chore, staff_rounds) }
      prove every chore in earlier_staffed { staffing.is_posted(chore, staff_rounds) }
      earlier_staffed.append(
        staffed.filter(it => it.slot?.owner.shift.booking.day.monday() == monday)
      )

      // Only a wash that's due overnight can be for a later week.
      if past.visits.any(visit => visit.openers.any(it => it.day.monday() == monday)) {
        raised.append(warnings.raised_in(past))
      }

      ledger = past.carried_on
    }
  }

  var plan = one_week(kitchen, entries, arrivals, monday, ledger, edit staff_rounds)
  plan.earlier_staffed = earlier_staffed
  plan.earlier_warnings = raised.filter(it => plan.stays.any(stay => stay.shift.id == it.shift))
  plan.unassigned_gaps = Map.of(plan.unassigned(), chore => (chore.id(), gaps.of(chore, arrivals)))
  prove every at, visit in plan.visits {
    overnight.are_as_booked(
      visit.openers,
      plan.stays[at].shift.booking,
      visit.uses,
      kitchen,
      entries,
    )
  } by {
    overnight.follows_the_bookings(
      visit.openers,
      plan.stays[at].shift.booking,
      visit.uses,
      arrivals,
      kitchen,
      entries,
    )
  }

  proof staffing.posted_jobs_are_safe(
    plan.earlier_staffed + plan.without_tenant + plan.outdated,
    staff_rounds,
    kitchen,
    entries,
    arrivals,
  )

  proof deep.adds_up(plan.carried_in, kitchen.tenants.keys())
  proof deep.adds_up(plan.carried_on, kitchen.tenants.keys())
  plan
}

// It has each of the week's shifts once, with that shift's tenant, and no other shift.
pub spec fn Plan.has_week_of(self, kitchen: Kitchen) -> Bool {
  is_permutation(
    @stays.map(stay => stay.shift),
    kitchen.shifts.values().filter(shift => shift.booking.day.monday() == @monday),
  )
    and every stay in @stays {
      kitchen.tenants.get(stay.shift.booking.tenant) == stay.tenant
    }
}

spec fn is_balanced(ledger: Ledger, kitchen: Kitchen) -> Bool {
  ledger.total() == 0 and every tenant: Int {
    if ledger.has(tenant) { kitchen.tenants.has(tenant) }
  }
}

// Returns the Monday of each week that has a shift, earliest first.
pub fn booked_weeks(kitchen: Kitchen) -> List<Date> {
  claim every _, shift in kitchen.shifts { result.has(shift.booking.day.monday()) }

  mondays = Set.of(kitchen.shifts.map((_, shift) => shift.booking.day.monday()))
  mondays.keys().sorted()
}

// Plans one week by itself, from the ledger and the staff's minutes that the weeks before have
// left. It has none of their warnings or staff jobs, so screens use `for_week`.
pub fn one_week(
  kitchen: Kitchen,
  entries: [Entry],
  arrivals: [Arrival],
  monday: Date,
  take carried_in: Ledger,
  edit staff_rounds: Map<Int, Round>,
) -> Plan {
  proved require entries.all_distinct(entry => entry.id) and overnight.is_earliest_first(arrivals)
  claim result.monday == monday and result.entries == entries and result.has_week_of(kitchen)
  claim every at, visit in result.visits {
    overnight.are_openers(visit.openers, result.stays[at].shift.booking, visit.uses, arrivals)
  }

  claim rounds.keeps_posts(old staff_rounds, staff_rounds)
  claim if rounds.are_sound(old staff_rounds, arrivals) {
    rounds.are_sound(staff_rounds, arrivals) and result.is_posted_in(staff_rounds)
  }

  claim every chore in result.without_tenant { staffing.follows_choice(chore, kitchen.let_go) }
  claim every chore in result.outdated { staffing.follows_choice(chore, kitchen.let_go) }
  claim identical(result.carried_in, carried_in)
  claim if is_balanced(carried_in, kitchen) { is_balanced(result.carried_on, kitchen) }

  stays = stays_of(kitchen, monday)
  held = staffing.held_in(monday, entries, stays, staff_rounds, kitchen.let_go)
  held_jobs = held.map(chore => chore.job)
  visits = stays.map(stay => stay.visit(entries, arrivals, held_jobs))
  var sharing = kitchen.sharing(monday)
  rota = week.assign(entries, visits, carried_in, edit sharing)
  carried_on = week.carried_on(entries, visits, carried_in, rota)
  (without_tenant, outdated) =
    staffing.take_over(rota, entries, stays, held, kitchen.let_go, arrivals, edit staff_rounds)
  Plan {
    monday,
    entries,
    stays,
    visits,
    rota,
    without_tenant,
    outdated,
    carried_in,
    carried_on,
    sharing,
  }
}

spec fn Plan.is_posted_in(self, all: Map<Int, Round>) -> Bool {
  (every chore in @without_tenant { staffing.is_posted(chore, all) })
    and (every chore in @outdated { staffing.is_posted(chore, all) })
    and every chore in @earlier_staffed { staffing.is_posted(chore, all) }
}

fn Plan.chore(self, job: Job, slot: Slot?) -> Chore {
  Chore { job, thing: @entries[job.thing], cause: @stays[job.cause], slot }
}

// A chore names its job's own thing, and the shift that made it fall due.
pub spec fn Plan.describes(self, chore: Chore) -> Bool {
  @entries.get(chore.job.thing) == chore.thing and @stays.get(chore.job.cause) == chore.cause
}

// Returns any shift's jobs, a tenant's or staff's, in the order that they're done.
pub fn Plan.checklist(self, stay: Stay) -> List<Chore> {
  claim if stay.tenant.is_staff {
    is_permutation(
      result,
      (@earlier_staffed + @staffed()).filter(it => it.slot?.owner.shift.id == stay.shift.id),
    )
      and every i in 1..result.size {
        (result[i - 1].slot?.start else 0) <= (result[i].slot?.start else 0)
      }
  } else {
    if @tenants_checklist(stay) returns own { result == own }
  }

  if not stay.tenant.is_staff { return @tenants_checklist(stay) }
  own = (@earlier_staffed + @staffed()).filter(it => it.slot?.owner.shift.id == stay.shift.id)
  own.sorted_by(chore => chore.slot?.start else 0)
}

// Returns the jobs that the rota gives a shift, which is none for staff. For a tenant it's the same
// as `checklist`, and it has the claims about a tenant's list.
pub fn Plan.tenants_checklist(self, stay: Stay) -> List<Chore> {
  // It has each job that the rota gives this shift, once, and no others.
  claim is_permutation(
    result.map(chore => chore.assignment()),
    @rota.assignments.filter(it => it.owner == stay.at),
  )
  claim every chore in result { @describes(chore) and chore.slot?.owner == stay }

  // Those jobs and the time that the rota calls spare add up to the time kept for cleaning.
  claim @rota.spare[stay.at] + result.sum(chore => Int(chore.job.duty.minutes))
    == @rota.hours[stay.at].cleanup

  // They run one after another, within the hours that were booked.
  claim if @stays.get(stay.at) == stay {
    every chore in result { chore.is_in_hours() }
  }

  claim every i in 1..result.size {
    result[i - 1].slot is some(slot)
      and result[i].slot?.start == slot.start + result[i - 1].job.duty.minutes
  }

  // The last ends as those hours do, and they're in the outline's order.
  claim if result.last() is some(last) {
    last.slot?.start == @rota.hours[stay.at].to - last.job.duty.minutes
  }

  claim every i in 1..result.size { rota.is_in_order(result[i - 1].job, result[i].job) }

  steps = @rota.checklist(stay.at)
  chores = steps.map(step => @chore(step.job, Slot { owner: copy stay, start: step.start }))
  spec owned = @rota.assignments.filter(it => it.owner == stay.at)
  proof permutation_map(steps.map(step => step.job), owned.map(it => it.job), job => Assignment {
    job,
    owner: stay.at,
  })

  prove chores.map(chore => chore.assignment())
    == steps.map(step => step.job).map(job => Assignment { job, owner: stay.at })
  prove owned == owned.map(it => it.job).map(job => Assignment { job, owner: stay.at })
  chores
}

// Returns the week's jobs that staff have, in whichever week they do them.
pub fn Plan.staffed(self) -> List<Chore> {
  @without_tenant.filter(chore => chore.slot is not none) + @outdated
}

pub fn Plan.unassigned(self) -> List<Chore> {
  // With those that staff have, they're the jobs that no tenant has, each once.
  claim is_permutation(
    (result + @without_tenant.filter(chore => chore.is_with_staff())).map(
      chore => chore.as_in_rota()
    ),
    @rota.assignments.filter(it => it.owner is none),
  )
  claim every chore in result { @describes(chore) and chore.slot is none }

  // A job from a shift that isn't over is only unassigned if that shift has too little time left.
  claim every chore in result {
    if chore.job.occasion != :deep and chore.cause.shift.finished is none {
      @rota.spare.get(chore.cause.at) is some(spare) and spare < chore.job.duty.minutes
    }
  }

  prove every it in @rota.assignments {
    if not it.job.is_kept { rulebook.is_due(it.job, @entries, @visits) }
  }

  prove @without_tenant.map(chore => chore.as_in_rota())
    == @rota.assignments.filter(it => it.owner is none)
  prove every chore in @without_tenant {
    @rota.assignments.has(Assignment { job: chore.job, owner: none })
  }

  proof permutation_map(
    @without_tenant.filter(chore => chore.slot is none)
      + @without_tenant.filter(chore => chore.is_with_staff()),
    @without_tenant,
    chore => chore.as_in_rota(),
  )

  @without_tenant.filter(chore => chore.slot is none)
}

// Returns none unless the job is one of the week's unassigned ones.
pub fn Plan.gaps_of(self, chore: Chore) -> List<Gap>? { @unassigned_gaps.get(chore.id()) }

// Returns every job of the week.
pub fn Plan.chores(self) -> List<Chore> {
  claim is_permutation(
    result.map(chore => chore.as_in_rota()),
    @rota.assignments + @outdated.map(chore => chore.as_in_rota()),
  )
  claim every chore in result {
    @describes(chore)
      and if chore.is_with_staff() {
        chore.is_in_staff_hours() and (@without_tenant.has(chore) or @outdated.has(chore))
      } else {
        chore.is_in_hours()
          and if chore.slot is some(slot) { @stays.get(slot.owner.at) == slot.owner }
      }
  }

  owned = @tenants_chores()
  proof staff_own_nothing(self)

  prove owned.map(chore => chore.as_in_rota()) == owned.map(chore => chore.assignment())
  prove @without_tenant.map(chore => chore.as_in_rota())
    == @rota.assignments.filter(it => it.owner is none)
  owned + @without_tenant + @outdated
}

fn Plan.tenants_chores(self) -> List<Chore> {
  claim is_permutation(
    result.map(chore => chore.assignment()),
    @rota.assignments.filter(it => it.owner is not none),
  )
  claim every chore in result {
    @describes(chore)
      and chore.is_in_hours()
      and chore.slot is some(slot)
      and @stays.get(slot.owner.at) == slot.owner
  }

  var chores = List<Chore>()
  for at, stay in @stays {
    invariant is_permutation(
      chores.map(chore => chore.assignment()),
      @rota.assignments.filter(it => it.owner is some(owner) and owner < at),
    )

    chores.append(@tenants_checklist(stay))
  }

  chores
}

// Staff are never a thing's users, so no job falls due from them and the rota gives them none.
pub proof fn staff_own_nothing(week: Plan) {
  claim every at, stay in week.stays {
    if stay.tenant.is_staff {
      week.visits[at].uses.is_empty() and every it in week.rota.assignments { it.owner != at }
    }
  }

  marks.no_marks_use_nothing(week.entries)
}

pub fn Plan.stays_on(self, day: Date) -> List<Stay> {
  claim every stay in @stays { result.has(stay) == (stay.shift.booking.day == day) }

  @stays.filter(stay => stay.shift.booking.day == day)
}

pub fn Plan.uses(self, stay: Stay, thing: Int) -> Bool { @visits[stay.at].uses.has(thing) }

pub fn Plan.is_last_user(self, stay: Stay, thing: Int) -> Bool {
  jobs.last_user(@visits, thing, @visits[stay.at].day) == stay.at
}

// Whether a finished checklist or staff have kept this job for a reason that no longer holds.
pub fn Plan.is_outdated(self, chore: Chore) -> Bool {
  chore.job.is_kept
    and chore.job.occasion != :deep
    and not jobs.occasions_on_leaving(@visits, chore.cause.at, chore.thing).has(chore.job.occasion)
}

pub fn Plan.days(self) -> List<Date> { [0, 1, 2, 3, 4, 5, 6].filter_map(n => @monday.plus_days(n)) }

pub fn Plan.entry(self, id: Int) -> Entry? { @entries.first_where(entry => entry.id == id) }
