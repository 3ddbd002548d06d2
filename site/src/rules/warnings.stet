// Tells an allergen-free tenant of each wash that's for them, until it's ticked off. One that a
// tenant has only warns once their shift is over.
import ./chores { Chore }
import ./jobs { Job }
import ./plan { Plan }
import ./rota { Assignment }
import ./rulebook
import ./stays { Stay }

// `shift` is the id of a shift that the wash is for, which may be in a later week.
pub data Warning { shift: Int, wash: Chore }

// Whether a shift is another tenant's, allergen-free, and the next to use a thing after the visit
// `at`, that day or on a later one.
pub spec fn is_next_after(at: Size, thing: Int, shift: Int, week: Plan) -> Bool {
  leaving = week.visits.get(at) else return false
  if rulebook.is_last_user(at, thing, week.visits) {
    return any opener in leaving.openers { opener.thing == thing and opener.shift == shift }
  }

  any i, next in week.visits {
    week.stays.get(i)?.shift.id == shift
      and rulebook.is_first_after(next, leaving, thing, week.visits)
      and next.tenant != leaving.tenant
      and next.is_allergen_free
  }
}

spec fn is_awaited(wash: Job, shift: Int, week: Plan) -> Bool {
  week.entries.get(wash.thing) is some(thing) and is_next_after(wash.cause, thing.id, shift, week)
}

spec fn is_for(wash: Chore, shift: Int, week: Plan) -> Bool {
  wash.job.occasion == :allergen and is_next_after(wash.cause.at, wash.thing.id, shift, week)
}

// Whether it's a wash that a tenant has, whose shift is over, and who hasn't ticked it off.
pub spec fn is_missed(it: Assignment, week: Plan) -> Bool {
  it.job.occasion == :allergen
    and it.owner is some(at)
    and week.stays.get(at)?.shift.finished is not none
    and week.visits.get(at) is some(visit)
    and week.entries.get(it.job.thing) is some(thing)
    and not rulebook.has_done(visit, thing.id, :allergen)
}

// Returns the warnings that a week's own washes call for. Those are the ones that are unassigned,
// that staff have and haven't ticked off, or that a tenant has left without ticking off.
pub fn raised_in(week: Plan) -> List<Warning> {
  claim every it in result {
    is_for(it.wash, it.shift, week)
      and ((week.without_tenant.has(it.wash) and not it.wash.is_ticked_by_staff())
        or is_missed(it.wash.assignment(), week))
  }

  claim every wash in week.without_tenant {
    every shift: Int {
      if not wash.is_ticked_by_staff() and is_for(wash, shift, week) {
        result.has(Warning { shift, wash })
      }
    }
  }

  claim every it in week.rota.assignments {
    every shift: Int {
      if is_missed(it, week) and is_awaited(it.job, shift, week) {
        any warning in result { warning.shift == shift and warning.wash.job == it.job }
      }
    }
  }

  var raised = List<Warning>()
  for wash in week.without_tenant {
    if wash.job.occasion != :allergen or wash.is_done() { continue }
    raised.append(waiting_for(wash, week).map(shift => Warning { shift, wash }))
  }

  for it in week.rota.assignments {
    wash = missed_wash(it, week) else continue
    raised.append(waiting_for(wash, week).map(shift => Warning { shift, wash }))
  }

  raised
}

fn missed_wash(it: Assignment, week: Plan) -> Chore? {
  proved require week.rota.assignments.has(it)
  claim (result is not none) == is_missed(it, week)
  claim if result is some(wash) { wash.assignment() == it and week.describes(wash) }

  at = try it.owner
  if it.job.occasion != :allergen or week.stays[at].shift.finished is none { return none }
  if week.visits[at].has_ticked(week.entries[it.job.thing].id, :allergen) { return none }
  week.tenants_checklist(week.stays[at]).first_where(chore => chore.job == it.job)
    else panic("it's theirs")
}

fn waiting_for(wash: Chore, week: Plan) -> List<Int> {
  claim every shift: Int {
    result.has(shift) == is_next_after(wash.cause.at, wash.thing.id, shift, week)
  }

  (leaving, thing) = (week.visits[wash.cause.at], wash.thing.id)
  if week.is_last_user(wash.cause, thing) {
    return leaving.openers.filter(it => it.thing == thing).map(it => it.shift)
  }

  waiting = week.stays.filter(stay => jobs.awaits_wash(week.visits, stay.at, thing, leaving))
  waiting.map(stay => stay.shift.id)
}

// Returns the washes that a shift's checklist warns of.
pub fn for_stay(week: Plan, stay: Stay) -> List<Chore> {
  claim every wash in week.without_tenant {
    if not wash.is_ticked_by_staff() and is_for(wash, stay.shift.id, week) { result.has(wash) }
  }

  claim every it in week.rota.assignments {
    if is_missed(it, week) and is_awaited(it.job, stay.shift.id, week) {
      any wash in result { wash.job == it.job }
    }
  }

  washes_for(stay, week.earlier_warnings + raised_in(week))
}

pub fn washes_for(stay: Stay, warnings: [Warning]) -> List<Chore> {
  warnings.filter(it => it.shift == stay.shift.id).map(it => it.wash)
}
