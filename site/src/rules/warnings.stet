// Tells an allergen-free tenant of each wash that's for them and that no tenant has, until staff
// have ticked it off.
import ./jobs
import ./plan { Chore, Plan, Stay }
import ./rulebook

// `shift` is the id of a shift that the wash is for, which may be in a later week.
pub data Warning { shift: Int, wash: Chore }

// Whether a shift is another tenant's, allergen-free, and the next to use a thing after the visit
// `at`, that day or on a later one.
pub spec fn is_next_after(at: Size, thing: Int, shift: Int, week: Plan) -> Bool {
  leaving = week.visits.get(at) else return false
  if rulebook.is_last_user(at, thing, week.visits) {
    return any opener in leaving.openers { opener.thing == thing and opener.shift == shift }
  }

  any i, next in week.visits {
    week.stays.get(i)?.shift.id == shift
      and rulebook.is_first_after(next, leaving, thing, week.visits)
      and next.tenant != leaving.tenant
      and next.is_allergen_free
  }
}

spec fn is_for(wash: Chore, shift: Int, week: Plan) -> Bool {
  wash.job.occasion == :allergen and is_next_after(wash.cause.at, wash.thing.id, shift, week)
}

// Returns the warnings that a week's own washes call for. Those are the ones that are unassigned,
// or that staff have and haven't ticked off.
pub fn raised_in(week: Plan) -> List<Warning> {
  claim every it in result {
    week.left.has(it.wash) and not it.wash.is_ticked_by_staff() and is_for(it.wash, it.shift, week)
  }

  claim every wash in week.left {
    every shift: Int {
      if not wash.is_ticked_by_staff() and is_for(wash, shift, week) {
        result.has(Warning { shift, wash })
      }
    }
  }

  var raised = List<Warning>()
  for wash in week.left {
    if wash.job.occasion != :allergen or wash.is_done() { continue }
    raised.append(waiting_for(wash, week).map(shift => Warning { shift, wash }))
  }

  raised
}

fn waiting_for(wash: Chore, week: Plan) -> List<Int> {
  claim every shift: Int {
    result.has(shift) == is_next_after(wash.cause.at, wash.thing.id, shift, week)
  }

  (leaving, thing) = (week.visits[wash.cause.at], wash.thing.id)
  if week.is_last_user(wash.cause, thing) {
    return leaving.openers.filter(it => it.thing == thing).map(it => it.shift)
  }

  waiting = week.stays.filter(stay => jobs.awaits_wash(week.visits, stay.at, thing, leaving))
  waiting.map(stay => stay.shift.id)
}

// Returns the washes that a shift's checklist warns of.
pub fn for_stay(week: Plan, stay: Stay) -> List<Chore> {
  claim every wash in week.left {
    if not wash.is_ticked_by_staff() and is_for(wash, stay.shift.id, week) { result.has(wash) }
  }

  washes_for(stay, week.earlier_warnings + raised_in(week))
}

pub fn washes_for(stay: Stay, warnings: [Warning]) -> List<Chore> {
  warnings.filter(it => it.shift == stay.shift.id).map(it => it.wash)
}
