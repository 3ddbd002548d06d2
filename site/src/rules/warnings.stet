// Tells an allergen-free tenant of each wash that's for them and has no owner.
import ./jobs
import ./plan { Chore, Plan, Stay }

// `shift` is the id of a shift that the wash is for, which may be in a later week.
pub data Warning { shift: Int, wash: Chore }

// Returns the warnings that a week's own unassigned washes call for.
pub fn raised_in(week: Plan) -> List<Warning> {
  var raised = List<Warning>()
  for wash in week.unassigned() {
    if wash.job.occasion != :allergen { continue }
    raised.append(waiting_for(wash, week).map(shift => Warning { shift, wash }))
  }

  raised
}

fn waiting_for(wash: Chore, week: Plan) -> List<Int> {
  (leaving, thing) = (week.visits[wash.cause.at], wash.thing.id)
  if week.is_last_user(wash.cause, thing) {
    return leaving.openers.filter(it => it.thing == thing).map(it => it.shift)
  }

  waiting = week.stays.filter(stay => jobs.awaits_wash(week.visits, stay.at, thing, leaving))
  waiting.map(stay => stay.shift.id)
}

// Returns the washes that a shift's checklist warns of.
pub fn for_stay(week: Plan, stay: Stay) -> List<Chore> {
  washes_for(stay, week.earlier_warnings + raised_in(week))
}

pub fn washes_for(stay: Stay, warnings: [Warning]) -> List<Chore> {
  warnings.filter(it => it.shift == stay.shift.id).map(it => it.wash)
}
