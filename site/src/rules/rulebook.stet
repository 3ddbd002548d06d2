// What falls due in a week, and who may be given it, in the README's terms. The claims judge the
// planner by this file, so it never runs, and must never call the planner's own functions.
import ./duties { Occasion }
import ./jobs { Job, Visit }
import ./outline { Entry }
import ./rota { Assignment, Rota }

// All that a week's rota has to be, beside the claims on Rota itself.
pub spec fn allows(rota: Rota, entries: [Entry], visits: [Visit]) -> Bool {
  rota.hours == visits.map(visit => visit.hours)
    and (every it in rota.assignments { is_fair(it, entries, visits) })
    and keeps_finished_lists(rota, visits)
    and puts_urgent_jobs_first(rota)
    and is_all_that_is_due(
      rota.assignments.map(it => it.job).filter(job => not job.is_kept),
      entries,
      visits,
    )
}

// Someone who has gone home has each job that they left with, and no other, whatever the other
// shifts are.
spec fn keeps_finished_lists(rota: Rota, visits: [Visit]) -> Bool {
  every at in 0..visits.size {
    if visits[at].finished is some(lines) {
      is_permutation(
        rota.assignments.filter(it => it.owner == at).map(it => it.job),
        lines.map(line => Job {
          thing: line.thing,
          occasion: line.occasion,
          duty: line.duty,
          cause: at,
          candidates: [at],
          is_kept: true,
        }),
      )
    }
  }
}

// A job is never crowded out by those that come after it. If it's unassigned, then each shift that
// may take it would be too full even without those.
pub spec fn puts_urgent_jobs_first(rota: Rota) -> Bool {
  every it in rota.assignments {
    every at in it.job.candidates {
      if it.owner is none and at < rota.hours.size {
        minutes_up_to(it.job, at, rota.assignments) + it.job.duty.minutes > rota.hours[at].cleanup
      }
    }
  }
}

pub spec fn minutes_up_to(job: Job, at: Int, assignments: [Assignment]) -> Int {
  assignments.sum(it => if it.owner == at and is_as_pressing(it.job, job) {
    Int(it.job.duty.minutes)
  } else {
    0
  })
}

// Ticked jobs come first, by urgency, and then the rest do.
pub spec fn is_as_pressing(a: Job, b: Job) -> Bool {
  if a.is_ticked == b.is_ticked { is_as_urgent(a.occasion, b.occasion) } else { a.is_ticked }
}

// Allergen washes come first, then other between-user jobs, then end-of-day jobs, then deep cleans.
spec fn is_as_urgent(a: Occasion, b: Occasion) -> Bool {
  a == b or a == :allergen or b == :deep or (a == :handover and b == :closing)
}

// The harms that one assignment must never do.
spec fn is_fair(it: Assignment, entries: [Entry], visits: [Visit]) -> Bool {
  job = it.job
  if job.thing >= entries.size or job.cause >= visits.size { return false }
  thing = entries[job.thing].id

  // A kept job is never unassigned, and what falls due from a finished shift is never passed on.
  has_left = visits[job.cause].finished is not none
  if job.is_kept and not (has_left and it.owner == job.cause) { return false }
  if not job.is_kept and job.occasion != :deep and has_left { return it.owner is none }

  // Nobody is given a thing that they didn't use in that shift.
  owner = it.owner else return true
  if owner >= visits.size or not visits[owner].uses.has(thing) { return false }

  // Nobody uses a thing later in the day than the owner of its end-of-day job, unless that owner
  // has left with it.
  job.occasion != :closing or job.is_kept or every visit in visits {
    if visit.day == visits[owner].day and visit.uses.has(thing) {
      visit.hours.to <= visits[owner].hours.to
    }
  }
}

// The last user is the last to leave. Of two who leave together it's the one who came later, and
// then the one who's later in the list.
pub spec fn is_last_user(at: Size, thing: Int, visits: [Visit]) -> Bool {
  require at < visits.size

  last = visits[at]
  last.uses.has(thing) and every other_at, other in visits {
    if other.day == last.day and other.uses.has(thing) {
      other.hours.to <= last.hours.to
        and if other.hours.to == last.hours.to {
          other.hours.from < last.hours.from
            or (other.hours.from == last.hours.from and other_at <= at)
        }
    }
  }
}

// Of those who want the thing after `leaving` has gone, nobody arrives before `arriving`.
pub spec fn is_first_after(arriving: Visit, leaving: Visit, thing: Int, visits: [Visit]) -> Bool {
  arriving.day == leaving.day
    and arriving.uses.has(thing)
    and arriving.hours.to > leaving.hours.to
    and every other in visits {
      if other.day == leaving.day and other.uses.has(thing) and other.hours.to > leaving.hours.to {
        arriving.hours.from <= other.hours.from
      }
    }
}

// Whether a visit leaves a thing in need of this kind of cleaning.
pub spec fn calls_for(occasion: Occasion, at: Size, thing: Entry, visits: [Visit]) -> Bool {
  require at < visits.size

  leaving = visits[at]
  is_handed_over = any next in visits {
    is_first_after(next, leaving, thing.id, visits) and next.tenant != leaving.tenant
  }

  needs_allergen_wash = thing.rules.duty(:allergen) is not none and any next in visits {
    is_first_after(next, leaving, thing.id, visits)
      and next.tenant != leaving.tenant
      and next.is_allergen_free
  }

  needs_overnight_wash = thing.rules.duty(:allergen) is not none
    and is_last_user(at, thing.id, visits)
    and any opener in leaving.openers { opener.thing == thing.id }

  leaving.uses.has(thing.id) and match occasion {
    :closing => is_last_user(at, thing.id, visits)
    :allergen => needs_allergen_wash or needs_overnight_wash
    :handover => is_handed_over and not needs_allergen_wash
    :deep => false
  }
}

pub spec fn has_left_with(visit: Visit, thing: Size, occasion: Occasion) -> Bool {
  visit.finished is some(lines)
    and any line in lines { line.thing == thing and line.occasion == occasion }
}

pub spec fn is_with_staff(visit: Visit, thing: Size, occasion: Occasion) -> Bool {
  any job in visit.with_staff { job.thing == thing and job.occasion == occasion }
}

spec fn is_kept_by_staff(visit: Visit, thing: Size, occasion: Occasion) -> Bool {
  any job in visit.with_staff {
    job.is_kept and job.thing == thing and job.occasion == occasion
  }
}

// An end-of-day job or an allergen wash stands in for a between-users job, and nothing else stands
// in for anything. A job that staff hold is still due itself, though no tenant may take it.
pub spec fn is_covered(visit: Visit, thing: Size, occasion: Occasion) -> Bool {
  has_left_with(visit, thing, occasion)
    or (occasion == :handover
      and (has_left_with(visit, thing, :closing)
        or has_left_with(visit, thing, :allergen)
        or is_kept_by_staff(visit, thing, :closing)
        or is_kept_by_staff(visit, thing, :allergen)))
}

// Whether a duty falls due as a visit ends, and no finished checklist has it already.
pub spec fn is_due_on_leaving(
  occasion: Occasion,
  at: Size,
  thing: Size,
  entries: [Entry],
  visits: [Visit],
) -> Bool {
  require at < visits.size and thing < entries.size

  entries[thing].rules.duty(occasion) is not none
    and calls_for(occasion, at, entries[thing], visits)
    and not is_covered(visits[at], thing, occasion)
}

// A deep clean falls due in each week that its thing is used, unless a finished checklist has it.
pub spec fn is_deep_clean_due(thing: Size, entries: [Entry], visits: [Visit]) -> Bool {
  require thing < entries.size

  entries[thing].rules.duty(:deep) is not none
    and (any visit in visits { visit.uses.has(entries[thing].id) })
    and every visit in visits { not has_left_with(visit, thing, :deep) }
}

spec fn is_keeping(visit: Visit, thing: Int) -> Bool {
  visit.uses.has(thing) and visit.locked_deep_cleans is some(kept) and kept.has(thing)
}

// A deep clean stays with a shift that has it locked. Otherwise any of its users may take it, as
// long as they aren't over and their deep cleans aren't locked.
pub spec fn is_open_to(visit: Visit, thing: Int, visits: [Visit]) -> Bool {
  visit.uses.has(thing)
    and visit.finished is none
    and if any other in visits { is_keeping(other, thing) } {
      is_keeping(visit, thing)
    } else {
      visit.locked_deep_cleans is none
    }
}

pub spec fn has_done(visit: Visit, thing: Int, occasion: Occasion) -> Bool {
  any tick in visit.done { tick.thing == thing and tick.occasion == occasion }
}

pub spec fn is_deep_cleaned(thing: Int, visits: [Visit]) -> Bool {
  any visit in visits {
    is_open_to(visit, thing, visits) and has_done(visit, thing, :deep)
  }
}

// Once one of those has ticked it, nobody may take it who hasn't.
pub spec fn may_deep_clean(visit: Visit, thing: Int, visits: [Visit]) -> Bool {
  is_open_to(visit, thing, visits)
    and if is_deep_cleaned(thing, visits) { has_done(visit, thing, :deep) }
}

// A job is due, has its thing's own wording and minutes, and is open to just those who may take it.
pub spec fn is_due(job: Job, entries: [Entry], visits: [Visit]) -> Bool {
  job.thing < entries.size
    and job.cause < visits.size
    and not job.is_kept
    and entries[job.thing].rules.duty(job.occasion) == job.duty
    and visits[job.cause].uses.has(entries[job.thing].id)
    and if job.occasion == :deep {
      is_deep_clean_due(job.thing, entries, visits)
        and job.is_ticked == is_deep_cleaned(entries[job.thing].id, visits)
        and (every at in job.candidates { at < visits.size })
        and every at in 0..visits.size {
          job.candidates.has(at)
            == (may_deep_clean(visits[at], entries[job.thing].id, visits)
              and not is_with_staff(visits[at], job.thing, :deep))
        }
    } else {
      is_due_on_leaving(job.occasion, job.cause, job.thing, entries, visits)
        and job.is_ticked == has_done(visits[job.cause], entries[job.thing].id, job.occasion)
        and if visits[job.cause].finished is none
            and not is_with_staff(visits[job.cause], job.thing, job.occasion) {
              job.candidates == [job.cause]
            } else {
              job.candidates.is_empty()
            }
    }
}

// The list has each duty that's due exactly once, and nothing else.
pub spec fn is_all_that_is_due(listed: [Job], entries: [Entry], visits: [Visit]) -> Bool {
  listed.all(job => is_due(job, entries, visits))
    and every thing in 0..entries.size { has_each_once(listed, thing, entries, visits) }
}

pub spec fn has_each_once(listed: [Job], thing: Size, entries: [Entry], visits: [Visit]) -> Bool {
  require thing < entries.size

  listed.count(job => is_deep_clean(job, thing)) == Int(is_deep_clean_due(thing, entries, visits))
    and every at in 0..visits.size { has_each_on_leaving(listed, at, thing, entries, visits) }
}

pub spec fn has_each_on_leaving(
  listed: [Job],
  at: Size,
  thing: Size,
  entries: [Entry],
  visits: [Visit],
) -> Bool {
  require at < visits.size and thing < entries.size

  every occasion: Occasion {
    listed.count(job => is_on_leaving(job, occasion, at, thing))
      == Int(is_due_on_leaving(occasion, at, thing, entries, visits))
  }
}

pub spec fn is_on_leaving(job: Job, occasion: Occasion, at: Int, thing: Int) -> Bool {
  job.occasion == occasion and occasion != :deep and job.cause == at and job.thing == thing
}

spec fn is_deep_clean(job: Job, thing: Int) -> Bool { job.occasion == :deep and job.thing == thing }
