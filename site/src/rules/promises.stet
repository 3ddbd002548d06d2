// What a tenant can rely on, in terms of the bookings and the lists that the screens read. Nothing
// here runs. Each follows from the claims in the other files, and fails if one of those is
// weakened.
import ./chores { Chore }
import ./duties { Occasion, urgency }
import ./finished_lists
import ./jobs { Job, Line }
import ./kitchen { Finished, Listed }
import ./marks
import ./outline { Entry }
import ./plan { Plan }
import ./rota { Assignment }
import ./rulebook
import ./stays { Stay }
import ./warnings

spec fn uses(stay: Stay, thing: Entry, week: Plan) -> Bool {
  marks.used_by(stay.shift.booking.marks, week.entries).has(thing.id)
}

spec fn is_last_with(thing: Entry, stay: Stay, week: Plan) -> Bool {
  booking = stay.shift.booking
  uses(stay, thing, week) and every other in week.stays {
    if other.shift.booking.day == booking.day and uses(other, thing, week) {
      other.shift.booking.hours.to <= booking.hours.to
    }
  }
}

// Nobody is given a job that isn't its thing's own. No tenant is given a thing that they didn't
// use, or an end-of-day job for one that someone uses after them, unless they have already left
// with it.
pub proof fn nobody_cleans_for_another(week: Plan) {
  claim if week.chores() returns chores {
    every chore in chores { is_fair(chore, week) }
  }

  chores = week.chores()
  prove every chore in chores { is_fair(chore, week) } by {
    if not week.outdated.has(chore) { has_own_duty(week, chore.as_in_rota()) }
  }
}

spec fn is_fair(chore: Chore, week: Plan) -> Bool {
  is_own_duty(chore.job, chore.thing, chore.job.is_kept and not chore.is_with_staff())
    and if chore.slot is some(slot) and not slot.owner.tenant.is_staff {
      uses(slot.owner, chore.thing, week)
        and if chore.job.occasion == :closing and slot.owner.shift.finished is none {
          is_last_with(chore.thing, slot.owner, week)
        }
    }
}

// A job on a finished checklist has the minutes that it ended with.
spec fn is_own_duty(job: Job, thing: Entry, is_finished: Bool) -> Bool {
  thing.rules.duty(job.occasion) is some(duty)
    and duty.task == job.duty.task
    and (is_finished or duty.minutes == job.duty.minutes)
}

proof fn has_own_duty(week: Plan, it: Assignment) {
  require week.rota.assignments.has(it)
  claim week.entries.get(it.job.thing) is some(entry) and is_own_duty(it.job, entry, it.job.is_kept)

  if it.job.is_kept {
    lines = week.visits[it.job.cause].finished else []
    prove week.rota.assignments.filter(a => a.owner == it.job.cause).map(a => a.job).has(it.job)
    prove any line in lines { it.job == line.job(it.job.cause) }
  } else {
    prove week.rota.assignments.map(a => a.job).filter(job => not job.is_kept).has(it.job)
  }
}

// If anyone uses a thing that has an end-of-day duty, then the page shows that job for that day,
// beside the thing's last user. It's on a checklist or it's unassigned, and is never forgotten.
pub proof fn nothing_is_forgotten_overnight(week: Plan, stay: Stay, thing: Size) {
  require week.stays.get(stay.at) == stay and thing < week.entries.size
  require uses(stay, week.entries[thing], week)
    and week.entries[thing].rules.duty(:closing) is not none
  claim if week.chores() returns chores {
    any chore in chores {
      chore.job.occasion == :closing
        and chore.thing == week.entries[thing]
        and chore.cause.shift.booking.day == stay.shift.booking.day
        and is_last_with(chore.thing, chore.cause, week)
    }
  }

  last = jobs.last_user(week.visits, week.entries[thing].id, week.visits[stay.at].day) else 0
  prove rulebook.is_last_user(last, week.entries[thing].id, week.visits)
  prove is_last_with(week.entries[thing], week.stays[last], week)
  is_planned(week, :closing, last, thing)
}

// If an allergen-free shift is the next to use a thing after another tenant, that day or on a later
// one, then its allergen wash has been ticked off, or raises a warning for that shift. The only
// other case is that the one who's leaving has it, and their shift isn't over yet.
pub proof fn nothing_is_left_unwashed_in_silence(week: Plan, at: Size, thing: Size, shift: Int) {
  require at < week.visits.size and thing < week.entries.size
  require week.visits[at].uses.has(week.entries[thing].id)
    and week.entries[thing].rules.duty(:allergen) is not none
  require warnings.is_next_after(at, week.entries[thing].id, shift, week)
  claim if warnings.raised_in(week) returns raised {
    ((any it in week.rota.assignments { is_job(it.job, :allergen, at, thing) and it.owner == at })
        and (week.stays[at].shift.finished is none
          or rulebook.has_done(week.visits[at], week.entries[thing].id, :allergen)))
      or (any it in week.without_tenant {
        is_job(it.job, :allergen, at, thing) and it.is_ticked_by_staff()
      })
      or any it in raised {
        it.shift == shift and is_job(it.wash.job, :allergen, at, thing)
      }
  }

  raised = warnings.raised_in(week)
  is_planned(week, :allergen, at, thing)
  found = week.rota.assignments.first_where(it => is_job(it.job, :allergen, at, thing)) else return
  prove found.owner is none or found.owner == at by { goes_to_nobody_else(week, found) }
  if found.owner is not none { return }
  prove week.rota.assignments.filter(it => it.owner is none).map(it => it.job).has(found.job)
  wash = week.without_tenant.first_where(it => it.job == found.job) else return
  if wash.is_ticked_by_staff() { return }
  prove raised.has(warnings.Warning { shift, wash })
}

proof fn goes_to_nobody_else(week: Plan, it: Assignment) {
  require week.rota.assignments.has(it) and it.job.occasion != :deep
  claim it.owner is none or it.owner == it.job.cause
}

spec fn is_job(job: Job, occasion: Occasion, at: Size, thing: Size) -> Bool {
  job.occasion == occasion and job.thing == thing and job.cause == at
}

proof fn is_planned(week: Plan, occasion: Occasion, at: Size, thing: Size) {
  require at < week.visits.size and thing < week.entries.size and occasion is :closing | :allergen
  require rulebook.calls_for(occasion, at, week.entries[thing], week.visits)
    and week.entries[thing].rules.duty(occasion) is not none
  claim any it in week.rota.assignments { is_job(it.job, occasion, at, thing) }

  if rulebook.has_left_with(week.visits[at], thing, occasion) {
    lines = week.visits[at].finished else []
    prove every line in lines {
      any it in week.rota.assignments { it.job == line.job(at) }
    } by {
      prove week.rota.assignments.filter(it => it.owner == at).map(it => it.job).has(line.job(at))
    }
  } else {
    fresh = week.rota.assignments.map(it => it.job).filter(job => not job.is_kept)
    prove fresh.count(job => rulebook.is_on_leaving(job, occasion, at, thing)) >= 1
    prove any job in fresh { is_job(job, occasion, at, thing) }
  }
}

// A tenant's finished checklist depends only on its own booking, what was kept for it, and the
// outline apart from its minutes. So whatever else differs between two plans, it has the same jobs,
// with the same minutes, at the same times.
pub proof fn a_finished_checklist_reads_the_same(before: Plan, after: Plan, was: Stay, stay: Stay) {
  require before.stays.get(was.at) == was and after.stays.get(stay.at) == stay
  require identical(was.shift.booking, stay.shift.booking)
  require identical(before.entries, after.entries)
    or (differ_only_in_minutes(before.entries, after.entries)
      and before.visits[was.at].uses == after.visits[stay.at].uses
      and was.shift.finished is some(finished)
      and finished.checklist.all(job => job.minutes is not none))
  require was.shift.finished is not none and identical(was.shift.finished, stay.shift.finished)
  claim if before.tenants_checklist(was) returns first {
    if after.tenants_checklist(stay) returns second { read_alike(first, second) }
  }

  first = before.tenants_checklist(was)
  second = after.tenants_checklist(stay)
  ended = was.shift.finished else return
  visit = before.visits[was.at]
  lines = visit.finished else []
  if not identical(before.entries, after.entries) {
    ignores_todays_minutes(
      ended.checklist, before.entries, after.entries, visit.uses, visit.hours.cleanup,
    )
  }

  has_lines(before, was, first, lines)
  has_lines(after, stay, second, lines)
  has_no_job_twice(ended, before.entries, visit.uses, visit.hours.cleanup)
  one_order(first.map(line_of), second.map(line_of))
  prove every back in 0..first.size {
    first[first.size - 1 - back].slot?.start == second[first.size - 1 - back].slot?.start
  }
}

spec fn differ_only_in_minutes(first: [Entry], second: [Entry]) -> Bool {
  first.size == second.size and every i, entry in first {
    entry.id == second[i].id and every occasion: Occasion {
      entry.rules.duty(occasion)?.task == second[i].rules.duty(occasion)?.task
    }
  }
}

proof fn ignores_todays_minutes(
  checklist: [Listed],
  first: [Entry],
  second: [Entry],
  uses: [Int],
  cleanup: Int,
) {
  require differ_only_in_minutes(first, second) and checklist.all(job => job.minutes is not none)
  claim finished_lists.as_read(checklist, first, uses, cleanup)
    == finished_lists.as_read(checklist, second, uses, cleanup)

  job = checklist.last() else return
  ignores_todays_minutes(checklist[..checklist.size - 1], first, second, uses, cleanup)
  prove finished_lists.line_for(job, first, uses) == finished_lists.line_for(job, second, uses)
}

proof fn has_no_job_twice(finished: Finished, entries: [Entry], uses: [Int], cleanup: Int) {
  claim has_no_ties(finished_lists.as_read(finished.checklist, entries, uses, cleanup))
}

spec fn has_no_ties(lines: [Line]) -> Bool {
  every a in lines {
    every b in lines { a.thing != b.thing or a.occasion != b.occasion or a == b }
  }
}

spec fn read_alike(first: [Chore], second: [Chore]) -> Bool {
  first.size == second.size and every i, chore in first {
    chore.thing.id == second[i].thing.id
      and line_of(chore) == line_of(second[i])
      and chore.slot?.start == second[i].slot?.start
  }
}

spec fn line_of(chore: Chore) -> Line {
  Line { thing: chore.job.thing, occasion: chore.job.occasion, duty: chore.job.duty }
}

proof fn has_lines(week: Plan, stay: Stay, chores: [Chore], lines: [Line]) {
  require week.visits.get(stay.at)?.finished is some(kept) and kept == lines
  require is_permutation(
    chores.map(chore => chore.assignment()),
    week.rota.assignments.filter(it => it.owner == stay.at),
  )
  claim is_permutation(chores.map(line_of), lines)

  owned = week.rota.assignments.filter(it => it.owner == stay.at)
  kept_jobs = lines.map(line => line.job(stay.at))
  permutation_map(chores.map(chore => chore.assignment()), owned, it => it.job)
  prove chores.map(chore => chore.assignment()).map(it => it.job) == chores.map(chore => chore.job)
  prove is_permutation(owned.map(it => it.job), kept_jobs)
  permutation_transitive(chores.map(chore => chore.job), owned.map(it => it.job), kept_jobs)
  permutation_map(chores.map(chore => chore.job), kept_jobs, job => Line {
    thing: job.thing,
    occasion: job.occasion,
    duty: job.duty,
  })

  prove kept_jobs.map(job => Line { thing: job.thing, occasion: job.occasion, duty: job.duty })
    == lines
}

spec fn is_before(a: Line, b: Line) -> Bool {
  a.thing < b.thing or (a.thing == b.thing and urgency(a.occasion) < urgency(b.occasion))
}

proof fn one_order(first: [Line], second: [Line]) {
  require is_permutation(first, second) and has_no_ties(second)
  require every i in 1..first.size { not is_before(first[i], first[i - 1]) }
  require every i in 1..second.size { not is_before(second[i], second[i - 1]) }
  claim first == second

  permutation_sorted(first, second, is_before)
}
