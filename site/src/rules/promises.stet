// What a tenant can rely on, in terms of the bookings and the lists that the screens read. Nothing
// here runs. Each follows from the claims in the other files, and fails if one of those is
// weakened.
import ./duties { urgency }
import ./jobs { Line }
import ./outline { Entry }
import ./plan { Chore, Plan, Stay }

// A finished shift's checklist depends only on the outline, its own booking and what was kept for
// it. So whatever else differs between two plans, it has the same jobs at the same times.
pub proof fn a_finished_checklist_reads_the_same(before: Plan, after: Plan, was: Stay, stay: Stay) {
  require before.stays.get(was.at) == was and after.stays.get(stay.at) == stay
  require identical(before.entries, after.entries)
    and identical(was.shift.booking, stay.shift.booking)
  require was.shift.finished is not none and identical(was.shift.finished, stay.shift.finished)
  claim if before.checklist(was) returns first {
    if after.checklist(stay) returns second { read_alike(first, second) }
  }

  first = before.checklist(was)
  second = after.checklist(stay)
  lines = before.visits[was.at].finished else []
  prove after.visits[stay.at].finished == lines
  has_lines(before, was, first, lines)
  has_lines(after, stay, second, lines)
  prove every line in lines {
    before.entries.get(line.thing) is some(entry) and entry.rules.duty(line.occasion) == line.duty
  }

  one_order(first.map(line_of), second.map(line_of), before.entries)
  prove first.size == second.size
  prove every i in 0..first.size { line_of(first[i]) == line_of(second[i]) }
  prove every back in 0..first.size {
    first[first.size - 1 - back].slot?.start == second[first.size - 1 - back].slot?.start
  }
}

spec fn read_alike(first: [Chore], second: [Chore]) -> Bool {
  first.size == second.size and every i, chore in first {
    chore.thing == second[i].thing
      and line_of(chore) == line_of(second[i])
      and chore.slot?.start == second[i].slot?.start
  }
}

spec fn line_of(chore: Chore) -> Line {
  Line { thing: chore.job.thing, occasion: chore.job.occasion, duty: chore.job.duty }
}

proof fn has_lines(week: Plan, stay: Stay, chores: [Chore], lines: [Line]) {
  require week.visits.get(stay.at)?.finished is some(kept) and kept == lines
  require is_permutation(
    chores.map(chore => chore.assignment()),
    week.rota.assignments.filter(it => it.owner == stay.at),
  )
  claim is_permutation(chores.map(line_of), lines)

  owned = week.rota.assignments.filter(it => it.owner == stay.at)
  kept_jobs = lines.map(line => line.job(stay.at))
  permutation_map(chores.map(chore => chore.assignment()), owned, it => it.job)
  prove chores.map(chore => chore.assignment()).map(it => it.job) == chores.map(chore => chore.job)
  prove is_permutation(owned.map(it => it.job), kept_jobs)
  permutation_transitive(chores.map(chore => chore.job), owned.map(it => it.job), kept_jobs)
  permutation_map(chores.map(chore => chore.job), kept_jobs, job => Line {
    thing: job.thing,
    occasion: job.occasion,
    duty: job.duty,
  })

  prove kept_jobs.map(job => Line { thing: job.thing, occasion: job.occasion, duty: job.duty })
    == lines
}

spec fn is_before(a: Line, b: Line) -> Bool {
  a.thing < b.thing or (a.thing == b.thing and urgency(a.occasion) < urgency(b.occasion))
}

// A thing has one duty for each occasion, so lines that tie are the same.
proof fn one_order(first: [Line], second: [Line], entries: [Entry]) {
  require is_permutation(first, second)
  require every i in 1..first.size { not is_before(first[i], first[i - 1]) }
  require every i in 1..second.size { not is_before(second[i], second[i - 1]) }
  require every line in second {
    entries.get(line.thing) is some(entry) and entry.rules.duty(line.occasion) == line.duty
  }

  claim first == second

  permutation_sorted(first, second, is_before)
}
