// Lists every job that falls due in a week, exactly once, apart from those that a finished
// checklist covers.
import ./deep
import ./jobs { Job, Visit }
import ./outline { Entry }
import ./rulebook { has_each_on_leaving, has_each_once, is_all_that_is_due, is_due }

pub fn all_jobs(entries: [Entry], visits: [Visit]) -> List<Job> {
  claim is_all_that_is_due(result, entries, visits)

  var due = List<Job>()
  for thing in 0..entries.size {
    invariant every job in due { job.thing < thing and is_due(job, entries, visits) }
    invariant every earlier in 0..thing { has_each_once(due, earlier, entries, visits) }

    due.append(jobs_for(thing, entries, visits))
  }

  due
}

fn jobs_for(thing: Size, entries: [Entry], visits: [Visit]) -> List<Job> {
  require thing < entries.size
  claim every job in result { job.thing == thing and is_due(job, entries, visits) }
  claim has_each_once(result, thing, entries, visits)

  var due = List<Job>()
  for at in 0..visits.size {
    invariant every job in due {
      job.thing == thing
        and job.occasion != :deep
        and job.cause < at
        and is_due(job, entries, visits)
    }

    invariant every earlier in 0..at { has_each_on_leaving(due, earlier, thing, entries, visits) }

    due.append(jobs.jobs_on_leaving(visits, at, entries, thing))
  }

  if deep.deep_clean(visits, entries, thing) is some(job) { due.push(job) }
  due
}
