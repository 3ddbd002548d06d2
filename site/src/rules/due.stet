// Lists every job that falls due in a week, exactly once, apart from those that a finished
// checklist covers.
import ./deep
import ./jobs { Job, Visit }
import ./outline { Entry }

pub spec fn is_all_that_is_due(listed: [Job], entries: [Entry], visits: [Visit]) -> Bool {
  listed.all(job => is_due(job, entries, visits))
    and every thing in 0..entries.size { has_each_once(listed, thing, entries, visits) }
}

spec fn has_each_once(listed: [Job], thing: Size, entries: [Entry], visits: [Visit]) -> Bool {
  require thing < entries.size

  listed.count(job => is_deep_clean(job, thing))
      == how_many(deep.deep_clean(visits, entries, thing))
    and every at in 0..visits.size {
      listed.count(job => is_on_leaving(job, at, thing))
        == how_many(jobs.job_on_leaving(visits, at, entries, thing))
    }
}

spec fn how_many(job: Job?) -> Int {
  if job is none { 0 } else { 1 }
}

spec fn is_on_leaving(job: Job, at: Int, thing: Int) -> Bool {
  job.occasion != :deep and job.cause == at and job.thing == thing
}

spec fn is_deep_clean(job: Job, thing: Int) -> Bool { job.occasion == :deep and job.thing == thing }

spec fn is_due(job: Job, entries: [Entry], visits: [Visit]) -> Bool {
  job.thing < entries.size
    and if job.occasion == :deep {
      deep.deep_clean(visits, entries, job.thing) == job
    } else {
      job.cause < visits.size and jobs.job_on_leaving(visits, job.cause, entries, job.thing) == job
    }
}

pub fn all_jobs(entries: [Entry], visits: [Visit]) -> List<Job> {
  claim is_all_that_is_due(result, entries, visits)

  var due = List<Job>()
  for thing in 0..entries.size {
    invariant every job in due { job.thing < thing and is_due(job, entries, visits) }
    invariant every earlier in 0..thing { has_each_once(due, earlier, entries, visits) }

    due.append(jobs_for(thing, entries, visits))
  }

  due
}

fn jobs_for(thing: Size, entries: [Entry], visits: [Visit]) -> List<Job> {
  require thing < entries.size
  claim every job in result { job.thing == thing and is_due(job, entries, visits) }
  claim has_each_once(result, thing, entries, visits)

  var due = List<Job>()
  for at in 0..visits.size {
    invariant every job in due {
      job.thing == thing
        and job.occasion != :deep
        and job.cause < at
        and is_due(job, entries, visits)
    }

    invariant every earlier in 0..at {
      due.count(job => is_on_leaving(job, earlier, thing))
        == how_many(jobs.job_on_leaving(visits, earlier, entries, thing))
    }

    if jobs.job_on_leaving(visits, at, entries, thing) is some(job) { due.push(job) }
  }

  if deep.deep_clean(visits, entries, thing) is some(job) { due.push(job) }
  due
}
