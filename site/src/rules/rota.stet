// Hands out jobs without overfilling anyone's cleaning time, and times each checklist.
import ./duties { urgency }
import ./hours { Hours }
import ./jobs { Job }

// A job has one owner, which is a visit, or it's unassigned.
pub data Assignment { job: Job, owner: Size? }

pub fn Assignment.minutes_for(self, visit: Int) -> Int {
  if @owner is some(owner) and owner == visit { @job.duty.minutes } else { 0 }
}

// `hours` and `spare` have a place for each visit.
pub type Rota {
  pub readonly hours: List<Hours>,
  pub readonly spare: List<Int>,
  pub readonly assignments: List<Assignment>,
}
  claim @spare.size == @hours.size
  // Nobody is given more than fits in the time that they've kept for cleaning.
  claim every visit in 0..@hours.size {
    0 <= @spare[visit]
      and @spare[visit] + @assignments.sum(it => it.minutes_for(visit)) == @hours[visit].cleanup
  }
  // A job only goes to someone who may be given it.
  claim every it in @assignments {
    if it.owner is some(owner) { owner < @hours.size and it.job.candidates.has(owner) }
  }
  // A job is only unassigned if none of them has time for it.
  claim every it in @assignments {
    every visit in it.job.candidates {
      if it.owner is none and visit < @spare.size { @spare[visit] < it.job.duty.minutes }
    }
  }

pub fn Rota.new(hours: [Hours]) -> Rota {
  claim result.hours == hours and result.assignments.is_empty()

  Rota { hours, spare: hours.map(it => Int(it.cleanup)), assignments: [] }
}

// Gives the job to a candidate who has time for it, and returns who that was. If several have, it's
// the one who owes the most, and then the one with the most time. `owed` has a place for each
// visit.
pub fn Rota.assign(edit self, job: Job, owed: [Int] = []) -> ignorable Size? {
  claim @assignments == old @assignments + [Assignment { job, owner: result }]
  claim @hours == old @hours

  // Nobody who may take it, and has the time, owes more than its owner.
  claim every visit in job.candidates {
    if visit < @hours.size and job.duty.minutes <= (old @spare)[visit] {
      result is some(owner) and (owed.get(visit) else 0) <= (owed.get(owner) else 0)
    }
  }

  able = job.candidates.filter(visit => job.duty.minutes <= @spare[visit])
  owner = able.max_by(visit => (owed.get(visit) else 0, @spare[visit]))
  if owner is some(visit) { @spare[visit] -= job.duty.minutes }
  @assignments.push(Assignment { job, owner })
  owner
}

// One line of a checklist.
pub data Step { job: Job, start: Int }

pub fn Step.end(self) -> Int { @start + @job.duty.minutes }

// Returns a visit's jobs in the outline's order, so that the kitchen is walked once, with the most
// urgent of each thing's first. They're timed back to back, to finish as the tenant's hours end.
pub fn Rota.checklist(self, visit: Size) -> List<Step> {
  require visit < @hours.size

  // It has each job that the visit owns, once, and no others.
  claim is_permutation(
    result.map(step => step.job),
    @assignments.filter(it => it.owner == visit).map(it => it.job),
  )

  claim @spare[visit] + result.sum(step => Int(step.job.duty.minutes)) == @hours[visit].cleanup

  // Nobody works outside their hours, or does two things at once.
  claim every step in result {
    @hours[visit].from <= @hours[visit].to - @hours[visit].cleanup <= step.start
      and step.start + step.job.duty.minutes <= @hours[visit].to
  }

  claim every i in 1..result.size {
    result[i].start == result[i - 1].start + result[i - 1].job.duty.minutes
  }

  claim if result.last() is some(last) { last.start + last.job.duty.minutes == @hours[visit].to }
  claim every i in 1..result.size { is_in_order(result[i - 1].job, result[i].job) }

  var jobs = List<Job>()
  for at, it in @assignments {
    invariant jobs == @assignments[..at].filter(a => a.owner == visit).map(a => a.job)
    invariant jobs.sum(minutes_of) == @assignments[..at].sum(a => a.minutes_for(visit))

    if it.owner == visit { jobs.push(it.job) }
  }

  jobs.sort_by(job => (job.thing, urgency(job.occasion)))
  timed(jobs, @hours[visit].to)
}

pub spec fn is_in_order(first: Job, second: Job) -> Bool {
  first.thing < second.thing
    or (first.thing == second.thing and urgency(first.occasion) <= urgency(second.occasion))
}

fn minutes_of(job: Job) -> Int { job.duty.minutes }

fn timed(jobs: [Job], finish: Int) -> List<Step> {
  claim result.map(step => step.job) == jobs
  claim every step in result {
    finish - jobs.sum(minutes_of) <= step.start and step.start + step.job.duty.minutes <= finish
  }

  claim every i in 1..result.size {
    result[i].start == result[i - 1].start + result[i - 1].job.duty.minutes
  }

  claim if result.last() is some(last) { last.start + last.job.duty.minutes == finish }

  var steps = List<Step>(), start = finish - jobs.sum(minutes_of)
  for job in jobs {
    invariant if steps.last() is some(last) { start == last.start + last.job.duty.minutes }

    steps.push(Step { job, start })
    start += job.duty.minutes
  }

  steps
}
