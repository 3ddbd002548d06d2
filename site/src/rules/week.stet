// Plans one week: every job that falls due in it, and who has each.
import ./deep { Ledger, Share }
import ./due
import ./duties { urgency }
import ./jobs { Job, Visit }
import ./kitchen { Sharing }
import ./outline { Entry }
import ./rota { Rota }
import ./rulebook

// `carried` is what the tenants owed when the week began. `sharing` is what was saved of this week,
// and is brought up to date.
pub fn assign(entries: [Entry], visits: [Visit], carried: Ledger, edit sharing: Sharing) -> Rota {
  proved require every visit in visits { visit.is_sound(entries) }
  claim rulebook.allows(result, entries, visits)
  claim terminates

  // A deep clean that no tenant has counts for nobody.
  claim every it in result.assignments {
    if it.job.occasion == :deep and it.owner is none {
      sharing.uncounted.has(entries[it.job.thing].id)
    }
  }

  queue = queue_of(entries, visits)
  var rota = hand_out(queue, entries, visits, carried, sharing.uncounted)

  // What was saved holds for as long as the same deep cleans have no tenant.
  if not sharing.uncounted.is_empty() and without_tenant(rota, entries) != sharing.without_tenant {
    sharing.uncounted.clear()
    rota = hand_out(queue, entries, visits, carried, sharing.uncounted)
  }

  // The week is shared again until tenants have every deep clean that counts. Each time at least
  // one more stops counting, and none starts again, so this ends.
  while stop_counting(rota, entries, edit sharing.uncounted) {
    invariant rota.assignments.map(it => it.job) == queue
    decreases still_counting(queue, entries, sharing.uncounted)

    rota = hand_out(queue, entries, visits, carried, sharing.uncounted)
  }

  // A finished shift is a candidate only for its kept jobs, and it has time for them all.
  prove every at in 0..visits.size {
    if visits[at].finished is not none {
      every it in rota.assignments { (it.owner == at) == (it.job.is_kept and it.job.cause == at) }
    }
  }

  prove every at in 0..visits.size {
    rota.assignments.filter(it => it.job.is_kept and it.job.cause == at).map(it => it.job)
      == queue.filter(job => job.is_kept and job.cause == at)
  }

  sharing.without_tenant = without_tenant(rota, entries)
  rota
}

fn without_tenant(rota: Rota, entries: [Entry]) -> Set<Int> {
  missed = rota.assignments.filter(it => it.owner is none and it.job.occasion == :deep)
  Set.of(missed.map(it => entries[it.job.thing].id))
}

fn counts(job: Job, entries: [Entry], uncounted: Set<Int>) -> Bool {
  job.occasion == :deep and not uncounted.has(entries[job.thing].id)
}

spec fn still_counting(queue: [Job], entries: [Entry], uncounted: Set<Int>) -> Int {
  queue.count(
    job => job.occasion == :deep and entries.get(job.thing) is some(it) and not uncounted.has(it.id)
  )
}

// This is why the sharing ends: with one more thing uncounted, fewer of the queue's jobs count.
proof fn fewer_count(queue: [Job], stopped: Job, entries: [Entry], was: Set<Int>, now: Set<Int>) {
  require every id in was { now.has(id) }
  require stopped.occasion == :deep
    and entries.get(stopped.thing) is some(it)
    and not was.has(it.id)
    and now.has(it.id)
  claim still_counting(queue, entries, now) + Int(queue.has(stopped))
    <= still_counting(queue, entries, was)

  if queue.size > 0 {
    fewer_count(queue[..queue.size - 1], stopped, entries, was, now)
  }
}

// Returns false if tenants have every deep clean that counts. Those that fit in no shift stop
// counting first, since the others may only have been crowded out because those counted.
fn stop_counting(rota: Rota, entries: [Entry], edit uncounted: Set<Int>) -> Bool {
  spec queue = rota.assignments.map(it => it.job)
  claim if result {
    still_counting(queue, entries, uncounted) < still_counting(queue, entries, old uncounted)
  }

  missed = rota.assignments.filter(it => it.owner is none and counts(it.job, entries, uncounted))
  if missed.is_empty() { return false }
  too_long = missed.filter(it => not it.job.candidates.any(at => fits_alone(it.job, at, rota)))
  stopped = if too_long.is_empty() { missed } else { too_long }
  uncounted.extend(stopped.map(it => entries[it.job.thing].id))
  proof fewer_count(queue, stopped[0].job, entries, old uncounted, uncounted)
  true
}

// Whether a visit would have time for a deep clean if it had no others.
fn fits_alone(job: Job, at: Size, rota: Rota) -> Bool {
  others = rota.assignments.sum(it => if it.job.occasion == :deep { it.minutes_for(at) } else { 0 })
  job.duty.minutes <= rota.spare[at] + others
}

// Returns the week's jobs in the order that they're given time.
fn queue_of(entries: [Entry], visits: [Visit]) -> List<Job> {
  proved require every visit in visits { visit.is_sound(entries) }
  claim rulebook.is_all_that_is_due(result.filter(job => not job.is_kept), entries, visits)
  claim every job in result { is_well_aimed(job, entries, visits) }
  claim is_by_urgency(result)
  claim every at in 0..visits.size {
    if visits[at].finished is some(lines) {
      is_permutation(
        result.filter(job => job.is_kept and job.cause == at),
        lines.map(line => line.job(at)),
      )
    }
  }

  claim every at in 0..visits.size {
    if visits[at].finished is not none {
      result.sum(job => job.minutes_asked_of(at)) <= visits[at].hours.cleanup
    }
  }

  fresh = due.all_jobs(entries, visits)
  prove every at in 0..visits.size {
    if visits[at].finished is not none { fresh.sum(job => job.minutes_asked_of(at)) == 0 }
  }

  spec due_jobs = fresh
  var queue = fresh + jobs.kept_jobs(visits)
  prove queue.filter(job => not job.is_kept) == due_jobs
  queue.sort_by(job => (not job.is_ticked, turn(job, entries, visits)))
  queue
}

spec fn is_by_urgency(queue: [Job]) -> Bool {
  every later in 0..queue.size {
    every earlier in 0..later { rulebook.is_as_pressing(queue[earlier], queue[later]) }
  }
}

// What holds of each job and its candidates, whatever the rest of the queue is.
spec fn is_well_aimed(job: Job, entries: [Entry], visits: [Visit]) -> Bool {
  job.thing < entries.size
    and job.cause < visits.size
    and (if job.is_kept { job.candidates == [job.cause] })
    and every at in job.candidates {
      at < visits.size
        and visits[at].uses.has(entries[job.thing].id)
        and (visits[at].finished is not none) == job.is_kept
        and (job.occasion == :deep or at == job.cause)
        and if job.occasion == :closing and not job.is_kept {
          rulebook.is_last_user(at, entries[job.thing].id, visits)
        }
    }
}

// Deep cleans with the fewest people to choose from go first, and then the longest, which leaves
// the short ones to even things up. A kept job takes the turn that it had before its shift ended,
// so that the ledger, and with it the other shifts' deep cleans, stay as they were.
fn turn(job: Job, entries: [Entry], visits: [Visit]) -> (Int, Int, Int, Int) {
  length: Int = if job.occasion == :deep { job.duty.minutes } else { 0 }
  (urgency(job.occasion), shares_of(job, entries, visits).size, -length, job.thing)
}

fn hand_out(
  queue: [Job],
  entries: [Entry],
  visits: [Visit],
  carried: Ledger,
  uncounted: Set<Int>,
) -> Rota {
  claim result.hours == visits.map(visit => visit.hours)
  claim result.assignments.map(it => it.job) == queue
  claim if is_by_urgency(queue) { rulebook.puts_urgent_jobs_first(result) }

  // A job has an owner if one of its candidates has time for all that may be asked of them.
  claim every at in 0..visits.size {
    if queue.sum(job => job.minutes_asked_of(at)) <= visits[at].hours.cleanup {
      every it in result.assignments {
        if it.job.candidates.has(at) { it.owner is not none }
      }
    }
  }

  // The whole week's use is charged first, so that each deep clean goes to whoever would otherwise
  // end the week furthest behind.
  var ledger = copy carried
  for job in queue {
    if counts(job, entries, uncounted) { ledger.charge(shares_of(job, entries, visits)) }
  }

  var rota = Rota(visits.map(visit => visit.hours))
  for done, job in queue {
    invariant rota.assignments.map(it => it.job) == queue[..done]
    invariant if is_by_urgency(queue) { rulebook.puts_urgent_jobs_first(rota) }

    prove if is_by_urgency(queue) {
      every it in rota.assignments { rulebook.is_as_pressing(it.job, job) }
    }

    prove if is_by_urgency(queue) {
      every at in 0..visits.size {
        rulebook.minutes_up_to(job, at, rota.assignments)
          == rota.assignments.sum(it => it.minutes_for(at))
      }
    }

    owner = rota.assign(job, owed: owed_at(job, ledger, rota, entries, visits, uncounted))
    if counts(job, entries, uncounted) and not job.is_ticked and owner is some(at) {
      ledger.credit(visits[at].tenant, job.duty.minutes)
    }
  }

  rota
}

// Returns what each visit's tenant owes as a deep clean is given out. One that's ticked got its
// time early, but counts only from its usual turn, so that ticking it moves nobody else's.
fn owed_at(
  job: Job,
  ledger: Ledger,
  rota: Rota,
  entries: [Entry],
  visits: [Visit],
  uncounted: Set<Int>,
) -> List<Int> {
  if job.occasion != :deep { return [] }
  var counted = copy ledger
  for it in rota.assignments {
    if not it.job.is_ticked or not counts(it.job, entries, uncounted) { continue }
    if it.owner is some(at) and turn(it.job, entries, visits) < turn(job, entries, visits) {
      counted.credit(visits[at].tenant, it.job.duty.minutes)
    }
  }

  visits.map(visit => counted.owed_by(visit.tenant))
}

// Only deep cleans are shared, so any other job has no shares.
pub fn shares_of(job: Job, entries: [Entry], visits: [Visit]) -> List<Share> {
  if job.occasion != :deep { return [] }
  deep.shares(visits, entries[job.thing].id, job.duty.minutes)
}

// Returns what the tenants owe once the week is over. A deep clean that nobody was given isn't
// charged to anyone, so the ledger always adds up to zero.
pub fn carried_on(entries: [Entry], visits: [Visit], carried: Ledger, rota: Rota) -> Ledger {
  proved require rulebook.allows(rota, entries, visits)
  claim result.total() == carried.total()
  claim every tenant: Int {
    if result.has(tenant) {
      carried.has(tenant) or visits.any(visit => visit.tenant == tenant)
    }
  }

  var ledger = copy carried
  for it in rota.assignments {
    if it.job.occasion == :deep and it.owner is some(owner) {
      ledger.charge(shares_of(it.job, entries, visits))
      ledger.credit(visits[owner].tenant, it.job.duty.minutes)
    }
  }

  ledger
}
