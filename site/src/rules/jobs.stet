// The jobs that fall due when a tenant leaves, by who used each thing and who comes next.
import ./duties { Duty, Occasion }
import ./hours { Hours }
import ./kitchen { Tick }
import ./outline { Entry }
import ./overnight { Opener }
import ./rulebook { is_first_after }

// A shift, with just the facts that the rules need. A visit is known by its position in a list.
pub data Visit {
  tenant: Int,
  day: Int,
  hours: Hours,
  uses: List<Int>,
  is_allergen_free: Bool = false,
  // Those who need one of its things washed overnight, if it's the day's last to use that.
  openers: List<Opener> = [],
  done: List<Tick> = [],
  // Once a shift is over or has a tick, these are the only things that it deep cleans.
  locked_deep_cleans: List<Int>? = none,
  // Once it's over, this is its checklist, which takes no more jobs and loses none.
  finished: List<Line>? = none,
  // Its own jobs, and the week's deep cleans, that staff have begun or ticked.
  with_staff: List<Job> = [],
}

// One job on a finished checklist. `thing` is a position in the outline's entries.
pub data Line { thing: Size, occasion: Occasion, duty: Duty }

// A finished checklist fits its shift's cleaning time, and has only things that the shift used.
pub spec fn Visit.is_sound(self, entries: [Entry]) -> Bool {
  if @finished is some(lines) {
    lines.sum(line => Int(line.duty.minutes)) <= @hours.cleanup and every line in lines {
      line.thing < entries.size and @uses.has(entries[line.thing].id)
    }
  } else {
    true
  }
}

pub data Job {
  // The thing's position in the outline's entries.
  thing: Size,
  occasion: Occasion,
  duty: Duty,
  // The visit that made it fall due. For a deep clean, that's the last of the week to use it.
  cause: Size,
  // The visits that may be given it.
  candidates: List<Size>,
  // It's on the finished checklist of `cause`, or staff have begun it, whether or not it's still
  // needed.
  is_kept: Bool = false,
  // It has been done, so it gets time first. A kept job has its time already, and never says so.
  is_ticked: Bool = false,
}

// A deep clean is the week's, so it's the same job whichever visit it's put down to.
pub fn Job.is_same_as(self, other: Job) -> Bool {
  @thing == other.thing
    and @occasion == other.occasion
    and (@occasion == :deep or @cause == other.cause)
}

// The time that a visit would need if it were given this job, which is none unless it may be.
pub spec fn Job.minutes_asked_of(self, visit: Size) -> Int {
  if @candidates.has(visit) { @duty.minutes } else { 0 }
}

pub fn Visit.uses_on(self, thing: Int, day: Int) -> Bool { @day == day and @uses.has(thing) }

pub fn Visit.has_ticked(self, thing: Int, occasion: Occasion) -> Bool {
  @done.has(Tick { thing, occasion })
}

pub fn Visit.staff_hold(self, thing: Size, occasion: Occasion) -> Bool {
  @with_staff.any(job => job.thing == thing and job.occasion == occasion)
}

// Whether its finished checklist has this job, or it or staff have kept one that stands in for it.
pub fn Visit.covers(self, thing: Size, occasion: Occasion) -> Bool {
  claim result == rulebook.is_covered(self, thing, occasion)

  if @with_staff.any(
    job => job.is_kept and job.thing == thing and stands_in(job.occasion, occasion)
  ) {
    return true
  }

  lines = @finished else return false
  lines.any(
    line => line.thing == thing
      and (line.occasion == occasion or stands_in(line.occasion, occasion))
  )
}

fn stands_in(listed: Occasion, due: Occasion) -> Bool {
  due == :handover and listed is :closing | :allergen
}

// Returns the visit that's last to finish with a thing on a day. Of two that finish together it's
// the one that began later, and then the one that's later in the list.
pub fn last_user(visits: [Visit], thing: Int, day: Int) -> Size? {
  claim (result is none) == (every visit in visits { not visit.uses_on(thing, day) })
  claim if result is some(last) {
    last < visits.size and visits[last].uses_on(thing, day) and every visit in visits {
      if visit.uses_on(thing, day) { visit.hours.to <= visits[last].hours.to }
    }
  }

  claim every at in 0..visits.size {
    if visits[at].day == day { (result == at) == rulebook.is_last_user(at, thing, visits) }
  }

  var last: Size? = none
  for at, visit in visits {
    if not visit.uses_on(thing, day) { continue }
    if last is some(found) and ends_before(visit.hours, visits[found].hours) { continue }
    last = at
  }

  last
}

fn ends_before(a: Hours, b: Hours) -> Bool { a.to < b.to or (a.to == b.to and a.from < b.from) }

// Whether `later` will still want the thing once `leaving` has gone.
fn follows(later: Visit, leaving: Visit, thing: Int) -> Bool {
  later.uses_on(thing, leaving.day) and later.hours.to > leaving.hours.to
}

// Returns the first to arrive of those who follow. Of two that arrive together it's the one who
// needs the thing cleaner.
pub fn next_user(visits: [Visit], thing: Int, leaving: Visit) -> Size? {
  claim (result is none) == (every visit in visits { not follows(visit, leaving, thing) })
  claim if result is some(next) {
    next < visits.size and follows(visits[next], leaving, thing) and every visit in visits {
      if follows(visit, leaving, thing) { not is_ahead(visit, visits[next], leaving.tenant) }
    }
  }

  var next: Size? = none
  for at, visit in visits {
    if not follows(visit, leaving, thing) { continue }
    if next is some(found) and not is_ahead(visit, visits[found], leaving.tenant) { continue }
    next = at
  }

  next
}

// Whether a visit is another tenant's, allergen-free, and the next user or arrives with them.
pub fn awaits_wash(visits: [Visit], at: Size, thing: Int, leaving: Visit) -> Bool {
  require at < visits.size
  claim result
    == (is_first_after(visits[at], leaving, thing, visits)
      and visits[at].tenant != leaving.tenant
      and visits[at].is_allergen_free)

  visit = visits[at]
  next = visits[next_user(visits, thing, leaving) else return false]
  follows(visit, leaving, thing)
    and visit.hours.from == next.hours.from
    and visit.tenant != leaving.tenant
    and visit.is_allergen_free
}

fn is_ahead(a: Visit, b: Visit, leaver: Int) -> Bool {
  if a.hours.from != b.hours.from { return a.hours.from < b.hours.from }
  need(a, leaver) > need(b, leaver)
}

fn need(visit: Visit, leaver: Int) -> Int {
  if visit.tenant == leaver { 0 } else if visit.is_allergen_free { 2 } else { 1 }
}

// Returns the kinds of cleaning that a thing needs when this visit ends.
pub fn occasions_on_leaving(visits: [Visit], at: Size, thing: Entry) -> List<Occasion> {
  require at < visits.size

  claim every occasion: Occasion {
    result.count(it => it == occasion) == Int(rulebook.calls_for(occasion, at, thing, visits))
  }

  // The end-of-day job falls to the last user, and to nobody else.
  claim result.has(:closing) == (last_user(visits, thing.id, visits[at].day) == at)
  claim if not result.is_empty() { visits[at].uses.has(thing.id) and not result.has(:deep) }

  // Nobody cleans between users unless another tenant really does come next that day.
  claim if result.has(:handover) or (result.has(:allergen) and not result.has(:closing)) {
    any arriving in visits {
      is_first_after(arriving, visits[at], thing.id, visits)
        and arriving.tenant != visits[at].tenant
    }
  }

  // Nobody does an allergen wash unless the tenant who comes next is allergen-free.
  claim if result.has(:allergen) {
    if result.has(:closing) {
      any opener in visits[at].openers { opener.thing == thing.id }
    } else {
      any arriving in visits {
        is_first_after(arriving, visits[at], thing.id, visits) and arriving.is_allergen_free
      }
    }
  }

  // Nobody arrives to find another tenant's mess.
  claim every arriving in visits {
    if visits[at].uses.has(thing.id) and is_first_after(arriving, visits[at], thing.id, visits) {
      if arriving.tenant != visits[at].tenant { result.has(:handover) or result.has(:allergen) }
    }
  }

  claim every arriving in visits {
    if visits[at].uses.has(thing.id) and is_first_after(arriving, visits[at], thing.id, visits) {
      if arriving.tenant != visits[at].tenant and arriving.is_allergen_free {
        if thing.rules.duty(:allergen) is not none { result.has(:allergen) }
      }
    }
  }

  leaving = visits[at]
  if not leaving.uses.has(thing.id) { return [] }
  has_wash = thing.rules.duty(:allergen) is not none
  if last_user(visits, thing.id, leaving.day) == at {
    is_awaited = leaving.openers.any(opener => opener.thing == thing.id)
    return if has_wash and is_awaited { [:allergen, :closing] } else { [:closing] }
  }

  next = visits[next_user(visits, thing.id, leaving) else return []]
  if next.tenant == leaving.tenant { return [] }
  if next.is_allergen_free and has_wash { [:allergen] } else { [:handover] }
}

// Only the tenant who's leaving may be given these jobs, and no tenant may once they have left, or
// once staff hold the job.
pub fn jobs_on_leaving(visits: [Visit], at: Size, entries: [Entry], thing: Size) -> List<Job> {
  require at < visits.size and thing < entries.size
  claim every job in result {
    rulebook.is_on_leaving(job, job.occasion, at, thing) and rulebook.is_due(job, entries, visits)
  }

  claim rulebook.has_each_on_leaving(result, at, thing, entries, visits)

  var due = List<Job>()
  for occasion in occasions_on_leaving(visits, at, entries[thing]) {
    duty = entries[thing].rules.duty(occasion) else continue
    if visits[at].covers(thing, occasion) { continue }
    is_open = visits[at].finished is none and not visits[at].staff_hold(thing, occasion)
    due.push(Job {
      thing,
      occasion,
      duty,
      cause: at,
      candidates: if is_open { [at] } else { [] },
      is_ticked: visits[at].has_ticked(entries[thing].id, occasion),
    })
  }

  due
}

// Returns the jobs on every finished checklist.
pub fn kept_jobs(visits: [Visit]) -> List<Job> {
  claim every job in result {
    job.is_kept
      and job.cause < visits.size
      and job.candidates == [job.cause]
      and visits[job.cause].finished is some(lines)
      and any line in lines { job == line.job(job.cause) }
  }

  claim every at in 0..visits.size {
    if visits[at].finished is some(lines) {
      result.filter(job => job.cause == at) == lines.map(line => line.job(at))
    }
  }

  claim every at in 0..visits.size {
    if visits[at].finished is some(lines) {
      result.sum(job => job.minutes_asked_of(at)) == lines.sum(line => Int(line.duty.minutes))
    }
  }

  var kept = List<Job>()
  for at, visit in visits {
    if visit.finished is some(lines) { kept.append(lines.map(line => line.job(at))) }
  }

  kept
}

pub fn Line.job(self, at: Size) -> Job {
  Job {
    thing: @thing,
    occasion: @occasion,
    duty: @duty,
    cause: at,
    candidates: [at],
    is_kept: true,
  }
}
