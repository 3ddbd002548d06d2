// The minutes of each staff shift, and which job has taken which.
import time { Date }
import ./duties { Duty, Minutes }
import ./gaps { Gap }
import ./hours { minute_of }
import ./kitchen { Held, JobId, Kitchen }
import ./outline { Entry }
import ./overnight { Arrival }
import ./stays { Stay }

// `start` counts from the midnight that begins its shift's day. `held` is its line in the logbook,
// if it has one.
pub data Post { job: JobId, duty: Duty, start: Int, held: Held? = none }

pub fn Post.overlaps(self, start: Int, minutes: Int) -> Bool {
  @start < start + minutes and start < @start + @duty.minutes
}

// One staff shift. Its stay's `at` is a position in the plan for its own week.
pub type Round { pub readonly stay: Stay, pub readonly posts: List<Post> = [] }
  claim @stay.tenant.is_staff
  // Staff are never given a job outside their hours, or two at once.
  claim every post in @posts {
    @stay.shift.booking.hours.from <= post.start
      and post.start + post.duty.minutes <= @stay.shift.booking.hours.to
  }
  claim every a in @posts {
    every b in @posts {
      a == b or a.start + a.duty.minutes <= b.start or b.start + b.duty.minutes <= a.start
    }
  }
  claim every post in @posts { (post.job.shift is none) == (post.job.occasion == :deep) }

// Nor are they given a thing at a time when a tenant has it.
spec fn Round.is_clear(self, arrivals: [Arrival]) -> Bool {
  every post in @posts { is_clear(post, @stay, arrivals) }
}

pub spec fn is_clear(post: Post, stay: Stay, arrivals: [Arrival]) -> Bool {
  start = stay.shift.booking.day.day_number() * hours.minutes_in_day + post.start
  every it in arrivals {
    if it.uses.has(post.job.thing) {
      it.start + it.length <= start or start + post.duty.minutes <= it.start
    }
  }
}

pub spec fn are_sound(all: Map<Int, Round>, arrivals: [Arrival]) -> Bool {
  every id, round in all { round.stay.shift.id == id and round.is_clear(arrivals) }
}

pub spec fn are_booked(all: Map<Int, Round>, kitchen: Kitchen) -> Bool {
  every id, round in all { kitchen.shifts.get(id) == round.stay.shift }
}

// They're the same shifts, and no job has lost its minutes.
pub spec fn keeps_posts(before: Map<Int, Round>, after: Map<Int, Round>) -> Bool {
  (every id, _ in after { before.has(id) }) and every id, was in before {
    after.get(id) is some(round)
      and round.stay == was.stay
      and every post in was.posts { round.posts.has(post) }
  }
}

// Returns the staff shifts of every week by their ids, with the jobs that they hold.
pub fn all_in(kitchen: Kitchen, entries: [Entry], arrivals: [Arrival]) -> Map<Int, Round> {
  proved require overnight.is_earliest_first(arrivals)
  claim are_sound(result, arrivals) and are_booked(result, kitchen)

  var found = Map<Int, Round>()
  for position, it in arrivals {
    if not it.tenant.is_staff { continue }
    shift = kitchen.shifts.get(it.shift) else panic("it's booked")
    week_start = minute_of(it.day.monday(), 0)
    at = position - arrivals.partition_point(other => other.start < week_start)
    found[shift.id] = Round.of(Stay { at, shift, tenant: it.tenant }, kitchen, entries, arrivals)
  }

  found
}

// Its logbook is read by today's outline and bookings, so a job stands only if it exists and fits.
fn Round.of(stay: Stay, kitchen: Kitchen, entries: [Entry], arrivals: [Arrival]) -> Round {
  proved require stay.tenant.is_staff and overnight.is_earliest_first(arrivals)
  claim result.stay == stay and result.is_clear(arrivals)

  (booking, log) = (stay.shift.booking, stay.shift.log())
  var round = Round { stay }
  for held in log.held {
    if not held.is_kept and not log.done.has(held.job) { continue }
    thing = entries.first_where(entry => entry.id == held.job.thing) else continue
    duty = thing.rules.duty(held.job.occasion) else continue
    start = minute_of(booking.day, held.start)
    if round.is_free(held.start, duty.minutes)
        and gaps.is_free(thing.id, start, start + duty.minutes, arrivals)
        and follows_its_cause(held.job, booking.day, start, kitchen, arrivals) {
      round.add(Post { job: held.job, duty, start: held.start, held })
    }
  }

  round
}

// A deep clean is done in its own week, and any other job after a shift that uses its thing.
fn follows_its_cause(
  job: JobId,
  day: Date,
  start: Int,
  kitchen: Kitchen,
  arrivals: [Arrival],
) -> Bool {
  if job.occasion == :deep { return job.shift is none and job.monday == day.monday() }
  id = job.shift else return false
  cause = kitchen.shifts.get(id)?.booking else return false
  nearby = gaps.since(minute_of(cause.day, cause.hours.from), arrivals)
  user = nearby.first_where(it => it.shift == id) else panic("it's booked")
  job.monday == user.day.monday() and user.uses.has(job.thing) and user.end() <= start
}

fn Round.is_free(self, start: Int, minutes: Int) -> Bool {
  booked = @stay.shift.booking.hours
  booked.from <= start
    and start + minutes <= booked.to
    and not @posts.any(post => post.overlaps(start, minutes))
}

// Returns the start of the earliest unbroken free minutes that are in a gap and haven't passed.
pub fn Round.earliest(self, own_gaps: [Gap], minutes: Minutes) -> Int? {
  claim if result is some(found) {
    any gap in own_gaps { @has_room(found, minutes, gap) }
  }

  claim every gap in own_gaps {
    every time: Int {
      if @has_room(time, minutes, gap) { result is some(found) and found <= time }
    }
  }

  var soonest: Int? = none
  for gap in own_gaps {
    start = @earliest_in(gap, minutes) else continue
    soonest = min(start, soonest else start)
  }

  soonest
}

fn Round.earliest_in(self, gap: Gap, minutes: Minutes) -> Int? {
  claim if result is some(found) { @has_room(found, minutes, gap) }
  claim every time: Int {
    if @has_room(time, minutes, gap) { result is some(found) and found <= time }
  }

  booking = @stay.shift.booking
  midnight = minute_of(booking.day, 0)
  opens: Int = max(booking.hours.from, @stay.shift.logbook?.open_from else 0)
  var start = max(opens, gap.from - midnight)
  while start + minutes <= booking.hours.to and gap.reaches(midnight + start + minutes) {
    invariant start >= opens and midnight + start >= gap.from
    invariant every time: Int {
      if @has_room(time, minutes, gap) { start <= time }
    }

    taken = @posts.first_where(post => post.overlaps(start, minutes)) else return start
    start = taken.start + taken.duty.minutes
  }

  none
}

pub spec fn Round.has_room(self, start: Int, minutes: Int, gap: Gap) -> Bool {
  booking = @stay.shift.booking
  minute = booking.day.day_number() * hours.minutes_in_day + start
  @fits(start, minutes)
    and (if @stay.shift.logbook is some(log) { log.open_from <= start })
    and gap.from <= minute
    and (if gap.to is some(to) { minute + minutes <= to })
}

pub spec fn Round.fits(self, start: Int, minutes: Int) -> Bool {
  @stay.shift.booking.hours.from <= start
    and start + minutes <= @stay.shift.booking.hours.to
    and every post in @posts {
      post.start + post.duty.minutes <= start or start + minutes <= post.start
    }
}

pub fn Round.add(edit self, post: Post) {
  proved require @fits(post.start, post.duty.minutes)
  proved require (post.job.shift is none) == (post.job.occasion == :deep)
  claim @stay == old @stay and @posts == old @posts + [post]

  @posts.push(post)
}
