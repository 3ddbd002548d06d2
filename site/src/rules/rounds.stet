// The minutes of each staff shift, and which job has taken which.
import time { Date }
import ./duties { Duty, Minutes }
import ./gaps { Gap }
import ./hours { minute_of }
import ./kitchen { Held, JobId, Kitchen }
import ./outline { Entry }
import ./overnight { Arrival }
import ./plan { Stay }

// `start` counts from the midnight that begins its shift's day. `held` is its line in the logbook,
// if it has one.
pub data Post { job: JobId, duty: Duty, start: Int, held: Held? = none }

pub fn Post.overlaps(self, start: Int, minutes: Int) -> Bool {
  @start < start + minutes and start < @start + @duty.minutes
}

// One staff shift. Its stay's `at` is a position in the plan for its own week.
pub type Round { pub readonly stay: Stay, pub readonly posts: List<Post> = [] }

// Returns the staff shifts of every week by their ids, with the jobs that they hold.
pub fn all_in(kitchen: Kitchen, entries: [Entry], arrivals: [Arrival]) -> Map<Int, Round> {
  var found = Map<Int, Round>()
  for position, it in arrivals {
    if not it.tenant.is_staff { continue }
    shift = kitchen.shifts.get(it.shift) else panic("it's booked")
    week_start = minute_of(it.day.monday(), 0)
    at = position - arrivals.partition_point(other => other.start < week_start)
    found[shift.id] = Round.of(Stay { at, shift, tenant: it.tenant }, kitchen, entries, arrivals)
  }

  found
}

// Its logbook is read by today's outline and bookings, so a job stands only if it exists and fits.
fn Round.of(stay: Stay, kitchen: Kitchen, entries: [Entry], arrivals: [Arrival]) -> Round {
  (booking, log) = (stay.shift.booking, stay.shift.log())
  var round = Round { stay }
  for held in log.held {
    if not held.is_kept and not log.done.has(held.job) { continue }
    thing = entries.first_where(entry => entry.id == held.job.thing) else continue
    duty = thing.rules.duty(held.job.occasion) else continue
    start = minute_of(booking.day, held.start)
    if round.is_free(held.start, duty.minutes)
        and gaps.is_free(thing.id, start, start + duty.minutes, arrivals)
        and follows_its_cause(held.job, booking.day, start, kitchen, arrivals) {
      round.add(Post { job: held.job, duty, start: held.start, held })
    }
  }

  round
}

// A deep clean is done in its own week, and any other job after a shift that uses its thing.
fn follows_its_cause(
  job: JobId,
  day: Date,
  start: Int,
  kitchen: Kitchen,
  arrivals: [Arrival],
) -> Bool {
  if job.occasion == :deep { return job.shift is none and job.monday == day.monday() }
  id = job.shift else return false
  cause = kitchen.shifts.get(id)?.booking else return false
  nearby = gaps.since(minute_of(cause.day, cause.hours.from), arrivals)
  user = nearby.first_where(it => it.shift == id) else panic("it's booked")
  job.monday == user.day.monday() and user.uses.has(job.thing) and user.end() <= start
}

pub fn Round.is_free(self, start: Int, minutes: Int) -> Bool {
  booked = @stay.shift.booking.hours
  booked.from <= start
    and start + minutes <= booked.to
    and not @posts.any(post => post.overlaps(start, minutes))
}

// Returns the start of the earliest unbroken free minutes that are in this gap and haven't passed.
pub fn Round.earliest(self, gap: Gap, minutes: Minutes) -> Int? {
  booking = @stay.shift.booking
  midnight = minute_of(booking.day, 0)
  opens: Int = max(booking.hours.from, @stay.shift.logbook?.open_from else 0)
  var start = max(opens, gap.from - midnight)
  while start + minutes <= booking.hours.to and gap.reaches(midnight + start + minutes) {
    taken = @posts.first_where(post => post.overlaps(start, minutes)) else return start
    start = taken.start + taken.duty.minutes
  }

  none
}

pub fn Round.add(edit self, post: Post) { @posts.push(post) }
