// The minutes of each staff shift, and which job has taken which.
import time { Date }
import ./duties { Minutes }
import ./gaps { Gap }
import ./hours { minute_of }
import ./kitchen { Held, JobId, Kitchen }
import ./outline { Entry }
import ./overnight { Arrival }
import ./plan { Stay }

// `start` counts from the midnight that begins its shift's day.
pub data Post { job: JobId, start: Int, minutes: Minutes }

pub fn Post.overlaps(self, start: Int, minutes: Int) -> Bool {
  @start < start + minutes and start < @start + @minutes
}

// One staff shift. Its stay's `at` is a position in the plan for its own week.
pub type Round {
  pub readonly stay: Stay,
  // The jobs in its logbook that still stand. Each has a post.
  pub readonly held: List<Held> = [],
  pub readonly posts: List<Post> = [],
}

// Returns the staff shifts of every week, with the jobs that they hold.
pub fn all_in(kitchen: Kitchen, entries: [Entry], arrivals: [Arrival]) -> List<Round> {
  var found = List<Round>()
  for position, it in arrivals {
    if not it.tenant.is_staff { continue }
    shift = kitchen.shifts.get(it.shift) else panic("it's booked")
    week_start = minute_of(it.day.monday(), 0)
    at = position - arrivals.partition_point(other => other.start < week_start)
    var round = Round { stay: Stay { at, shift, tenant: it.tenant } }
    log = shift.log()
    for held in log.held {
      if held.is_kept or log.done.has(held.job) { round.hold(held, kitchen, entries, arrivals) }
    }

    found.push(round)
  }

  found
}

// A job is read by today's outline and bookings, and stands only if it still exists and fits.
fn Round.hold(edit self, held: Held, kitchen: Kitchen, entries: [Entry], arrivals: [Arrival]) {
  (job, booking) = (held.job, @stay.shift.booking)
  thing = entries.first_where(entry => entry.id == job.thing) else return
  minutes = thing.rules.duty(job.occasion)?.minutes else return
  if held.start < booking.hours.from or held.start + minutes > booking.hours.to { return }
  if @posts.any(post => post.overlaps(held.start, minutes)) { return }
  start = minute_of(booking.day, held.start)
  if not gaps.is_free(job.thing, start, start + minutes, arrivals) { return }
  if not follows_its_cause(job, booking.day, start, kitchen, arrivals) { return }
  @held.push(held)
  @posts.push(Post { job, start: held.start, minutes })
}

// A deep clean is done in its own week, and any other job after a shift that uses its thing.
fn follows_its_cause(job: JobId, day: Date, start: Int, kitchen: Kitchen, arrivals: [Arrival]) -> Bool {
  if job.occasion == :deep { return job.shift is none and job.monday == day.monday() }
  cause = kitchen.shifts.get(job.shift else return false) else return false
  arrived = minute_of(cause.booking.day, cause.booking.hours.from)
  user = gaps.since(arrived, arrivals).first_where(it => it.shift == cause.id) else panic("it's booked")
  job.monday == user.day.monday() and user.uses.has(job.thing) and user.end() <= start
}

// Returns the start of the earliest unbroken free minutes that are inside this gap, and haven't passed.
pub fn Round.earliest(self, gap: Gap, minutes: Minutes) -> Int? {
  booking = @stay.shift.booking
  midnight = minute_of(booking.day, 0)
  var start: Int = max(max(booking.hours.from, @stay.shift.logbook?.open_from else 0), gap.from - midnight)
  while start + minutes <= booking.hours.to and gap.reaches(midnight + start + minutes) {
    taken = @posts.first_where(post => post.overlaps(start, minutes)) else return start
    start = taken.start + taken.minutes
  }

  none
}

pub fn Round.add(edit self, post: Post) { @posts.push(post) }
