// The minutes of each staff shift, and which job has taken which.
import ./duties { Minutes }
import ./gaps { Gap }
import ./hours { minute_of }
import ./kitchen { JobId, Kitchen }
import ./overnight { Arrival }
import ./plan { Stay }

// `start` counts from the midnight that begins its shift's day.
pub data Post { job: JobId, start: Int, minutes: Minutes }

pub fn Post.overlaps(self, start: Int, minutes: Int) -> Bool {
  @start < start + minutes and start < @start + @minutes
}

// One staff shift. Its stay's `at` is a position in the plan for its own week.
pub type Round { pub readonly stay: Stay, pub readonly posts: List<Post> = [] }

// Returns the staff shifts of every week.
pub fn all_in(kitchen: Kitchen, arrivals: [Arrival]) -> List<Round> {
  var found = List<Round>()
  for position, it in arrivals {
    if not it.tenant.is_staff { continue }
    shift = kitchen.shifts.get(it.shift) else panic("it's booked")
    week_start = minute_of(it.day.monday(), 0)
    at = position - arrivals.partition_point(other => other.start < week_start)
    found.push(Round { stay: Stay { at, shift, tenant: it.tenant } })
  }

  found
}

// Returns the start of the earliest unbroken free minutes that are inside this gap.
pub fn Round.earliest(self, gap: Gap, minutes: Minutes) -> Int? {
  booking = @stay.shift.booking
  midnight = minute_of(booking.day, 0)
  var start: Int = max(booking.hours.from, gap.from - midnight)
  while start + minutes <= booking.hours.to and gap.reaches(midnight + start + minutes) {
    taken = @posts.first_where(post => post.overlaps(start, minutes)) else return start
    start = taken.start + taken.minutes
  }

  none
}

pub fn Round.add(edit self, post: Post) { @posts.push(post) }
