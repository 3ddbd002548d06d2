// Gives staff the jobs of one week that no tenant could take.
import time { Date }
import ./duties { Minutes, urgency }
import ./gaps { Gap }
import ./hours { minute_of }
import ./jobs { Job }
import ./kitchen { Held }
import ./outline { Entry }
import ./overnight { Arrival }
import ./plan { Chore, Slot, Stay }
import ./rota { Rota }
import ./rounds { Post, Round }

// Returns the week's jobs that staff have begun or ticked. Two shifts may hold the same one, if an
// edited duty pushed it out of the first for a while. It's then where it's ticked, or else earliest.
pub fn held_in(monday: Date, entries: [Entry], stays: [Stay], all: Map<Int, Round>) -> List<Chore> {
  var found = List<Chore>()
  for _, round in all {
    for post in round.posts {
      if post.job.monday == monday and post.held is some(held) {
        found.push(chore_for(post, held, round.stay, entries, stays))
      }
    }
  }

  var distinct = List<Chore>()
  for chore in found.sorted_by(it => (not it.is_done(), it.start() else 0)) {
    if not distinct.any(it => it.job.is_same_as(chore.job)) { distinct.push(chore) }
  }

  distinct
}

// A deep clean may have no users left, so it's put down to the staff shift that holds it.
fn chore_for(post: Post, held: Held, owner: Stay, entries: [Entry], stays: [Stay]) -> Chore {
  (occasion, duty, shift) = (post.job.occasion, post.duty, post.job.shift else owner.shift.id)
  thing = entries.find_where(it => it.id == post.job.thing and it.rules.duty(occasion) == duty)
    else panic("a job is only posted if it exists")
  cause = stays.find_where(it => it.shift.id == shift) else panic("that's a shift in its week")
  Chore {
    job: Job { thing, occasion, duty, cause, candidates: [], is_kept: held.is_kept },
    thing: entries[thing],
    cause: stays[cause],
    slot: Slot { owner, start: post.start, is_billed: held.is_billed },
  }
}

// Returns the kept jobs that are no longer due, apart from any that a tenant has left with too.
pub fn outdated(held: [Chore], rota: Rota) -> List<Chore> {
  held.filter(
    chore => chore.job.is_kept and not rota.assignments.any(it => it.job.is_same_as(chore.job))
  )
}

// Returns the jobs that no tenant has, each with its slot if staff hold it.
pub fn left_by(rota: Rota, entries: [Entry], stays: [Stay], held: [Chore]) -> List<Chore> {
  rota.assignments.filter(it => it.owner is none).map(it => Chore {
    job: it.job,
    thing: entries[it.job.thing],
    cause: stays[it.job.cause],
    slot: held.first_where(chore => chore.job.is_same_as(it.job))?.slot,
  })
}

// Gives a slot to each job that has none, and fits. Earlier weeks' jobs have taken theirs already.
pub fn assign(edit left: List<Chore>, rota: Rota, arrivals: [Arrival], edit all: Map<Int, Round>) {
  if all.size == 0 { return }
  job_gaps = left.map(chore => gaps.of(chore, arrivals))
  turns = List.filled_by(left.size, at => at).sorted_by(at => turn(left[at].job, job_gaps[at]))
  for at in turns {
    if left[at].slot is none { place(edit left[at], job_gaps[at], rota, edit all) }
  }
}

// Jobs choose by urgency, then as their last gaps close, and then in the outline's order.
fn turn(job: Job, own_gaps: [Gap]) -> (Int, Bool, Int, Int, Int) {
  closes = own_gaps.last()?.to
  (urgency(job.occasion), closes is none, closes else 0, job.thing, job.cause)
}

fn place(edit chore: Chore, own_gaps: [Gap], rota: Rota, edit all: Map<Int, Round>) {
  Opening { shift, start, .. } = earliest(own_gaps, chore.job.duty.minutes, all) else return
  is_billed = chore.job.occasion != :deep and not chore.is_late_in(rota)
  edit round = all.get(shift) else panic("it has the opening")
  round.add(Post { job: chore.job_id(), duty: chore.job.duty, start })
  chore.slot = Slot { owner: round.stay, start, is_billed }
}

// `start` is a time of day, and `minute` is the same time counted across days.
data Opening { shift: Int, start: Int, minute: Int }

// A tie goes to the shift that was booked first, which has the lower id.
fn earliest(own_gaps: [Gap], minutes: Minutes, all: Map<Int, Round>) -> Opening? {
  var openings = List<Opening>()
  for shift, round in all {
    for gap in own_gaps {
      start = round.earliest(gap, minutes) else continue
      openings.push(Opening { shift, start, minute: minute_of(round.stay.shift.booking.day, start) })
    }
  }

  openings.min_by(it => (it.minute, it.shift))
}
