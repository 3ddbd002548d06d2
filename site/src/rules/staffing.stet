// Gives staff the jobs of one week that no tenant could take.
import time { Date }
import ./bills { is_billed_fairly }
import ./chores { Chore, Slot }
import ./duties { Minutes, urgency }
import ./gaps { Gap }
import ./hours { minute_of }
import ./jobs { Job }
import ./kitchen { Held, JobId, Kitchen }
import ./outline { Entry }
import ./overnight { Arrival }
import ./rota { Rota }
import ./rounds { Post, Round }
import ./marks
import ./stays { Stay }

// If a chore has a slot, then that's one of the posts in its owner's round.
pub spec fn is_posted(chore: Chore, all: Map<Int, Round>) -> Bool {
  slot = chore.slot else return true
  all.get(slot.owner.shift.id) is some(round)
    and round.stay == slot.owner
    and any post in round.posts {
      post.job == chore.job_id() and post.start == slot.start and post.duty == chore.job.duty
    }
}

// A chore says that it's let go just when the manager chose so, and then nobody has it.
pub spec fn follows_choice(chore: Chore, let_go: Set<JobId>) -> Bool {
  chore.is_let_go == let_go.has(chore.job_id()) and if chore.is_let_go { chore.slot is none }
}

// Each job that the rota gives to no tenant is in `chores` once, with a slot if staff have it.
pub spec fn is_all_without_tenant(
  chores: [Chore],
  rota: Rota,
  entries: [Entry],
  stays: [Stay],
) -> Bool {
  chores.map(it => it.job) == rota.assignments.filter(it => it.owner is none).map(it => it.job)
    and every chore in chores {
      entries.get(chore.job.thing) == chore.thing
        and stays.get(chore.job.cause) == chore.cause
        and chore.is_in_staff_hours()
        and is_billed_fairly(chore)
    }
}

// Each is there once, and none is also in the rota.
pub spec fn are_outdated(chores: [Chore], rota: Rota, entries: [Entry], stays: [Stay]) -> Bool {
  is_each_once(chores) and every chore in chores {
    is_held(chore, entries, stays)
      and every it in rota.assignments { not it.job.is_same_as(chore.job) }
  }
}

// Returns the week's jobs that staff have begun or ticked. Two shifts may hold the same one, if an
// edited duty pushed it out of the first for a while. It's then where it's ticked, or else
// earliest. One that was let go while it was pushed out only returns once it's brought back.
pub fn held_in(
  monday: Date,
  entries: [Entry],
  stays: [Stay],
  all: Map<Int, Round>,
  let_go: Set<JobId>,
) -> List<Chore> {
  proved require every stay in stays { stay.shift.booking.day.monday() == monday }
  claim every chore in result { is_held(chore, entries, stays) }
  claim if every id, round in all { round.stay.shift.id == id } {
    every chore in result { is_posted(chore, all) }
  }

  claim is_each_once(result)
  claim every chore in result { follows_choice(chore, let_go) }

  var found = List<Chore>()
  spec is_keyed = every id, round in all { round.stay.shift.id == id }
  for _, round in all {
    invariant every it in found {
      is_held(it, entries, stays) and (not is_keyed or is_posted(it, all))
    }

    for post in round.posts {
      invariant every it in found {
        is_held(it, entries, stays) and (not is_keyed or is_posted(it, all))
      }

      if post.job.monday == monday and post.held is some(held) {
        found.push(chore_for(post, held, round.stay, entries, stays))
      }
    }
  }

  found.sort_by(it => (not it.is_done(), it.start() else 0))
  var distinct = List<Chore>()
  for chore in found {
    if let_go.has(chore.job_id()) { continue }
    if not distinct.any(it => it.job.is_same_as(chore.job)) { distinct.push(chore) }
  }

  distinct
}

// It has its thing's own wording and minutes, and is within a staff shift's hours.
pub spec fn is_held(chore: Chore, entries: [Entry], stays: [Stay]) -> Bool {
  entries.get(chore.job.thing) == chore.thing
    and stays.get(chore.job.cause) == chore.cause
    and chore.thing.rules.duty(chore.job.occasion) == chore.job.duty
    and chore.slot is not none
    and not chore.is_let_go
    and chore.is_in_staff_hours()
    and is_billed_fairly(chore)
}

pub spec fn is_each_once(chores: [Chore]) -> Bool {
  every later in 0..chores.size {
    every earlier in 0..later { not chores[earlier].job.is_same_as(chores[later].job) }
  }
}

// A deep clean may have lost all its users, so it's put down to the staff shift that holds it.
fn chore_for(post: Post, held: Held, owner: Stay, entries: [Entry], stays: [Stay]) -> Chore {
  (occasion, duty, shift) = (post.job.occasion, post.duty, post.job.shift else owner.shift.id)
  thing = entries.find_where(it => it.id == post.job.thing and it.rules.duty(occasion) == duty)
    else panic("a job is only posted if it exists")
  cause = stays.find_where(it => it.shift.id == shift) else panic("that's a shift in its week")
  var chore = Chore {
    job: Job { thing, occasion, duty, cause, candidates: [], is_kept: held.is_kept },
    thing: entries[thing],
    cause: stays[cause],
    slot: none,
  }

  chore.slot = Slot { owner, start: post.start, is_billed: bills.decide(chore, held) }
  chore
}

// Returns the jobs that no tenant has, with the slots that staff have for them, and then the jobs
// that staff have kept though they're no longer due.
pub fn take_over(
  rota: Rota,
  entries: [Entry],
  stays: [Stay],
  held: [Chore],
  let_go: Set<JobId>,
  arrivals: [Arrival],
  edit all: Map<Int, Round>,
) -> (List<Chore>, List<Chore>) {
  proved require overnight.is_earliest_first(arrivals) and is_each_once(held)
  proved require goes_with(held, rota, entries, stays)
  proved require every chore in held { follows_choice(chore, let_go) }
  claim every chore in result.0 { follows_choice(chore, let_go) }
  claim every chore in result.1 { follows_choice(chore, let_go) }
  claim is_all_without_tenant(result.0, rota, entries, stays)
  claim are_outdated(result.1, rota, entries, stays)
  claim every chore in result.0 {
    if chore.slot is none {
      every it in held { not it.job.is_same_as(chore.job) }
    }
  }

  claim rounds.keeps_posts(old all, all)
  claim if rounds.are_sound(old all, arrivals) and (every it in held { is_posted(it, old all) }) {
    rounds.are_sound(all, arrivals)
      and (every chore in result.0 { is_posted(chore, all) })
      and every chore in result.1 { is_posted(chore, all) }
  }

  var chores = jobs_without_tenant(rota, entries, stays, held, let_go)
  assign(edit chores, arrivals, edit all)
  (chores, outdated(held, rota))
}

// The held jobs and the rota's are of one week, and are read by the same outline.
pub spec fn goes_with(held: [Chore], rota: Rota, entries: [Entry], stays: [Stay]) -> Bool {
  (every chore in held { is_held(chore, entries, stays) })
    and (every it in rota.assignments {
      if it.owner is none {
        entries.get(it.job.thing)?.rules.duty(it.job.occasion) == it.job.duty
      }
    })
    and every a in stays {
      every b in stays { a.shift.booking.day.monday() == b.shift.booking.day.monday() }
    }
}

// Returns the kept jobs that are no longer due, apart from any that a tenant has left with too.
fn outdated(held: [Chore], rota: Rota) -> List<Chore> {
  claim every chore in result {
    held.has(chore) and every it in rota.assignments { not it.job.is_same_as(chore.job) }
  }

  claim if is_each_once(held) { is_each_once(result) }

  held.filter(
    chore => chore.job.is_kept and not rota.assignments.any(it => it.job.is_same_as(chore.job))
  )
}

// Returns the jobs that no tenant has, each with its slot if staff hold it.
fn jobs_without_tenant(
  rota: Rota,
  entries: [Entry],
  stays: [Stay],
  held: [Chore],
  let_go: Set<JobId>,
) -> List<Chore> {
  proved require goes_with(held, rota, entries, stays)
  claim is_all_without_tenant(result, rota, entries, stays)
  claim every chore in result { chore.is_let_go == let_go.has(chore.job_id()) }
  claim every chore in result {
    if chore.slot is none {
      every it in held { not it.job.is_same_as(chore.job) }
    } else {
      any it in held {
        it.job_id() == chore.job_id() and it.job.duty == chore.job.duty and it.slot == chore.slot
      }
    }
  }

  rota.assignments.filter(it => it.owner is none).map(it => {
    var found = Chore {
      job: it.job,
      thing: entries[it.job.thing],
      cause: stays[it.job.cause],
      slot: held.first_where(chore => chore.job.is_same_as(it.job))?.slot,
    }

    found.is_let_go = let_go.has(found.job_id())
    found
  })
}

// Gives a slot to each job that has none, isn't let go, and fits. Earlier weeks' jobs have taken
// theirs already.
fn assign(edit chores: List<Chore>, arrivals: [Arrival], edit all: Map<Int, Round>) {
  proved require overnight.is_earliest_first(arrivals)
  claim chores.size == (old chores).size
    and every at, chore in chores { is_placing_of((old chores)[at], chore) }
  claim rounds.keeps_posts(old all, all)
  claim if rounds.are_sound(old all, arrivals) { rounds.are_sound(all, arrivals) }
  claim if rounds.are_sound(old all, arrivals)
      and (every it in old chores { is_posted(it, old all) }) {
    every chore in chores { is_posted(chore, all) }
  }

  if all.size == 0 { return }
  job_gaps = chores.map(chore => gaps.of(chore, arrivals))
  turns = List.filled_by(chores.size, at => at).sorted_by(at => turn(chores[at].job, job_gaps[at]))
  for at in turns {
    if chores[at].needs_chasing() { place(edit chores[at], job_gaps[at], edit all) }
  }
}

// Only a job that had no slot and isn't let go is given one, within the hours of a staff shift.
spec fn is_placing_of(was: Chore, chore: Chore) -> Bool {
  chore == was
    or (was.slot is none
      and not was.is_let_go
      and chore == Chore { ..was, slot: chore.slot }
      and chore.is_in_staff_hours()
      and is_billed_fairly(chore))
}

// Jobs choose by urgency, then as their last gaps close, and then in the outline's order.
fn turn(job: Job, own_gaps: [Gap]) -> (Int, Bool, Int, Int, Int) {
  closes = own_gaps.last()?.to
  (urgency(job.occasion), closes is none, closes else 0, job.thing, job.cause)
}

fn place(edit chore: Chore, own_gaps: [Gap], edit all: Map<Int, Round>) {
  proved require chore.slot is none and not chore.is_let_go
  claim is_placing_of(old chore, chore) and rounds.keeps_posts(old all, all)
  claim if every id, round in old all { round.stay.shift.id == id } { is_posted(chore, all) }
  claim every arrivals: [Arrival] {
    if rounds.are_sound(old all, arrivals)
        and every gap in own_gaps { gaps.is_clear(chore.thing.id, gap.from, gap.to, arrivals) } {
      rounds.are_sound(all, arrivals)
    }
  }

  // A job only stays unassigned if it fits nowhere.
  claim if chore.slot is none {
    every _, round in all {
      every gap in own_gaps {
        every start: Int { not round.has_room(start, chore.job.duty.minutes, gap) }
      }
    }
  }

  Opening { shift, start, .. } = earliest(own_gaps, chore.job.duty.minutes, all) else return
  edit round = all.get(shift) else panic("it has the opening")
  round.add(Post { job: chore.job_id(), duty: chore.job.duty, start })
  chore.slot = Slot { owner: round.stay, start, is_billed: bills.decide(chore, none) }
}

// `start` is a time of day, and `minute` is the same time counted across days.
data Opening { shift: Int, start: Int, minute: Int }

spec fn is_open(it: Opening, own_gaps: [Gap], minutes: Int, all: Map<Int, Round>) -> Bool {
  all.get(it.shift) is some(round)
    and it.minute == round.stay.shift.booking.day.day_number() * hours.minutes_in_day + it.start
    and any gap in own_gaps { round.has_room(it.start, minutes, gap) }
}

spec fn comes_by(it: Opening, day: Date, start: Int, shift: Int) -> Bool {
  minute = day.day_number() * hours.minutes_in_day + start
  it.minute < minute or (it.minute == minute and it.shift <= shift)
}

// A tie goes to the shift that was booked first, which has the lower id.
fn earliest(own_gaps: [Gap], minutes: Minutes, all: Map<Int, Round>) -> Opening? {
  claim if result is some(it) { is_open(it, own_gaps, minutes, all) }
  claim every shift, round in all {
    every gap in own_gaps {
      every start: Int {
        if round.has_room(start, minutes, gap) {
          result is some(it) and comes_by(it, round.stay.shift.booking.day, start, shift)
        }
      }
    }
  }

  var openings = List<Opening>()
  for shift, round in all {
    invariant every it in openings { is_open(it, own_gaps, minutes, all) }
    invariant every id, other in all {
      _rest.has(id) or every gap in own_gaps {
        every start: Int {
          if other.has_room(start, minutes, gap) {
            any it in openings { comes_by(it, other.stay.shift.booking.day, start, id) }
          }
        }
      }
    }

    start = round.earliest(own_gaps, minutes) else continue
    openings.push(Opening { shift, start, minute: minute_of(round.stay.shift.booking.day, start) })
  }

  openings.min_by(it => (it.minute, it.shift))
}

// If a chore has a slot, that's within a staff shift that's booked, while no tenant has its thing.
pub spec fn is_safe(chore: Chore, kitchen: Kitchen, entries: [Entry]) -> Bool {
  slot = chore.slot else return true
  chore.is_in_staff_hours()
    and kitchen.shifts.get(slot.owner.shift.id) == slot.owner.shift
    and every _, other in kitchen.shifts {
      if other.booking.day.day_number() == slot.owner.shift.booking.day.day_number()
          and marks.used_by(other.booking.marks, entries).has(chore.thing.id) {
        other.booking.hours.to <= slot.start
          or slot.start + chore.job.duty.minutes <= other.booking.hours.from
      }
    }
}

// Two jobs in one staff shift don't overlap.
pub spec fn are_apart(a: Chore, b: Chore) -> Bool {
  if a.slot is some(first)
      and b.slot is some(second)
      and first.owner.shift.id == second.owner.shift.id {
    a.job_id() == b.job_id()
      or first.start + a.job.duty.minutes <= second.start
      or second.start + b.job.duty.minutes <= first.start
  } else {
    true
  }
}

pub proof fn posted_jobs_are_safe(
  chores: [Chore],
  all: Map<Int, Round>,
  kitchen: Kitchen,
  entries: [Entry],
  arrivals: [Arrival],
) {
  require overnight.are_all_of(arrivals, kitchen, entries)
  require rounds.are_sound(all, arrivals) and rounds.are_booked(all, kitchen)
  require every chore in chores { is_posted(chore, all) }
  claim every chore in chores { is_safe(chore, kitchen, entries) }
  claim every a in chores {
    every b in chores { are_apart(a, b) }
  }
}
