// Gives staff the jobs of one week that no tenant could take.
import time { Date }
import ./duties { urgency }
import ./gaps { Gap }
import ./hours { minute_of }
import ./jobs { Job }
import ./outline { Entry }
import ./overnight { Arrival }
import ./plan { Chore, Slot, Stay }
import ./rota { Rota }
import ./rounds { Post, Round }

data Offer { chore: Chore, gaps: List<Gap> }

// Returns the week's jobs that staff have begun or ticked. Two shifts may hold the same one, if an
// edited duty pushed it out of the first for a while. It's then where it's ticked, or else earliest.
pub fn held_in(monday: Date, entries: [Entry], stays: [Stay], all: [Round]) -> List<Chore> {
  var found = List<Chore>()
  for round in all {
    for held in round.held {
      if held.job.monday != monday { continue }
      thing = entries.find_where(entry => entry.id == held.job.thing) else panic("it stands")
      duty = entries[thing].rules.duty(held.job.occasion) else panic("it stands")

      // A deep clean may have no users left, so it's put down to the staff shift for now.
      shift = held.job.shift else round.stay.shift.id
      cause = stays.find_where(stay => stay.shift.id == shift) else panic("it stands")
      found.push(Chore {
        job: Job {
          thing,
          occasion: held.job.occasion,
          duty,
          cause,
          candidates: [],
          is_kept: held.is_kept,
        },
        thing: entries[thing],
        cause: stays[cause],
        slot: Slot { owner: round.stay, start: held.start, is_billed: held.is_billed },
      })
    }
  }

  var distinct = List<Chore>()
  for chore in found.sorted_by(it => (not it.is_done(), it.start() else 0)) {
    if not distinct.any(it => it.job.is_same_as(chore.job)) { distinct.push(chore) }
  }

  distinct
}

// Returns the jobs that staff have. Earlier weeks' jobs have taken their minutes in `all` already.
pub fn assign(
  entries: [Entry],
  stays: [Stay],
  rota: Rota,
  held: [Chore],
  arrivals: [Arrival],
  edit all: List<Round>,
) -> List<Chore> {
  if all.is_empty() { return [] }

  // A kept job stays though it's no longer due, unless a tenant has left with that very job.
  var staffed = held.filter(
    chore => chore.job.is_kept and not rota.assignments.any(it => it.job.is_same_as(chore.job))
  )
  var offers = List<Offer>()
  for it in rota.assignments {
    if it.owner is not none { continue }
    chore = Chore {
      job: it.job,
      thing: entries[it.job.thing],
      cause: stays[it.job.cause],
      slot: none,
    }

    if held.first_where(other => other.job.is_same_as(it.job)) is some(own) {
      staffed.push(Chore { ..chore, slot: own.slot })
    } else {
      offers.push(Offer { chore, gaps: gaps.of(chore, arrivals) })
    }
  }

  offers.sort_by(turn)
  for offer in offers {
    (at, start) = earliest(offer, all) else continue
    chore = offer.chore
    all[at].add(Post { job: chore.job_id(), start, minutes: chore.job.duty.minutes })
    is_billed = chore.job.occasion != :deep and not chore.is_late_in(rota)
    staffed.push(Chore { ..chore, slot: Slot { owner: all[at].stay, start, is_billed } })
  }

  staffed
}

// Jobs choose by urgency, then as their last gaps close, and then in the outline's order.
fn turn(offer: Offer) -> (Int, Bool, Int, Int, Int) {
  (job, closes) = (offer.chore.job, offer.gaps.last()?.to)
  (urgency(job.occasion), closes is none, closes else 0, job.thing, job.cause)
}

// Returns the round that can begin a job soonest, and when. A tie goes to the one booked first.
fn earliest(offer: Offer, all: [Round]) -> (Size, Int)? {
  var openings = List<(Size, Int)>()
  for at, round in all {
    for gap in offer.gaps {
      if round.earliest(gap, offer.chore.job.duty.minutes) is some(start) {
        openings.push((at, start))
      }
    }
  }

  openings.min_by(
    ((at, start)) => (minute_of(all[at].stay.shift.booking.day, start), all[at].stay.shift.id)
  )
}
