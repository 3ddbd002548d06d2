// Gives staff the jobs of one week that no tenant could take.
import ./duties { urgency }
import ./gaps { Gap }
import ./hours { minute_of }
import ./outline { Entry }
import ./overnight { Arrival }
import ./plan { Chore, Slot, Stay }
import ./rota { Rota }
import ./rounds { Post, Round }

data Offer { chore: Chore, gaps: List<Gap> }

// Returns the jobs that staff have. Earlier weeks' jobs have taken their minutes in `all` already.
pub fn assign(
  entries: [Entry],
  stays: [Stay],
  rota: Rota,
  arrivals: [Arrival],
  edit all: List<Round>,
) -> List<Chore> {
  if all.is_empty() { return [] }
  var offers = List<Offer>()
  for it in rota.assignments {
    if it.owner is not none { continue }
    chore =
      Chore { job: it.job, thing: entries[it.job.thing], cause: stays[it.job.cause], slot: none }
    offers.push(Offer { chore, gaps: gaps.of(chore, arrivals) })
  }

  offers.sort_by(turn)
  var staffed = List<Chore>()
  for offer in offers {
    (at, start) = earliest(offer, all) else continue
    chore = offer.chore
    all[at].add(Post { job: chore.job_id(), start, minutes: chore.job.duty.minutes })
    is_billed = chore.job.occasion != :deep and not chore.is_late_in(rota)
    staffed.push(Chore { ..chore, slot: Slot { owner: all[at].stay, start, is_billed } })
  }

  staffed
}

// Jobs choose by urgency, then as their last gaps close, and then in the outline's order.
fn turn(offer: Offer) -> (Int, Bool, Int, Int, Int) {
  (job, closes) = (offer.chore.job, offer.gaps.last()?.to)
  (urgency(job.occasion), closes is none, closes else 0, job.thing, job.cause)
}

// Returns the round that can begin a job soonest, and when. A tie goes to the one booked first.
fn earliest(offer: Offer, all: [Round]) -> (Size, Int)? {
  var openings = List<(Size, Int)>()
  for at, round in all {
    for gap in offer.gaps {
      if round.earliest(gap, offer.chore.job.duty.minutes) is some(start) {
        openings.push((at, start))
      }
    }
  }

  openings.min_by(
    ((at, start)) => (minute_of(all[at].stay.shift.booking.day, start), all[at].stay.shift.id)
  )
}
