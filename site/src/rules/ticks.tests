// Jobs are ticked off in the bakery that was planned by hand, and then plans change.
import ../helpers {
  Few, UpTo7, at, bakery, booking, change, crumbs_shift, jobs_at, march, owls_shift, ryes_shift,
  timed_jobs,
}
import ./accounts
import ./changes { Change, changed, later, shown }
import ./duties { Duty, Occasion, Rules }
import ./hours { Hours, Now }
import ./kitchen { Booking }
import ./marks { Mark }
import ./outline { Item }
import ./plan { for_week }
import ./sample
import ./settling { settle }

fn tick(edit kitchen: Kitchen, id: Int, thing: Int, occasion: Occasion) {
  change(edit kitchen, at(9), it => it.set_done(id, Tick { thing, occasion }, true))
}

test "a ticked job keeps its time, even from an allergen wash, and is still credited" {
  var kitchen = bakery()
  kitchen.cancel(crumbs_shift)
  kitchen.set_hours(ryes_shift, Hours { from: 360, to: 600, cleanup: 28 })
  tick(edit kitchen, ryes_shift, 2, :deep)
  change(edit kitchen, at(9), it => { it.book(booking(2, 1, 11, 13, 15, [Mark { item: 2 }])) })

  for hour in [9, 10] {
    expect jobs_at(kitchen, ryes_shift, hour)
      == "09:34 Mixer allergen, 09:40 Mixer deep, unassigned Guard allergen, unassigned Bench closing"
  }

  expect accounts.account(for_week(kitchen, march(1)), kitchen.tenant(1)).given == 20 * 60
}

test "ticked jobs that don't all fit go by urgency, and come back ticked when there's time" {
  var kitchen = bakery()
  for (thing, occasion) in [(2, Occasion.deep), (5, :closing)] {
    tick(edit kitchen, ryes_shift, thing, occasion)
  }

  for (cleanup, expected) in [
    (23, "09:44 Mixer allergen, 09:50 Guard allergen, 09:56 Bench closing, unassigned Mixer deep"),
    (
      24,
      "09:36 Mixer deep, 09:56 Bench closing, unassigned Mixer allergen, unassigned Guard allergen",
    ),
  ] {
    change(edit kitchen, at(9), it => it.set_hours(ryes_shift, Hours {
      from: 360,
      to: 600,
      cleanup,
    }))

    week = for_week(kitchen, march(1))
    own = week.chores().filter(it => it.stay().shift.id == ryes_shift or it.job.occasion == :deep)
    expect timed_jobs(own) == expected
  }
}

fn ticked_by(id: Int, kitchen: Kitchen) -> Text {
  timed_jobs(
    for_week(kitchen, march(1)).chores().filter(it => it.is_done() and it.stay().shift.id == id)
  )
}

fn book_at_nine(edit kitchen: Kitchen, wanted: Booking) {
  change(edit kitchen, at(9), it => { it.book(wanted) })
}

test "a ticked job that's due again doesn't push out one that's been done since" {
  for (cleanup, expected) in [
    (6, "09:56 Bench closing"),
    (10, "09:50 Mixer allergen, 09:56 Bench closing"),
  ] {
    var kitchen = bakery()
    kitchen.set_hours(ryes_shift, Hours { from: 360, to: 600, cleanup })
    tick(edit kitchen, ryes_shift, 2, :allergen)
    change(edit kitchen, at(9), it => it.cancel(crumbs_shift))
    change(edit kitchen, at(9), it => it.cancel(owls_shift))
    tick(edit kitchen, ryes_shift, 5, :closing)
    book_at_nine(edit kitchen, booking(2, 1, 11, 13, 15, [Mark { item: 2 }]))
    expect ticked_by(ryes_shift, kitchen) == expected
  }
}

test "nor does one that had no time, when another's change frees some" {
  var kitchen = bakery()
  quick = Rules { deep: :set(Duty { task: "Degrease", minutes: 4 }) }
  slow = Rules { closing: :set(Duty { task: "Wash", minutes: 9 }) }
  kitchen.put_item(Item { ..kitchen.outline.items[1], rules: quick })
  kitchen.put_item(Item { ..kitchen.outline.items[4], rules: slow })
  for (thing, occasion) in [(2, Occasion.allergen), (5, :closing), (2, :deep)] {
    tick(edit kitchen, ryes_shift, thing, occasion)
  }

  change(edit kitchen, at(9), it => it.set_hours(ryes_shift, Hours {
    from: 360,
    to: 600,
    cleanup: 10,
  }))

  expect ticked_by(ryes_shift, kitchen) == "09:50 Mixer allergen, 09:56 Mixer deep"
  change(edit kitchen, at(9), it => it.cancel(crumbs_shift))
  expect ticked_by(ryes_shift, kitchen).ends_with("Mixer deep")
}

test "a deep clean stays with the last to tick it, when an earlier owner marks its thing again" {
  var kitchen = bakery()
  mixing = copy kitchen.shifts.get(ryes_shift)?.booking else panic("it's booked")
  kitchen.set_hours(owls_shift, Hours { from: 1020, to: 1200, cleanup: 60 })
  tick(edit kitchen, ryes_shift, 2, :deep)
  change(edit kitchen, at(9), it => it.rebook(ryes_shift, Booking {
    ..mixing,
    marks: [Mark { item: 5 }],
  }))

  tick(edit kitchen, owls_shift, 2, :deep)
  change(edit kitchen, at(9), it => it.rebook(ryes_shift, mixing))
  expect ticked_by(owls_shift, kitchen) == "19:23 Mixer deep"
    and ticked_by(ryes_shift, kitchen) == ""
}

type Act = change(Change) | tick_all(Few) | switch_tick(Few, UpTo7) | toggle_booked(Few) | wait

// Returns the ids of the shifts whose ticks it changed.
fn Act.make(self, edit kitchen: Kitchen, edit now: Now) -> List<Int> {
  chores = for_week(kitchen, march(1)).chores().filter(it => it.slot is not none)
  var switched = List<Chore>()
  match self {
    :change(change) => kitchen = changed(kitchen, now, it => change.make(edit it) catch _ {})
    :tick_all(tenant) =>
      switched = chores.filter(it => it.stay().tenant.id == tenant + 1 and not it.is_done())
    :switch_tick(tenant, line) => if chores
          .filter(it => it.stay().tenant.id == tenant + 1)
          .get(line)
        is some(chore) {
      switched.push(chore)
    }
    :toggle_booked(at) => {
      wanted = copy bakery().shifts.values()[at].booking
      found = kitchen.shifts.values().first_where(it => it.booking == wanted)?.id
      kitchen = changed(kitchen, now, it => if found is some(id) {
        it.cancel(id)
      } else {
        _ = it.book(wanted) catch _ { 0 }
      })
    }
    :wait => {
      before = shown(kitchen)
      now = later(now, 2)
      settle(edit kitchen, now)
      expect shown(kitchen) == before
    }
  }

  for chore in switched {
    before = shown(kitchen)
    kitchen = changed(
      kitchen,
      now,
      it => it.set_done(chore.stay().shift.id, chore.tick(), not chore.is_done()),
    )

    // Ticking a job off moves nobody's work.
    if not chore.is_done() { expect shown(kitchen) == before }
  }

  switched.map(chore => chore.stay().shift.id)
}

test "whatever others change, a ticked job that's still due stays ticked with its owner" (
  acts: List<Act>,
  ryes_cleanup: UpTo7,
) {
  var kitchen = bakery(), now = at(5)
  kitchen.set_hours(ryes_shift, Hours { from: 360, to: 600, cleanup: 6 + 5 * ryes_cleanup })
  for act in acts {
    done = for_week(kitchen, march(1)).chores().filter(chore => chore.is_done())
    switched = act.make(edit kitchen, edit now)
    chores = for_week(kitchen, march(1)).chores()
    for was in done {
      owner = was.stay().shift
      if switched.has(owner.id) or kitchen.shifts.get(owner.id)?.booking != owner.booking {
        continue
      }

      still_due = chores.filter(
        it => it.tick() == was.tick()
          and (it.job.occasion == :deep or it.cause.shift.id == owner.id)
      )
      expect still_due.is_empty()
        or still_due.any(it => it.is_done() and it.stay().shift.id == owner.id)
    }
  }
}

test "ticking any of the sample's deep cleans moves nobody else's" {
  var kitchen = sample.around(march(1))
  before = shown(kitchen)
  deep_cleans = for_week(kitchen, march(1)).chores().filter(it => it.job.occasion == :deep)
  expect deep_cleans.size > 10
  for chore in deep_cleans {
    var alone = sample.around(march(1))
    tick(edit alone, chore.stay().shift.id, chore.thing.id, :deep)
    tick(edit kitchen, chore.stay().shift.id, chore.thing.id, :deep)
    expect shown(alone) == before and shown(kitchen) == before
  }
}
