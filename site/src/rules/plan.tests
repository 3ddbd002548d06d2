import json
import ../helpers {
  Few, UpTo7, at, bakery, booking, change, crumbs_shift, march, owls_shift, ryes_shift,
}
import ../views/wording { why_unassigned }
import ./accounts
import ./changes { changed }
import ./chores { total_minutes }
import ./draft { Draft }
import ./duties { Duty, Occasion, Rule, Rules }
import ./hours { Hours, Now }
import ./kitchen { Booking, Shift, Tenant, Tick }
import ./marks { Mark }
import ./outline { Item }
import ./sample
import ./settling { settle }

fn dawn(day: Int) -> Now { Now { day: march(day) } }

// It has an oven whose deep clean takes 30 minutes.
fn oven_only() -> Kitchen {
  var kitchen = Kitchen()
  rules = Rules { deep: :set(Duty { task: "Scrub", minutes: 30 }) }
  kitchen.put_item(Item { id: 1, kind: :room, name: "Bakery", rules })
  kitchen.put_item(Item { id: 2, parent: 1, kind: :machine, name: "Oven" })
  kitchen.put_tenant(Tenant { id: 1, name: "Rye" })
  kitchen.put_tenant(Tenant { id: 2, name: "Fig" })
  kitchen
}

fn baking(tenant: Int, day: Int, length: Int) -> Booking {
  booking(tenant, day, 6, 6 + length, 30, [Mark { item: 1 }])
}

fn scrubbers(kitchen: Kitchen, monday: Int) -> List<Text> {
  for_week(kitchen, march(monday))
    .chores()
    .map(chore => chore.slot?.owner.tenant.name else "nobody")
}

test "what's owed is carried from week to week, across an empty one" {
  var kitchen = oven_only()
  for monday in [15, 1] {
    kitchen.book(baking(1, monday, 6))
    kitchen.book(baking(2, monday + 1, 4))
  }

  expect [1, 8, 15].map(monday => scrubbers(kitchen, monday).join("")) == ["Rye", "", "Fig"]
  expect for_week(kitchen, march(15)).carried_in.owed_by(2) == 12 * 60
}

test "a deep clean moves to a heavier user until its shift is over or ticked" {
  for (today, is_ticked, expected) in [(1, false, "Fig"), (1, true, "Rye"), (2, false, "Rye")] {
    var kitchen = oven_only()
    id = kitchen.book(baking(1, 1, 2))
    kitchen.set_done(id, Tick { thing: 2, occasion: :deep }, is_ticked)
    settle(edit kitchen, dawn(today))
    kitchen.book(baking(2, 5, 9))
    expect scrubbers(kitchen, 1) == [expected]
  }
}

test "a deep clean is never moved to a day that has gone" {
  var kitchen = oven_only()
  kitchen.book(baking(1, 1, 2))
  heavy = kitchen.book(baking(2, 5, 9))
  settle(edit kitchen, dawn(3))
  kitchen.cancel(heavy)
  expect scrubbers(kitchen, 1) == ["nobody"]
  kitchen = changed(kitchen, dawn(3), it => { it.book(baking(2, 2, 9)) })
  expect scrubbers(kitchen, 1) == ["nobody"]
}

test "the screens get each of the rota's jobs once, on whichever day the sample is opened" {
  for day in 1..=7 {
    plan = for_week(sample.around(march(day)), march(1))
    expect plan.chores().size == plan.rota.assignments.size
    expect Set.of(plan.chores().map(chore => chore.id())).size == plan.rota.assignments.size
    expect not plan.unassigned().is_empty()
  }
}

test "a shift is settled from the minute that it ends, and opens again if it's moved later" {
  for (time, new_end, expected) in [(479, 480, "Fig"), (480, 480, "Rye"), (480, 540, "Fig")] {
    var kitchen = oven_only()
    now = Now { day: march(1), time }
    id = kitchen.book(baking(1, 1, 2))
    settle(edit kitchen, now)
    kitchen.book(baking(2, 5, 9))
    kitchen.set_hours(id, Hours { from: 360, to: new_end, cleanup: 30 })
    settle(edit kitchen, now)
    expect scrubbers(kitchen, 1) == [expected]
  }
}

test "the calendar's last week has only the days that exist" {
  last_day = Date { year: 9999, month: 12, day: 31 }
  expect for_week(bakery(), last_day.monday()).days().map(day => Int(day.day))
    == [27, 28, 29, 30, 31]
}

const ryes_list =
  "09:24 Mixer allergen, 09:30 Mixer deep, 09:50 Guard allergen, 09:56 Bench closing"

fn bakery_at(hour: Int) -> Kitchen {
  var kitchen = bakery()
  settle(edit kitchen, at(hour))
  kitchen
}

fn jobs_of(take kitchen: Kitchen, id: Int, hour: Int) -> Text {
  settle(edit kitchen, at(hour))
  listed(for_week(kitchen, march(1)).chores().filter(chore => chore.stay().shift.id == id))
}

fn listed(chores: [Chore]) -> Text {
  chores
    .map(it => {
      start = it.slot.map(slot => hours.clock(slot.start)) else "unassigned"
      "{start} {it.thing.item.name} {it.job.occasion.name}"
    })
    .join(", ")
}

test "a finished shift is worked out again when its own booking changes, and only then" {
  var kitchen = bakery_at(16)
  kitchen.cancel(crumbs_shift)
  was = copy kitchen.shifts.get(ryes_shift)?.booking else panic("it's booked")
  kitchen.rebook(ryes_shift, was)
  kitchen.set_hours(ryes_shift, was.hours)
  expect jobs_of(kitchen, ryes_shift, 16) == ryes_list

  kitchen.set_hours(ryes_shift, Hours { ..was.hours, from: 300 })
  settle(edit kitchen, at(16))
  corrected = "09:32 Mixer handover, 09:34 Mixer deep, 09:54 Guard handover, 09:56 Bench closing"
  expect jobs_of(kitchen, ryes_shift, 16) == corrected
  kitchen.cancel(owls_shift)
  expect jobs_of(kitchen, ryes_shift, 16)
    == "{corrected}, unassigned Mixer closing, unassigned Guard closing, unassigned Floor closing"
}

test "a shift that's entered once it's over gets its jobs then, and keeps them" {
  var kitchen = bakery_at(16)
  id = kitchen.book(booking(3, 1, 14, 15, 30, [Mark { item: 5 }]))
  settle(edit kitchen, at(16))
  expect jobs_of(kitchen, id, 16) == "14:56 Bench closing"
    and jobs_of(kitchen, ryes_shift, 16) == ryes_list
  kitchen.book(booking(2, 1, 18, 19, 30, [Mark { item: 5 }]))
  expect jobs_of(kitchen, id, 16) == "14:56 Bench closing, unassigned Bench allergen"
}

test "a shift that's cut short keeps its own deep clean, unless it becomes another tenant's" {
  for (tenant, expected) in [(1, "Rye"), (3, "nobody")] {
    early = booking(tenant, 1, 6, 8, 45, [Mark { item: 2 }])
    kitchen = changed(bakery_at(9), at(9), it => it.rebook(ryes_shift, early))
    deep_cleans = for_week(kitchen, march(1)).chores().filter(it => it.job.occasion == :deep)
    expect deep_cleans.map(it => it.slot?.owner.tenant.name else "nobody") == [expected]
  }
}

test "a deep clean that one correction squeezes out comes back with the next" {
  var kitchen = bakery_at(9)
  for (cleanup, has_it) in [(0, false), (42, true)] {
    early = Hours { from: 120, to: 240, cleanup }
    kitchen = changed(kitchen, at(9), it => it.set_hours(ryes_shift, early))
    expect jobs_of(kitchen, ryes_shift, 9).contains("Mixer deep") == has_it
  }
}

test "of two with the very same hours, the one who booked later closes" {
  for (first, second) in [(1, 3), (3, 1)] {
    var kitchen = bakery()
    ids = [first, second].map(tenant => kitchen.book(booking(tenant, 3, 9, 12, 30, [
      Mark { item: 5 },
    ])))
    expect ids.map(id => jobs_of(kitchen, id, 0))
      == ["", "11:46 Bench closing, 11:50 Floor closing"]
  }
}

test "a shift that's no longer over takes new jobs again" {
  var kitchen = bakery_at(16)
  kitchen.cancel(owls_shift)
  expect jobs_of(kitchen, crumbs_shift, 16).starts_with("12:52 Mixer handover")
  expect jobs_of(kitchen, crumbs_shift, 12).starts_with("12:45 Mixer closing")
  kitchen.set_hours(crumbs_shift, Hours { from: 660, to: 1020, cleanup: 15 })
  expect jobs_of(kitchen, crumbs_shift, 16).starts_with("16:45 Mixer closing")
}

test "a finished checklist keeps its minutes when a duty is edited, and loses one that has gone" {
  for (rule, expected) in [
    (Rule.set(Duty { task: "Wash", minutes: 13 }), ryes_list),
    (Rule.set(Duty { task: "Wash", minutes: 34 }), ryes_list),
    (:exempt, "09:28 Mixer allergen, 09:34 Mixer deep, 09:54 Guard allergen"),
  ] {
    var kitchen = bakery_at(16)
    kitchen.put_item(Item {
      id: 5,
      parent: 1,
      kind: :surface,
      name: "Bench",
      rules: Rules { closing: rule },
    })

    expect jobs_of(kitchen, ryes_shift, 16) == expected
  }
}

fn tick(edit kitchen: Kitchen, id: Int, thing: Int, occasion: Occasion) {
  change(edit kitchen, at(9), it => it.set_done(id, Tick { thing, occasion }, true))
}

test "a ticked job keeps its time, even from an allergen wash, and is still credited" {
  var kitchen = bakery()
  kitchen.cancel(crumbs_shift)
  kitchen.set_hours(ryes_shift, Hours { from: 360, to: 600, cleanup: 28 })
  tick(edit kitchen, ryes_shift, 2, :deep)
  change(edit kitchen, at(9), it => { it.book(booking(2, 1, 11, 13, 15, [Mark { item: 2 }])) })

  for hour in [9, 10] {
    expect jobs_of(kitchen, ryes_shift, hour)
      == "09:34 Mixer allergen, 09:40 Mixer deep, unassigned Guard allergen, unassigned Bench closing"
  }

  expect accounts.account(for_week(kitchen, march(1)), kitchen.tenant(1)).given == 20 * 60
}

test "ticked jobs that don't all fit go by urgency, and come back ticked when there's time" {
  var kitchen = bakery()
  for (thing, occasion) in [(2, Occasion.deep), (5, :closing)] {
    tick(edit kitchen, ryes_shift, thing, occasion)
  }

  for (cleanup, expected) in [
    (23, "09:44 Mixer allergen, 09:50 Guard allergen, 09:56 Bench closing, unassigned Mixer deep"),
    (
      24,
      "09:36 Mixer deep, 09:56 Bench closing, unassigned Mixer allergen, unassigned Guard allergen",
    ),
  ] {
    change(edit kitchen, at(9), it => it.set_hours(ryes_shift, Hours {
      from: 360,
      to: 600,
      cleanup,
    }))

    week = for_week(kitchen, march(1))
    own = week.chores().filter(it => it.stay().shift.id == ryes_shift or it.job.occasion == :deep)
    expect listed(own) == expected
  }
}

fn ticked_by(id: Int, kitchen: Kitchen) -> Text {
  listed(
    for_week(kitchen, march(1)).chores().filter(it => it.is_done() and it.stay().shift.id == id)
  )
}

fn book_at_nine(edit kitchen: Kitchen, wanted: Booking) {
  change(edit kitchen, at(9), it => { it.book(wanted) })
}

test "a ticked job that's due again doesn't push out one that's been done since" {
  for (cleanup, expected) in [
    (6, "09:56 Bench closing"),
    (10, "09:50 Mixer allergen, 09:56 Bench closing"),
  ] {
    var kitchen = bakery()
    kitchen.set_hours(ryes_shift, Hours { from: 360, to: 600, cleanup })
    tick(edit kitchen, ryes_shift, 2, :allergen)
    change(edit kitchen, at(9), it => it.cancel(crumbs_shift))
    change(edit kitchen, at(9), it => it.cancel(owls_shift))
    tick(edit kitchen, ryes_shift, 5, :closing)
    book_at_nine(edit kitchen, booking(2, 1, 11, 13, 15, [Mark { item: 2 }]))
    expect ticked_by(ryes_shift, kitchen) == expected
  }
}

test "nor does one that had no time, when another's change frees some" {
  var kitchen = bakery()
  quick = Rules { deep: :set(Duty { task: "Degrease", minutes: 4 }) }
  slow = Rules { closing: :set(Duty { task: "Wash", minutes: 9 }) }
  kitchen.put_item(Item { ..kitchen.outline.items[1], rules: quick })
  kitchen.put_item(Item { ..kitchen.outline.items[4], rules: slow })
  for (thing, occasion) in [(2, Occasion.allergen), (5, :closing), (2, :deep)] {
    tick(edit kitchen, ryes_shift, thing, occasion)
  }

  change(edit kitchen, at(9), it => it.set_hours(ryes_shift, Hours {
    from: 360,
    to: 600,
    cleanup: 10,
  }))

  expect ticked_by(ryes_shift, kitchen) == "09:50 Mixer allergen, 09:56 Mixer deep"
  change(edit kitchen, at(9), it => it.cancel(crumbs_shift))
  expect ticked_by(ryes_shift, kitchen).ends_with("Mixer deep")
}

test "a deep clean stays with the last to tick it, when an earlier owner marks its thing again" {
  var kitchen = bakery()
  mixing = copy kitchen.shifts.get(ryes_shift)?.booking else panic("it's booked")
  kitchen.set_hours(owls_shift, Hours { from: 1020, to: 1200, cleanup: 60 })
  tick(edit kitchen, ryes_shift, 2, :deep)
  change(edit kitchen, at(9), it => it.rebook(ryes_shift, Booking {
    ..mixing,
    marks: [Mark { item: 5 }],
  }))

  tick(edit kitchen, owls_shift, 2, :deep)
  change(edit kitchen, at(9), it => it.rebook(ryes_shift, mixing))
  expect ticked_by(owls_shift, kitchen) == "19:23 Mixer deep"
    and ticked_by(ryes_shift, kitchen) == ""
}

fn excuses(kitchen: Kitchen) -> List<Text> {
  plan = for_week(kitchen, march(1))
  plan.unassigned().map(chore => why_unassigned(plan, chore))
}

test "a finished shift's overflow is still put down to time once its duty is short enough to fit" {
  var kitchen = bakery_at(20)
  expect excuses(kitchen) == ["Owl has 4 min of cleaning time left, and it takes 10 min."]
  floor = copy kitchen.outline.item(6) else panic("it has a floor")
  quick = Rules { ..floor.rules, closing: :set(Duty { task: "Mop", minutes: 4 }) }
  kitchen.put_item(Item { ..floor, rules: quick })
  expect excuses(kitchen) == ["It didn't fit in the cleaning time that Owl kept."]
}

test "a deep clean that a correction squeezes out moves to nobody else, and says why" {
  var kitchen = bakery_at(12)
  kitchen.set_hours(owls_shift, Hours { from: 1020, to: 1200, cleanup: 60 })
  kitchen.set_hours(ryes_shift, Hours { from: 360, to: 600, cleanup: 20 })
  settle(edit kitchen, at(12))
  expect excuses(kitchen) == ["Nobody who can take it has enough cleaning time left."]
  settle(edit kitchen, at(20))
  expect excuses(kitchen) == ["Each shift that used it is over, or has begun its cleaning."]
}

// The version that saved it had already rewritten Crumb's list, when Owl canceled.
test "a kitchen that was saved with no finished checklists opens with those that it showed" {
  var older = bakery()
  older.lock_deep_cleans(ryes_shift, [2])
  older.lock_deep_cleans(crumbs_shift, some([]))
  older.cancel(owls_shift)
  saved = json.encode(older)
  expect not saved.contains("finished")

  kitchen = json.decode<Kitchen>(saved)
  expect jobs_of(kitchen, ryes_shift, 16) == ryes_list
  expect jobs_of(kitchen, crumbs_shift, 16)
    == "12:45 Mixer closing, 12:49 Guard closing, 12:56 Whisk closing, unassigned Floor closing"
}

// A booking in the bakery that was planned by hand, on Monday, on Tuesday or a week earlier.
type Wish { tenant: Few, day: Few, from: UpTo7, length: Few, cleanup: UpTo7, item: UpTo7 }

fn Wish.hours(self) -> Hours {
  Hours {
    from: (2 + 2 * @from) * 60,
    to: (4 + 2 * @from + 2 * @length) * 60,
    cleanup: @cleanup * 7,
  }
}

fn Wish.booking(self) -> Booking {
  day = [march(1), march(2), last_week][@day]
  Booking { tenant: @tenant + 1, day, hours: @hours(), marks: [Mark { item: @item % 5 + 1 }] }
}

const last_week = Date { year: 2027, month: 2, day: 22 }

type Change =
  | book(Wish)
  | rebook(UpTo7, Wish)
  | drag(UpTo7, Wish)
  | cancel(UpTo7)
  | copy_week(is_forward: Bool)
  | switch_allergens(Few)
  | remove_tenant(Few)

type Event { hours_later: Few, change: Change }

fn Change.make(self, edit kitchen: Kitchen) {
  match self {
    :book(wish) => kitchen.book(wish.booking())
    :rebook(id, wish) => kitchen.rebook(id + 1, wish.booking())
    :drag(id, wish) => kitchen.set_hours(id + 1, wish.hours())
    :cancel(id) => kitchen.cancel(id + 1)
    :copy_week(true) => kitchen.repeat_week(last_week, march(1))
    :copy_week(false) => kitchen.repeat_week(march(1), last_week)
    :switch_allergens(id) => if kitchen.tenants.get(id + 1) is some(was) {
      kitchen.put_tenant(Tenant { ..was, is_allergen_free: not was.is_allergen_free })
    }
    :remove_tenant(id) => kitchen.remove_tenant(id + 1)
  }
}

fn later(now: Now, hours: Int) -> Now {
  minutes = now.time + hours * 60
  Now { day: now.day.plus_days(minutes / 1440) else now.day, time: minutes % 1440 }
}

// What a shift's checklist shows: each job, and when it starts.
type Shown { booking: Booking, lines: List<(Tick, Int?)> }

fn both_weeks(kitchen: Kitchen) -> List<Plan> {
  [last_week, march(1)].map(it => for_week(kitchen, it))
}

fn shown(kitchen: Kitchen) -> Map<Int, Shown> {
  var lists = Map<Int, Shown>()
  for plan in both_weeks(kitchen) {
    for stay in plan.stays {
      lines = plan.checklist(stay).map(chore => (chore.tick(), chore.slot?.start))
      lists[stay.shift.id] = Shown { booking: stay.shift.booking, lines }
    }
  }

  lists
}

fn expect_past_kept(before: Map<Int, Shown>, kitchen: Kitchen, now: Now) {
  for id, after in shown(kitchen) {
    if before.get(id) is some(was) and was.booking == after.booking and was.booking.is_over(now) {
      expect after.lines == was.lines
    }
  }
}

// A shift that's over has only deep cleans that it showed before it was, even if its own booking
// changes. `last_open` has what each showed then, and this keeps that up to date.
fn expect_no_deep_clean_too_late(edit last_open: Map<Int, Shown>, kitchen: Kitchen, now: Now) {
  lists = shown(kitchen)
  last_open.retain(
    (id, was) => lists.get(id) is some(it)
      and (it.booking.tenant, it.booking.day) == (was.booking.tenant, was.booking.day)
  )

  for id, list in lists {
    if not list.booking.is_over(now) { last_open[id] = list }
    for (job, _) in list.lines {
      if job.occasion != :deep { continue }
      expect last_open.get(id) is some(was) and was.lines.any(line => line.0 == job)
    }
  }
}

// Whatever the bookings call for is on its shift's checklist or is unassigned, unless another job
// on that checklist stands in for it. Nothing else is unassigned.
fn expect_nothing_lost(plan: Plan) {
  for stay in plan.stays {
    for thing in plan.entries {
      listed = plan.checklist(stay).filter(it => it.thing.id == thing.id).map(it => it.job.occasion)
      var expected = List<Occasion>()
      for due in jobs.occasions_on_leaving(plan.visits, stay.at, thing) {
        is_stood_in_for = due == :handover and (listed.has(:closing) or listed.has(:allergen))
        is_met = listed.has(due) or is_stood_in_for
        if thing.rules.duty(due) is not none and not is_met { expected.push(due) }
      }

      unassigned =
        plan.unassigned().filter(it => it.cause.at == stay.at and it.thing.id == thing.id)
      expect unassigned.map(it => it.job.occasion).filter(it => it != :deep) == expected
    }
  }

  // Only the mixer has a deep clean.
  deep_cleans = plan.chores().count(it => it.job.occasion == :deep)
  expect deep_cleans == min(1, plan.stays.count(stay => plan.uses(stay, 2)))
}

test "whatever changes and whenever, a finished checklist stays, and no duty is lost" (
  events: List<Event>,
  is_rye_rushed: Bool,
) {
  var kitchen = bakery(), now = Now { day: march(1), time: 540 }

  // That leaves the deep clean for whoever first has time.
  if is_rye_rushed {
    kitchen.set_hours(ryes_shift, Hours { from: 360, to: 600, cleanup: 20 })
  }

  var last_open = shown(kitchen)
  for event in events {
    before = shown(kitchen)
    now = later(now, event.hours_later * 2)
    settle(edit kitchen, now)
    expect shown(kitchen) == before

    kitchen = changed(kitchen, now, it => event.change.make(edit it) catch _ {})
    expect_past_kept(before, kitchen, now)
    expect_no_deep_clean_too_late(edit last_open, kitchen, now)
    for plan in both_weeks(kitchen) { expect_nothing_lost(plan) }
  }
}

type Act = change(Change) | tick_all(Few) | switch_tick(Few, UpTo7) | toggle_booked(Few) | wait

// Returns the ids of the shifts whose ticks it changed.
fn Act.make(self, edit kitchen: Kitchen, edit now: Now) -> List<Int> {
  chores = for_week(kitchen, march(1)).chores().filter(it => it.slot is not none)
  var switched = List<Chore>()
  match self {
    :change(change) => kitchen = changed(kitchen, now, it => change.make(edit it) catch _ {})
    :tick_all(tenant) =>
      switched = chores.filter(it => it.stay().tenant.id == tenant + 1 and not it.is_done())
    :switch_tick(tenant, line) => if chores
          .filter(it => it.stay().tenant.id == tenant + 1)
          .get(line)
        is some(chore) {
      switched.push(chore)
    }
    :toggle_booked(at) => {
      wanted = copy bakery().shifts.values()[at].booking
      found = kitchen.shifts.values().first_where(it => it.booking == wanted)?.id
      kitchen = changed(kitchen, now, it => if found is some(id) {
        it.cancel(id)
      } else {
        _ = it.book(wanted) catch _ { 0 }
      })
    }
    :wait => {
      before = shown(kitchen)
      now = later(now, 2)
      settle(edit kitchen, now)
      expect shown(kitchen) == before
    }
  }

  for chore in switched {
    before = shown(kitchen)
    kitchen = changed(
      kitchen,
      now,
      it => it.set_done(chore.stay().shift.id, chore.tick(), not chore.is_done()),
    )

    // Ticking a job off moves nobody's work.
    if not chore.is_done() { expect shown(kitchen) == before }
  }

  switched.map(chore => chore.stay().shift.id)
}

test "whatever others change, a ticked job that's still due stays ticked with its owner" (
  acts: List<Act>,
  ryes_cleanup: UpTo7,
) {
  var kitchen = bakery(), now = at(5)
  kitchen.set_hours(ryes_shift, Hours { from: 360, to: 600, cleanup: 6 + 5 * ryes_cleanup })
  for act in acts {
    done = for_week(kitchen, march(1)).chores().filter(chore => chore.is_done())
    switched = act.make(edit kitchen, edit now)
    chores = for_week(kitchen, march(1)).chores()
    for was in done {
      owner = was.stay().shift
      if switched.has(owner.id) or kitchen.shifts.get(owner.id)?.booking != owner.booking {
        continue
      }

      still_due = chores.filter(
        it => it.tick() == was.tick()
          and (it.job.occasion == :deep or it.cause.shift.id == owner.id)
      )
      expect still_due.is_empty()
        or still_due.any(it => it.is_done() and it.stay().shift.id == owner.id)
    }
  }
}

test "ticking any of the sample's deep cleans moves nobody else's" {
  var kitchen = sample.around(march(1))
  before = shown(kitchen)
  deep_cleans = for_week(kitchen, march(1)).chores().filter(it => it.job.occasion == :deep)
  expect deep_cleans.size > 10
  for chore in deep_cleans {
    var alone = sample.around(march(1))
    tick(edit alone, chore.stay().shift.id, chore.thing.id, :deep)
    tick(edit kitchen, chore.stay().shift.id, chore.thing.id, :deep)
    expect shown(alone) == before and shown(kitchen) == before
  }
}

// `edited` is the id of the shift that the form is for, and any other id books a new one.
test "whatever a form holds and whenever, it foretells the jobs that saving it gives" (
  wish: Wish,
  edited: UpTo7,
  hours_later: UpTo7,
) {
  var kitchen = bakery(), now = at(6 + 2 * hours_later)
  kitchen.set_hours(ryes_shift, Hours { from: 360, to: 600, cleanup: 20 })
  settle(edit kitchen, now)

  // A form that's for a shift mostly keeps its tenant and its day.
  var booked = wish.booking()
  opened = copy kitchen.shifts.get(edited % 5)
  if opened is some(was) and edited < 5 {
    booked = Booking { ..booked, tenant: was.booking.tenant, day: was.booking.day }
  }

  form = Draft { ..Draft.of(Shift { id: 0, booking: booked }), shift: opened }
  forecast = form.forecast(kitchen, now) catch _ { return }
  saved = changed(kitchen, now, it => { form.save(edit it) })
  plan = for_week(saved, booked.day.monday())
  stay = plan.stays.first_where(it => it.shift.booking == booked) else panic("it's saved")
  given = plan.checklist(stay)
  expect forecast.jobs == given.size and forecast.minutes == total_minutes(given)
  unassigned = plan.unassigned().filter(it => it.cause == stay and it.job.occasion != :deep)
  expect forecast.minutes_over + forecast.minutes_late == total_minutes(unassigned)
}
