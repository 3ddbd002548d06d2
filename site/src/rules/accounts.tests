// Compares the sharing of deep cleans with a plain model, which calls none of the planner's code.
import ../helpers { Few, after_undo, booking, march }
import ./changes
import ./duties { Duty, Rule, Rules }
import ./hours { Now }
import ./kitchen { Booking, Kitchen }
import ./marks { Mark }
import ./outline { Item }
import ./settling

// A machine's id is its position here.
const deep_minutes: List<Int> = [10, 25, 10, 15]
const closing_minutes = 5

type Machine = Int where 0 <= it <= 3

// Each tenant comes on their own days, so every wish can be booked unless it's for the same day as
// another, and each closes what they use.
type Wish {
  tenant: Few,
  week: Few,
  is_later: Bool,
  length: Few,
  cleanup: Few,
  uses: (Machine, Machine),
}

fn Wish.day(self) -> Int {
  1 + 7 * @week + @tenant + if @is_later { 3 } else { 0 }
}

fn Wish.hours(self) -> Int { [1, 2, 4][@length] }

fn Wish.minutes_kept(self) -> Int { [15, 35, 60][@cleanup] }

fn Wish.has(self, machine: Int) -> Bool { @uses.0 == machine or @uses.1 == machine }

fn one_a_day(wishes: [Wish]) -> List<Wish> {
  var kept = List<Wish>()
  for wish in wishes {
    if not kept.any(other => other.day() == wish.day()) { kept.push(wish) }
  }

  kept
}

fn kitchen_for(wishes: [Wish]) -> Kitchen {
  var kitchen = Kitchen()
  wash = Rules { closing: :set(Duty { task: "Wash", minutes: closing_minutes }) }
  kitchen.put_item(Item { id: 9, kind: :room, name: "Bakery", rules: wash })
  for id, minutes in deep_minutes {
    rules = Rules { deep: :set(Duty { task: "Scrub", minutes }) }
    kitchen.put_item(Item { id, parent: 9, kind: :machine, name: "Machine", rules })
  }

  for id in 0..3 { kitchen.put_tenant(Tenant { id, name: "Tenant {id}" }) }
  for it in wishes {
    marks = [Mark { item: it.uses.0 }, Mark { item: it.uses.1 }]
    kitchen.book(booking(it.tenant, it.day(), 6, 6 + it.hours(), it.minutes_kept(), marks))
  }

  kitchen
}

// Returns each tenant's seconds of a deep clean. They're rounded in the order that they first came.
fn model_shares(shifts: [Wish], machine: Int) -> List<Int> {
  users = shifts.filter(it => it.has(machine))
  var seconds = List.filled(3, 0), hours_so_far = 0
  for tenant in Set.of(users.map(it => it.tenant)) {
    hours_so_far += users.filter(it => it.tenant == tenant).sum(it => it.hours())
    so_far = deep_minutes[machine] * 60 * hours_so_far / users.sum(it => it.hours())
    seconds[tenant] = so_far - seconds.sum()
  }

  seconds
}

// `days` has the day of each machine's deep clean, if it has an owner. The others are by tenant.
type ModelWeek { days: List<Int?>, share: List<Int>, given: List<Int> }

fn Wish.minutes_spare(self) -> Int {
  @minutes_kept() - closing_minutes * [0, 1, 2, 3].count(id => @has(id))
}

// Only those that fit in some shift count at first, and any that's crowded out stops counting.
fn model_week(shifts: [Wish], brought_forward: [Int]) -> ModelWeek {
  var counted = [0, 1, 2, 3].filter(
    id => shifts.any(it => it.has(id) and it.minutes_spare() >= deep_minutes[id])
  )
  loop {
    week = model_sharing(shifts, brought_forward, counted)
    if counted.all(id => week.days[id] is not none) { return week }
    counted.retain(id => week.days[id] is not none)
  }
}

fn model_sharing(shifts: [Wish], brought_forward: [Int], counted: [Int]) -> ModelWeek {
  var week = ModelWeek { days: [none, none, none, none], share: [0, 0, 0], given: [0, 0, 0] }
  var spare = shifts.map(it => it.minutes_spare())
  var owes = [0, 1, 2].map(
    tenant => brought_forward[tenant] + counted.sum(id => model_shares(shifts, id)[tenant])
  )

  // Those with the fewest users go first, and then the longest.
  machines =
    [0, 1, 2, 3].sorted_by(id => (model_shares(shifts, id).count(it => it > 0), -deep_minutes[id]))
  for id in machines {
    var best: (Int, Int, Int)? = none
    for at, it in shifts {
      if not it.has(id) or spare[at] < deep_minutes[id] { continue }
      owed = owes[it.tenant]

      // It goes to whoever owes the most, then to whoever has the most time, and then to the first.
      if best is some(found) and (owed, spare[at]) <= (found.0, found.1) { continue }
      best = (owed, spare[at], at)
    }

    (_, _, at) = best else continue
    spare[at] -= deep_minutes[id]
    week.days[id] = shifts[at].day()
    week.given[shifts[at].tenant] += deep_minutes[id] * 60
    if counted.has(id) { owes[shifts[at].tenant] -= deep_minutes[id] * 60 }
    for tenant, seconds in model_shares(shifts, id) { week.share[tenant] += seconds }
  }

  week
}

fn expect_as_modeled(kitchen: Kitchen, wishes: [Wish], today: Int) {
  var balances = List.filled(3, 0)
  for week in 0..3 {
    shifts = wishes.filter(it => it.week == week).sorted_by(it => it.day())
    model = model_week(shifts, balances)
    planned = plan.for_week(kitchen, march(1 + 7 * week))
    for id, day in model.days {
      found = planned.chores().filter(it => it.job.occasion == :deep and it.thing.id == id)
      expect found.size <= 1 and found.first()?.slot?.owner.shift.booking.day == day.map(march)

      // It falls due from its last user, until a shift has left with it.
      last_use = shifts.last_where(it => it.has(id)).map(it => it.day())
      cause = if day is some(done) and done < today { day } else { last_use }
      expect found.first()?.cause.shift.booking.day == cause.map(march)
    }

    for id, tenant in kitchen.tenants {
      brought_forward = balances[id]
      balances[id] += model.share[id] - model.given[id]
      expect account(planned, tenant) == Account {
        id,
        name: tenant.name,
        minutes_in: shifts.filter(it => it.tenant == id).sum(it => it.hours() * 60),
        brought_forward,
        share: model.share[id],
        given: model.given[id],
        balance: balances[id],
      }
    }
  }
}

test "deep cleans and accounts agree with a plain model, however many weeks have been settled" (
  wishes: List<Wish>,
) {
  booked = one_a_day(wishes)
  kitchen = kitchen_for(booked)
  expect_as_modeled(kitchen, booked, 1)
  for day in [4, 11, 22] {
    var settled = copy kitchen
    settling.settle(edit settled, Now { day: march(day) })
    expect_as_modeled(settled, booked, day)
  }
}

fn with_deep_clean(take kitchen: Kitchen, machine: Int, rule: Rule) -> Kitchen {
  item = copy kitchen.outline.item(machine) else panic("it's a machine")
  kitchen.put_item(Item { ..item, rules: Rules { deep: rule } }) catch _ { panic("it has a place") }
  kitchen
}

// Each is a deep clean's machine, the shift of the tenant who has it, and its start.
fn tenants_deep_cleans(kitchen: Kitchen) -> List<(Int, Int, Int)> {
  chores = [1, 8, 15].flat_map(monday => plan.for_week(kitchen, march(monday)).chores())
  given = chores.filter(it => it.job.occasion == :deep and not it.is_with_staff())
  given.filter_map(it => it.slot.map(slot => (it.thing.id, slot.owner.shift.id, slot.start)))
}

test "while nobody has time for a deep clean, the others go just where they would without it" (
  wishes: List<Wish>,
  machine: Machine,
) {
  kitchen = kitchen_for(one_a_day(wishes))
  too_long = with_deep_clean(kitchen, machine, :set(Duty { task: "Scrub", minutes: 56 }))
  without = with_deep_clean(kitchen, machine, :exempt)
  expect tenants_deep_cleans(too_long) == tenants_deep_cleans(without)
}

// Tenants 0 and 1 have 20 minutes each, and take 10 apiece before machine 3's turn, which needs 15.
// If that counted, tenant 0 would owe the most, and would have machine 0.
test "a deep clean that the others crowd out counts for nobody either" {
  var kitchen = kitchen_for([])
  all = [0, 2, 3].map(item => Mark { item })
  kitchen.book(booking(0, 1, 6, 8, 35, all))
  kitchen.book(booking(1, 2, 6, 9, 35, all))
  kitchen.book(booking(0, 3, 6, 12, 5, [Mark { item: 3 }]))
  kitchen.book(booking(2, 4, 6, 7, 5, [Mark { item: 3 }]))
  expect tenants_deep_cleans(kitchen) == [(2, 1, 465), (0, 2, 520)]
}

type Day = Int where 1 <= it <= 7

// It uses three of the machines, and has time for only one or two of their deep cleans.
type Rush { tenant: Few, day: Day, length: Machine, spare: Machine, skips: Machine }

fn Rush.booking(self) -> Booking {
  marks = [Mark { item: 9 }, Mark { item: @skips, is_used: false }]
  booking(@tenant, @day, 6, 7 + @length, 25 + 5 * @spare, marks)
}

type Act = book(Rush) | tick(Machine) | let_go(Machine) | book_staff(Few) | wait | wait_and_undo
type Rushes = List<Rush> where it.size <= 8
type Acts = List<Act> where it.size <= 8

fn Act.make(self, edit kitchen: Kitchen, today: Int) {
  chores = plan.for_week(kitchen, march(1)).chores().filter(it => it.job.occasion == :deep)
  match self {
    :book(rush) => kitchen.book(rush.booking())
    :tick(line) => if chores.get(line) is some(it) { it.set_done(edit kitchen, true) }
    :let_go(line) => if chores.get(line) is some(it) { kitchen.set_let_go([it.job_id()], true) }
    :book_staff(later) => kitchen.book(booking(3, today + later, 12, 13, 60, []))
    :wait | :wait_and_undo => {}
  }
}

fn expect_only_bookings_to_move_them(rushes: [Rush], acts: [Act]) {
  var kitchen = kitchen_for([]), day = 1
  kitchen.put_tenant(Tenant { id: 3, name: "Sam", is_staff: true })
  for rush in rushes {
    _ = kitchen.book(rush.booking()) catch _ { continue }
  }

  for act in acts {
    before = copy kitchen
    if act is :wait | :wait_and_undo { day += 1 }
    now = Now { day: march(day) }
    settling.settle(edit kitchen, now)
    kitchen = changes.changed(kitchen, now, it => act.make(edit it, day) catch _ {})
    if act is :wait_and_undo { kitchen = after_undo(before, kitchen, now) }
    if act is not :book(_) {
      expect tenants_deep_cleans(kitchen) == tenants_deep_cleans(before)
    }
  }
}

test "neither the clock, a tick, staff nor letting a job go moves a tenant's deep clean" (
  rushes: Rushes,
  acts: Acts,
) {
  expect_only_bookings_to_move_them(rushes, acts)
}

// Shared afresh once Monday's shift is settled, this week would move Tuesday's to Thursday.
test "nor do they in a week where the sharing decides which deep cleans fit" {
  rushes = [
    (0, 1, 1, 2, 0), (2, 2, 1, 0, 0), (1, 3, 0, 0, 2), (0, 4, 0, 0, 0), (0, 5, 1, 2, 2),
  ].map(((tenant, day, length, spare, skips)) => Rush { tenant, day, length, spare, skips })
  expect_only_bookings_to_move_them(rushes, [each(Act.wait, Act.tick(0), Act.wait_and_undo)])
}
