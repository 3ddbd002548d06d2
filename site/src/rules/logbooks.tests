// Staff in the bakery that was planned by hand, as the clock goes on and plans change.
import json
import ../helpers {
  after_undo, at, bakery, booking, change, crumbs_shift, march, owls_shift, ryes_shift, sam_id,
}
import ./bills
import ./duties { Duty, Rules }
import ./hours { Hours, clock }
import ./kitchen { Tenant }
import ./marks { Mark }
import ./outline { Item }
import ./plan
import ./settling
import ./warnings

const sams_shift = 5

fn between(from: Int, to: Int, cleanup: Int) -> Hours {
  Hours { from: from * 60, to: to * 60, cleanup }
}

// Owl's floor is unassigned when they leave at 20:00, so Sam has it if they're in after that.
fn with_sam(from: Int, to: Int) -> Kitchen {
  var kitchen = bakery()
  kitchen.put_tenant(Tenant { id: sam_id, name: "Sam", is_staff: true })
  change(edit kitchen, at(9), it => { it.book(booking(sam_id, 1, from, to, (to - from) * 60, [])) })
  kitchen
}

fn week_at(take kitchen: Kitchen, now: Now) -> plan.Plan {
  settling.settle(edit kitchen, now)
  plan.for_week(kitchen, march(1))
}

fn list_of(id: Int, kitchen: Kitchen, now: Now) -> List<Text> {
  week = week_at(kitchen, now)
  week.checklist(week.stays.first_where(it => it.shift.id == id) else return []).map(it => {
    "{clock(it.slot?.start else 0)} {it.thing.item.name}{if it.is_done() { ", done" } else { "" }}"
  })
}

fn tick_all(edit kitchen: Kitchen, now: Now, is_done: Bool = true) {
  for chore in week_at(kitchen, now).staffed() {
    change(edit kitchen, now, it => chore.set_done(edit it, is_done))
  }
}

fn owls_bill(kitchen: Kitchen, now: Now) -> Int {
  bills.minutes_billed(week_at(kitchen, now), kitchen.tenant(3))
}

test "a tie goes to the staff shift that was booked first, though the other starts earlier" {
  var kitchen = with_sam(20, 21)
  kitchen.put_tenant(Tenant { id: 5, name: "Ana", is_staff: true })
  kitchen.book(booking(5, 1, 19, 21, 120, []))
  expect list_of(sams_shift, kitchen, at(9)) == ["20:00 Floor"]
}

test "a job that's ticked early keeps its owner and time, until it's unticked" {
  var kitchen = with_sam(21, 22)
  tick_all(edit kitchen, at(9))
  change(edit kitchen, at(9), it => it.set_hours(sams_shift, between(20, 22, 120)))
  change(edit kitchen, at(9), it => it.set_hours(owls_shift, between(17, 20, 21)))
  expect list_of(sams_shift, kitchen, at(9)) == ["21:00 Floor, done"]
  expect list_of(owls_shift, kitchen, at(9)).size == 2 and owls_bill(kitchen, at(23)) == 10
  tick_all(edit kitchen, at(9), is_done: false)
  expect list_of(sams_shift, kitchen, at(9)).is_empty()
    and list_of(owls_shift, kitchen, at(9)).size == 3
}

test "a job that's ticked early goes once it isn't due, and its tick counts if it comes back" {
  var kitchen = with_sam(22, 23)
  tick_all(edit kitchen, at(9))
  change(edit kitchen, at(9), it => { it.book(booking(1, 1, 20, 21, 60, [Mark { item: 5 }])) })
  expect list_of(sams_shift, kitchen, at(23)).is_empty()
  change(edit kitchen, at(9), it => it.cancel(6))
  expect list_of(sams_shift, kitchen, at(9)) == ["22:00 Floor, done"]
}

test "a job is kept from the minute after its start, and its tenant can't take it back then" {
  for (minute, expected) in [(0, 0), (1, 10)] {
    var kitchen = with_sam(20, 21)
    change(edit kitchen, at(20, minute), it => it.set_hours(owls_shift, between(17, 20, 21)))
    expect owls_bill(kitchen, at(21)) == expected
    expect list_of(owls_shift, kitchen, at(21)).size + list_of(sams_shift, kitchen, at(21)).size
      == 3
  }
}

test "a job that its shift's hours no longer hold is lost, and doesn't return to the past" {
  var kitchen = with_sam(20, 23)
  change(edit kitchen, at(21), it => it.set_hours(sams_shift, between(22, 23, 60)))
  expect list_of(sams_shift, kitchen, at(21)) == ["22:00 Floor"]
  change(edit kitchen, at(21), it => it.set_hours(sams_shift, between(20, 23, 180)))
  expect list_of(sams_shift, kitchen, at(21)) == ["21:00 Floor"]
}

test "a shift that's over takes no job that falls due later, until it's changed" {
  var kitchen = with_sam(14, 15)
  change(edit kitchen, at(16), it => it.cancel(owls_shift))
  expect list_of(sams_shift, kitchen, at(16)).is_empty()
  change(edit kitchen, at(16), it => it.set_hours(sams_shift, between(14, 15, 60)))
  expect list_of(sams_shift, kitchen, at(16)).is_empty()
  change(edit kitchen, at(16), it => it.set_hours(sams_shift, between(14, 16, 120)))
  expect list_of(sams_shift, kitchen, at(16)) == ["14:00 Floor", "14:10 Mixer", "14:14 Guard"]
}

test "a wash that was done before its tenant's new end is lost with its tick, and warns again" {
  for from in [6, 10] {
    var kitchen = with_sam(10, 11)
    change(edit kitchen, at(9), it => it.set_hours(ryes_shift, between(6, 10, 0)))
    tick_all(edit kitchen, at(10, 20))
    expect warnings.raised_in(week_at(kitchen, at(10, 20))).is_empty()
    later = Hours { from: from * 60 + 15, to: 630, cleanup: 0 }
    change(edit kitchen, at(10, 20), it => it.set_hours(ryes_shift, later))
    expect list_of(sams_shift, kitchen, at(10, 20)).has("10:30 Mixer")
    expect warnings.raised_in(week_at(kitchen, at(10, 20))).size == 2
  }
}

test "a kept job goes with the shift that it came from, whose id may be used again" {
  var kitchen = with_sam(22, 23)
  late = booking(1, 1, 20, 21, 4, [Mark { item: 5 }])
  change(edit kitchen, at(9), it => { it.book(late) })
  tick_all(edit kitchen, at(23))
  expect list_of(sams_shift, kitchen, at(23)) == ["22:00 Floor, done"]
  change(edit kitchen, at(23), it => it.cancel(6))
  change(edit kitchen, at(23), it => { it.book(late) })
  expect list_of(sams_shift, kitchen, at(23)).is_empty()
}

test "a job that staff began after its tenant left stays unbilled when that shift is corrected" {
  var kitchen = with_sam(14, 15)
  change(edit kitchen, at(14), it => it.cancel(owls_shift))
  change(edit kitchen, at(16), it => it.set_hours(crumbs_shift, between(11, 13, 0)))
  expect list_of(sams_shift, kitchen, at(16)) == ["14:00 Floor", "14:10 Mixer", "14:14 Guard"]
  expect bills.minutes_billed(week_at(kitchen, at(16)), kitchen.tenant(2)) == 0
}

test "a job that would fit as its shift ends isn't overflow, though staff had ticked it" {
  var kitchen = with_sam(21, 22)
  tick_all(edit kitchen, at(9))
  change(edit kitchen, at(9), it => it.set_hours(owls_shift, between(17, 20, 21)))
  tick_all(edit kitchen, at(20), is_done: false)
  expect list_of(sams_shift, kitchen, at(20)) == ["21:00 Floor"] and owls_bill(kitchen, at(20)) == 0
}

test "overflow that an earlier version saved as unbilled is billed" {
  var kitchen = with_sam(20, 21)
  settling.settle(edit kitchen, at(22))
  saved = json.encode(kitchen).replace(`"is_billed":true`, `"is_billed":false`)
  expect saved != json.encode(kitchen) and owls_bill(json.decode<Kitchen>(saved), at(22)) == 10
}

test "a kept deep clean stays with staff though a tenant gains time, or nobody uses its thing" {
  var kitchen = with_sam(14, 15)
  change(edit kitchen, at(9), it => it.set_hours(ryes_shift, between(6, 10, 20)))
  change(edit kitchen, at(15), it => it.set_hours(owls_shift, between(17, 20, 60)))
  expect list_of(sams_shift, kitchen, at(15)) == ["14:00 Mixer"]
  expect week_at(kitchen, at(15)).chores().count(it => it.job.occasion == :deep) == 1
  for id in [owls_shift, ryes_shift, crumbs_shift] {
    change(edit kitchen, at(15), it => it.cancel(id))
  }

  expect list_of(sams_shift, kitchen, at(15)) == ["14:00 Mixer"]
}

test "a kept job that an edited duty pushes out comes back with the old duty" {
  var kitchen = with_sam(20, 21)
  floor = copy kitchen.outline.item(6) else panic("it has a floor")
  slow = Rules { ..floor.rules, closing: :set(Duty { task: "Mop", minutes: 61 }) }
  change(edit kitchen, at(20, 30), it => it.put_item(Item { ..floor, rules: slow }))
  expect list_of(sams_shift, kitchen, at(22)).is_empty()
  change(edit kitchen, at(22), it => it.put_item(floor))
  expect list_of(sams_shift, kitchen, at(22)) == ["20:00 Floor"]
}

test "a job that Undo gives back to the shift that began it first leaves the other for good" {
  var kitchen = with_sam(20, 21)
  kitchen.put_tenant(Tenant { id: 5, name: "Ana", is_staff: true })
  change(edit kitchen, at(20, 5), it => { it.book(booking(5, 1, 20, 21, 60, [])) })
  var undone = copy kitchen
  change(edit kitchen, at(20, 5), it => it.cancel(sams_shift))
  settling.settle(edit kitchen, at(20, 10))
  expect list_of(6, kitchen, at(20, 10)) == ["20:05 Floor"]
  undone = after_undo(undone, kitchen, at(20, 10))
  expect list_of(sams_shift, undone, at(20, 10)) == ["20:00 Floor"]
  change(edit undone, at(20, 10), it => it.cancel(sams_shift))
  expect list_of(6, undone, at(20, 10)) == ["20:10 Floor"]
}

test "a staff shift opens again if the clock is put back" {
  var kitchen = with_sam(20, 21)
  settling.settle(edit kitchen, at(22))
  change(edit kitchen, at(19), it => it.set_hours(owls_shift, between(17, 20, 21)))
  expect list_of(sams_shift, kitchen, at(19)).is_empty()
}

test "a kitchen that was saved before there were staff opens with none" {
  saved = json.encode(bakery()).replace(`,"is_staff":false`, "")
  expect not saved.contains("staff") and not saved.contains("logbook")
  expect json.decode<Kitchen>(saved) == bakery()
}

fn let_go_at(kitchen: Kitchen, now: Now) -> List<Text> {
  week_at(kitchen, now).chores().filter(it => it.is_let_go).map(it => it.thing.item.name)
}

fn set_all_let_go(edit kitchen: Kitchen, now: Now, is_let_go: Bool) {
  jobs = week_at(kitchen, now).unassigned().map(it => it.job_id())
  change(edit kitchen, now, it => it.set_let_go(jobs, is_let_go))
}

test "a kept job that's let go while it's pushed out only comes back once it's brought back" {
  var kitchen = with_sam(20, 21)
  floor = copy kitchen.outline.item(6) else panic("it has a floor")
  slow = Rules { ..floor.rules, closing: :set(Duty { task: "Mop", minutes: 61 }) }
  change(edit kitchen, at(20, 30), it => it.put_item(Item { ..floor, rules: slow }))
  set_all_let_go(edit kitchen, at(20, 30), true)
  change(edit kitchen, at(22), it => it.put_item(floor))
  expect list_of(sams_shift, kitchen, at(22)).is_empty() and owls_bill(kitchen, at(22)) == 0
  expect let_go_at(kitchen, at(22)) == ["Floor"]
  var undone = copy kitchen
  set_all_let_go(edit kitchen, at(22), false)
  expect list_of(sams_shift, kitchen, at(22)) == ["20:00 Floor"]
  undone = after_undo(undone, kitchen, at(22))
  expect let_go_at(undone, at(22)) == ["Floor"]
}

test "a job that's brought back isn't put at a time that has passed" {
  var kitchen = with_sam(14, 15)
  set_all_let_go(edit kitchen, at(9), true)
  change(edit kitchen, at(9), it => it.set_hours(sams_shift, between(20, 21, 60)))
  set_all_let_go(edit kitchen, at(20, 30), false)
  expect list_of(sams_shift, kitchen, at(20, 30)) == ["20:30 Floor"]
}

// In each case Owl ends up just as they were booked, and with the same id.
test "the choice goes with its shift, its day, its tenant or its thing, as a tick does" {
  var kitchen = bakery()
  booked = copy kitchen.shifts.get(owls_shift)?.booking else panic("it's booked")
  floor = copy kitchen.outline.item(6) else panic("it has a floor")
  kitchen.cancel(owls_shift)
  id = kitchen.book(booked)
  set_all_let_go(edit kitchen, at(9), true)
  change(edit kitchen, at(9), it => it.set_hours(id, between(16, 20, 15)))
  expect let_go_at(kitchen, at(9)) == ["Floor"]

  match each("shift", "day", "tenant", "thing") {
    "shift" => change(edit kitchen, at(9), it => it.cancel(id))
    "day" => change(edit kitchen, at(9), it => it.rebook(id, Booking { ..booked, day: march(3) }))
    "tenant" => change(edit kitchen, at(9), it => it.rebook(id, Booking { ..booked, tenant: 1 }))
    else => change(edit kitchen, at(9), it => it.remove_branch(floor.id))
  }

  change(edit kitchen, at(9), it => {
    it.put_item(floor)
    if it.shifts.has(id) { it.rebook(id, booked) } else { it.book(booked) }
  })

  expect week_at(kitchen, at(9)).unassigned().map(it => it.id()) == ["closing-6-{id}"]
  expect kitchen.let_go.is_empty()
}

test "a kitchen that was saved before jobs could be let go opens with none" {
  saved = json.encode(bakery()).replace(`,"let_go":[]`, "")
  expect not saved.contains("let_go") and json.decode<Kitchen>(saved) == bakery()
}
