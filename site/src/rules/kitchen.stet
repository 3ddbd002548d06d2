// All that's saved about a kitchen, and the changes that people can make to it.
import json { Json }
import time { Date }
import unicode
import ./duties { Minutes, Occasion }
import ./hours { Hours, Now, Time }
import ./marks { Mark }
import ./moving { Marking }
import ./outline { Entry, Item, Outline }

pub const color_count = 8

pub type Color = Int where 0 <= it < color_count

// Staff are kept among the tenants, since their names and shifts follow the same rules.
pub data Tenant is Json {
  key id: Int,
  name: Text,
  color: Color = 0,
  is_allergen_free: Bool = false,
  is_staff: Bool = false,
}

// What a tenant says about one stay in the kitchen.
pub data Booking is Json { tenant: Int, day: Date, hours: Hours, marks: List<Mark> }

pub fn Booking.is_over(self, now: Now) -> Bool {
  @day < now.day or (@day == now.day and @hours.to <= now.time)
}

pub fn Booking.is_same_stay(self, other: Booking) -> Bool {
  @tenant == other.tenant and @day == other.day
}

// A staff shift is all for cleaning. It marks nothing, so staff are never a thing's users.
fn Booking.suits(self, person: Tenant) -> Bool {
  not person.is_staff or (@marks.is_empty() and @hours.cleanup == @hours.to - @hours.from)
}

pub data Tick is Json { thing: Int, occasion: Occasion }

// Names a job from any week. `shift` is the one that made it fall due, and none for a deep clean.
pub data JobId is Json { monday: Date, shift: Int?, thing: Int, occasion: Occasion }

// A job on a finished checklist, with the minutes that it had as its shift ended. A kitchen that
// was saved before those were kept has none, until `record_minutes` fills them in.
pub data Listed is Json { thing: Int, occasion: Occasion, minutes: Minutes? = none }

pub fn Listed.tick(self) -> Tick { Tick { thing: @thing, occasion: @occasion } }

// A shift's jobs as they stood when it ended: those that it had, and those that didn't fit.
pub data Finished is Json { checklist: List<Listed>, overflow: List<Tick> }
  where checklist.all(job => checklist.count(other => other.tick() == job.tick()) == 1)

// A job that stays at its time in a staff shift. It's kept once its start has passed, whether or
// not it's still due. Until then it's only held because it's ticked. `was_billed` is its bill as
// that stood when it was saved.
pub data Held { job: JobId, start: Time, was_billed: Bool, is_kept: Bool }
Held is Json { was_billed as "is_billed" }

// What a staff shift has done so far. It takes no other job before `open_from`.
pub data Logbook is Json { open_from: Time = 0, held: List<Held> = [], done: List<JobId> = [] }

pub data Shift {
  key id: Int,
  booking: Booking,
  done: List<Tick> = [],
  // Once it's over or has a tick, these are the only things that it deep cleans.
  locked_deep_cleans: List<Int>? = none,
  finished: Finished? = none,
  // Only a staff shift has one, which takes the place of its ticks and its finished checklist.
  logbook: Logbook? = none,
}

Shift is Json { locked_deep_cleans as "settled" }

pub fn Shift.log(self) -> Logbook { @logbook else Logbook {} }

// How a week's deep cleans were shared. Both fields have the ids of things.
pub data Sharing {
  // The deep cleans that are charged to nobody while the others are given out. One may have gone to
  // a tenant after all.
  uncounted: Set<Int> = Set(),
  // Those of them that no tenant ended up with. If a change alters these, the week is shared
  // afresh.
  without_tenant: Set<Int> = Set(),
}

Sharing is Json { without_tenant as "left_out" }

pub type Refusal =
  | blank_name
  | name_taken
  | name_taken_by_staff
  | role_switched
  | double_booked(Hours)
  | staff_double_booked(Hours)
  | not_all_cleaning
  | misplaced
  | gone
  | changed

// The first three fields have no default, so that some other JSON file is never taken for an empty
// kitchen.
pub type Kitchen {
  pub readonly outline: Outline,
  pub readonly tenants: Map<Int, Tenant>,
  pub readonly shifts: Map<Int, Shift>,
  // The jobs that the manager has let go. Each stays here while a tenant has it, or it isn't due.
  pub readonly let_go: Set<JobId> = Set(),
  // By each week's Monday. It's saved as shifts are settled, since working it out again with fewer
  // shifts to choose from could move a deep clean, though only the clock or a tick had changed.
  pub readonly sharings: Map<Date, Sharing> = Map(),
}
  claim every id, tenant in @tenants { tenant.id == id }
  claim every id, shift in @shifts { shift.id == id and @tenants.has(shift.booking.tenant) }
  claim every _, shift in @shifts {
    if @tenants.get(shift.booking.tenant) is some(person) { shift.booking.suits(person) }
  }
  // No tenant has two shifts at once, so their checklists never overlap either.
  // allow(slow-guard): A busy kitchen has about a thousand shifts in a year.
  claim every i, a in @shifts {
    every j, b in @shifts { i == j or are_apart(a.booking, b.booking) }
  }
  // No change, even one that's added later, touches a finished checklist unless it changes that
  // shift's own booking. The three that are left out have claims of their own.
  claim every pub method except [finish, record_minutes, remove_branch] {
    every id, was in old @shifts {
      if was.finished is not none
          and @shifts.get(id) is some(shift)
          and shift.booking == was.booking {
        shift.finished == was.finished
      }
    }
  }
  // A checklist is read by the outline, which a change to a shift or a tenant leaves alone.
  claim every pub method except [put_item, move_item, remove_branch] {
    identical(@outline, old @outline)
  }
  // No other change lets a job go or brings one back, so copying a week copies no choice.
  claim every pub method except [set_let_go] { identical(@let_go, old @let_go) }

pub Kitchen is Json

fn are_apart(a: Booking, b: Booking) -> Bool {
  a.tenant != b.tenant or a.day != b.day or a.hours.to <= b.hours.from or b.hours.to <= a.hours.from
}

spec fn Kitchen.has_other_shifts_of(self, was: Kitchen, changed: Int) -> Bool {
  every id: Int { id == changed or @shifts.get(id) == was.shifts.get(id) }
}

pub fn Kitchen.new() -> Kitchen {
  Kitchen { outline: Outline.empty(), tenants: Map(), shifts: Map() }
}

pub fn Kitchen.tenant(self, id: Int) -> Tenant { @tenants.get(id) else panic("no such tenant") }

// A form makes one of these two checks before it saves or removes what it opened. Another tab may
// have changed that meanwhile, or removed it and given its id to something else.
pub fn Kitchen.check_tenant(self, opened: Tenant) {
  claim succeeds == (@tenants.get(opened.id) == opened)

  tenant = @tenants.get(opened.id) else fail Refusal.gone
  if tenant != opened { fail Refusal.changed }
}

pub fn Kitchen.check_booking(self, opened: Shift) {
  claim succeeds == (@shifts.get(opened.id)?.booking == opened.booking)

  shift = @shifts.get(opened.id) else fail Refusal.gone
  if shift.booking != opened.booking { fail Refusal.changed }
}

fn unused_id(ids: [Int]) -> Int { (ids.max() else 0) + 1 }

fn tidy_name(name: Str) -> Text {
  trimmed = unicode.trim(name)
  if trimmed.is_empty() { fail Refusal.blank_name }
  trimmed
}

// Returns a tenant who isn't in the kitchen yet, in the color that's least used.
pub fn Kitchen.blank_tenant(self) -> Tenant {
  colors = List.filled_by(color_count, color => color)
  color = colors.min_by(color => @tenants.count((_, tenant) => tenant.color == color)) else 0
  Tenant { id: unused_id(@tenants.keys()), name: "", color }
}

// Adds a tenant, or changes the one who has this id.
pub fn Kitchen.put_tenant(edit self, tenant: Tenant) {
  claim identical(@shifts, old @shifts)

  // Neither staff nor tenants can be turned into the other.
  claim every id, was in old @tenants { @tenants.get(id)?.is_staff == was.is_staff }

  if @tenants.get(tenant.id) is some(was) and was.is_staff != tenant.is_staff {
    fail Refusal.role_switched
  }

  name = tidy_name(tenant.name)
  key = unicode.name_key(name)
  for id, other in @tenants {
    if id == tenant.id or unicode.name_key(other.name) != key { continue }
    fail if other.is_staff { Refusal.name_taken_by_staff } else { Refusal.name_taken }
  }

  @tenants[tenant.id] = Tenant { ..tenant, name }
}

pub fn Kitchen.remove_tenant(edit self, id: Int) {
  claim every shift_id, was in old @shifts {
    if was.booking.tenant == id { not @shifts.has(shift_id) } else { @shifts.get(shift_id) == was }
  }

  @shifts.retain((_, shift) => shift.booking.tenant != id)
  _ = @tenants.swap_remove(id)
}

// Adds a shift, and returns its id.
pub fn Kitchen.book(edit self, booking: Booking) -> ignorable Int {
  claim every id, was in old @shifts { @shifts.get(id) == was }
  claim if succeeds { @shifts.get(result)?.booking == booking }

  id = unused_id(@shifts.keys())
  @put_shift(Shift { id, booking })
  id
}

// A shift that goes to another tenant or another day starts over, with nothing done.
pub fn Kitchen.rebook(edit self, id: Int, booking: Booking) {
  claim @has_other_shifts_of(old self, id)
  claim if succeeds { @shifts.get(id)?.booking == booking }

  shift = @shifts.get(id) else fail Refusal.gone
  is_same_stay = booking.is_same_stay(shift.booking)
  @put_shift(if is_same_stay { shift.corrected(booking) } else { Shift { id, booking } })
}

pub fn Kitchen.set_hours(edit self, id: Int, hours: Hours) {
  claim @has_other_shifts_of(old self, id)
  claim if succeeds { @shifts.get(id)?.booking.hours == hours }

  shift = @shifts.get(id) else fail Refusal.gone
  @put_shift(shift.corrected(Booking { ..shift.booking, hours }))
}

// A finished shift has its jobs worked out again, but only if its booking really changes.
fn Shift.corrected(self, booking: Booking) -> Shift {
  if booking == @booking { self } else { Shift { ..self, booking, finished: none } }
}

fn Kitchen.put_shift(edit self, shift: Shift) {
  claim if fails { identical(self, old self) } else { @shifts.get(shift.id) == shift }
  claim @has_other_shifts_of(old self, shift.id) and identical(@outline, old @outline)

  // A shift is only refused if its tenant has gone, or is already in at that time, or if it's for
  // staff and isn't all for cleaning.
  claim succeeds
    == ((old @tenants).get(shift.booking.tenant) is some(person)
      and shift.booking.suits(person)
      and every id, other in old @shifts {
        id == shift.id or are_apart(other.booking, shift.booking)
      })

  booking = shift.booking
  person = @tenants.get(booking.tenant) else fail Refusal.gone
  if not booking.suits(person) { fail Refusal.not_all_cleaning }
  for id, other in @shifts {
    if id == shift.id or other.booking.tenant != booking.tenant { continue }
    if other.booking.day == booking.day and other.booking.hours.overlaps(booking.hours) {
      if person.is_staff { fail Refusal.staff_double_booked(other.booking.hours) }
      fail Refusal.double_booked(other.booking.hours)
    }
  }

  @shifts[shift.id] = shift
}

pub fn Kitchen.cancel(edit self, id: Int) {
  claim @has_other_shifts_of(old self, id) and not @shifts.has(id)

  _ = @shifts.swap_remove(id)
}

// Returns the shifts of the week that begins on `monday`, earliest first.
pub fn Kitchen.week(self, monday: Date) -> List<Shift> {
  claim is_permutation(
    result,
    @shifts.values().filter(shift => shift.booking.day.monday() == monday),
  )

  var found = List<Shift>()
  for _, shift in @shifts {
    if shift.booking.day.monday() == monday { found.push(shift) }
  }

  found.sorted_by(shift => (shift.booking.day, shift.booking.hours.from, shift.id))
}

// Books one week's shifts again in another week, and passes over any whose tenant is already in
// then.
pub fn Kitchen.repeat_week(edit self, source: Date, target: Date) {
  claim every id, was in old @shifts { @shifts.get(id) == was }

  for shift in @week(source) {
    day = target.plus_days(shift.booking.day.weekday() - 1) else continue
    _ = @book(Booking { ..shift.booking, day }) catch _ { continue }
  }
}

pub fn Kitchen.set_done(edit self, id: Int, tick: Tick, is_done: Bool) {
  claim @has_other_shifts_of(old self, id)
  claim if (old @shifts).get(id) is some(was) {
    @shifts.get(id) is some(shift) and shift == Shift { ..was, done: shift.done }
  }

  var shift = copy @shifts.get(id) else fail Refusal.gone
  shift.done.retain(other => other != tick)
  if is_done { shift.done.push(tick) }
  @shifts[id] = shift
}

pub fn Kitchen.set_staff_done(edit self, id: Int, job: JobId, is_done: Bool) {
  claim @has_other_shifts_of(old self, id)

  var log = (@shifts.get(id) else fail Refusal.gone).log()
  log.done.retain(other => other != job)
  if is_done { log.done.push(job) }
  @set_log(id, log)
}

pub fn Kitchen.set_log(edit self, id: Int, log: Logbook) {
  claim @has_other_shifts_of(old self, id) and identical(@tenants, old @tenants)
  claim @shifts.get(id) == (old @shifts).get(id).map(was => Shift { ..was, logbook: log })

  if edit @shifts.get(id) is some(shift) { shift.logbook = log }
}

pub fn Kitchen.set_let_go(edit self, jobs: [JobId], is_let_go: Bool) {
  claim identical(@shifts, old @shifts) and identical(@tenants, old @tenants)
  claim every job: JobId {
    @let_go.has(job) == if jobs.has(job) { is_let_go } else { (old @let_go).has(job) }
  }

  if is_let_go { @let_go.extend(jobs) } else { @let_go.retain(job => not jobs.has(job)) }
}

pub fn Shift.has_begun(self, now: Now) -> Bool { @booking.is_over(now) or not @done.is_empty() }

// Passing none unlocks them.
pub fn Kitchen.lock_deep_cleans(edit self, id: Int, deep_cleans: List<Int>?) {
  claim @has_other_shifts_of(old self, id) and identical(@tenants, old @tenants)
  claim @shifts.get(id)
    == (old @shifts).get(id).map(was => Shift { ..was, locked_deep_cleans: deep_cleans })

  if edit @shifts.get(id) is some(shift) { shift.locked_deep_cleans = deep_cleans }
}

pub fn Kitchen.finish(edit self, id: Int, finished: Finished?) {
  claim @has_other_shifts_of(old self, id) and identical(@tenants, old @tenants)
  claim @shifts.get(id) == (old @shifts).get(id).map(was => Shift { ..was, finished })

  if edit @shifts.get(id) is some(shift) { shift.finished = finished }
}

// Gives each job on a finished checklist that has no minutes those of today's outline.
pub fn Kitchen.record_minutes(edit self) {
  claim every id, was in old @shifts {
    @shifts.get(id) is some(shift) and gains_only_minutes(was, shift)
  }

  entries = @outline.entries()
  ids = @shifts.keys()
  for at, id in ids {
    invariant every i, other in ids {
      (old @shifts).get(other) is some(was)
        and @shifts.get(other) is some(shift)
        and if i < at { gains_only_minutes(was, shift) } else { shift == was }
    }

    if edit @shifts.get(id) is some(shift) { shift.record_minutes(entries) }
  }
}

fn Shift.record_minutes(edit self, entries: [Entry]) {
  claim gains_only_minutes(old self, self)

  if edit @finished is some(finished) and finished.checklist.any(job => job.minutes is none) {
    finished.checklist = finished.checklist.map(job => {
      duty = entries.first_where(entry => entry.id == job.thing)?.rules.duty(job.occasion)
      Listed { ..job, minutes: if job.minutes is none { duty?.minutes } else { job.minutes } }
    })
  }
}

spec fn gains_only_minutes(was: Shift, shift: Shift) -> Bool {
  before = was.finished else return shift == was
  shift == Shift { ..was, finished: shift.finished }
    and shift.finished is some(after)
    and after.overflow == before.overflow
    and after.checklist.size == before.checklist.size
    and every i, job in before.checklist {
      after.checklist[i] == job or (job.minutes is none and after.checklist[i].tick() == job.tick())
    }
}

pub fn Kitchen.sharing(self, monday: Date) -> Sharing { @sharings.get(monday) else Sharing {} }

pub fn Kitchen.keep_sharing(edit self, monday: Date, sharing: Sharing) {
  claim identical(@shifts, old @shifts) and identical(@tenants, old @tenants)

  if sharing != @sharing(monday) { @sharings[monday] = sharing }
}

// For a version that Undo or Redo brings back. A shift that has ended since it was put aside keeps
// the checklist that it has in `present`, unless it's that shift's own booking that changes.
pub fn Kitchen.keep_finished(edit self, present: Kitchen) {
  claim every id, was in old @shifts {
    @shifts.get(id) is some(shift) and is_restored(was, shift, present, id, @outline)
  }

  items = @outline.items.map(item => item.id)
  unmoved = unmoved_items(@outline, present.outline)
  for id, ended in present.shifts {
    invariant every other, was in old @shifts {
      @shifts.get(other) is some(shift)
        and if _rest.has(other) {
          shift == was
        } else {
          is_restored(was, shift, present, other, @outline)
        }
    }

    if edit @shifts.get(id) is some(shift) {
      if ended.finished is none or shift.finished is not none { continue }
      prove shift.booking.within(unmoved).marks
        == shift.booking.marks.filter(mark => is_unmoved(mark.item, old @outline, present.outline))
      prove ended.booking.within(unmoved).marks
        == ended.booking.marks.filter(mark => is_unmoved(mark.item, old @outline, present.outline))
      if shift.booking.within(unmoved) != ended.booking.within(unmoved) { continue }
      shift.locked_deep_cleans = ended.locked_deep_cleans
      shift.finished = ended.finished
      shift.keep_only(items)
      monday = ended.booking.day.monday()
      @keep_sharing(monday, present.sharing(monday))
    }
  }
}

fn unmoved_items(first: Outline, second: Outline) -> List<Int> {
  claim every id: Int { result.has(id) == is_unmoved(id, first, second) }

  same = first.items.filter(a => second.items.any(b => b.id == a.id and b.parent == a.parent))
  same.map(item => item.id)
}

fn Booking.within(self, items: [Int]) -> Booking {
  Booking { ..self, marks: @marks.filter(mark => items.has(mark.item)) }
}

// Removing an item takes its marks with it, and moving one may give it a mark, but neither is a
// change to anyone's booking. So only the marks on items that both versions have in the same place
// can tell two bookings apart.
spec fn is_same_booking(a: Booking, b: Booking, first: Outline, second: Outline) -> Bool {
  a.tenant == b.tenant
    and a.day == b.day
    and a.hours == b.hours
    and a.marks.filter(mark => is_unmoved(mark.item, first, second))
      == b.marks.filter(mark => is_unmoved(mark.item, first, second))
}

spec fn is_unmoved(id: Int, first: Outline, second: Outline) -> Bool {
  any a in first.items {
    a.id == id and any b in second.items { b.id == id and b.parent == a.parent }
  }
}

spec fn is_restored(
  was: Shift,
  shift: Shift,
  present: Kitchen,
  id: Int,
  restored: Outline,
) -> Bool {
  items = restored.items.map(item => item.id)
  if present.shifts.get(id) is some(ended)
      and was.finished is none
      and is_same_booking(was.booking, ended.booking, restored, present.outline) {
    keeps_what_remains(ended, shift, items)
      and if ended.finished is not none { keeps_deep_cleans(ended, shift, items) }
  } else {
    shift == was
  }
}

pub fn Kitchen.unused_item_id(self) -> Int { unused_id(@outline.items.map(item => item.id)) }

// Adds an item, or changes the one that has this id.
pub fn Kitchen.put_item(edit self, item: Item) {
  claim identical(@shifts, old @shifts)

  named = Item { ..item, name: tidy_name(item.name) }
  @outline = @outline.including(named) else fail Refusal.misplaced
}

// The bookings' marks go with the item, unless it's automatic and so goes with its new place.
pub fn Kitchen.move_item(edit self, id: Int, parent: Int?, before: Int?) {
  // Nothing but its marks changes in any shift, so a finished checklist is kept.
  claim @shifts.size == old @shifts.size and every shift_id, was in old @shifts {
    @shifts.get(shift_id) is some(shift)
      and shift == Shift { ..was, booking: Booking { ..was.booking, marks: shift.booking.marks } }
  }

  // Each booking has marked just what it had. It uses the same machines too, unless it's a part
  // that has moved.
  claim if succeeds and (old @outline).item(id) is some(item) and not item.is_automatic {
    every shift_id, was in old @shifts {
      @shifts.get(shift_id) is some(shift)
        and moving.keeps_use(
          item,
          Marking { entries: (old @outline).entries(), marks: was.booking.marks },
          Marking { entries: @outline.entries(), marks: shift.booking.marks },
        )
    }
  }

  old_entries = @outline.entries()
  @outline = @outline.moved(id, parent, before) else fail Refusal.misplaced
  new_entries = @outline.entries()
  from = old_entries.first_where(entry => entry.id == id) else panic("it was there to move")
  to = new_entries.first_where(entry => entry.id == id) else panic("a move loses nothing")
  prove (old @outline).item(id) == from.item and to.item.is_automatic == from.item.is_automatic
  if to.item.is_automatic { return }
  ids = @shifts.keys()
  for at, shift_id in ids {
    invariant every i, other in ids {
      (old @shifts).get(other) is some(was)
        and @shifts.get(other) is some(shift)
        and shift == Shift { ..was, booking: Booking { ..was.booking, marks: shift.booking.marks } }
        and if i < at {
          moving.keeps_use(
            from.item,
            Marking { entries: old_entries, marks: was.booking.marks },
            Marking { entries: new_entries, marks: shift.booking.marks },
          )
        } else {
          shift == was
        }
    }

    if edit @shifts.get(shift_id) is some(shift) {
      kept = marks.after_move(shift.booking.marks, from, to)
      proof moving.keeps_its_users(
        old @outline,
        @outline,
        from.item,
        Marking { entries: old_entries, marks: shift.booking.marks },
        Marking { entries: new_entries, marks: kept },
      )
      shift.booking.marks = kept
    }
  }
}

// The shifts forget the branch too, since its ids may be used again.
pub fn Kitchen.remove_branch(edit self, branch: Int) {
  // A finished checklist loses the jobs of the items that have gone, and no others.
  claim every id, was in old @shifts {
    @shifts.get(id) is some(shift)
      and keeps_what_remains(was, shift, @outline.items.map(item => item.id))
  }

  @outline = @outline.without(branch)
  remaining = @outline.items.map(item => item.id)
  ids = @shifts.keys()
  for at, id in ids {
    invariant every i, other in ids {
      (old @shifts).get(other) is some(was)
        and @shifts.get(other) is some(shift)
        and if i < at { keeps_what_remains(was, shift, remaining) } else { shift == was }
    }

    if edit @shifts.get(id) is some(shift) { shift.keep_only(remaining) }
  }
}

spec fn keeps_what_remains(was: Shift, shift: Shift, items: [Int]) -> Bool {
  before = was.finished else return shift.finished is none
  shift.finished is some(after)
    and after.checklist == before.checklist.filter(job => items.has(job.thing))
}

spec fn keeps_deep_cleans(was: Shift, shift: Shift, items: [Int]) -> Bool {
  before = was.locked_deep_cleans else return shift.locked_deep_cleans is none
  shift.locked_deep_cleans is some(after) and after == before.filter(thing => items.has(thing))
}

fn Shift.keep_only(edit self, items: [Int]) {
  claim keeps_what_remains(old self, self, items) and keeps_deep_cleans(old self, self, items)
  claim @id == old @id and @booking == Booking { ..old @booking, marks: @booking.marks }

  @booking.marks.retain(mark => items.has(mark.item))
  @done.retain(tick => items.has(tick.thing))
  if edit @locked_deep_cleans is some(things) { things.retain(thing => items.has(thing)) }
  if edit @finished is some(finished) {
    finished.checklist.retain(job => items.has(job.thing))
    finished.overflow.retain(job => items.has(job.thing))
  }
}
