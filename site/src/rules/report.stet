// What the manager needs to hear about a week.
import ./bills { is_late }
import ./chores { Chore, total_minutes }
import ./hours { Now }
import ./kitchen { Finished, Tick }
import ./outline { Entry }
import ./plan { Plan }
import ./stays { Stay }

// A shift's own jobs that don't fit, or didn't as it ended, and are unassigned. `needed` is the
// cleaning time that would hold all its jobs, counting the overflow that staff have.
pub data Overflow { stay: Stay, chores: List<Chore>, needed: Int }

// The jobs that fell due from a shift after it had ended.
pub data Late { stay: Stay, chores: List<Chore> }

// Two tenants who have booked the same things for the same time.
pub data Clash { first: Stay, second: Stay, things: List<Entry> }

pub data Report {
  overflows: List<Overflow>,
  late: List<Late>,
  deep_cleans: List<Chore>,
  clashes: List<Clash>,
}

pub spec fn Report.chores(self) -> [Chore] {
  @overflows.flat_map(it => it.chores) + @late.flat_map(it => it.chores) + @deep_cleans
}

pub fn Report.of(week: Plan) -> Report {
  // Each unassigned job is reported exactly once, and nothing else is.
  claim is_permutation(result.chores(), week.unassigned())

  // A shift's own job is under that shift. It's put down to time just if it doesn't fit, or didn't
  // as the shift ended, and otherwise to the tenant's having left.
  claim every it in result.overflows { is_overflow(it, week) }
  claim every it in result.late { is_after_leaving(it) }
  claim every chore in result.deep_cleans { chore.job.occasion == :deep }

  unassigned = week.unassigned()
  prove every chore in unassigned {
    chore.cause.at < week.stays.size and week.stays[chore.cause.at] == chore.cause
  }

  var overflows = List<Overflow>(), late_jobs = List<Late>()
  for at, stay in week.stays {
    invariant every it in overflows { is_overflow(it, week) }
    invariant every it in late_jobs { is_after_leaving(it) }
    invariant is_permutation(
      overflows.flat_map(it => it.chores),
      unassigned.filter(
        chore => chore.cause.at < at and chore.job.occasion != :deep and not is_late(chore)
      ),
    )
    invariant is_permutation(
      late_jobs.flat_map(it => it.chores),
      unassigned.filter(chore => chore.cause.at < at and is_late(chore)),
    )

    if overflow(week, stay, unassigned) is some(it) { overflows.push(it) }
    if late(stay, unassigned) is some(it) { late_jobs.push(it) }
  }

  report = Report {
    overflows,
    late: late_jobs,
    deep_cleans: unassigned.filter(chore => chore.job.occasion == :deep),
    clashes: week.stays.flat_map(
      first => week.stays.filter_map(second => clash(week, first, second))
    ),
  }

  prove is_permutation(report.chores(), unassigned)
  report
}

spec fn is_overflow(it: Overflow, week: Plan) -> Bool {
  spare = week.rota.spare.get(it.stay.at) else return false
  it.needed
      == it.stay.shift.booking.hours.cleanup
        - spare
        + it.chores.sum(chore => Int(chore.job.duty.minutes))
        + week.staffed()
          .filter(chore => chore.is_billed() and chore.cause.at == it.stay.at)
          .sum(chore => Int(chore.job.duty.minutes))
    and every chore in it.chores {
      chore.cause == it.stay
        and chore.job.occasion != :deep
        and if it.stay.shift.finished is some(finished) {
          was_overflow(chore, finished)
        } else {
          chore.job.duty.minutes > spare
        }
    }
}

spec fn is_after_leaving(it: Late) -> Bool {
  it.stay.shift.finished is some(finished) and every chore in it.chores {
    chore.cause == it.stay and chore.job.occasion != :deep and not was_overflow(chore, finished)
  }
}

spec fn was_overflow(chore: Chore, finished: Finished) -> Bool {
  job = Tick { thing: chore.thing.id, occasion: chore.job.occasion }
  finished.overflow.has(job) and every it in finished.checklist { it.tick() != job }
}

pub fn Report.unassigned_count(self) -> Int {
  claim result == @chores().size

  proof size_by_pieces(@overflows, it => it.chores)
  proof size_by_pieces(@late, it => it.chores)
  @overflows.sum(it => Int(it.chores.size))
    + @late.sum(it => Int(it.chores.size))
    + @deep_cleans.size
}

proof fn size_by_pieces<T: Exact>(notes: [T], chores_of: fn(T) -> [Chore]) {
  claim notes.flat_map(chores_of).size == notes.sum(it => Int(chores_of(it).size))

  if notes.size > 0 { size_by_pieces(notes[..notes.size - 1], chores_of) }
}

fn overflow(week: Plan, stay: Stay, unassigned: [Chore]) -> Overflow? {
  proved require week.stays.get(stay.at) == stay
  proved require unassigned == week.unassigned()
  spec own = unassigned.filter(
    chore => chore.cause.at == stay.at and chore.job.occasion != :deep and not is_late(chore)
  )
  claim if result is some(it) { it.chores == own and is_overflow(it, week) } else { own.is_empty() }

  chores = unassigned.filter(
    chore => chore.cause.at == stay.at and chore.job.occasion != :deep and not is_late(chore)
  )
  if chores.is_empty() { return none }
  staffed = week.staffed().filter(chore => chore.is_billed() and chore.cause.at == stay.at)
  needed =
    total_minutes(week.tenants_checklist(stay)) + total_minutes(chores) + total_minutes(staffed)
  Overflow { stay, chores, needed }
}

fn late(stay: Stay, unassigned: [Chore]) -> Late? {
  proved require every chore in unassigned {
    if chore.cause.at == stay.at { chore.cause == stay }
  }

  spec own = unassigned.filter(chore => chore.cause.at == stay.at and is_late(chore))
  claim if result is some(it) { it.chores == own and is_after_leaving(it) } else { own.is_empty() }

  chores = unassigned.filter(chore => chore.cause.at == stay.at and is_late(chore))
  if chores.is_empty() { none } else { Late { stay, chores } }
}

// A machine stands for its parts. An automatic thing, such as a floor, is meant to be shared,
// unless one of the two needs it free of allergens.
fn clash(week: Plan, first: Stay, second: Stay) -> Clash? {
  (a, b) = (first.shift.booking, second.shift.booking)
  if first.at >= second.at or a.day != b.day or not a.hours.overlaps(b.hours) { return none }
  shared = week.entries.filter(entry => week.uses(first, entry.id) and week.uses(second, entry.id))
  needs_care = first.tenant.is_allergen_free or second.tenant.is_allergen_free
  things = shared.filter(
    entry => entry.item.kind != :part
      and (not entry.item.is_automatic or (needs_care and has_allergen_wash(entry, shared)))
  )
  if things.is_empty() { none } else { Clash { first, second, things } }
}

fn has_allergen_wash(thing: Entry, shared: [Entry]) -> Bool {
  shared.any(entry => entry.is_within(thing.id) and entry.rules.duty(:allergen) is not none)
}

// Returns the number beside "Manager", which leaves out what has been let go.
pub fn alarm_count(week: Plan, found: Report) -> Int {
  claim result
    == week.without_tenant.count(chore => chore.slot is none and not chore.is_let_go)
      + found.clashes.size
      + week.earlier_warnings.count(it => not it.wash.is_let_go)

  week.unassigned().count(chore => chore.needs_chasing())
    + found.clashes.size
    + week.earlier_warnings.count(it => not it.wash.is_let_go)
}

// Returns the shift that comes nearest to having time for an unassigned job.
pub fn nearest_fit(week: Plan, chore: Chore) -> Stay? {
  week.stays[try chore.job.candidates.max_by(at => week.rota.spare[at])]
}

// Returns each shift that's over, with the jobs on its checklist that nobody ticked.
pub fn unticked(week: Plan, now: Now) -> List<(Stay, List<Chore>)> {
  over = week.stays.filter(stay => stay.shift.booking.is_over(now))
  missed = over.map(stay => (stay, week.checklist(stay).filter(chore => not chore.is_done())))
  missed.filter(((_, chores)) => not chores.is_empty())
}
