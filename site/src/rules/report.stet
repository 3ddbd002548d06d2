// What the manager needs to hear about a week.
import ./hours { Now }
import ./outline { Entry }
import ./plan { Chore, Plan, Stay, total_minutes }

// A shift's own jobs that don't fit. `needed` is the cleaning time that would hold all its jobs.
pub data Overflow { stay: Stay, chores: List<Chore>, needed: Int }

// The jobs that fell due from a shift after it had ended.
pub data Late { stay: Stay, chores: List<Chore> }

// Two tenants who have booked the same things for the same time.
pub data Clash { first: Stay, second: Stay, things: List<Entry> }

pub data Report {
  overflows: List<Overflow>,
  late: List<Late>,
  deep_cleans: List<Chore>,
  clashes: List<Clash>,
}

pub fn Report.of(week: Plan) -> Report {
  unassigned = week.unassigned()
  Report {
    overflows: week.stays.filter_map(stay => overflow(week, stay, unassigned)),
    late: week.stays.filter_map(stay => late(week, stay, unassigned)),
    deep_cleans: unassigned.filter(chore => chore.job.occasion == :deep),
    clashes: week.stays.flat_map(
      first => week.stays.filter_map(second => clash(week, first, second))
    ),
  }
}

pub fn Report.unassigned_count(self) -> Int {
  @overflows.sum(it => Int(it.chores.size))
    + @late.sum(it => Int(it.chores.size))
    + @deep_cleans.size
}

fn overflow(week: Plan, stay: Stay, unassigned: [Chore]) -> Overflow? {
  chores = unassigned.filter(
    chore => chore.cause.at == stay.at and chore.job.occasion != :deep and not week.is_late(chore)
  )
  if chores.is_empty() { return none }
  Overflow { stay, chores, needed: total_minutes(week.checklist(stay)) + total_minutes(chores) }
}

fn late(week: Plan, stay: Stay, unassigned: [Chore]) -> Late? {
  chores = unassigned.filter(chore => chore.cause.at == stay.at and week.is_late(chore))
  if chores.is_empty() { none } else { Late { stay, chores } }
}

// A floor is meant to be shared, and a machine stands for its parts.
fn clash(week: Plan, first: Stay, second: Stay) -> Clash? {
  (a, b) = (first.shift.booking, second.shift.booking)
  if first.at >= second.at or a.day != b.day or not a.hours.overlaps(b.hours) { return none }
  things = week.entries.filter(
    entry => entry.item.kind != :part
      and not entry.item.is_communal
      and week.uses(first, entry.id)
      and week.uses(second, entry.id)
  )
  if things.is_empty() { none } else { Clash { first, second, things } }
}

// Returns the shift that comes nearest to having time for an unassigned job.
pub fn nearest_fit(week: Plan, chore: Chore) -> Stay? {
  week.stays[try chore.job.candidates.max_by(at => week.rota.spare[at])]
}

// Returns each shift that's over, with the jobs on its checklist that nobody ticked.
pub fn unticked(week: Plan, now: Now) -> List<(Stay, List<Chore>)> {
  over = week.stays.filter(stay => stay.shift.booking.is_over(now))
  missed = over.map(stay => (stay, week.checklist(stay).filter(chore => not chore.is_done())))
  missed.filter(((_, chores)) => not chores.is_empty())
}
