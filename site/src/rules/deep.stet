// Weekly deep cleans, and the ledger that shares them out by use.
import ./jobs { Job, Visit }
import ./outline { Entry }
import ./rulebook

// A thing's deep clean falls due in each week that it's used, unless a finished checklist has it
// already. `visits` are those of one week.
pub fn deep_clean(visits: [Visit], entries: [Entry], thing: Size) -> Job? {
  require thing < entries.size
  claim (result is not none) == rulebook.is_deep_clean_due(thing, entries, visits)
  claim if result is some(job) {
    job.thing == thing and job.occasion == :deep and rulebook.is_due(job, entries, visits)
  }

  entry = entries[thing]
  duty = try entry.rules.duty(:deep)
  if visits.any(it => it.covers(thing, :deep)) { return none }
  users = users_of(visits, entry.id)
  cause = try users.max_by(at => (visits[at].day, visits[at].hours.to))

  // A settled shift keeps the deep cleans that it had, and takes no others.
  keepers = users.filter(at => visits[at].settled is some(kept) and kept.has(entry.id))
  open = users.filter(at => visits[at].settled is none)
  willing = if keepers.is_empty() { open } else { keepers }
  candidates = willing.filter(at => visits[at].finished is none)
  Job { thing, occasion: :deep, duty, cause, candidates }
}

fn users_of(visits: [Visit], thing: Int) -> List<Size> {
  claim every at in result { at < visits.size and visits[at].uses.has(thing) }
  claim every at in 0..visits.size {
    if visits[at].uses.has(thing) { result.has(at) }
  }

  claim result.is_empty() == not visits.any(it => it.uses.has(thing))

  var users = List<Size>()
  for at, visit in visits {
    if visit.uses.has(thing) { users.push(at) }
  }

  users
}

// One tenant's use of a thing in a week, and the part of its deep clean that goes with that.
pub data Share { key tenant: Int, minutes_used: Int, seconds: Int }

pub fn shares(visits: [Visit], thing: Int, minutes: Size) -> List<Share> {
  var use = Map<Int, Size>()
  for visit in visits {
    if visit.uses.has(thing) { use.get_or_insert(visit.tenant, 0) += visit.hours.length() }
  }

  if use.size == 0 { return [] }
  tenants = use.keys()
  weights = use.values()
  parts = split(minutes * 60, weights)
  List.filled_by(tenants.size, i => Share {
    tenant: tenants[i],
    minutes_used: weights[i],
    seconds: parts[i],
  })
}

// Splits a total in proportion to the weights. Nothing is lost to rounding, and each part is within
// one of its exact value.
fn split(total: Size, weights: [Size]) -> List<Int> {
  require weights.sum() > 0

  claim result.size == weights.size and result.sum() == total
  claim every i in 0..result.size {
    (result[i] - 1) * weights.sum() < total * weights[i] < (result[i] + 1) * weights.sum()
  }

  whole = weights.sum()
  var parts = List<Int>(), carry = 0
  for at, weight in weights {
    invariant 0 <= carry < whole and parts.sum() * whole + carry == total * weights[..at].sum()

    due = total * weight + carry
    parts.push(due / whole)
    carry = due % whole
  }

  parts
}

// The seconds of deep cleaning that each tenant owes. Someone who has done more than their share is
// below zero.
pub type Ledger { balances: Map<Int, Int> = Map() }

pub fn Ledger.new() -> Ledger { Ledger {} }

pub fn Ledger.owed_by(self, tenant: Int) -> Int { @balances.get(tenant) else 0 }

pub fn Ledger.charge(edit self, shares: [Share]) {
  for share in shares { @balances.get_or_insert(share.tenant, 0) += share.seconds }
}

pub fn Ledger.credit(edit self, tenant: Int, minutes: Int) {
  @balances.get_or_insert(tenant, 0) -= minutes * 60
}
