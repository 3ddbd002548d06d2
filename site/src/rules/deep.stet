// Weekly deep cleans, and the ledger that shares them out by use.
import ./jobs { Job, Visit }
import ./outline { Entry }
import ./rulebook

// A thing's deep clean falls due in each week that it's used, unless a finished checklist has it
// already. `visits` are those of one week.
pub fn deep_clean(visits: [Visit], entries: [Entry], thing: Size) -> Job? {
  require thing < entries.size
  claim (result is not none) == rulebook.is_deep_clean_due(thing, entries, visits)
  claim if result is some(job) {
    job.thing == thing and job.occasion == :deep and rulebook.is_due(job, entries, visits)
  }

  entry = entries[thing]
  duty = try entry.rules.duty(:deep)
  if visits.any(it => it.covers(thing, :deep)) { return none }
  users = users_of(visits, entry.id)
  cause = try users.max_by(at => (visits[at].day, visits[at].hours.to))

  // A shift whose deep cleans are locked keeps those, and takes no others.
  keepers = users.filter(at => visits[at].locked_deep_cleans is some(kept) and kept.has(entry.id))
  open = users.filter(at => visits[at].locked_deep_cleans is none)
  willing = if keepers.is_empty() { open } else { keepers }
  able = willing.filter(at => visits[at].finished is none)

  // Once it's been done, it's only for whoever did it.
  doers = able.filter(at => visits[at].has_ticked(entry.id, :deep))
  is_ticked = not doers.is_empty()
  prove every at in 0..visits.size {
    able.has(at) == rulebook.is_open_to(visits[at], entry.id, visits)
  }

  prove every at in 0..visits.size {
    doers.has(at) == (able.has(at) and rulebook.has_done(visits[at], entry.id, :deep))
  }

  prove is_ticked == rulebook.is_deep_cleaned(entry.id, visits)

  // One that staff hold is still due, though no tenant may take it.
  takers = if is_ticked { doers } else { able }
  Job {
    thing,
    occasion: :deep,
    duty,
    cause,
    candidates: takers.filter(at => not visits[at].staff_hold(thing, :deep)),
    is_ticked,
  }
}

fn users_of(visits: [Visit], thing: Int) -> List<Size> {
  claim every at in result { at < visits.size and visits[at].uses.has(thing) }
  claim every at in 0..visits.size {
    if visits[at].uses.has(thing) { result.has(at) }
  }

  claim result.is_empty() == not visits.any(it => it.uses.has(thing))

  var users = List<Size>()
  for at, visit in visits {
    if visit.uses.has(thing) { users.push(at) }
  }

  users
}

// One tenant's use of a thing in a week, and the part of its deep clean that goes with that.
pub data Share { key tenant: Int, minutes_used: Int, seconds: Int }

spec fn minutes_with(thing: Int, visit: Visit) -> Int {
  if visit.uses.has(thing) { visit.hours.to - visit.hours.from } else { 0 }
}

spec fn minutes_used_by(tenant: Int, thing: Int, visits: [Visit]) -> Int {
  visits.sum(visit => if visit.tenant == tenant { minutes_with(thing, visit) } else { 0 })
}

pub fn shares(visits: [Visit], thing: Int, minutes: Size) -> List<Share> {
  // The whole deep clean is charged, and only to those who used the thing.
  claim if visits.any(visit => visit.uses.has(thing)) {
    result.sum(share => share.seconds) == minutes * 60
  }

  claim every share in result {
    any visit in visits { visit.tenant == share.tenant and visit.uses.has(thing) }
  }

  // Each of them has one share, which is within a second of their part of the thing's use.
  claim every visit in visits {
    if visit.uses.has(thing) {
      any share in result { share.tenant == visit.tenant }
    }
  }

  claim every i in 0..result.size {
    every j in 0..i { result[i].tenant != result[j].tenant }
  }

  spec whole = visits.sum(visit => minutes_with(thing, visit))
  claim every share in result {
    share.minutes_used == minutes_used_by(share.tenant, thing, visits)
      and (share.seconds - 1) * whole
        < minutes * 60 * share.minutes_used
        < (share.seconds + 1) * whole
  }

  var use = Map<Int, Size>()
  for at, visit in visits {
    invariant use.values().sum() == visits[..at].sum(it => minutes_with(thing, it))
    invariant every tenant: Int {
      (use.get(tenant) else 0) == minutes_used_by(tenant, thing, visits[..at])
    }

    invariant every tenant: Int {
      use.has(tenant) == any it in visits[..at] { it.tenant == tenant and it.uses.has(thing) }
    }

    if visit.uses.has(thing) { use.get_or_insert(visit.tenant, 0) += visit.hours.length() }
  }

  prove every visit in visits {
    if visit.uses.has(thing) { use.has(visit.tenant) }
  }

  if use.size == 0 { return [] }
  tenants = use.keys()
  weights = use.values()
  parts = split(minutes * 60, weights)
  found = List.filled_by(tenants.size, i => Share {
    tenant: tenants[i],
    minutes_used: weights[i],
    seconds: parts[i],
  })

  prove every i, tenant in tenants { found[i].tenant == tenant }
  prove every visit in visits {
    if visit.uses.has(thing) { tenants.has(visit.tenant) }
  }

  found
}

// Splits a total in proportion to the weights. Nothing is lost to rounding, and each part is within
// one of its exact value.
fn split(total: Size, weights: [Size]) -> List<Int> {
  require weights.sum() > 0

  claim result.size == weights.size and result.sum() == total
  claim every i in 0..result.size {
    (result[i] - 1) * weights.sum() < total * weights[i] < (result[i] + 1) * weights.sum()
  }

  whole = weights.sum()
  var parts = List<Int>(), carry = 0
  for at, weight in weights {
    invariant 0 <= carry < whole and parts.sum() * whole + carry == total * weights[..at].sum()

    due = total * weight + carry
    parts.push(due / whole)
    carry = due % whole
  }

  parts
}

// The seconds of deep cleaning that each tenant owes. Someone who has done more than their share is
// below zero.
pub type Ledger { balances: Map<Int, Int> = Map() }

pub fn Ledger.new() -> Ledger {
  claim every tenant: Int { not result.has(tenant) }
  claim result.total() == 0

  Ledger {}
}

pub fn Ledger.owed_by(self, tenant: Int) -> Int { @balances.get(tenant) else 0 }

pub spec fn charged_to(tenant: Int, shares: [Share]) -> Int {
  shares.sum(share => if share.tenant == tenant { share.seconds } else { 0 })
}

pub fn Ledger.charge(edit self, shares: [Share]) {
  claim every tenant: Int {
    @owed_by(tenant) == (old self).owed_by(tenant) + charged_to(tenant, shares)
  }

  claim @total() == (old self).total() + shares.sum(share => share.seconds)
  claim every tenant: Int {
    if @has(tenant) {
      (old self).has(tenant) or shares.any(share => share.tenant == tenant)
    }
  }

  for share in shares { @balances.get_or_insert(share.tenant, 0) += share.seconds }
}

pub fn Ledger.credit(edit self, tenant: Int, minutes: Int) {
  claim every other: Int {
    @owed_by(other) == (old self).owed_by(other) - if other == tenant { minutes * 60 } else { 0 }
  }

  claim @total() == (old self).total() - minutes * 60

  @balances.get_or_insert(tenant, 0) -= minutes * 60
}

pub spec fn Ledger.total(self) -> Int { @balances.values().sum() }

pub spec fn Ledger.has(self, tenant: Int) -> Bool { @balances.has(tenant) }

// If everyone with a balance is listed once, then what they owe adds up to the ledger's total.
pub proof fn adds_up(ledger: Ledger, tenants: [Int]) {
  require every tenant: Int {
    if ledger.has(tenant) { tenants.has(tenant) }
  }

  require every tenant in tenants { tenants.count(other => other == tenant) == 1 }
  claim tenants.sum(tenant => ledger.owed_by(tenant)) == ledger.total()

  rows = ledger.balances.entry_list()
  sum_by_rows_or_columns(
    rows,
    tenants,
    (row, tenant) => if tenant == row.key { row.value } else { 0 },
    row => row.value,
    tenant => ledger.owed_by(tenant),
  )
}
