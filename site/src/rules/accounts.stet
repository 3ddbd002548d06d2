// Each tenant's account of deep cleaning for one week.
import fields
import ./kitchen { Tenant }
import ./plan { Plan }
import ./week

// The last four are in seconds. `balance` is `brought_forward + share - given`.
pub data Account {
  id: Int,
  name: Text,
  minutes_in: Int,
  brought_forward: Int,
  share: Int,
  given: Int,
  balance: Int,
}

pub Account is fields.Fields

pub fn account(planned: Plan, tenant: Tenant) -> Account {
  var share = 0, given = 0
  for it in planned.rota.assignments {
    owner = it.owner else continue
    if it.job.occasion != :deep { continue }
    shares = week.shares_of(it.job, planned.entries, planned.visits)
    share += shares.filter(part => part.tenant == tenant.id).sum(part => part.seconds)
    if planned.visits[owner].tenant == tenant.id { given += it.job.duty.minutes * 60 }
  }

  own = planned.visits.filter(visit => visit.tenant == tenant.id)
  Account {
    id: tenant.id,
    name: tenant.name,
    minutes_in: own.sum(visit => Int(visit.hours.length())),
    brought_forward: planned.carried_in.owed_by(tenant.id),
    share,
    given,
    balance: planned.carried_on.owed_by(tenant.id),
  }
}
