// The manager's report on the week: earlier weeks' warnings, unassigned jobs, staff's jobs, clashes
// and unticked jobs.
import icons { Icon }
import ../rules/bills { minutes_billed }
import ../rules/chores { Chore, by_staff_shift }
import ../rules/hours { Hours, clock, span }
import ../rules/report { Clash, Late, Overflow }
import ../rules/stays { Stay }
import ../rules/warnings
import ../state
import ./backup { Backup }
import ./booking
import ./days { WeekPicker }
import ./parts { LetGo, OccasionTag, TenantName }
import ./wording { day_title, gaps_text, job_names, warning_text, why_unassigned }

pub view Manager() {
  live missed = report.unticked(state.week, state.now)

  found = state.findings
  count = found.unassigned_count()
  let_go = state.week.unassigned().count(chore => chore.is_let_go)

  <header>
    <hgroup>
      <h1>"Manager's report"</h1>
      <p>
        "{state.chores.size.with_noun("job", "jobs")} due: {state.chores.size - count} with an owner, {count} unassigned"
        if let_go > 0 { " ({let_go} let go)" }
      </p>
    </hgroup>
    <WeekPicker/>
  </header>
  if not state.week.earlier_warnings.is_empty() {
    <section>
      <div class="section-head"><h2>"Left unwashed in an earlier week"</h2></div>
      <div class="notes">
        for stay in state.week.stays key stay.shift.id { <UnwashedNote stay={stay}/> }
      </div>
    </section>
  }
  <section>
    <div class="section-head"><h2>"Unassigned"</h2></div>
    if count == 0 {
      <p class="panel all-clear">
        <Icon name={icons.circle_check}/>"Every job that falls due this week has an owner."
      </p>
    }
    <div class="notes">
      for it in found.late key it.stay.shift.id { <LateNote late={it}/> }
      for it in found.overflows key it.stay.shift.id { <OverflowNote overflow={it}/> }
      for chore in found.deep_cleans key chore.id() { <DeepCleanNote chore={chore}/> }
    </div>
  </section>
  if not state.week.staffed().is_empty() { <StaffJobs/> }
  if not found.clashes.is_empty() {
    <section>
      <div class="section-head"><h2>"Booked twice"</h2></div>
      <div class="notes">
        for it in found.clashes key (it.first.shift.id, it.second.shift.id) {
          <ClashNote clash={it}/>
        }
      </div>
    </section>
  }
  if not @missed.is_empty() {
    <section>
      <div class="section-head"><h2>"Not ticked off"</h2></div>
      <ul class="panel list missed">
        for (stay, chores) in @missed key stay.shift.id {
          <li><div><StayTitle stay={stay}/><small>{job_names(chores)}</small></div></li>
        }
      </ul>
    </section>
  }
  <Backup/>
}

view StayTitle(stay: Stay) {
  booked = stay.shift.booking

  <h3>
    <TenantName tenant={stay.tenant}/> " "
    <small>"{day_title(booked.day)}, {booked.hours.text()}"</small>
  </h3>
}

view Unassigned(chore: Chore) {
  label = if chore.is_let_go { "Bring it back" } else { "Let it go" }

  <li class.let-go={chore.is_let_go}>
    <span>
      <strong>{chore.thing.item.name}</strong>
      " {chore.job.duty.task}, {span(chore.job.duty.minutes)}"
    </span>
    <OccasionTag occasion={chore.job.occasion}/>
    if state.week.gaps_of(chore) is some(all) {
      <small class="gaps">{gaps_text(chore, all)}</small>
    }
    if chore.is_let_go and chore.job.occasion == :allergen {
      <small class="still-warns">"The allergen-free tenant who comes next is still warned."</small>
    }
    <div class="choice">
      if chore.is_let_go { <LetGo/> }
      <button
        class="small"
        aria-label="{label}: {job_names([chore])}"
        on.click={state.set_let_go([chore], not chore.is_let_go)}
      >
        {label}
      </button>
    </div>
  </li>
}

view UnassignedList(chores: List<Chore>) {
  <ul>
    for chore in chores key chore.id() { <Unassigned chore={chore}/> }
  </ul>
  if chores.size > 1 and chores.any(chore => chore.needs_chasing()) {
    <button class="small all" on.click={state.set_let_go(chores, true)}>"Let them all go"</button>
  }
}

view ChangeShift(stay: Stay) {
  <button on.click={booking.reopen(stay.shift)}>"Change the shift of {stay.tenant.name}"</button>
}

view UnwashedNote(stay: Stay) {
  washes = warnings.washes_for(stay, state.week.earlier_warnings)

  if washes.is_empty() { return }
  <div class="panel note unwashed">
    <StayTitle stay={stay}/>
    <ul>
      for wash in washes key wash.id() {
        <li>
          <span>{warning_text(wash)}</span>
          if wash.is_let_go { <LetGo/> }
        </li>
      }
    </ul>
  </div>
}

view OverflowNote(overflow: Overflow) {
  fn make_room() {
    id = overflow.stay.shift.id
    roomier = Hours { ..overflow.stay.shift.booking.hours, cleanup: overflow.needed }
    state.change(kitchen => kitchen.set_hours(id, roomier))
  }

  booked = overflow.stay.shift.booking

  <div class="panel note">
    <StayTitle stay={overflow.stay}/>
    <UnassignedList chores={overflow.chores}/>
    <p>
      if overflow.needed > booked.hours.cleanup {
        "They keep {span(booked.hours.cleanup)} for cleaning, and their jobs take {span(overflow.needed)}."
      } else {
        "{if overflow.chores.size == 1 { "This" } else { "These" }} didn't fit in the {span(booked.hours.cleanup)} that they kept for cleaning."
      }
    </p>
    if not booked.is_over(state.now) {
      <div class="row">
        if overflow.needed <= booked.hours.length() {
          <button class="primary" on.click={make_room()}>
            "Start cleaning at {clock(booked.hours.to - overflow.needed)}"
          </button>
        }
        <ChangeShift stay={overflow.stay}/>
      </div>
    }
  </div>
}

view LateNote(late: Late) {
  <div class="panel note">
    <StayTitle stay={late.stay}/>
    <UnassignedList chores={late.chores}/>
    <p>
      "They had already left when {if late.chores.size == 1 { "this" } else { "these" }} fell due."
    </p>
  </div>
}

view DeepCleanNote(chore: Chore) {
  <div class="panel note">
    <h3>"A deep clean with no owner"</h3>
    <ul><Unassigned chore={chore}/></ul>
    <p>
      {why_unassigned(state.week, chore)}
      if report.nearest_fit(state.week, chore) is some(stay) {
        " The nearest is {stay.tenant.name} on {day_title(stay.shift.booking.day)}, with {span(state.week.rota.spare[stay.at])}."
      }
    </p>
    if report.nearest_fit(state.week, chore) is some(stay) {
      <div class="row"><ChangeShift stay={stay}/></div>
    }
  </div>
}

view StaffJobs() {
  live bills = state.tenants
    .map(tenant => (tenant, minutes_billed(state.week, tenant)))
    .filter(((_, minutes)) => minutes > 0)

  <section>
    <div class="section-head"><h2>"Taken by staff"</h2></div>
    <div class="notes">
      for (owner, chores) in by_staff_shift(state.week.staffed()) key owner.shift.id {
        <div class="panel note staffed">
          <StayTitle stay={owner}/>
          <ul>
            for chore in chores key chore.id() { <StaffJob chore={chore}/> }
          </ul>
        </div>
      }
      <div class="panel note bills">
        <h3>"To bill"</h3>
        if @bills.is_empty() {
          <p>"Nobody is billed."</p>
        } else {
          <ul>
            for (tenant, minutes) in @bills key tenant.id {
              <li><TenantName tenant={tenant}/><strong>"{minutes} min"</strong></li>
            }
          </ul>
        }
        <small class="muted">
          "Each tenant is billed for their overflow that staff took. Deep cleans, and jobs that fell due after their tenant left, are billed to nobody."
        </small>
      </div>
    </div>
  </section>
}

view StaffJob(chore: Chore) {
  slot = chore.slot else return
  origin = "{chore.cause.tenant.name}, {day_title(chore.cause.shift.booking.day)}"

  <li>
    <span>
      <strong>"{clock(slot.start)} {chore.thing.item.name}"</strong>
      " {chore.job.duty.task}, {span(chore.job.duty.minutes)}"
    </span>
    <OccasionTag occasion={chore.job.occasion}/>
    if slot.is_billed {
      <small>"Overflow from {origin}"</small>
    } else if chore.job.occasion != :deep {
      <small>"From {origin}, after they had left"</small>
    }
  </li>
}

view ClashNote(clash: Clash) {
  // Nobody marks an automatic thing.
  verb = if clash.things.any(thing => thing.item.is_automatic) { "use" } else { "have marked" }

  <div class="panel note clash">
    <StayTitle stay={clash.first}/>
    <StayTitle stay={clash.second}/>
    <p>
      "Both {verb} {clash.things.map(thing => thing.item.name).join(", ")}, so there's no gap to clean in."
    </p>
    <div class="row"><ChangeShift stay={clash.first}/><ChangeShift stay={clash.second}/></div>
  </div>
}
