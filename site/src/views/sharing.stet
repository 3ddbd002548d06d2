// The week's deep cleans, and the accounts that show they're shared fairly.
import fields
import locale
import extra/data_table { column }
import ../rules/accounts
import ../rules/chores { Chore, total_minutes }
import ../rules/deep
import ../rules/hours { clock, span }
import ../state
import ./days { WeekPicker }
import ./parts { TenantName }
import ./wording { nearest_minute, standing, status_text, use_this_week }

pub view DeepCleans() {
  live chores =
    state.chores.filter(chore => chore.job.occasion == :deep).sorted_by(chore => chore.job.thing)

  <header>
    <hgroup>
      <h1>"Deep cleans"</h1>
      <p>"{@chores.size} due this week, {span(total_minutes(@chores))} in all"</p>
    </hgroup>
    <WeekPicker/>
  </header>
  <section>
    <div class="section-head">
      <hgroup>
        <h2>"Fair shares"</h2>
        <p>
          "Each deep clean is charged to a thing's users by their hours with it. It goes whole to the one who owes the most and has time, and the difference carries on to next week. The figures are rounded to the minute."
        </p>
      </hgroup>
    </div>
    <Accounts/>
  </section>
  <section>
    <div class="section-head">
      <hgroup>
        <h2>"Who has each one"</h2>
        <p>"A deep clean falls due in each week that its thing is used."</p>
      </hgroup>
    </div>
    <Cleans chores={@chores}/>
  </section>
}

view Accounts() {
  live columns = [
    column("name", "Tenant"),
    column("minutes_in", "In the kitchen"),
    column("brought_forward", "From last week"),
    column("share", "Fair share"),
    column("given", "Given"),
    column("balance", "Into next week"),
  ]
  live rows = state.tenants.map(tenant => accounts.account(state.week, tenant))
  live table = data_table.table(@rows, row => "{row.id}", @columns)

  <data_table.Table
    table={@table}
    label="Fair shares"
    empty="There are no tenants yet."
    class="sheet accounts"
  >
    view cell(row, field) {
      match field {
        "name" => if state.current.tenants.get(row.id) is some(tenant) {
          <TenantName tenant={tenant}/>
        }
        "minutes_in" => "{span(row.minutes_in)}"
        "brought_forward" => <span class="muted">{standing(row.brought_forward)}</span>
        "share" => "{nearest_minute(row.share)} min"
        "given" => "{nearest_minute(row.given)} min"
        else => <strong>{standing(row.balance)}</strong>
      }
    }
  </data_table.Table>
  if @table.page_count > 1 { <data_table.Footer table={@table}/> }
}

// The fields are what the table sorts by. `when` counts minutes, and is none if it's unassigned.
data Clean { id: Text, thing: Text, minutes: Int, owner: Text, when: Int?, status: Text }
Clean is fields.Fields

fn row_for(chore: Chore) -> Clean {
  Clean {
    id: chore.id(),
    thing: chore.thing.item.name,
    minutes: chore.job.duty.minutes,
    owner: chore.slot?.owner.tenant.name else "",
    when: chore.slot.map(
      slot => slot.owner.shift.booking.day.weekday() * hours.minutes_in_day + slot.start
    ),
    status: status_text(chore, state.now),
  }
}

view Cleans(chores: List<Chore>) {
  live columns = [
    column("thing", "Thing"),
    column("use", "Use this week", has_data: false),
    column("minutes", "Takes"),
    column("owner", "Goes to"),
    column("when", "When"),
    column("status", "Status"),
  ]
  live table = data_table.table(chores.map(row_for), row => row.id, @columns)

  <data_table.Table
    table={@table}
    label="Deep cleans"
    empty="None falls due this week."
    class="sheet cleans"
  >
    view cell(row, field) {
      chore = chores.first_where(it => it.id() == row.id) else return
      match field {
        "thing" => <span class="thing">
          <strong>{row.thing}</strong><small>{chore.job.duty.task}</small>
        </span>
        "use" => <UseBar thing={chore.thing.id}/>
        "minutes" => "{span(row.minutes)}"
        "owner" => if chore.slot is some(slot) {
          <TenantName tenant={slot.owner.tenant}/>
        } else {
          "Nobody"
        }
        "when" => if chore.slot is some(slot) {
          "{locale.date(slot.owner.shift.booking.day, :short_weekday)} {clock(slot.start)}"
        }
        else => <span
          class="badge"
          class.success={chore.is_done()}
          class.danger={chore.needs_chasing()}
        >
          {row.status}
        </span>
      }
    }
  </data_table.Table>
  if @table.page_count > 1 { <data_table.Footer table={@table}/> }
}

view UseBar(thing: Int) {
  words = use_this_week(state.week, thing)

  <span class="use-bar" role="img" aria-label={words} data-tip={words}>
    for share in deep.shares(state.week.visits, thing, 0).sorted_by(it => it.tenant) {
      <span
        class="tenant-{state.current.tenant(share.tenant).color}"
        style.flex-grow={share.minutes_used}
      ></span>
    }
  </span>
}
