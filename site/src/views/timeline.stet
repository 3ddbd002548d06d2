// The top of the board, which has a bar for each of the day's shifts.
import ../rules/hours { clock }
import ../rules/plan { Stay }
import ../state
import ./axis { Axis }
import ./booking
import ./parts { TenantMark }

pub view Timeline(axis: Axis) {
  live stays = state.week.stays_on(state.day)

  <div class="line scale" aria-hidden="true">
    <span class="caption">"Who's in"</span>
    <div class="track">
      for time in axis.marks() {
        <span style.left="{axis.left(time)}%">"{(time / 60).zero_pad(2)}"</span>
      }
      if state.day == state.today and state.time_now >= axis.from {
        <b
          class="now"
          style.left="{axis.left(state.time_now)}%"
          title="It's {clock(state.time_now)}"
        ></b>
      }
    </div>
    <span class="caption last">"Cleaning"</span>
  </div>
  for stay in @stays key stay.shift.id { <ShiftLine stay={stay} axis={axis}/> }
  if @stays.is_empty() { <p class="nobody">"Nobody is booked on this day."</p> }
}

view ShiftLine(stay: Stay, axis: Axis) {
  booked = stay.shift.booking.hours
  given = booked.cleanup - state.week.rota.spare[stay.at]

  <div class="line shift tenant-{stay.tenant.color}">
    <span class="who"><TenantMark tenant={stay.tenant}/><span>{stay.tenant.name}</span></span>
    <div class="track ruled" style.--columns={axis.marks().size}>
      <button
        class="plain bar"
        aria-label="Change the shift of {stay.tenant.name}, {booked.text()}"
        on.click={booking.reopen(stay.shift)}
        class.late={axis.left(booked.from) > 40.0}
        style.left="{axis.left(booked.from)}%"
        style.width="{axis.width(booked.length())}%"
      >
        <span class="hours">{booked.text()}</span>
        <span
          class="cleanup"
          style.width="{100.0 * F64(booked.cleanup) / F64(booked.length())}%"
        ></span>
      </button>
    </div>
    <span class="last load">"{given} of {booked.cleanup} min"</span>
  </div>
}
