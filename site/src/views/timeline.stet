// The top of the board, which has a bar for each of the day's shifts.
import ../rules/chores { total_minutes }
import ../rules/dragging { Grip, dragged, dragged_for_staff }
import ../rules/hours { Hours, clock }
import ../rules/stays { Stay }
import ../state
import ./axis { Axis }
import ./booking
import ./parts { TenantMark }

pub view Timeline(axis: Axis) {
  // The rows go by what's saved, so that they stay put while one of them is dragged.
  live stays = state.week.stays_on(state.day).sorted_by(stay => {
    saved = state.current.shifts.get(stay.shift.id) else stay.shift
    (saved.booking.hours.from, saved.id)
  })

  <div class="line scale" aria-hidden="true">
    <span class="caption">"Who's in"</span>
    <div class="track">
      for time in axis.marks() {
        <span style.left="{axis.left(time)}%">"{(time / 60).zero_pad(2)}"</span>
      }
      if state.day == state.today and state.now.time >= axis.from {
        <b
          class="now"
          style.left="{axis.left(state.now.time)}%"
          data-tip="It's {clock(state.now.time)}"
        ></b>
      }
    </div>
    <span class="caption last">"Cleaning"</span>
  </div>
  for stay in @stays key stay.shift.id { <ShiftLine stay={stay} axis={axis}/> }
  if @stays.is_empty() { <p class="nobody">"Nobody is booked on this day."</p> }
}

view ShiftLine(stay: Stay, axis: Axis) {
  cleanup = stay.shift.booking.hours.cleanup
  given = total_minutes(state.week.checklist(stay))

  <div class="line shift tenant-{stay.tenant.color}">
    <span class="who"><TenantMark tenant={stay.tenant}/><span>{stay.tenant.name}</span></span>
    <ShiftBar stay={stay} axis={axis}/>
    <span class="last load">"{given} of {cleanup} min"</span>
  </div>
}

// Where a bar was taken hold of, and its hours at the time.
data Hold { grip: Grip, x: F64, hours: Hours }

// These are in pixels. A press that strays less than `slop` is still a click.
const edge = 9.0
const slop = 4.0

// A click opens the shift. A drag shows the plan that would follow, and saves it on release.
view ShiftBar(stay: Stay, axis: Axis) {
  var hold: Hold? = none
  var has_moved = false

  // What's being tried lasts only while the bar is held, even if the bar goes from the board and
  // never hears the pointer released.
  task abandon_drag {
    run while @hold is not none

    on_exit(() => state.abandon_trial())
    loop { await sleep(24h) }
  }

  fn take_hold(event: PointerEvent) {
    if event.button != 0 { return }
    reach = min(edge, event.width / 4.0)
    grip: Grip = if event.x < reach {
      :start
    } else if event.x > event.width - reach {
      :finish
    } else {
      :middle
    }

    @hold = Hold { grip, x: event.client_x, hours: stay.shift.booking.hours }
    @has_moved = false
  }

  fn drag(event: PointerEvent) {
    held = @hold else return
    pixels = event.client_x - held.x
    if pixels.abs() > slop { @has_moved = true }
    if not @has_moved { return }
    minutes = axis.minutes(pixels / event.width)
    tried = if stay.tenant.is_staff {
      dragged_for_staff(held.hours, held.grip, minutes)
    } else {
      dragged(held.hours, held.grip, minutes)
    }

    state.try_hours(stay.shift.id, tried)
  }

  fn end_drag(saves: Bool) {
    @hold = none
    if saves { state.save_trial() }
  }

  booked = stay.shift.booking.hours

  <div class="track ruled" style.--columns={axis.marks().size} on.pointermove={drag(event)}>
    <button
      class="plain bar"
      class.late={axis.left(booked.from) > 40.0}
      class.staff={stay.tenant.is_staff}
      class.held={@hold is not none and @has_moved}
      style.left="{axis.left(booked.from)}%"
      style.width="{axis.width(booked.length())}%"
      aria-label="Change the shift of {stay.tenant.name}, {booked.text()}"
      on.pointerdown={take_hold(event)}
      on.pointermove={}
      on.pointerup={end_drag(true)}
      on.pointercancel={end_drag(false)}
      on.keydown.escape={end_drag(false)}
      on.click={if event.click_count == 0 or not @has_moved { booking.reopen(stay.shift) }}
    >
      <span class="hours">{booked.text()}</span>
      if not stay.tenant.is_staff {
        <span
          class="cleanup"
          style.width="{100.0 * F64(booked.cleanup) / F64(booked.length())}%"
        ></span>
      }
    </button>
  </div>
}
