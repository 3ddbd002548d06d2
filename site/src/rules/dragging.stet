// How a tenant's hours change when their bar is dragged.
import ./hours { Hours, minutes_in_day }

pub const step = 15

pub type Grip = start | middle | finish

pub type Distance = Int where -minutes_in_day <= it <= minutes_in_day

// Moves in whole steps. It stops at either end of the day, and where the cleaning time would no
// longer fit.
pub fn dragged(booked: Hours, grip: Grip, minutes: Distance) -> Hours {
  claim never panics
  claim result.cleanup == booked.cleanup
  claim if grip == :middle { result.length() == booked.length() }
  claim if grip == :start { result.to == booked.to }
  claim if grip == :finish { result.from == booked.from }

  slack = booked.length() - max(booked.cleanup, 1)
  room_before = if grip == :finish { slack } else { booked.from }
  room_after = if grip == :start { slack } else { minutes_in_day - booked.to }
  steps = (minutes + step / 2).floor_div(step).clamp(-(room_before / step), room_after / step)
  Hours {
    from: if grip == :finish { booked.from } else { booked.from + steps * step },
    to: if grip == :start { booked.to } else { booked.to + steps * step },
    cleanup: booked.cleanup,
  }
}

// A staff shift's cleaning time grows and shrinks with its hours.
pub fn dragged_for_staff(booked: Hours, grip: Grip, minutes: Distance) -> Hours {
  dragged(Hours { ..booked, cleanup: 0 }, grip, minutes).all_for_cleaning()
}

expect dragged_for_staff(Hours { from: 360, to: 600, cleanup: 240 }, :start, 999)
  == Hours { from: 585, to: 600, cleanup: 15 }

test "a drag snaps to the nearest step, and stops at its limits" {
  booked = Hours { from: 360, to: 600, cleanup: 50 }
  expect [7, 8, -8].map(it => dragged(booked, :middle, it).text())
    == ["06:00–10:00", "06:15–10:15", "05:45–09:45"]
  expect dragged(booked, :middle, -999).text() == "00:00–04:00"
  expect dragged(booked, :middle, 999).text() == "20:00–24:00"
  expect dragged(booked, :start, 999).text() == "09:00–10:00"
  expect dragged(booked, :finish, -999).text() == "06:00–07:00"
}
