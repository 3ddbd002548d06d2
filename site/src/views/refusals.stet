// What the page says when the kitchen refuses a change.
import ../rules/kitchen { Refusal }

pub fn explain(refusal: Refusal) -> Text {
  match refusal {
    :blank_name => "Give it a name."
    :name_taken => "Another tenant has that name."
    :double_booked(hours) => "That tenant is already booked for {hours.text()} on that day."
    :misplaced => "It can't go there. Stations go in rooms, surfaces and machines in either, and parts in machines."
    :gone => "That has been removed meanwhile."
    :changed => "That has been changed meanwhile. Cancel, and open it again."
  }
}
