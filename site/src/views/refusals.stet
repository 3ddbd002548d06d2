// What the page says when the kitchen refuses a change.
import ../rules/kitchen { Refusal }

pub fn explain(refusal: Refusal) -> Text {
  match refusal {
    :blank_name => "Give it a name."
    :name_taken => "Another tenant has that name."
    :name_taken_by_staff => "A member of staff has that name."
    :role_switched => "Neither staff nor tenants can be turned into the other."
    :double_booked(hours) => "That tenant is already booked for {hours.text()} on that day."
    :staff_double_booked(hours) =>
      "That member of staff is already booked for {hours.text()} on that day."
    :not_all_cleaning => "A staff shift is all for cleaning, and has no marks."
    :misplaced => "It can't go there. Stations go in rooms, surfaces and machines in either, and parts in machines."
    :gone => "That has been removed meanwhile."
    :changed => "That has been changed meanwhile. Cancel, and open it again."
  }
}
