// Where a reservation stands today. `tone` is the class that colors its badge.
// There may have been no car for someone who hasn't picked one up, so no wording may blame them.
pub table Standing | label: Str      | tone: Literal {
  no_car           | "No car"        | "danger"
  overdue          | "Overdue"       | "warning"
  not_picked_up    | "Pickup passed" | "warning"
  out              | "Out"           | "primary"
  reserved         | "Reserved"      | "success"
  returned         | "Returned"      | ""
  canceled         | "Canceled"      | ""
}

pub fn Standing.is_waiting(self) -> Bool { self is :reserved | :no_car | :not_picked_up }

pub fn Standing.is_out(self) -> Bool { self is :out | :overdue }
