// How a standby ended.
pub table Ending | label: Str {
  booked         | "Booked"
  withdrawn      | "Withdrawn"
  lapsed         | "Lapsed"
  replaced       | "Replaced by a newer standby"
  canceled       | "Reservation canceled"
  handed_over    | "Car handed over"
  moved          | "Moved to those dates"
}

// What to tell someone who acts on it afterward.
pub table Ending.explanation(self) -> Str {
  :booked      => "This standby has already been booked."
  :withdrawn   => "This standby has been withdrawn."
  :lapsed      => "This standby has lapsed, since its pickup day has passed."
  :replaced    => "This standby has been replaced by a newer one."
  :canceled    => "This standby ended when its reservation was canceled."
  :handed_over => "This standby ended when the customer's car was handed over."
  :moved       => "This standby ended when its reservation was moved to those dates."
}
