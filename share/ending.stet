// How a standby ended.
pub table Ending | label: Str {
  booked         | "Booked"
  withdrawn      | "Withdrawn"
  lapsed         | "Lapsed"
  replaced       | "Replaced by a newer standby"
  canceled       | "Reservation canceled"
  handed_over    | "Car handed over"
  moved          | "Moved to those dates"
}
