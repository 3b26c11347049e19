import ../share/dates { march }

test "a date may be from today to 365 days ahead" {
  days = each(-1, 0, 365, 366)
  date = march(2).plus_days(days) else never
  expect (check_upcoming(date, march(2), "last") fails _) == (days is -1 | 366)
}
