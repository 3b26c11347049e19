// A scene begins on Monday, March 1, 2027, so tests give their dates as days of that month.
pub fn march(day: Int) -> Date { Date.of(2027, 3, day) else panic("March has no such day") }

pub fn stay(first: Int, last: Int) -> Stay { Stay { first: march(first), last: march(last) } }

expect stay(1, 1).label() == "Mon, Mar 1"
expect stay(5, 7).label() == "Fri, Mar 5 – Sun, Mar 7"
expect stay(5, 7).day_count() == 3
expect runs([2, 3, 5, 8, 9].map(march)) == [stay(2, 3), stay(5, 5), stay(8, 9)]
