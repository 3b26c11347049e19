// Whom a change leaves short, and who gains by it.
import time { Date }
import ./forecast { Forecast, Request }
import ./recount
import ./state { State }

// The recounts from before and after a change.
pub type Impact { earlier: Forecast, later: Forecast }

// A customer who is short on a day when they weren't before.
pub data Loser { number: Int, name: Text }

// A customer who gains a day, and the coming days on which they still have no car.
pub data Gain { name: Text, lacking: List<Date> }

// Makes a change. If it replaces the date when a car is due back, `was_due` is the old one, so that
// a car that's late is compared with its having come back on time.
pub fn of_change(
  edit db: State,
  today: Date,
  change: fn(edit State),
  was_due: Date? = none,
) -> Impact {
  var earlier = recount.of(db, today)
  if was_due is some(due) { earlier = earlier.if_on_time(due.day_number()) }
  change(edit db)
  Impact { earlier, later: recount.of(db, today) }
}

pub fn Impact.losers(self, db: State) -> List<Loser> {
  @later.worse_off_than(@earlier).map(it => Loser { number: it.number, name: name_of(db, it) })
}

pub fn Impact.gains(self, db: State) -> List<Gain> {
  // This compares them backwards, since whoever gains a day would lose it if the change were
  // undone.
  @earlier.worse_off_than(@later).map(it => Gain {
    name: name_of(db, it),
    lacking: @later.short_days(it).map(day => Date.from_day_number(day)),
  })
}

fn name_of(db: State, request: Request) -> Text {
  db.reservations.get(request.number)?.customer.name else panic("a recount only has saved rows")
}
