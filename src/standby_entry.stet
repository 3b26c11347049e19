// A standby as the page gets it.
import fields
import time { Date }
import server/backend { User }
import ../share/dates { Stay }
import ../share/ending { Ending }
import ./access
import ./account
import ./entry { Entry }
import ./forecast { Forecast }
import ./readiness { Prospect }
import ./reservation { Customer }
import ./standby { Standby }
import ./state { State }

pub data StandbyEntry {
  key id: Int,
  customer: Customer,
  adviser: Text,
  may_change: Bool,
  stay: Stay,
  reservation: Entry?,
  ending: Ending?,
  lacking: List<Date>,  // If it hasn't ended, it's ready when this is empty.
}

pub StandbyEntry is fields.Fields

pub fn StandbyEntry.new(
  db: State,
  user: User,
  book: Forecast,
  line: [Prospect],
  id: Int,
  saved: Standby,
) -> StandbyEntry {
  party = db.party_of(saved)
  lacking = line.first_where(it => it.wish.id == id)?.lacking else []
  StandbyEntry {
    id,
    customer: party.customer,
    adviser: account.name_of(db, party.adviser_id),
    may_change: access.may_change(user, party.adviser_id),
    stay: saved.stay,
    reservation: saved.reservation().map(number => {
      Entry(db, user, book, number, db.reservations.get(number) else panic("none is erased"))
    }),
    ending: saved.ending_by(Date.from_day_number(book.today)),
    lacking: lacking.map(day => Date.from_day_number(day)),
  }
}
