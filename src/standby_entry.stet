// A standby as the page gets it.
import calls { Seen }
import fields
import time { Date }
import server/backend { User }
import ../share/dates { Stay }
import ../share/ending { Ending }
import ./access
import ./account
import ./entry { Entry }
import ./forecast { Forecast }
import ./readiness { Prospect }
import ./reservation { Customer }
import ./standby { Standby }
import ./state { State }

// A button passes this back, as it does a reservation's Version.
pub data StandbyVersion { id: Int, revision: Int }

pub data StandbyEntry {
  key id: Int,
  version: StandbyVersion,
  customer: Customer,
  adviser: Text,
  may_change: Bool,
  stay: Stay,
  reservation: Entry?,
  ending: Ending?,
  lacking: List<Date>,  // If it hasn't ended, it's ready when this is empty.
}

pub StandbyEntry is fields.Fields

pub fn StandbyEntry.new(
  db: State,
  user: User,
  book: Forecast,
  line: [Prospect],
  id: Int,
  saved: Standby,
) -> StandbyEntry {
  party = db.party_of(saved)
  lacking = line.first_where(it => it.wish.id == id)?.lacking else []
  StandbyEntry {
    id,
    version: version_of(db, id, saved),
    customer: party.customer,
    adviser: account.name_of(db, party.adviser_id),
    may_change: access.may_change(user, party.adviser_id),
    stay: saved.stay,
    reservation: saved.reservation().map(number => {
      Entry(db, user, book, number, db.reservations.get(number) else panic("none is erased"))
    }),
    ending: saved.ending_by(Date.from_day_number(book.today)),
    lacking: lacking.map(day => Date.from_day_number(day)),
  }
}

pub fn check_unchanged(db: State, seen: Seen<StandbyVersion>, saved: Standby) {
  seen.check_unchanged(
    version_of(db, seen.value.id, saved),
    message: "Someone has just changed this standby. Check it, and try again.",
  )
}

// A booking gives up the reservation's dates, so a change to the reservation counts too.
fn version_of(db: State, id: Int, saved: Standby) -> StandbyVersion {
  shared = saved.reservation().map(number => db.history.count_under(number)) else 0
  StandbyVersion { id, revision: db.standby_history.count_under(id) + shared }
}
