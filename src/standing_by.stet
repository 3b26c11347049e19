// Going on standby, and coming off it.
import calls { Seen }
import time { Date }
import server/backend { Tx, User }
import server/private_rows { Private }
import ../share/dates { Stay }
import ../share/ending { Ending }
import ./access
import ./availability
import ./calendar
import ./entry { Version }
import ./history
import ./recount
import ./reservation { Note, Reservation }
import ./reserving { Contact }
import ./standby { Holder, Party, Standby }
import ./standby_entry { StandbyVersion }
import ./state { State }

// For a new customer. It returns the standby's id.
export mutation add(user: User, edit db: State, edit tx: Tx, contact: Contact, stay: Stay) -> Int {
  id = join(edit db, tx, :newcomer(Party { adviser_id: user.id, customer: contact.customer }), stay)
  db.standby_phones.insert(id, Private(user.id, contact.phone))
  id
}

// For a customer who has a reservation, which keeps its own dates meanwhile.
export mutation add_for(
  user: User,
  edit db: State,
  edit tx: Tx,
  seen: Seen<Version>,
  stay: Stay,
) -> Int {
  if reserving.waiting_reservation(db, user, seen).stay == stay {
    fail calls.invalid("The reservation already has those dates.")
  }

  join(edit db, tx, :reservation(seen.value.number), stay)
}

// Returns the number of the customer's reservation. If that's moved, `stands_by` is as for any
// move.
export mutation book(
  user: User,
  edit db: State,
  edit tx: Tx,
  seen: Seen<StandbyVersion>,
  stands_by: Bool = false,
) -> Int {
  (id, today) = (seen.value.id, db.calendar.date_at(tx.now))
  saved = open_standby(db, user, id, today)
  if not recount.is_ready(db, today, id) {
    fail calls.invalid("This standby isn't ready, since one of its days has no car to spare.")
  }

  standby_entry.check_unchanged(db, seen, saved)
  match saved.holder {
    :newcomer(party) => {
      phone = access.standby_phone(db, user, id, saved) else panic("they may change this standby")
      made = Reservation {
        adviser_id: party.adviser_id,
        customer: party.customer,
        stay: saved.stay,
      }

      summary = "Reserved for {saved.stay.label()}, from standby"
      number = reserving.join_line(edit db, tx, made, phone, summary)
      booked = Standby { ..saved, ending: :booked }
      history.save_standby(edit db, tx, id, booked, "Booked as reservation {number}")

      // From now on it has the reservation's details, so a former adviser isn't left with the
      // phone.
      db.standbys.put(id, Standby { ..booked, holder: :reservation(number) })
      db.standby_phones.remove(id)
      number
    }
    :reservation(number) => {
      own = access.any_reservation(db, user, number)
      if own.stage is not :reserved or own.stay == saved.stay or db.standby_of(number)?.0 != id {
        panic("a reservation only has one standby, while it waits for other dates")
      }

      reserving.change_dates(edit db, tx, number, own, saved.stay)
      end(edit db, tx, id, saved, :booked)
      if stands_by { _ = join(edit db, tx, saved.holder, own.stay) }
      number
    }
  }
}

export mutation withdraw(user: User, edit db: State, edit tx: Tx, seen: Seen<StandbyVersion>) {
  saved = open_standby(db, user, seen.value.id, db.calendar.date_at(tx.now))
  standby_entry.check_unchanged(db, seen, saved)
  end(edit db, tx, seen.value.id, saved, :withdrawn)
}

// The standby needn't still be ready, since that may have changed while the phone rang.
export mutation record_no_answer(user: User, edit db: State, edit tx: Tx, id: Int, note: Note) {
  saved = open_standby(db, user, id, db.calendar.date_at(tx.now))
  summary = "Called about the standby for {saved.stay.label()}, and didn't reach them"
  history.save_standby(edit db, tx, id, saved, summary, note)
}

// Ends this reservation's standby, if it has one. One that has already lapsed is saved as that.
pub fn end_for(edit db: State, tx: Tx, number: Int, ending: Ending) {
  (id, saved) = db.standby_of(number) else return
  if saved.ending_by(db.calendar.date_at(tx.now)) is some(lapse) {
    db.standbys.put(id, Standby { ..saved, ending: lapse })
  } else {
    end(edit db, tx, id, saved, ending)
  }
}

// Ends this reservation's standby, if it's for the very dates that the reservation has been given.
pub fn end_if_met(edit db: State, tx: Tx, number: Int, stay: Stay) {
  if db.standby_of(number) is some((_, wish)) and wish.stay == stay {
    end_for(edit db, tx, number, :moved)
  }
}

fn end(edit db: State, tx: Tx, id: Int, saved: Standby, ending: Ending) {
  summary = "Ended the standby for {saved.stay.label()}: {ending.label.lower_ascii()}"
  history.save_standby(edit db, tx, id, Standby { ..saved, ending }, summary)
}

// A new time zone can bring yesterday back, so this is called before the zone changes.
pub fn save_lapses(edit db: State, today: Date) {
  for id in db.standbys.all_by(it => it.pickup).before(today.day_number()).keys() {
    _ = db.standbys.update(id, row => { row.ending = row.ending_by(today) })
  }
}

// Returns the standby, if the user may change it and it hasn't ended.
fn open_standby(db: State, user: User, id: Int, today: Date) -> Standby {
  saved = access.standby_to_change(db, user, id)
  if saved.ending_by(today) is some(ending) { fail calls.invalid(ending.explanation()) }
  saved
}

// Saves a new standby, and returns its id. It replaces any that its reservation has for other
// dates.
pub fn join(edit db: State, tx: Tx, take holder: Holder, stay: Stay) -> Int {
  (id, today) = (db.last_standby + 1, db.calendar.date_at(tx.now))
  made = Standby { holder, stay }
  calendar.check_stay(stay, today)
  if made.holder is :reservation(number) and db.standby_of(number)?.1.stay == stay {
    fail calls.invalid("They're already on standby for those dates, and keep their place.")
  }

  availability.check_is_full(db, today, made.reservation() else (db.last_number + 1), stay)

  if made.holder is :reservation(number) { end_for(edit db, tx, number, :replaced) }
  if db.standbys.has(id) { panic("an id is only given out once") }
  db.last_standby = id
  history.save_standby(edit db, tx, id, made, "Put on standby for {stay.label()}")
  id
}
