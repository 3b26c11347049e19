// Going on standby, and coming off it.
import calls
import server/backend { Tx, User }
import server/private_rows { Private }
import ../share/dates { Stay }
import ./availability
import ./calendar
import ./history
import ./reserving { Contact }
import ./standby { Holder, Party, Standby }
import ./state { State }

// For a new customer. It returns the standby's id.
export mutation add(user: User, edit db: State, edit tx: Tx, contact: Contact, stay: Stay) -> Int {
  id = join(edit db, tx, :newcomer(Party { adviser_id: user.id, customer: contact.customer }), stay)
  db.standby_phones.insert(id, Private(user.id, contact.phone))
  id
}

fn join(edit db: State, tx: Tx, take holder: Holder, stay: Stay) -> Int {
  (id, today) = (db.last_standby + 1, db.calendar.date_at(tx.now))
  made = Standby { holder, stay }
  calendar.check_stay(stay, today)
  availability.check_is_full(db, today, made.reservation() else (db.last_number + 1), stay)

  if db.standbys.has(id) { panic("an id is only given out once") }
  db.last_standby = id
  history.save_standby(edit db, tx, id, made, "Put on standby for {stay.label()}")
  id
}
