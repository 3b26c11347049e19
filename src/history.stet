// What has happened to each reservation and standby, and who did it.
import server/backend { Tx }
import ./account
import ./reservation { Event, Note, Reservation }
import ./standby { Standby }
import ./state { State }

pub data HistoryLine { at: Moment, author: Text, summary: Text, note: Text }

// Saves a reservation, with a line that says what changed.
pub fn save(
  edit db: State,
  tx: Tx,
  number: Int,
  take changed: Reservation,
  summary: Str,
  note: Note = "",
) {
  db.reservations.put(number, changed)
  add_line(edit db, tx, number, summary, note)
}

// For a line that can only be worded once the reservation has been saved.
pub fn add_line(edit db: State, tx: Tx, number: Int, summary: Str, note: Note) {
  event = Event { at: tx.now, user_id: tx.user_id, summary, note }
  db.history.insert((number, db.history.count_under(number)), event)
}

// Saves a standby, with a line that says what changed. A reservation's goes in that one's history.
pub fn save_standby(
  edit db: State,
  tx: Tx,
  id: Int,
  changed: Standby,
  summary: Str,
  note: Note = "",
) {
  db.standbys.put(id, changed)
  if changed.holder is :reservation(number) { return add_line(edit db, tx, number, summary, note) }
  event = Event { at: tx.now, user_id: tx.user_id, summary, note }
  db.standby_history.insert((id, db.standby_history.count_under(id)), event)
}

pub fn newest_first(db: State, number: Int) -> List<HistoryLine> {
  lines_of(db, db.history.all().under(number).reversed().values())
}

// A new customer's standby keeps its own lines, even once it has become a reservation.
pub fn of_standby(db: State, id: Int, saved: Standby) -> List<HistoryLine> {
  own = db.standby_history.all().under(id).reversed().values()
  if own.is_empty() and saved.holder is :reservation(number) { return newest_first(db, number) }
  lines_of(db, own)
}

fn lines_of(db: State, events: [Event]) -> List<HistoryLine> {
  events.map(event => HistoryLine {
    at: event.at,
    author: account.name_of(db, event.user_id),
    summary: event.summary,
    note: event.note,
  })
}
