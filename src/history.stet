// What has happened to each reservation, and who did it.
import server/backend { Tx }
import ./account
import ./reservation { Event, Note, Reservation }
import ./state { State }

pub data HistoryLine { at: Moment, author: Text, summary: Text, note: Text }

// Saves a reservation, with a line that says what changed.
pub fn save(
  edit db: State,
  tx: Tx,
  number: Int,
  take changed: Reservation,
  summary: Str,
  note: Note = "",
) {
  db.reservations.put(number, changed)
  add_line(edit db, tx, number, summary, note)
}

// For a line that can only be worded once the reservation has been saved.
pub fn add_line(edit db: State, tx: Tx, number: Int, summary: Str, note: Note) {
  event = Event { at: tx.now, user_id: tx.user_id, summary, note }
  db.history.insert((number, db.history.count_under(number)), event)
}

pub fn newest_first(db: State, number: Int) -> List<HistoryLine> {
  db.history.all().under(number).reversed().values().map(event => HistoryLine {
    at: event.at,
    author: account.name_of(db, event.user_id),
    summary: event.summary,
    note: event.note,
  })
}
