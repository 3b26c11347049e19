// Finding standbys.
import time { Date }
import extra/data_table { Query, ServerPage }
import server/backend { Now, User }
import ./access
import ./account
import ./history { HistoryLine }
import ./recount
import ./reservation { Phone }
import ./searching
import ./standby { Standby }
import ./standby_entry { StandbyEntry }
import ./state { State }

// `phone` is none for someone who may not see it.
pub data StandbyRecord {
  entry: StandbyEntry,
  phone: Phone?,
  history: List<HistoryLine>,
  today: Date,
}

export query one(user: User, db: State, now: Now, id: Int) -> StandbyRecord {
  (saved, today) = (access.any_standby(db, user, id), db.calendar.date_at(now))
  book = recount.of(db, today)
  StandbyRecord {
    entry: StandbyEntry(db, user, book, recount.standbys(db, book), id, saved),
    phone: access.standby_phone(db, user, id, saved),
    history: history.of_standby(db, id, saved),
    today,
  }
}

// They come oldest first. Those that have ended are only found by searching.
export query search(user: User, db: State, now: Now, query: Query) -> ServerPage<StandbyEntry> {
  (words, today) = (query.search_words(), db.calendar.date_at(now))
  found = query.page_of(db.standbys.all().to_list().filter(((_, saved)) => {
    if words.is_empty() { return saved.ending_by(today) is none }
    searching.has_words(searched_text(db, saved), words)
  }))

  book = recount.of(db, today)
  line = recount.standbys(db, book)
  ServerPage {
    rows: found.rows.map(((id, saved)) => StandbyEntry(db, user, book, line, id, saved)),
    total: found.total,
    query: found.query,
  }
}

fn searched_text(db: State, saved: Standby) -> Text {
  party = db.party_of(saved)
  (customer, adviser) = (party.customer, account.name_of(db, party.adviser_id))
  "{customer.name} {customer.vehicle} {customer.repair_order} {adviser}"
}
