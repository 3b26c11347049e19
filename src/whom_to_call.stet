// Builds a call list.
part of call_list

// A manager's own list also has the customers of anyone who is disabled.
type Whose = own(disabled: List<Text>) | everyones

// Whether this adviser's customers belong in the list that the user has asked for.
fn Whose.includes(self, user: User, adviser_id: Str) -> Bool {
  claim result == is_theirs(user, self, adviser_id)

  if self is :own(disabled) { access.is_to_ring(user, adviser_id, disabled) } else { true }
}

fn list(db: State, user: User, now: Moment, whose: Whose) -> CallList {
  claim if whose is :own(_) { succeeds }
  claim if succeeds {
    is_call_list(result.calls, db, recount.of(db, db.calendar.date_at(now)), user, whose)
  }

  claim if succeeds {
    has_the_ready(result.standbys, db, recount.of(db, db.calendar.date_at(now)), user, whose)
  }

  today = db.calendar.date_at(now)
  book = recount.of(db, today)
  openings = availability.openings(db, book)
  var found = List<Call>(), with_a_car = List<Booking>()
  entries = entry.all_open(db, user, book)
  for at, shown in entries {
    invariant found.all_distinct(call => call.entry.number)
    invariant every call in found { is_to_call(db, book, user, whose, call.entry.number) }
    invariant every call in found { is_sorted_rightly(db, book, call) }
    invariant every call in found {
      every i in at..entries.size { entries[i].number != call.entry.number }
    }

    invariant every i in 0..at {
      if is_to_call(db, book, user, whose, entries[i].number) {
        any call in found { call.entry.number == entries[i].number }
      }
    }

    if not whose.includes(user, access.any_reservation(db, user, shown.number).adviser_id) {
      continue
    }

    saved = access.reservation_to_change(db, user, shown.number)
    booking = Booking { number: shown.number, move_count: saved.move_count }
    if shown.standing is :reserved | :not_picked_up and today <= shown.stay.last {
      with_a_car.push(booking)
    }

    proof has_news_when_needed(user, book, shown, saved)
    news = news_for(shown, saved.told, today) else continue
    proof is_covered_when_informed(user, book, shown, saved, news)
    found.push(Call {
      entry: shown,
      topic: Topic { booking, news },
      is_told: saved.told is some(earlier) and covers(earlier, news, today),
      days_back: days_back(saved.told, news, today),
      phone: access.phone(db, user, shown.number) else panic("they may change this reservation"),
      offers: availability.offers_if_needed(openings, shown),
      latest: history.newest_first(db, shown.number)[0],
    })
  }

  CallList { today, calls: found, with_a_car, standbys: standby_calls(db, user, book, whose) }
}

fn standby_calls(db: State, user: User, book: Forecast, whose: Whose) -> List<StandbyCall> {
  claim has_the_ready(result, db, book, user, whose)

  line = recount.standbys(db, book)
  line
    .filter(it => it.is_ready() and whose.includes_standby(db, user, it.wish.id))
    .map(it => StandbyCall(db, user, book, line, it.wish.id))
}

fn Whose.includes_standby(self, db: State, user: User, id: Int) -> Bool {
  claim result == is_their_standby(db, user, self, id)

  @includes(user, db.party_of(recount.standby_in_line(db, id)).adviser_id)
}

fn StandbyCall.new(
  db: State,
  user: User,
  book: Forecast,
  line: [Prospect],
  id: Int,
) -> StandbyCall {
  claim result.entry.id == id

  saved = recount.standby_in_line(db, id)
  StandbyCall {
    entry: StandbyEntry(db, user, book, line, id, saved),
    phone: access.standby_phone(db, user, id, saved) else panic("they may change this standby"),
    latest: history.of_standby(db, id, saved)[0],
  }
}
