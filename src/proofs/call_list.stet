// What a call list is claimed to have, and why it does.
part of call_list

// They have no car, have missed their pickup, were last told that they had no car, or are overdue.
spec fn needs_a_call(book: Forecast, number: Int, saved: Reservation) -> Bool {
  today = Date.from_day_number(book.today)
  has_no_car = any date: Date { entry.lacks_a_car(book, number, saved, date) }
  match saved.stage {
    :reserved => has_no_car or saved.stay.first < today or saved.told?.news is some(:no_car(_))
    :out(_) => saved.stay.last < today
    :returned(_) | :canceled => false
  }
}

// They're waiting, and their coming days without a car aren't those that they were last told of.
spec fn is_misinformed(book: Forecast, number: Int, saved: Reservation) -> Bool {
  saved.stage is :reserved and any date: Date {
    expects_none_on(book, saved, date) != entry.lacks_a_car(book, number, saved, date)
  }
}

// Whether this is a coming day on which they were last told that they'd have no car.
spec fn expects_none_on(book: Forecast, saved: Reservation, date: Date) -> Bool {
  date.day_number() >= book.today and saved.told?.news is some(:no_car(days)) and days.has(date)
}

// Someone who is misinformed never counts as told, and anyone else who has no car does.
spec fn is_sorted_rightly(db: State, book: Forecast, call: Call) -> Bool {
  saved = db.reservations.row(call.entry.number) else return false
  if is_misinformed(book, call.entry.number, saved) { return not call.is_told }
  call.is_told or call.entry.standing is not :no_car
}

// Whether this has one call for each of those customers who needs one, and no other call.
spec fn is_call_list(found: [Call], db: State, book: Forecast, user: User, whose: Whose) -> Bool {
  has_no_others = every call in found { is_to_call(db, book, user, whose, call.entry.number) }
  has_all = every number: Int {
    if is_to_call(db, book, user, whose, number) {
      any call in found { call.entry.number == number }
    }
  }

  has_all
    and has_no_others
    and found.all_distinct(call => call.entry.number)
    and every call in found { is_sorted_rightly(db, book, call) }
}

spec fn is_to_call(db: State, book: Forecast, user: User, whose: Whose, number: Int) -> Bool {
  saved = db.reservations.row(number) else return false
  is_theirs(user, whose, saved.adviser_id)
    and (needs_a_call(book, number, saved) or is_misinformed(book, number, saved))
}

spec fn is_theirs(user: User, whose: Whose, adviser_id: Str) -> Bool {
  match whose {
    :everyones => true
    :own(disabled) if disabled.has(adviser_id) and user.role >= Role.manager.rank() => true
    :own(_) => adviser_id == user.id
  }
}

// Whether this has one call for each of those customers' ready standbys, and no other call.
spec fn has_the_ready(
  found: [StandbyCall],
  db: State,
  book: Forecast,
  user: User,
  whose: Whose,
) -> Bool {
  found.map(call => call.entry.id)
    == recount.standbys(db, book)
      .filter(it => it.lacking.is_empty() and is_their_standby(db, user, whose, it.wish.id))
      .map(it => it.wish.id)
}

spec fn is_their_standby(db: State, user: User, whose: Whose, id: Int) -> Bool {
  match db.standbys.row(id)?.holder {
    some(:newcomer(party)) => is_theirs(user, whose, party.adviser_id)
    some(:reservation(number)) =>
      db.reservations.row(number) is some(own) and is_theirs(user, whose, own.adviser_id)
    none => false
  }
}

proof fn has_news_when_needed(user: User, book: Forecast, shown: Entry, saved: Reservation) {
  require shown.shows(user, book, saved)
  claim (news_for(shown, saved.told, Date.from_day_number(book.today)) is not none)
    == needs_a_call(book, shown.number, saved)

  if shown.short_days.first() is some(date) {
    prove shown.short_days.has(date) and entry.lacks_a_car(book, shown.number, saved, date)
  } else {
    prove every date: Date {
      not shown.short_days.has(date) and not entry.lacks_a_car(book, shown.number, saved, date)
    }
  }
}

proof fn is_covered_when_informed(
  user: User,
  book: Forecast,
  shown: Entry,
  saved: Reservation,
  news: News,
) {
  spec today = Date.from_day_number(book.today)
  spec is_told = saved.told is some(earlier) and covers(earlier, news, today)

  require shown.shows(user, book, saved) and news_for(shown, saved.told, today) == news

  claim if is_misinformed(book, shown.number, saved) {
    not is_told
  } else {
    is_told or shown.standing is not :no_car
  }

  if shown.short_days.first() is some(date) {
    prove shown.short_days.has(date) and entry.lacks_a_car(book, shown.number, saved, date)
  }

  prove every date: Date { (date >= today) == (date.day_number() >= book.today) }
}
