// The customers whom each adviser should call. The list follows from the recount, so a customer
// leaves it as soon as their trouble is over.
import calls { Seen }
import time { Date }
import server/backend { Now, Request, Staff, Tx, User }
import ../share/dates { Stay }
import ./access
import ./availability { Offer }
import ./entry { Entry }
import ./forecast { Forecast }
import ./history { HistoryLine }
import ./people
import ./readiness { Prospect }
import ./recount
import ./reservation { News, Note, Reservation, Told }
import ./roles { Role }
import ./standby_entry { StandbyEntry }
import ./state { database, State }

// A reservation, for as long as it isn't moved.
pub data Booking { number: Int, move_count: Int }

pub data Topic { booking: Booking, news: News }

pub data Call {
  entry: Entry,
  topic: Topic,
  is_told: Bool,
  days_back: List<Date>,  // The coming days that they were told they'd lack, and now have.
  phone: Text,
  offers: List<Offer>,
  latest: HistoryLine,
}

// To a customer whose standby is ready.
pub data StandbyCall { entry: StandbyEntry, phone: Text, latest: HistoryLine }

// `with_a_car` has the list's waiting customers who have a car on each of their coming days. By
// that, an open screen tells a shortage that has ended from a customer who has been moved or has
// gone.
pub data CallList {
  today: Date,
  calls: List<Call>,
  with_a_car: List<Booking>,
  standbys: List<StandbyCall>,
}

// A manager's own list also has the customers of anyone who is disabled.
type Whose = own(disabled: List<Text>) | everyones

// They have no car, have missed their pickup, were last told that they had no car, or are overdue.
spec fn needs_a_call(book: Forecast, number: Int, saved: Reservation) -> Bool {
  today = Date.from_day_number(book.today)
  has_no_car = any date: Date { entry.lacks_a_car(book, number, saved, date) }
  match saved.stage {
    :reserved => has_no_car or saved.stay.first < today or saved.told?.news is some(:no_car(_))
    :out(_) => saved.stay.last < today
    :returned(_) | :canceled => false
  }
}

// They're waiting, and their coming days without a car aren't those that they were last told of.
spec fn is_misinformed(book: Forecast, number: Int, saved: Reservation) -> Bool {
  saved.stage is :reserved and any date: Date {
    expects_none_on(book, saved, date) != entry.lacks_a_car(book, number, saved, date)
  }
}

// Whether this is a coming day on which they were last told that they'd have no car.
spec fn expects_none_on(book: Forecast, saved: Reservation, date: Date) -> Bool {
  date.day_number() >= book.today and saved.told?.news is some(:no_car(days)) and days.has(date)
}

// Someone who is misinformed never counts as told, and anyone else who has no car does.
spec fn is_sorted_rightly(db: State, book: Forecast, call: Call) -> Bool {
  saved = db.reservations.row(call.entry.number) else return false
  if is_misinformed(book, call.entry.number, saved) { return not call.is_told }
  call.is_told or call.entry.standing is not :no_car
}

// Whether this has one call for each of those customers who needs one, and no other call.
spec fn is_call_list(found: [Call], db: State, book: Forecast, user: User, whose: Whose) -> Bool {
  has_no_others = every call in found { is_to_call(db, book, user, whose, call.entry.number) }
  has_all = every number: Int {
    if is_to_call(db, book, user, whose, number) {
      any call in found { call.entry.number == number }
    }
  }

  has_all
    and has_no_others
    and found.all_distinct(call => call.entry.number)
    and every call in found { is_sorted_rightly(db, book, call) }
}

spec fn is_to_call(db: State, book: Forecast, user: User, whose: Whose, number: Int) -> Bool {
  saved = db.reservations.row(number) else return false
  is_theirs(user, whose, saved.adviser_id)
    and (needs_a_call(book, number, saved) or is_misinformed(book, number, saved))
}

spec fn is_theirs(user: User, whose: Whose, adviser_id: Str) -> Bool {
  match whose {
    :everyones => true
    :own(disabled) if disabled.has(adviser_id) and user.role >= Role.manager.rank() => true
    :own(_) => adviser_id == user.id
  }
}

// Whether this has one call for each of those customers' ready standbys, and no other call.
spec fn has_the_ready(
  found: [StandbyCall],
  db: State,
  book: Forecast,
  user: User,
  whose: Whose,
) -> Bool {
  found.map(call => call.entry.id)
    == recount.standbys(db, book)
      .filter(it => it.lacking.is_empty() and is_their_standby(db, user, whose, it.wish.id))
      .map(it => it.wish.id)
}

spec fn is_their_standby(db: State, user: User, whose: Whose, id: Int) -> Bool {
  match db.standbys.row(id)?.holder {
    some(:newcomer(party)) => is_theirs(user, whose, party.adviser_id)
    some(:reservation(number)) =>
      db.reservations.row(number) is some(own) and is_theirs(user, whose, own.adviser_id)
    none => false
  }
}

// This reads the accounts, so it can't take `db`.
export query mine(request: Request, user: User, now: Now) -> CallList {
  claim if succeeds {
    any people.disabled_ids() returned disabled {
      list(user: user, now: now, whose: Whose.own(disabled)) returned result
    }
  }

  whose = Whose.own(people.disabled_ids())
  database.read(request, db => list(db, user, now, whose))
}

export query everyones(staff: Staff, db: State, now: Now) -> CallList {
  claim if succeeds {
    is_call_list(
      result.calls,
      db,
      recount.of(db, db.calendar.date_at(now)),
      User.of_staff(staff),
      :everyones,
    )
  }

  claim if succeeds {
    has_the_ready(
      result.standbys,
      db,
      recount.of(db, db.calendar.date_at(now)),
      User.of_staff(staff),
      :everyones,
    )
  }

  list(db, User.of_staff(staff), now, :everyones)
}

// The call is saved with the news that the adviser gave, which may be out of date by now. The list
// then compares that with the present news, as it does any earlier call.
//
// A call that wasn't answered goes in the history, and the customer still has to be called.
export mutation record(
  user: User,
  edit db: State,
  edit tx: Tx,
  seen: Seen<Topic>,
  was_reached: Bool,
  note: Note,
) {
  claim if succeeds and was_reached {
    db.reservations.row(seen.value.booking.number)?.told?.news == seen.value.news
  }

  (number, news, today) = (seen.value.booking.number, seen.value.news, db.calendar.date_at(tx.now))
  saved = access.reservation_to_change(db, user, number)
  if news is not :overdue and saved.stage is not :reserved {
    fail calls.invalid(saved.stage.explanation())
  }

  seen.check_unchanged(
    Topic { booking: Booking { number, move_count: saved.move_count }, news },
    message: "This reservation has been moved since the call began.",
  )
  if not can_be_logged(news, saved, today) {
    fail calls.invalid("This customer no longer needs that call.")
  }

  told = if was_reached { some(Told { news, date: today }) } else { saved.told }
  has_days_back = not days_back(saved.told, news, today).is_empty()
  summary = if was_reached {
    summary_of(news, has_days_back)
  } else {
    "Called, and didn't reach them"
  }

  history.save(edit db, tx, number, Reservation { ..saved, told }, summary, note)
}

fn list(db: State, user: User, now: Moment, whose: Whose) -> CallList {
  claim if whose is :own(_) { succeeds }
  claim if succeeds {
    is_call_list(result.calls, db, recount.of(db, db.calendar.date_at(now)), user, whose)
  }

  claim if succeeds {
    has_the_ready(result.standbys, db, recount.of(db, db.calendar.date_at(now)), user, whose)
  }

  today = db.calendar.date_at(now)
  book = recount.of(db, today)
  openings = availability.openings(db, book)
  var found = List<Call>(), with_a_car = List<Booking>()
  entries = entry.all_open(db, user, book)
  for at, shown in entries {
    invariant found.all_distinct(call => call.entry.number)
    invariant every call in found { is_to_call(db, book, user, whose, call.entry.number) }
    invariant every call in found { is_sorted_rightly(db, book, call) }
    invariant every call in found {
      every i in at..entries.size { entries[i].number != call.entry.number }
    }

    invariant every i in 0..at {
      if is_to_call(db, book, user, whose, entries[i].number) {
        any call in found { call.entry.number == entries[i].number }
      }
    }

    if whose is :own(disabled)
        and not access.is_to_ring(
          user,
          access.any_reservation(db, user, shown.number).adviser_id,
          disabled,
        ) {
      continue
    }

    saved = access.reservation_to_change(db, user, shown.number)
    booking = Booking { number: shown.number, move_count: saved.move_count }
    if shown.standing is :reserved | :not_picked_up and today <= shown.stay.last {
      with_a_car.push(booking)
    }

    proof has_news_when_needed(user, book, shown, saved)
    news = news_for(shown, saved.told, today) else continue
    proof is_covered_when_informed(user, book, shown, saved, news)
    found.push(Call {
      entry: shown,
      topic: Topic { booking, news },
      is_told: saved.told is some(earlier) and covers(earlier, news, today),
      days_back: days_back(saved.told, news, today),
      phone: access.phone(db, user, shown.number) else panic("they may change this reservation"),
      offers: availability.offers_if_needed(openings, shown),
      latest: history.newest_first(db, shown.number)[0],
    })
  }

  CallList { today, calls: found, with_a_car, standbys: standby_calls(db, user, book, whose) }
}

fn standby_calls(db: State, user: User, book: Forecast, whose: Whose) -> List<StandbyCall> {
  claim has_the_ready(result, db, book, user, whose)

  line = recount.standbys(db, book)
  line
    .filter(it => it.is_ready() and is_in_list(db, user, whose, it.wish.id))
    .map(it => StandbyCall(db, user, book, line, it.wish.id))
}

fn is_in_list(db: State, user: User, whose: Whose, id: Int) -> Bool {
  claim result == is_their_standby(db, user, whose, id)

  adviser_id = db.party_of(recount.standby_in_line(db, id)).adviser_id
  if whose is :own(disabled) { access.is_to_ring(user, adviser_id, disabled) } else { true }
}

fn StandbyCall.new(
  db: State,
  user: User,
  book: Forecast,
  line: [Prospect],
  id: Int,
) -> StandbyCall {
  claim result.entry.id == id

  saved = recount.standby_in_line(db, id)
  StandbyCall {
    entry: StandbyEntry(db, user, book, line, id, saved),
    phone: access.standby_phone(db, user, id, saved) else panic("they may change this standby"),
    latest: history.of_standby(db, id, saved)[0],
  }
}

fn news_for(shown: Entry, told: Told?, today: Date) -> News? {
  // Nobody who has no car, or is overdue, is left off the list.
  claim if shown.standing is :no_car | :overdue { result is not none }

  match shown.standing {
    :no_car => :no_car(shown.short_days)
    :overdue => :overdue
    :reserved | :not_picked_up if expects_no_car(told, shown.stay, today) => :has_car_again
    :not_picked_up => :missed_pickup
    else => none
  }
}

// Whether this news fits the reservation. It comes from the browser, and may be old.
fn can_be_logged(news: News, saved: Reservation, today: Date) -> Bool {
  match news {
    :no_car(days) => not days.is_empty()
      and days == saved.stay.first.through(saved.stay.last).filter(day => days.has(day))
    :has_car_again => true
    :overdue => saved.stage is :out(_) and saved.stay.last < today

    // This says nothing of their days, so it mustn't replace a call that said they had no car.
    :missed_pickup => saved.stay.first < today and not expects_no_car(saved.told, saved.stay, today)
  }
}

fn expects_no_car(told: Told?, stay: Stay, today: Date) -> Bool {
  told?.news is some(:no_car(_)) and today <= stay.last
}

proof fn has_news_when_needed(user: User, book: Forecast, shown: Entry, saved: Reservation) {
  require shown.shows(user, book, saved)
  claim (news_for(shown, saved.told, Date.from_day_number(book.today)) is not none)
    == needs_a_call(book, shown.number, saved)

  if shown.short_days.first() is some(date) {
    prove shown.short_days.has(date) and entry.lacks_a_car(book, shown.number, saved, date)
  } else {
    prove every date: Date {
      not shown.short_days.has(date) and not entry.lacks_a_car(book, shown.number, saved, date)
    }
  }
}

proof fn is_covered_when_informed(
  user: User,
  book: Forecast,
  shown: Entry,
  saved: Reservation,
  news: News,
) {
  spec today = Date.from_day_number(book.today)
  spec is_told = saved.told is some(earlier) and covers(earlier, news, today)

  require shown.shows(user, book, saved) and news_for(shown, saved.told, today) == news

  claim if is_misinformed(book, shown.number, saved) {
    not is_told
  } else {
    is_told or shown.standing is not :no_car
  }

  if shown.short_days.first() is some(date) {
    prove shown.short_days.has(date) and entry.lacks_a_car(book, shown.number, saved, date)
  }

  prove every date: Date { (date >= today) == (date.day_number() >= book.today) }
}

// Whether an earlier call has already given the customer this news.
fn covers(told: Told, news: News, today: Date) -> Bool {
  claim if told.news is :no_car(known) and news is :no_car(days) {
    result == every day: Date { days.has(day) == (known.has(day) and day >= today) }
  }

  match (told.news, news) {
    (:no_car(known), :no_car(days)) =>
      days.all(day => day >= today and known.has(day)) and days_back(told, news, today).is_empty()
    (:overdue, :overdue) | (:missed_pickup | :has_car_again, :missed_pickup) => told.date == today
    else => false
  }
}

fn days_back(told: Told?, news: News, today: Date) -> List<Date> {
  some(:no_car(known)) = told?.news else return []
  match news {
    :no_car(days) => known.filter(day => day >= today and not days.has(day))
    :has_car_again => known.filter(day => day >= today)
    :overdue | :missed_pickup => []
  }
}

table summary_of(news: News, has_days_back: Bool) -> Str {
  :no_car(_)     | _     => "Told them that there's no car"
  :has_car_again | true  => "Told them that there's a car after all"
  :has_car_again | false => "Told them that there's a car"
  :overdue       | _     => "Spoke to them about the overdue car"
  :missed_pickup | _     => "Spoke to them about the pickup that was due"
}
