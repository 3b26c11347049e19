// The customers whom each adviser should call. The list follows from the recount, so a customer
// leaves it as soon as their trouble is over.
import calls { Seen }
import time { Date }
import server/backend { Now, Staff, Tx, User }
import ./access
import ./availability { Offer }
import ./entry { Entry }
import ./history { HistoryLine }
import ./recount
import ./reservation { News, Note, Reservation, Told }
import ./state { State }

pub data Topic { number: Int, news: News }

pub data Call {
  entry: Entry,
  topic: Topic,
  is_told: Bool,
  phone: Text,
  offers: List<Offer>,
  latest: HistoryLine,
}

export query mine(user: User, db: State, now: Now) -> List<Call> {
  list(db, user, now, only_own: true)
}

export query everyones(staff: Staff, db: State, now: Now) -> List<Call> {
  list(db, User.of_staff(staff), now, only_own: false)
}

// A call that wasn't answered goes in the history, and the customer still has to be called.
export mutation record(
  user: User,
  edit db: State,
  edit tx: Tx,
  seen: Seen<Topic>,
  was_reached: Bool,
  note: Note,
) {
  (number, today) = (seen.value.number, db.calendar.date_at(tx.now))
  saved = access.reservation_to_change(db, user, number)
  shown = Entry(db, user, recount.of(db, today), number, saved)
  news = news_for(shown, saved.told, today)
    else fail calls.invalid("This customer no longer needs a call.")
  seen.check_unchanged(
    Topic { number, news },
    message: "The news for this customer has changed. Check it, and try again.",
  )

  told = if was_reached { some(Told { news, date: today }) } else { saved.told }
  summary = if was_reached { summary_of(news) } else { "Called, and didn't reach them" }
  history.save(edit db, tx, number, Reservation { ..saved, told }, summary, note)
}

fn list(db: State, user: User, now: Moment, only_own: Bool) -> List<Call> {
  today = db.calendar.date_at(now)
  book = recount.of(db, today)
  var found = List<Call>()
  for shown in entry.all_open(db, user, book) {
    if only_own and not shown.is_own { continue }
    told = access.reservation_to_change(db, user, shown.number).told
    news = news_for(shown, told, today) else continue
    found.push(Call {
      entry: shown,
      topic: Topic { number: shown.number, news },
      is_told: told is some(earlier) and covers(earlier, news, today),
      phone: access.phone(db, user, shown.number) else panic("they may change this reservation"),
      offers: availability.offers_if_needed(db, book, shown),
      latest: history.newest_first(db, shown.number)[0],
    })
  }

  found
}

fn news_for(shown: Entry, told: Told?, today: Date) -> News? {
  // Nobody who has no car, or is overdue, is left off the list.
  claim if shown.standing is :no_car | :overdue { result is not none }

  expects_no_car = told?.news is some(:no_car(_)) and today <= shown.stay.last
  match shown.standing {
    :no_car => :no_car(shown.short_days)
    :overdue => :overdue
    :reserved | :not_picked_up if expects_no_car => :has_car_again
    :not_picked_up => :missed_pickup
    else => none
  }
}

// Whether an earlier call has already given the customer this news.
fn covers(told: Told, news: News, today: Date) -> Bool {
  match (told.news, news) {
    (:no_car(known), :no_car(days)) => days.all(day => known.has(day))
    (:overdue, :overdue) | (:missed_pickup | :has_car_again, :missed_pickup) => told.date == today
    else => false
  }
}

table summary_of(news: News) -> Str {
  :no_car(_)     => "Told them that there's no car"
  :has_car_again => "Told them that there's a car after all"
  :overdue       => "Spoke to them about the overdue car"
  :missed_pickup => "Spoke to them about the missed pickup"
}
