// How a reservation may change. The helpers are given a row as it `was`, and as it is `now`.
part of state

fn book_rules(before: State, after: State, edit tx: Tx) {
  State { reservations, history, last_number, .. } = after

  stays_out = reservations.all_changes(
    before.reservations,
    (_, was, now) => stays_out_until_returned(was, now),
  )
  kept_out = tx.keeps_rule("a car is out until its return is recorded", stays_out)
  proved require kept_out

  in_line = last_number >= before.last_number
    and reservations.all_changes(before.reservations, (number, was, now) => {
      now is not none and (was is not none or before.last_number < number <= last_number)
    })

  kept_line = tx.keeps_rule("a reservation joins the back of the line, and stays", in_line)
  proved require kept_line

  takes_nothing =
    reservations.all_changes(before.reservations, (_, was, now) => not takes_days(was, now))
  kept_cars = tx.keeps_rule(
    "nobody takes another customer's car",
    takes_nothing or leaves_nobody_short(before, after, after.calendar.date_at(tx.now)),
  )
  proved require kept_cars

  in_order = reservations.all_changes(
    before.reservations,
    (_, was, now) => follows_its_stages(was, now, before.calendar.date_at(tx.now)),
  )
  kept_stages = tx.keeps_rule("a reservation takes its stages in order", in_order)
  proved require kept_stages

  is_recorded = reservations.all_changes(before.reservations, (number, _, _) => {
    history.count_under(number) > before.history.count_under(number)
  })

  kept_record = tx.keeps_rule("every change is in the history", is_recorded)
  proved require kept_record
}

fn stays_out_until_returned(was: Reservation?, now: Reservation?) -> Bool {
  some(:out(car_id)) = was?.stage else return true
  match now?.stage {
    some(:out(same_id)) => same_id == car_id
    some(:returned(back)) => back.car_id == car_id
    else => false
  }
}

// Whether the reservation may now hold days that it didn't. That's assumed of any step that isn't
// listed here. A delay and an undone return only say where a car is, so they're never refused.
fn takes_days(was: Reservation?, now: Reservation?) -> Bool {
  (some(earlier), some(later)) = (was, now) else return true
  match (earlier.stage, later.stage) {
    (_, :returned(_) | :canceled) | (:out(_), :out(_)) => false
    (:reserved, :reserved) => later.stay != earlier.stay
    else => not is_return_or_its_undoing(earlier, later)
  }
}

fn leaves_nobody_short(before: State, after: State, today: Date) -> Bool {
  claim every number: Int {
    if granting.is_grant(before, after, recount.of(before, today), number) { result }
  }

  claim if recount.of(after, today) returns recounted {
    result == every it in recounted.requests {
      not recounted.is_newly_short(it.number, recount.of(before, today))
    }
  }

  (earlier, later) = (recount.of(before, today), recount.of(after, today))
  worse_off = later.worse_off_than(earlier)
  prove every number: Int {
    if granting.is_grant(before, after, earlier, number) { worse_off.is_empty() }
  } by {
    granting.a_grant_leaves_nobody_short(before, after, earlier, later, number)
  }

  worse_off.is_empty()
}

// A departure and a cancellation are final, and so is a return once its day is over. A return
// can't be dated ahead, or it could be undone on that later day.
fn follows_its_stages(was: Reservation?, now: Reservation?, today: Date) -> Bool {
  (some(earlier), some(later)) = (was?.stage, now?.stage) else return true
  match (earlier, later) {
    (:reserved, :out(_) | :canceled) => true
    (:out(_), :returned(back)) => back.date <= today
    (:returned(back), :out(car_id)) => back.car_id == car_id and back.date == today
    else => earlier == later
  }
}
