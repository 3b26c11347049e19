// What the rules in state.stet ask of a row that has changed from `was` to `now`. The
// mutations don't call these, so a slip in one can't hide a slip in the other.
import time { Date }
import ./reservation { Reservation }
import ./standby { Standby }

pub fn is_return_or_its_undoing(was: Reservation, now: Reservation) -> Bool {
  is_stage_allowed = match (was.stage, now.stage) {
    (:out(car_id), :returned(back)) | (:returned(back), :out(car_id)) => back.car_id == car_id
    else => false
  }

  is_stage_allowed and now == Reservation { ..was, stage: now.stage }
}

pub fn stays_out_until_returned(was: Reservation?, now: Reservation?) -> Bool {
  some(:out(car_id)) = was?.stage else return true
  match now?.stage {
    some(:out(same_id)) => same_id == car_id
    some(:returned(back)) => back.car_id == car_id
    else => false
  }
}

// A departure and a cancellation are final, and so is a return once its day is over. A return
// can't be dated ahead, or it could be undone on that later day.
pub fn follows_its_stages(was: Reservation?, now: Reservation?, today: Date) -> Bool {
  (some(earlier), some(later)) = (was?.stage, now?.stage) else return true
  match (earlier, later) {
    (:reserved, :out(_) | :canceled) => true
    (:out(_), :returned(back)) => back.date <= today
    (:returned(back), :out(car_id)) => back.car_id == car_id and back.date == today
    else => earlier == later
  }
}

// Whether the reservation may now hold days that it didn't. That's assumed of any step that isn't
// listed here. A delay and an undone return only say where a car is, so they're never refused.
pub fn takes_days(was: Reservation?, now: Reservation?) -> Bool {
  (some(earlier), some(later)) = (was, now) else return true
  match (earlier.stage, later.stage) {
    (_, :returned(_) | :canceled) | (:out(_), :out(_)) => false
    (:reserved, :reserved) => later.stay != earlier.stay
    else => not is_return_or_its_undoing(earlier, later)
  }
}

// A standby lapses once its pickup day has passed, and can't end in any other way after that.
pub fn keeps_its_dates_and_ending(was: Standby?, now: Standby?, today: Date) -> Bool {
  (some(earlier), some(later)) = (was, now) else return true
  ends_rightly = match (earlier.ending, later.ending) {
    (none, some(ending)) => (ending is :lapsed) == (earlier.stay.first < today)
    else => later.ending == earlier.ending
  }

  ends_rightly and later.stay == earlier.stay
}
