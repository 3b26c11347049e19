// What the rules in state.stet ask of a reservation that has changed from `was` to `now`. The
// mutations don't call these, so a slip in one can't hide a slip in the other.
import ./reservation { Reservation }

pub fn is_return_or_its_undoing(was: Reservation, now: Reservation) -> Bool {
  is_stage_allowed = match (was.stage, now.stage) {
    (:out(car_id), :returned(back)) | (:returned(back), :out(car_id)) => back.car_id == car_id
    else => false
  }

  is_stage_allowed and now == Reservation { ..was, stage: now.stage }
}

pub fn stays_out_until_returned(was: Reservation?, now: Reservation?) -> Bool {
  some(:out(car_id)) = was?.stage else return true
  match now?.stage {
    some(:out(same_id)) => same_id == car_id
    some(:returned(back)) => back.car_id == car_id
    else => false
  }
}

// Whether this is a new reservation, a move or a departure.
pub fn takes_days(was: Reservation?, now: Reservation?) -> Bool {
  earlier = was else return true
  earlier.stage is :reserved and (now?.stay != earlier.stay or now?.stage is some(:out(_)))
}
