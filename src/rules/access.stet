// Who may change what.
part of state

fn access_rules(before: State, after: State, edit tx: Tx) {
  State { names, cars, reservations, phones, standbys, standby_phones, .. } = after
  is_manager = roles.is_manager(tx.role)

  only_own_name = names.all_changes(before.names, (member_id, _, _) => member_id == tx.user_id)
  tx.guard_rule("only a manager can set someone else's name", only_own_name or is_manager)

  same_fleet = cars.all_changes(before.cars, (_, _, _) => false)
  kept_fleet = tx.keeps_rule("only a manager changes the fleet", same_fleet or is_manager)
  proved require kept_fleet

  same_settings = after.calendar == before.calendar
  kept_settings = tx.keeps_rule("only a manager changes the settings", same_settings or is_manager)
  proved require kept_settings

  only_own = reservations.all_changes(before.reservations, (_, was, now) => {
    earlier = was else return true
    earlier.adviser_id == tx.user_id
      or (now is some(later) and is_return_or_its_undoing(earlier, later))
  })

  kept_own =
    tx.keeps_rule("only its adviser or a manager changes a reservation", only_own or is_manager)
  proved require kept_own

  for_self =
    reservations.all_new_values(before.reservations, it => it.adviser_id, id => id == tx.user_id)
  kept_advisers =
    tx.keeps_rule("only a manager gives someone else a customer", for_self or is_manager)
  proved require kept_advisers

  own_standbys = standbys.all_changes(before.standbys, (_, was, now) => {
    before.is_advised_by(was, tx.user_id) and after.is_advised_by(now, tx.user_id)
  })

  kept_own_standbys =
    tx.keeps_rule("only its adviser or a manager changes a standby", own_standbys or is_manager)
  proved require kept_own_standbys

  own_phones = phones.all_old_rows(before.phones, phone => phone.owner == tx.user_id)
    and standby_phones.all_old_rows(before.standby_phones, phone => phone.owner == tx.user_id)
  tx.guard_rule("only its adviser or a manager changes a phone number", own_phones or is_manager)
}

fn is_return_or_its_undoing(was: Reservation, now: Reservation) -> Bool {
  is_stage_allowed = match (was.stage, now.stage) {
    (:out(car_id), :returned(back)) | (:returned(back), :out(car_id)) => back.car_id == car_id
    else => false
  }

  is_stage_allowed and now == Reservation { ..was, stage: now.stage }
}

fn State.is_advised_by(self, saved: Standby?, user_id: Str) -> Bool {
  match saved?.holder {
    some(:newcomer(party)) => party.adviser_id == user_id
    some(:reservation(number)) => @reservations.get(number)?.adviser_id == user_id
    none => true
  }
}
