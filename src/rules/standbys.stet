// How a standby may change.
part of state

fn standby_rules(before: State, after: State, edit tx: Tx) {
  State { reservations, history, standbys, standby_history, last_standby, .. } = after

  by_age = last_standby >= before.last_standby
    and standbys.all_changes(before.standbys, (id, was, now) => {
      now is not none and (was is not none or before.last_standby < id <= last_standby)
    })

  kept_ages = tx.keeps_rule("a new standby is the youngest, and stays", by_age)
  proved require kept_ages

  are_final = standbys.all_changes(
    before.standbys,
    (_, was, now) => keeps_its_dates_and_ending(was, now, before.calendar.date_at(tx.now)),
  )
  kept_final = tx.keeps_rule("a standby keeps its dates, and ends for good", are_final)
  proved require kept_final

  have_lines = standbys.all_changes(before.standbys, (id, _, now) => {
    now?.ending is some(:lapsed)
      or standby_history.count_under(id) > before.standby_history.count_under(id)
      or (now?.holder is some(:reservation(number))
        and history.count_under(number) > before.history.count_under(number))
  })

  kept_lines = tx.keeps_rule("every change to a standby is in a history", have_lines)
  proved require kept_lines

  were_ready = standbys.all_changes(before.standbys, (id, was, now) => {
    now?.ending is not some(:booked)
      or was?.ending is some(:booked)
      or recount.is_ready(before, before.calendar.date_at(tx.now), id)
  })

  kept_turns = tx.keeps_rule("a standby is only booked while it's ready", were_ready)
  proved require kept_turns

  are_for_other_dates = reservations.all_changes(before.reservations, (number, was, now) => {
    was?.stage is not some(:reserved)
      or (now?.stage is some(:reserved) and now?.stay == was?.stay)
      or after.suits_reservation(after.standby_of(number)?.1)
  })
    and standbys.all_changes(
      before.standbys,
      (_, was, now) => was is not none or after.suits_reservation(now),
    )
  kept_other_dates = tx.keeps_rule(
    "a reservation only has a standby while it waits for other dates",
    are_for_other_dates,
  )
  proved require kept_other_dates
}

// A standby lapses once its pickup day has passed, and can't end in any other way after that.
fn keeps_its_dates_and_ending(was: Standby?, now: Standby?, today: Date) -> Bool {
  (some(earlier), some(later)) = (was, now) else return true
  ends_rightly = match (earlier.ending, later.ending) {
    (none, some(ending)) => (ending is :lapsed) == (earlier.stay.first < today)
    else => later.ending == earlier.ending
  }

  ends_rightly and later.stay == earlier.stay
}

fn State.suits_reservation(self, saved: Standby?) -> Bool {
  some(:reservation(number)) = saved?.holder else return true
  @reservations.get(number) is some(own) and own.stage is :reserved and own.stay != saved?.stay
}
