// How the rows have to agree with one another.
part of state

fn lent_cars_are_in_service(before: State, after: State) -> Bool {
  State { cars, reservations, .. } = after

  lent_in_service = reservations.all_new_values(
    before.reservations,
    it => it.stage,
    stage => {
      :out(car_id) = stage else return true
      cars.get(car_id)?.status is some(:in_service)
    },
  )
  stays_in_service = cars.all_changes(before.cars, (id, was, now) => {
    now?.status is some(:in_service)
      or now?.status == was?.status
      or reservations.count_by(it => it.car, id) == 0
  })

  lent_in_service and stays_in_service
}

fn cars_are_lent_once(before: State, after: State) -> Bool {
  after.reservations.all_new_values(
    before.reservations,
    it => it.stage,
    stage => {
      :out(car_id) = stage else return true
      after.reservations.count_by(it => it.car, car_id) <= 1
    },
  )
}

fn phones_follow_advisers(before: State, after: State) -> Bool {
  State { reservations, phones, standbys, standby_phones, .. } = after

  reservations.all_changes(
    before.reservations,
    (number, _, _) => phone_follows_adviser(before, after, number),
  )
    and phones.all_changes(
      before.phones,
      (number, _, _) => phone_follows_adviser(before, after, number),
    )
    and standbys.all_changes(
      before.standbys,
      (id, _, _) => standby_phone_follows(before, after, id),
    )
    and standby_phones.all_changes(
      before.standby_phones,
      (id, _, _) => standby_phone_follows(before, after, id),
    )
}

// A start tests every row against an empty State, so a row is never wrong beforehand. The proof
// doesn't know that, and only has to show that no change makes one wrong.
fn phone_follows_adviser(before: State, after: State, number: Int) -> Bool {
  after.phone_is_with_adviser(number) or not before.phone_is_with_adviser(number)
}

fn State.phone_is_with_adviser(self, number: Int) -> Bool {
  @phones.get(number)?.owner == @reservations.get(number)?.adviser_id
}

fn standby_phone_follows(before: State, after: State, id: Int) -> Bool {
  after.standby_phone_is_with_adviser(id) or not before.standby_phone_is_with_adviser(id)
}

// Only a new customer's standby has a number of its own.
fn State.standby_phone_is_with_adviser(self, id: Int) -> Bool {
  some(:newcomer(party)) = @standbys.get(id)?.holder else return not @standby_phones.has(id)
  @standby_phones.get(id)?.owner == party.adviser_id
}
