// What the server saves, and the rules that it follows. Rows are held in memory, and each change is
// synced to a log on disk before the reply is sent.
import time { Date }
import server/members
import server/private_rows { Private }
import server/saved_state { Tx }
import server/store
import ./calendar { Calendar }
import ./car { Car, CarIndexes }
import ./proofs/granting
import ./recount
import ./reservation { Event, Phone, Reservation, ReservationIndexes }
import ./roles { Role }
import ./rules
import ./standby { Party, Standby, StandbyIndexes }

// A form shows the message that follows each `where`.
pub type UserName = Text
  where not it.is_blank() and it.char_count() <= 100, "Enter a name of up to 100 characters."

pub type State {
  // By user id. Show these to others, and not email addresses.
  pub names: store.Table<Text, UserName> = store.Table(),
  pub cars: store.Table<Text, Car, store.InMemory, CarIndexes> = store.Table(),  // by id
  pub reservations: store.Table<Int, Reservation, store.InMemory, ReservationIndexes> =
    store.Table(),
  // By reservation. Each belongs to that reservation's adviser.
  pub phones: store.Table<Int, Private<Phone>> = store.Table(),
  pub history: store.Table<(Int, Int), Event> = store.Table(),  // by reservation, and then in order
  pub last_number: Int = 1000,
  pub calendar: Calendar = Calendar {},
  pub standbys: store.Table<Int, Standby, store.InMemory, StandbyIndexes> = store.Table(),
  // These two are by standby, and for new customers. A reservation's standby uses the
  // reservation's.
  pub standby_phones: store.Table<Int, Private<Phone>> = store.Table(),
  pub standby_history: store.Table<(Int, Int), Event> = store.Table(),
  pub last_standby: Int = 0,
  // The manager who last sent each open invitation, by the id of whoever is invited. An invitation
  // that's older than this table has no row.
  pub inviters: store.Table<Text, Text> = store.Table(),
}

// This reservation's standby and its id, unless its ending has been saved. So it may have lapsed.
pub fn State.standby_of(self, number: Int) -> (Int, Standby)? {
  claim if result is some((id, saved)) {
    @standbys.row(id) == saved and saved.ending is none and saved.holder == :reservation(number)
  }

  claim every id: Int {
    if @standbys.row(id) is some(saved)
        and saved.ending is none
        and saved.holder == :reservation(number) {
      result?.0 == id
    }
  }

  @standbys.find(it => it.reservation, number)
}

pub fn State.party_of(self, saved: Standby) -> Party {
  match saved.holder {
    :newcomer(party) => party
    :reservation(number) => {
      own = @reservations.get(number) else panic("no reservation is erased")
      Party { adviser_id: own.adviser_id, customer: own.customer }
    }
  }
}

pub State is store.Tables

pub const database = saved_state.Database<State>.new()

// Users sign in with an email address that they've shown is theirs. Their session is in a cookie.
pub const store_options: saved_state.Options = saved_state.Options {
  members: members.Options {
    token_transport: :cookie,
    names: :confirmed_emails,
    // So that a manager who leaves can be removed by another.
    top_role: Role.manager.rank(),
  },
}

pub State is saved_state.Stored {
  keeps_members = true
  keeps_jobs = true
  staff_role = Role.manager.rank()  // The lowest rank for an export that takes `Staff`.

  // This runs after every change, whichever mutation, job or sign-up made it. If a rule is broken,
  // nothing is saved.
  fn rules(before: State, after: State, edit tx: Tx) {
    State {
      names,
      cars,
      reservations,
      phones,
      history,
      last_number,
      calendar: _,
      standbys,
      standby_phones,
      standby_history,
      last_standby,
      inviters,
    } = after

    is_manager = roles.is_manager(tx.role)

    // ## Who may change what

    only_own_name = names.all_changes(before.names, (member_id, _, _) => member_id == tx.user_id)
    tx.guard_rule("only a manager can set someone else's name", only_own_name or is_manager)

    same_fleet = cars.all_changes(before.cars, (_, _, _) => false)
    kept_fleet = tx.keeps_rule("only a manager changes the fleet", same_fleet or is_manager)
    proved require kept_fleet

    same_settings = after.calendar == before.calendar
    kept_settings =
      tx.keeps_rule("only a manager changes the settings", same_settings or is_manager)
    proved require kept_settings

    only_own = reservations.all_changes(before.reservations, (_, was, now) => {
      earlier = was else return true
      earlier.adviser_id == tx.user_id
        or (now is some(later) and rules.is_return_or_its_undoing(earlier, later))
    })

    kept_own =
      tx.keeps_rule("only its adviser or a manager changes a reservation", only_own or is_manager)
    proved require kept_own

    for_self =
      reservations.all_new_values(before.reservations, it => it.adviser_id, id => id == tx.user_id)
    kept_advisers =
      tx.keeps_rule("only a manager gives someone else a customer", for_self or is_manager)
    proved require kept_advisers

    own_standbys = standbys.all_changes(before.standbys, (_, was, now) => {
      before.is_advised_by(was, tx.user_id) and after.is_advised_by(now, tx.user_id)
    })

    kept_own_standbys =
      tx.keeps_rule("only its adviser or a manager changes a standby", own_standbys or is_manager)
    proved require kept_own_standbys

    own_phones = phones.all_old_rows(before.phones, phone => phone.owner == tx.user_id)
      and standby_phones.all_old_rows(before.standby_phones, phone => phone.owner == tx.user_id)
    tx.guard_rule("only its adviser or a manager changes a phone number", own_phones or is_manager)

    // ## The book

    stays_out = reservations.all_changes(
      before.reservations,
      (_, was, now) => rules.stays_out_until_returned(was, now),
    )
    kept_out = tx.keeps_rule("a car is out until its return is recorded", stays_out)
    proved require kept_out

    in_line = last_number >= before.last_number
      and reservations.all_changes(before.reservations, (number, was, now) => {
        now is not none and (was is not none or before.last_number < number <= last_number)
      })

    kept_line = tx.keeps_rule("a reservation joins the back of the line, and stays", in_line)
    proved require kept_line

    takes_nothing =
      reservations.all_changes(before.reservations, (_, was, now) => not rules.takes_days(was, now))
    kept_cars = tx.keeps_rule(
      "nobody takes another customer's car",
      takes_nothing or leaves_nobody_short(before, after, after.calendar.date_at(tx.now)),
    )
    proved require kept_cars

    in_order = reservations.all_changes(
      before.reservations,
      (_, was, now) => rules.follows_its_stages(was, now, before.calendar.date_at(tx.now)),
    )
    kept_stages = tx.keeps_rule("a reservation takes its stages in order", in_order)
    proved require kept_stages

    is_recorded = reservations.all_changes(before.reservations, (number, _, _) => {
      history.count_under(number) > before.history.count_under(number)
    })

    kept_record = tx.keeps_rule("every change is in the history", is_recorded)
    proved require kept_record

    kept_history = tx.keeps_rule(
      "the history is never rewritten",
      history.all_old_rows(before.history, _ => false)
        and standby_history.all_old_rows(before.standby_history, _ => false),
    )
    proved require kept_history

    // ## The standbys

    by_age = last_standby >= before.last_standby
      and standbys.all_changes(before.standbys, (id, was, now) => {
        now is not none and (was is not none or before.last_standby < id <= last_standby)
      })

    kept_ages = tx.keeps_rule("a new standby is the youngest, and stays", by_age)
    proved require kept_ages

    are_final = standbys.all_changes(
      before.standbys,
      (_, was, now) => rules.keeps_its_dates_and_ending(was, now, before.calendar.date_at(tx.now)),
    )
    kept_final = tx.keeps_rule("a standby keeps its dates, and ends for good", are_final)
    proved require kept_final

    have_lines = standbys.all_changes(before.standbys, (id, _, now) => {
      now?.ending is some(:lapsed)
        or standby_history.count_under(id) > before.standby_history.count_under(id)
        or (now?.holder is some(:reservation(number))
          and history.count_under(number) > before.history.count_under(number))
    })

    kept_lines = tx.keeps_rule("every change to a standby is in a history", have_lines)
    proved require kept_lines

    were_ready = standbys.all_changes(before.standbys, (id, was, now) => {
      now?.ending is not some(:booked)
        or was?.ending is some(:booked)
        or recount.is_ready(before, before.calendar.date_at(tx.now), id)
    })

    kept_turns = tx.keeps_rule("a standby is only booked while it's ready", were_ready)
    proved require kept_turns

    are_for_other_dates = reservations.all_changes(before.reservations, (number, was, now) => {
      was?.stage is not some(:reserved)
        or (now?.stage is some(:reserved) and now?.stay == was?.stay)
        or after.suits_reservation(after.standby_of(number)?.1)
    })
      and standbys.all_changes(
        before.standbys,
        (_, was, now) => was is not none or after.suits_reservation(now),
      )
    kept_other_dates = tx.keeps_rule(
      "a reservation only has a standby while it waits for other dates",
      are_for_other_dates,
    )
    proved require kept_other_dates

    // ## The team

    are_from_managers = inviters.all().values().all(id => {
      tx.members.get(id) is some(sender) and roles.is_manager(sender.role) and not sender.disabled
    })

    tx.guard_rule("an open invitation is from a manager who can sign in", are_from_managers)
  }

  // These are also tested on the rows that a new release starts with.
  fn invariants(before: State, after: State, edit checks: saved_state.Checks) {
    State { cars, reservations, phones, standbys, standby_phones, .. } = after

    lent_in_service = reservations.all_new_values(
      before.reservations,
      it => it.stage,
      stage => {
        :out(car_id) = stage else return true
        cars.get(car_id)?.status is some(:in_service)
      },
    )
    stays_in_service = cars.all_changes(before.cars, (id, was, now) => {
      now?.status is some(:in_service)
        or now?.status == was?.status
        or reservations.count_by(it => it.car, id) == 0
    })

    kept_in_service =
      checks.keeps_rule("a car that's out is in service", lent_in_service and stays_in_service)
    proved require kept_in_service

    lent_once = reservations.all_new_values(
      before.reservations,
      it => it.stage,
      stage => {
        :out(car_id) = stage else return true
        reservations.count_by(it => it.car, car_id) <= 1
      },
    )
    kept_lent_once = checks.keeps_rule("a car is out with one customer at a time", lent_once)
    proved require kept_lent_once

    phones_follow = reservations.all_changes(
      before.reservations,
      (number, _, _) => phone_follows_adviser(before, after, number),
    )
      and phones.all_changes(
        before.phones,
        (number, _, _) => phone_follows_adviser(before, after, number),
      )
      and standbys.all_changes(
        before.standbys,
        (id, _, _) => standby_phone_follows(before, after, id),
      )
      and standby_phones.all_changes(
        before.standby_phones,
        (id, _, _) => standby_phone_follows(before, after, id),
      )
    kept_phones =
      checks.keeps_rule("a phone number belongs to the customer's adviser", phones_follow)
    proved require kept_phones
  }
}

// A start tests every row against an empty State, so a row is never wrong beforehand. The proof
// doesn't know that, and only has to show that no change makes one wrong.
fn phone_follows_adviser(before: State, after: State, number: Int) -> Bool {
  after.phone_is_with_adviser(number) or not before.phone_is_with_adviser(number)
}

fn State.phone_is_with_adviser(self, number: Int) -> Bool {
  @phones.get(number)?.owner == @reservations.get(number)?.adviser_id
}

fn standby_phone_follows(before: State, after: State, id: Int) -> Bool {
  after.standby_phone_is_with_adviser(id) or not before.standby_phone_is_with_adviser(id)
}

// Only a new customer's standby has a number of its own.
fn State.standby_phone_is_with_adviser(self, id: Int) -> Bool {
  some(:newcomer(party)) = @standbys.get(id)?.holder else return not @standby_phones.has(id)
  @standby_phones.get(id)?.owner == party.adviser_id
}

fn State.suits_reservation(self, saved: Standby?) -> Bool {
  some(:reservation(number)) = saved?.holder else return true
  @reservations.get(number) is some(own) and own.stage is :reserved and own.stay != saved?.stay
}

fn State.is_advised_by(self, saved: Standby?, user_id: Str) -> Bool {
  match saved?.holder {
    some(:newcomer(party)) => party.adviser_id == user_id
    some(:reservation(number)) => @reservations.get(number)?.adviser_id == user_id
    none => true
  }
}

fn leaves_nobody_short(before: State, after: State, today: Date) -> Bool {
  claim every number: Int {
    if granting.is_grant(before, after, recount.of(before, today), number) { result }
  }

  claim if recount.of(after, today) returns recounted {
    result == every it in recounted.requests {
      not recounted.is_newly_short(it.number, recount.of(before, today))
    }
  }

  (earlier, later) = (recount.of(before, today), recount.of(after, today))
  worse_off = later.worse_off_than(earlier)
  prove every number: Int {
    if granting.is_grant(before, after, earlier, number) { worse_off.is_empty() }
  } by {
    granting.a_grant_leaves_nobody_short(before, after, earlier, later, number)
  }

  worse_off.is_empty()
}
