// What the server saves, and the rules that it follows. Rows are held in memory, and each change is
// synced to a log on disk before the reply is sent.
import time { Date }
import server/members
import server/private_rows { Private }
import server/saved_state { Tx }
import server/store
import ./calendar { Calendar }
import ./car { Car, CarIndexes }
import ./proofs/granting
import ./recount
import ./reservation { Event, Phone, Reservation, ReservationIndexes }
import ./roles { Role }
import ./standby { Party, Standby, StandbyIndexes }

// Each has some of the rules, and their helpers. Those are private, so that no route can share a
// slip with the rule that checks it.
part rules/access, rules/book, rules/invariants, rules/standbys, rules/team

// A form shows the message that follows each `where`.
pub type UserName = Text
  where not it.is_blank() and it.char_count() <= 100, "Enter a name of up to 100 characters."

pub type State {
  // By user id. Show these to others, and not email addresses.
  pub names: store.Table<Text, UserName> = store.Table(),
  pub cars: store.Table<Text, Car, store.InMemory, CarIndexes> = store.Table(),  // by id
  pub reservations: store.Table<Int, Reservation, store.InMemory, ReservationIndexes> =
    store.Table(),
  // By reservation. Each belongs to that reservation's adviser.
  pub phones: store.Table<Int, Private<Phone>> = store.Table(),
  pub history: store.Table<(Int, Int), Event> = store.Table(),  // by reservation, and then in order
  pub last_number: Int = 1000,
  pub calendar: Calendar = Calendar {},
  pub standbys: store.Table<Int, Standby, store.InMemory, StandbyIndexes> = store.Table(),
  // These two are by standby, and for new customers. A reservation's standby uses the
  // reservation's.
  pub standby_phones: store.Table<Int, Private<Phone>> = store.Table(),
  pub standby_history: store.Table<(Int, Int), Event> = store.Table(),
  pub last_standby: Int = 0,
  // The manager who last sent each open invitation, by the id of whoever is invited. An invitation
  // that's older than this table has no row.
  pub inviters: store.Table<Text, Text> = store.Table(),
}

// This reservation's standby and its id, unless its ending has been saved. So it may have lapsed.
pub fn State.standby_of(self, number: Int) -> (Int, Standby)? {
  claim if result is some((id, saved)) {
    @standbys.row(id) == saved and saved.ending is none and saved.holder == :reservation(number)
  }

  claim every id: Int {
    if @standbys.row(id) is some(saved)
        and saved.ending is none
        and saved.holder == :reservation(number) {
      result?.0 == id
    }
  }

  @standbys.find(it => it.reservation, number)
}

pub fn State.party_of(self, saved: Standby) -> Party {
  match saved.holder {
    :newcomer(party) => party
    :reservation(number) => {
      own = @reservations.get(number) else panic("no reservation is erased")
      Party { adviser_id: own.adviser_id, customer: own.customer }
    }
  }
}

pub State is store.Tables

pub const database = saved_state.Database<State>.new()

// Users sign in with an email address that they've shown is theirs. Their session is in a cookie.
pub const store_options: saved_state.Options = saved_state.Options {
  members: members.Options {
    token_transport: :cookie,
    names: :confirmed_emails,
    // So that a manager who leaves can be removed by another.
    top_role: Role.manager.rank(),
  },
}

pub State is saved_state.Stored {
  keeps_members = true
  keeps_jobs = true
  staff_role = Role.manager.rank()  // The lowest rank for an export that takes `Staff`.

  // This runs after every change, whichever mutation, job or sign-up made it. If a rule is broken,
  // nothing is saved.
  fn rules(before: State, after: State, edit tx: Tx) {
    // A new table won't compile until it's listed here, so give it its rules first.
    State {
      names: _,
      cars: _,
      reservations: _,
      phones: _,
      history,
      last_number: _,
      calendar: _,
      standbys: _,
      standby_phones: _,
      standby_history,
      last_standby: _,
      inviters: _,
    } = after

    access_rules(before, after, edit tx)
    book_rules(before, after, edit tx)

    // One proved rule has to stay here. A function only passes its helpers' `proved require` lines
    // on to the routes if it has such a line itself, and would otherwise have to prove them.
    kept_history = tx.keeps_rule(
      "the history is never rewritten",
      history.all_old_rows(before.history, _ => false)
        and standby_history.all_old_rows(before.standby_history, _ => false),
    )
    proved require kept_history

    standby_rules(before, after, edit tx)

    // Keep this last. Ahead of the proved rules, it has kept the prover from finding that booking a
    // standby adds a line to a history.
    team_rules(after, edit tx)
  }

  // These are also tested on the rows that a new release starts with.
  fn invariants(before: State, after: State, edit checks: saved_state.Checks) {
    kept_in_service =
      checks.keeps_rule("a car that's out is in service", lent_cars_are_in_service(before, after))
    proved require kept_in_service

    kept_lent_once = checks.keeps_rule(
      "a car is out with one customer at a time",
      cars_are_lent_once(before, after),
    )
    proved require kept_lent_once

    kept_phones = checks.keeps_rule(
      "a phone number belongs to the customer's adviser",
      phones_follow_advisers(before, after),
    )
    proved require kept_phones
  }
}
