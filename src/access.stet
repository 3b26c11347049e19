// Who may see and do what with a reservation or a standby. The exports get their rows from these
// functions, and don't test the user themselves. Those that are only for managers take `Staff`.
import calls
import server/backend { User }
import server/private_rows { Private }
import ./account
import ./reservation { Phone, Reservation }
import ./roles
import ./standby { Standby }
import ./state { State }

pub fn is_own(user: User, saved: Reservation) -> Bool { saved.adviser_id == user.id }

// Whether the user may act for this adviser's customers.
pub fn may_change(user: User, adviser_id: Str) -> Bool {
  claim result == (adviser_id == user.id or user.role >= roles.Role.manager.rank())

  adviser_id == user.id or roles.is_manager(user.role)
}

// Whether this adviser's calls go in the user's own list. `disabled` has those who can't sign in.
pub fn is_to_ring(user: User, adviser_id: Str, disabled: [Text]) -> Bool {
  adviser_id == user.id or (roles.is_manager(user.role) and disabled.has(adviser_id))
}

// Everyone on the team may read any reservation, and record its return.
pub fn any_reservation(db: State, _user: User, number: Int) -> Reservation {
  db.reservations.get(number) else fail calls.not_found("There's no such reservation.")
}

pub fn reservation_to_change(db: State, user: User, number: Int) -> Reservation {
  saved = any_reservation(db, user, number)
  check_may_change(db, user, saved.adviser_id, "reservation")
  saved
}

fn check_may_change(db: State, user: User, adviser_id: Str, what: Str) {
  if not may_change(user, adviser_id) {
    fail calls.forbidden(
      "Only {account.name_of(db, adviser_id)} or a manager can change this {what}."
    )
  }
}

pub fn any_standby(db: State, _user: User, id: Int) -> Standby {
  db.standbys.get(id) else fail calls.not_found("There's no such standby.")
}

pub fn phone(db: State, user: User, number: Int) -> Phone? {
  claim if result is not none {
    db.phones.row(number)?.owner == user.id or user.role >= roles.Role.manager.rank()
  }

  read_phone(user, try db.phones.get(number))
}

pub fn standby_to_change(db: State, user: User, id: Int) -> Standby {
  saved = any_standby(db, user, id)
  check_may_change(db, user, db.party_of(saved).adviser_id, "standby")
  saved
}

pub fn standby_phone(db: State, user: User, id: Int, saved: Standby) -> Phone? {
  if saved.holder is :reservation(number) { return phone(db, user, number) }
  read_phone(user, try db.standby_phones.get(id))
}

// This is the only function that can read a saved phone number, as main.stet claims.
fn read_phone(user: User, stored: Private<Phone>) -> Phone? {
  claim if result is not none {
    stored.owner == user.id or user.role >= roles.Role.manager.rank()
  }

  if stored.owner != user.id and not roles.is_manager(user.role) { return none }
  copy (try stored.read(private_rows.read_as(stored.owner)))
}
