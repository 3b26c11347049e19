// Who may see and do what with a reservation. The exports get their rows from these functions, and
// don't test the user themselves. Those that are only for managers take `Staff`.
import calls
import server/backend { User }
import server/private_rows
import ./account
import ./reservation { Phone, Reservation }
import ./roles
import ./state { State }

pub fn is_own(user: User, saved: Reservation) -> Bool { saved.adviser_id == user.id }

pub fn may_change(user: User, saved: Reservation) -> Bool {
  claim result == (saved.adviser_id == user.id or user.role >= roles.Role.manager.rank())

  is_own(user, saved) or roles.is_manager(user.role)
}

// Whether this customer's calls go in the user's own list. `disabled` has those who can't sign in.
pub fn is_to_ring(user: User, saved: Reservation, disabled: [Text]) -> Bool {
  is_own(user, saved) or (roles.is_manager(user.role) and disabled.has(saved.adviser_id))
}

// Everyone on the team may read any reservation, and record its return.
pub fn any_reservation(db: State, _user: User, number: Int) -> Reservation {
  db.reservations.get(number) else fail calls.not_found("There's no such reservation.")
}

pub fn reservation_to_change(db: State, user: User, number: Int) -> Reservation {
  saved = any_reservation(db, user, number)
  if not may_change(user, saved) {
    fail calls.forbidden(
      "Only {account.name_of(db, saved.adviser_id)} or a manager can change this reservation."
    )
  }

  saved
}

// This is the only function that can read a saved phone number, as main.stet claims.
pub fn phone(db: State, user: User, number: Int) -> Phone? {
  claim if result is not none {
    db.phones.row(number)?.owner == user.id or user.role >= roles.Role.manager.rank()
  }

  stored = try db.phones.get(number)
  if stored.owner != user.id and not roles.is_manager(user.role) { return none }
  copy (try stored.read(private_rows.read_as(stored.owner)))
}
