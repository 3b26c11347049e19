// Correcting a customer's details, and giving them to another adviser.
import calls { Edit, Seen }
import server/backend { Staff, Tx, User }
import server/private_rows { Private }
import ./access
import ./account
import ./entry { Version }
import ./history
import ./reservation { Reservation }
import ./reserving { Contact }
import ./state { State }

export mutation correct(
  user: User,
  edit db: State,
  edit tx: Tx,
  number: Int,
  change: Edit<Contact>,
) -> Contact {
  saved = access.reservation_to_change(db, user, number)
  phone = access.phone(db, user, number) else panic("they may change this reservation")
  contact = change.over(Contact { customer: saved.customer, phone })
  if contact.customer == saved.customer and contact.phone == phone { return contact }

  db.phones.put(number, Private(saved.adviser_id, contact.phone))
  corrected = Reservation { ..saved, customer: contact.customer }
  history.save(edit db, tx, number, corrected, "Corrected the customer's details")
  contact
}

// For an adviser who is away or has left. The reservation keeps its place in line.
export mutation reassign(
  staff: Staff,
  edit db: State,
  edit tx: Tx,
  seen: Seen<Version>,
  adviser_id: Text,
) {
  (manager, number) = (User.of_staff(staff), seen.value.number)
  saved = access.reservation_to_change(db, manager, number)
  entry.check_unchanged(db, seen)
  is_on_team =
    tx.members.get(adviser_id) is some(member) and not (member.disabled or member.invited)
  if not is_on_team {
    fail calls.invalid("Choose someone who can sign in.", field: "adviser_id")
  }

  phone = access.phone(db, manager, number) else panic("a manager sees every phone number")
  db.phones.put(number, Private(adviser_id, phone))
  summary = "Made {account.name_of(db, adviser_id)} the adviser"
  history.save(edit db, tx, number, Reservation { ..saved, adviser_id }, summary)
}
