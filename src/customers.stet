// Correcting a customer's details, and giving them to another adviser.
import calls { Edit, Seen }
import server/backend { Staff, Tx, User }
import server/private_rows { Private }
import ./access
import ./account
import ./entry { Version }
import ./history
import ./reservation { Customer, Reservation }
import ./reserving { Contact }
import ./standby { Party, Standby }
import ./standby_entry { StandbyVersion }
import ./state { State }

export mutation correct(
  user: User,
  edit db: State,
  edit tx: Tx,
  number: Int,
  change: Edit<Contact>,
) -> Contact {
  saved = access.reservation_to_change(db, user, number)
  phone = access.phone(db, user, number) else panic("they may change this reservation")
  contact = change.over(Contact { customer: saved.customer, phone })
  if contact.customer == saved.customer and contact.phone == phone { return contact }

  db.phones.put(number, Private(saved.adviser_id, contact.phone))
  corrected = Reservation { ..saved, customer: contact.customer }
  summary = summary_of(saved.customer, contact.customer, has_new_phone: contact.phone != phone)
  history.save(edit db, tx, number, corrected, summary)
  contact
}

export mutation correct_standby(
  user: User,
  edit db: State,
  edit tx: Tx,
  id: Int,
  change: Edit<Contact>,
) -> Contact {
  saved = access.standby_to_change(db, user, id)
  party = own_details(saved)
  phone = access.standby_phone(db, user, id, saved) else panic("they may change this standby")
  contact = change.over(Contact { customer: party.customer, phone })
  if contact.customer == party.customer and contact.phone == phone { return contact }

  db.standby_phones.put(id, Private(party.adviser_id, contact.phone))
  corrected = Standby { ..saved, holder: :newcomer(Party { ..party, customer: contact.customer }) }
  summary = summary_of(party.customer, contact.customer, has_new_phone: contact.phone != phone)
  history.save_standby(edit db, tx, id, corrected, summary)
  contact
}

fn own_details(saved: Standby) -> Party {
  match saved.holder {
    :newcomer(party) => party
    :reservation(number) =>
      fail calls.invalid("This standby has the details of reservation {number}. Change them there.")
  }
}

// Every adviser can read the history, so this isn't given the phone numbers.
fn summary_of(was: Customer, now: Customer, has_new_phone: Bool) -> Text {
  fields: List<(Str, Str, Str)> = [
    ("name", was.name, now.name),
    ("vehicle", was.vehicle, now.vehicle),
    ("repair order", was.repair_order, now.repair_order),
  ]

  var changes = List<Text>()
  for (field, before, after) in fields {
    if before != after {
      changes.push("the {field} from {quoted(before)} to {quoted(after)}")
    }
  }

  if has_new_phone { changes.push("the phone number") }
  "Changed {changes.join(", and ")}"
}

fn quoted(text: Str) -> Text {
  if text.is_empty() { "nothing" } else { "“{text}”" }
}

// For an adviser who is away or has left. The reservation keeps its place in line.
export mutation reassign(
  staff: Staff,
  edit db: State,
  edit tx: Tx,
  seen: Seen<Version>,
  adviser_id: Text,
) {
  (manager, number) = (User.of_staff(staff), seen.value.number)
  saved = access.reservation_to_change(db, manager, number)
  entry.check_unchanged(db, seen)
  check_is_on_team(tx, adviser_id)

  phone = access.phone(db, manager, number) else panic("a manager sees every phone number")
  db.phones.put(number, Private(adviser_id, phone))
  summary = "Made {account.name_of(db, adviser_id)} the adviser"
  history.save(edit db, tx, number, Reservation { ..saved, adviser_id }, summary)
}

// The standby keeps its place too.
export mutation reassign_standby(
  staff: Staff,
  edit db: State,
  edit tx: Tx,
  seen: Seen<StandbyVersion>,
  adviser_id: Text,
) {
  (manager, id) = (User.of_staff(staff), seen.value.id)
  saved = access.standby_to_change(db, manager, id)
  party = own_details(saved)
  standby_entry.check_unchanged(db, seen, saved)
  check_is_on_team(tx, adviser_id)

  phone =
    access.standby_phone(db, manager, id, saved) else panic("a manager sees every phone number")
  db.standby_phones.put(id, Private(adviser_id, phone))
  given = Standby { ..saved, holder: :newcomer(Party { ..party, adviser_id }) }
  history.save_standby(edit db, tx, id, given, "Made {account.name_of(db, adviser_id)} the adviser")
}

fn check_is_on_team(tx: Tx, adviser_id: Str) {
  is_on_team =
    tx.members.get(adviser_id) is some(member) and not (member.disabled or member.invited)
  if not is_on_team {
    fail calls.invalid("Choose someone who can sign in.", field: "adviser_id")
  }
}
