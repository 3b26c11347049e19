// Correcting a customer's details, and giving them to another adviser.
import calls { Edit, Seen }
import server/backend { Staff, Tx, User }
import server/private_rows { Private }
import ./access
import ./account
import ./entry { Version }
import ./history
import ./reservation { Customer, Phone, Reservation }
import ./reserving { Contact }
import ./standby { Party, Standby }
import ./standby_entry { StandbyVersion }
import ./state { State }

export mutation correct(
  user: User,
  edit db: State,
  edit tx: Tx,
  number: Int,
  change: Edit<Contact>,
) -> Contact {
  saved = access.reservation_to_change(db, user, number)
  Filed.on_reservation(db, user, number, saved).correct(edit db, tx, change)
}

export mutation correct_standby(
  user: User,
  edit db: State,
  edit tx: Tx,
  id: Int,
  change: Edit<Contact>,
) -> Contact {
  saved = access.standby_to_change(db, user, id)
  Filed.on_standby(db, user, id, saved).correct(edit db, tx, change)
}

// For an adviser who is away or has left. The reservation keeps its place in line.
export mutation reassign(
  staff: Staff,
  edit db: State,
  edit tx: Tx,
  seen: Seen<Version>,
  adviser_id: Text,
) {
  (manager, number) = (User.of_staff(staff), seen.value.number)
  saved = access.reservation_to_change(db, manager, number)
  filed = Filed.on_reservation(db, manager, number, saved)
  entry.check_unchanged(db, seen)
  filed.give_to(edit db, tx, adviser_id)
}

// The standby keeps its place too.
export mutation reassign_standby(
  staff: Staff,
  edit db: State,
  edit tx: Tx,
  seen: Seen<StandbyVersion>,
  adviser_id: Text,
) {
  (manager, id) = (User.of_staff(staff), seen.value.id)
  saved = access.standby_to_change(db, manager, id)
  filed = Filed.on_standby(db, manager, id, saved)
  standby_entry.check_unchanged(db, seen, saved)
  filed.give_to(edit db, tx, adviser_id)
}

// A customer's details, and the row that they're saved with.
data Filed { row: Row, party: Party, phone: Phone }

type Row = reservation(number: Int, saved: Reservation) | standby(id: Int, saved: Standby)

fn Filed.on_reservation(db: State, user: User, number: Int, saved: Reservation) -> Filed {
  Filed {
    row: :reservation(number, saved),
    party: Party { adviser_id: saved.adviser_id, customer: saved.customer },
    phone: access.phone(db, user, number) else panic("they may change this reservation"),
  }
}

// Only a new customer's standby has details of its own.
fn Filed.on_standby(db: State, user: User, id: Int, saved: Standby) -> Filed {
  match saved.holder {
    :newcomer(party) => Filed {
      row: :standby(id, saved),
      party,
      phone: access.standby_phone(db, user, id, saved) else panic("they may change this standby"),
    }
    :reservation(number) =>
      fail calls.invalid("This standby has the details of reservation {number}. Change them there.")
  }
}

fn Filed.correct(self, edit db: State, tx: Tx, change: Edit<Contact>) -> Contact {
  contact = change.over(Contact { customer: @party.customer, phone: @phone })
  if contact.customer == @party.customer and contact.phone == @phone { return contact }

  summary = summary_of(@party.customer, contact.customer, has_new_phone: contact.phone != @phone)
  @row.save(edit db, tx, Party { ..@party, customer: contact.customer }, contact.phone, summary)
  contact
}

fn Filed.give_to(self, edit db: State, tx: Tx, adviser_id: Str) {
  is_on_team =
    tx.members.get(adviser_id) is some(member) and not (member.disabled or member.invited)
  if not is_on_team {
    fail calls.invalid("Choose someone who can sign in.", field: "adviser_id")
  }

  summary = "Made {account.name_of(db, adviser_id)} the adviser"
  @row.save(edit db, tx, Party { ..@party, adviser_id }, @phone, summary)
}

// Saves the row with these details, and files the phone number under their adviser.
fn Row.save(self, edit db: State, tx: Tx, party: Party, phone: Phone, summary: Str) {
  match self {
    :reservation(number, saved) => {
      db.phones.put(number, Private(party.adviser_id, phone))
      changed = Reservation { ..saved, adviser_id: party.adviser_id, customer: party.customer }
      history.save(edit db, tx, number, changed, summary)
    }
    :standby(id, saved) => {
      db.standby_phones.put(id, Private(party.adviser_id, phone))
      history.save_standby(edit db, tx, id, Standby { ..saved, holder: :newcomer(party) }, summary)
    }
  }
}

// Every adviser can read the history, so this isn't given the phone numbers.
fn summary_of(was: Customer, now: Customer, has_new_phone: Bool) -> Text {
  fields: List<(Str, Str, Str)> = [
    ("name", was.name, now.name),
    ("vehicle", was.vehicle, now.vehicle),
    ("repair order", was.repair_order, now.repair_order),
  ]

  var changes = List<Text>()
  for (field, before, after) in fields {
    if before != after {
      changes.push("the {field} from {quoted(before)} to {quoted(after)}")
    }
  }

  if has_new_phone { changes.push("the phone number") }
  "Changed {changes.join(", and ")}"
}

fn quoted(text: Str) -> Text {
  if text.is_empty() { "nothing" } else { "“{text}”" }
}
