// The pieces from which the screens draw a reservation.
import calls
import widgets/dialog
import widgets/toasts
import ../../share/dates { Stay }
import ../../share/standing { Standing }
import ../../src/availability { Offer }
import ../../src/entry { Entry }
import ../../src/reserving
import ./stay_fields { Offers }

pub view StandingBadge(standing: Standing) {
  <span class="badge {standing.tone}">{standing.label}</span>
}

pub view CustomerLink(entry: Entry) {
  <a class="customer" href="/reservations/{entry.number}">{entry.customer.name}</a>
}

pub view CaseHeading(entry: Entry) {
  <div class="case-heading">
    <h3><CustomerLink entry={entry}/></h3>
    <small class="muted">"{entry.stay.label()} · {entry.adviser}"</small>
  </div>
}

// The nearest dates that would work. They're buttons for someone who may move the reservation.
pub view MoveOffers(entry: Entry, offers: [Offer]) {
  live decision = calls.deciding_on(entry.version)

  fn move_to(stay: Stay) {
    name = copy entry.customer.name
    detail = "This gives up {entry.stay.label()}, so agree it with them first."
    if not await dialog.confirm(
      "Move {name} to {stay.label()}?",
      detail: detail,
      accept: "Move it",
      decline: "Not yet",
    ) {
      return
    }

    await Server.reserving.move(@decision.seen, stay)
    toasts.show("{name} is moved to {stay.label()}.", kind: :success)
  }

  <Offers offers={offers} may_pick={entry.may_change} on.pick={await move_to(value)}/>
}

pub view PhoneLink(phone: Str) { <a class="phone" href="tel:{dialable(phone)}">{phone}</a> }

// Leaves out the punctuation, and anything that follows the number, such as "ext. 12".
fn dialable(phone: Str) -> Text {
  var number = ""
  for char in phone.chars {
    if char.is_digit() or char == '+' { number.push_char(char) }
    if char is 'a'..='z' | 'A'..='Z' and not number.is_empty() { break }
  }

  number
}

expect dialable("cell (312) 555-0100 ext. 12") == "3125550100"
