// The pieces from which the screens draw a reservation.
import icons { Icon }
import locale
import ../../share/standing { Standing }
import ../../src/entry { Entry }
import ../../src/history { HistoryLine }
import ./phone_link { PhoneLink }

pub view StandingBadge(standing: Standing) {
  <span class="badge {standing.tone}">{standing.label}</span>
}

pub view CustomerLink(entry: Entry) {
  <a class="customer" href="/reservations/{entry.number}">{entry.customer.name}</a>
}

pub view CaseHeading(entry: Entry) {
  <div class="case-heading">
    <h3><CustomerLink entry={entry}/></h3>
    <small class="muted">"{entry.stay.label()} · {entry.adviser}"</small>
  </div>
}

pub view LatestLine(line: HistoryLine) {
  <small class="muted latest">
    "{locale.date_time(line.at)}: {line.summary} "
    if not line.note.is_blank() { <q>{line.note}</q> }
  </small>
}

pub view PhoneLine(phone: Str, vehicle: Str) {
  <p class="row tight">
    <Icon name={icons.phone}/>
    <PhoneLink phone={phone}/>
    <span class="muted">{vehicle}</span>
  </p>
}
