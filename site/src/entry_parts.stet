// The pieces from which the screens draw a reservation.
import calls
import icons { Icon }
import locale
import time { Date }
import widgets/toasts
import ../../share/dates { Stay }
import ../../share/standing { Standing }
import ../../src/availability { Offer }
import ../../src/entry { Entry }
import ../../src/history { HistoryLine }
import ../../src/reserving
import ./layout { FormButtons, FormDialog }
import ./phone_link { PhoneLink }
import ./stay_fields { GivenUpField, Offers, offers_standby, ReplacementNote, Verdict }

pub view StandingBadge(standing: Standing) {
  <span class="badge {standing.tone}">{standing.label}</span>
}

pub view CustomerLink(entry: Entry) {
  <a class="customer" href="/reservations/{entry.number}">{entry.customer.name}</a>
}

pub view CaseHeading(entry: Entry) {
  <div class="case-heading">
    <h3><CustomerLink entry={entry}/></h3>
    <small class="muted">"{entry.stay.label()} · {entry.adviser}"</small>
  </div>
}

// The nearest dates that would work. They're buttons for someone who may move the reservation.
pub view MoveOffers(entry: Entry, offers: [Offer], today: Date) {
  live decision = calls.deciding_on(entry.version)
  var picked: Stay? = none
  var is_ticked = false

  fn move_to(stay: Stay, stands_by: Bool = false) {
    name = copy entry.customer.name
    await Server.reserving.move(@decision.seen, stay, stands_by: stands_by)
    toasts.show("{name} is moved to {stay.label()}.", kind: :success)
    @picked = none
  }

  <Offers
    offers={offers}
    may_pick={entry.may_change}
    on.pick={(@picked, @is_ticked) = (value, false)}
  />
  if @picked is some(stay) {
    <FormDialog title="Move {entry.customer.name} to {stay.label()}?" on.close={@picked = none}>
      // allow(unchecked-edit): The decision refuses this if the reservation has changed.
      <form on.submit={await move_to(stay, form)}>
        <p>"This gives up {entry.stay.label()}, so agree it with them first."</p>
        <div class="verdict stack tight" role="status">
          <Verdict
            number={entry.number}
            stay={stay}
            ends_standby={@is_ticked and offers_standby(entry, today)}
            has_offers={false}
          />
        </div>
        <GivenUpField entry={entry} today={today} is_ticked={edit @is_ticked}/>
        <ReplacementNote entry={entry}/>
        <FormButtons submit="Move it" close="Not yet" on.close={@picked = none}/>
      </form>
    </FormDialog>
  }
}

pub view LatestLine(line: HistoryLine) {
  <small class="muted latest">
    "{locale.date_time(line.at)}: {line.summary} "
    if not line.note.is_blank() { <q>{line.note}</q> }
  </small>
}

pub view PhoneLine(phone: Str, vehicle: Str) {
  <p class="row tight">
    <Icon name={icons.phone}/>
    <PhoneLink phone={phone}/>
    <span class="muted">{vehicle}</span>
  </p>
}
