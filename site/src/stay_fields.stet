// A stay's two dates, which say whether they'd work as soon as they're entered.
import time { Date }
import ../../share/dates { Stay }
import ../../src/availability { Offer, OfferKind }
import ../../src/entry { Entry }
import ./layout { Field }
import ./wording

// What has been typed for a stay.
pub data Typed { first: Date?, last: Date? }

pub fn Typed.new(stay: Stay) -> Typed { Typed { first: stay.first, last: stay.last } }

fn Typed.stay(self) -> Stay? {
  (first, last) = (try @first, try @last)
  if first <= last { Stay { first, last } } else { none }
}

// `number` is the reservation that's being moved, or none for a new one.
pub view StayFields(number: Int?, edit typed: Typed, ends_standby: Bool = false) {
  <div class="pair">
    <Field label="Pickup" name="first" type="date" value={edit @typed.first} required/>
    <Field label="Return" name="last" type="date" value={edit @typed.last} required/>
  </div>
  <div class="verdict stack tight" role="status">
    if @typed.stay() is some(stay) {
      <Verdict
        number={number}
        stay={stay}
        ends_standby={ends_standby}
        on.pick={@typed = Typed(value)}
      />
    } else {
      <p class="muted">
        "Choose a return on or after the pickup, to see whether a loaner is free."
      </p>
    }
  </div>
}

pub view Verdict(
  number: Int?,
  stay: Stay,
  ends_standby: Bool,
  has_offers: Bool = true,
  on.pick: Stay,
) {
  live found = Server.availability.check(number, stay, ends_standby: ends_standby)

  if @found.failure is some(error) { <p class="warning">{error.message}</p> }

  answer = @found else return

  if answer.full_days.is_empty() {
    <p class="success">
      "A loaner is free for {stay.day_count().with_noun("day", "days")}: {stay.label()}."
    </p>
    for loser in answer.displaced {
      <p class="alert warning">
        "{loser.name} ({loser.adviser}) is on standby for {loser.stay.label()}, and would no longer be ready."
      </p>
    }
  } else {
    <p class="danger">"No loaner is free on {wording.days(answer.full_days)}."</p>
    if has_offers {
      <Offers offers={answer.offers} may_pick={true} on.pick={on.pick(value)}/>
    }
  }
}

// Sends its form with `is_standby`, and is only there while the dates don't work. It goes after the
// form's own button, since Enter presses the first.
pub view StandbyButton(number: Int?, typed: Typed) {
  if typed.stay() is some(stay) { <ButtonIfFull number={number} stay={stay}/> }
}

view ButtonIfFull(number: Int?, stay: Stay) {
  live found = Server.availability.check(number, stay)

  if @found?.full_days.is_empty() == false {
    <button class="standby-button" name="is_standby" value="true">"Put on standby"</button>
  }
}

// Whether a form that moves this customer offers a standby for the dates that they give up.
pub fn offers_standby(entry: Entry, today: Date) -> Bool {
  entry.standing is :no_car and today <= entry.stay.first
}

pub view GivenUpField(entry: Entry, today: Date, edit is_ticked: Bool) {
  if offers_standby(entry, today) {
    <label>
      <input type="checkbox" name="stands_by" checked={edit @is_ticked}/>
      "Once moved, put them on standby for {entry.stay.label()}"
    </label>
  }
}

// For a form that may add a standby to a reservation.
pub view ReplacementNote(entry: Entry) {
  if entry.standby is some(own) {
    <p class="muted">
      "They're on standby for {own.stay.label()}. A standby for other dates would replace that."
    </p>
  }
}

pub view Offers(offers: [Offer], may_pick: Bool, on.pick: Stay) {
  <div class="offers">
    if offers.is_empty() {
      <p class="muted">
        "No other dates would work until a car comes back, or is given a date when it will."
      </p>
    } else {
      <p class="muted">"Nearest dates that would work"</p>
    }
    for offer in offers {
      if may_pick {
        <button
          type="button"
          class="offer"
          aria-label="{heading(offer.kind)}: {offer.stay.label()}"
          on.click={await on.pick(offer.stay)}
        >
          <OfferText offer={offer}/>
        </button>
      } else {
        <div class="offer"><OfferText offer={offer}/></div>
      }
    }
  </div>
}

view OfferText(offer: Offer) {
  <small>{heading(offer.kind)}</small>
  <span>{offer.stay.label()}</span>
}

table heading(kind: OfferKind) -> Str {
  :earlier => "Earlier"
  :later   => "Later"
  :shorter => "Part of the stay"
}
