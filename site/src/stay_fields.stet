// A stay's two dates, which say whether they'd work as soon as they're entered.
import time { Date }
import ../../share/dates { Stay }
import ../../src/availability
import ./layout { Field }
import ./offer_list { Offers }
import ./wording

// What has been typed for a stay.
pub data Typed { first: Date?, last: Date? }

pub fn Typed.new(stay: Stay) -> Typed { Typed { first: stay.first, last: stay.last } }

pub fn Typed.stay(self) -> Stay? {
  (first, last) = (try @first, try @last)
  if first <= last { Stay { first, last } } else { none }
}

// `number` is the reservation that's being moved, or none for a new one.
pub view StayFields(number: Int?, edit typed: Typed, ends_standby: Bool = false) {
  <div class="pair">
    <Field label="Pickup" name="first" type="date" value={edit @typed.first} required/>
    <Field label="Return" name="last" type="date" value={edit @typed.last} required/>
  </div>
  <div class="verdict stack tight" role="status">
    if @typed.stay() is some(stay) {
      <Verdict
        number={number}
        stay={stay}
        ends_standby={ends_standby}
        on.pick={@typed = Typed(value)}
      />
    } else {
      <p class="muted">
        "Choose a return on or after the pickup, to see whether a loaner is free."
      </p>
    }
  </div>
}

pub view Verdict(
  number: Int?,
  stay: Stay,
  ends_standby: Bool,
  has_offers: Bool = true,
  on.pick: Stay,
) {
  live found = Server.availability.check(number, stay, ends_standby: ends_standby)

  if @found.failure is some(error) { <p class="warning">{error.message}</p> }

  answer = @found else return

  if answer.full_days.is_empty() {
    <p class="success">
      "A loaner is free for {stay.day_count().with_noun("day", "days")}: {stay.label()}."
    </p>
    for loser in answer.displaced {
      <p class="alert warning">
        "{loser.name} ({loser.adviser}) is on standby for {loser.stay.label()}, and would no longer be ready."
      </p>
    }
  } else {
    <p class="danger">"No loaner is free on {wording.days(answer.full_days)}."</p>
    if has_offers {
      <Offers offers={answer.offers} may_pick={true} on.pick={on.pick(value)}/>
    }
  }
}
