// The forms for a car's departure and for a delay.
import calls { Seen }
import time { Date }
import widgets/toasts
import ../../share/dates { Stay }
import ../../src/entry { Entry, Version }
import ../../src/fleet
import ../../src/lending
import ./announcing { announce }
import ./layout { Field, FormButtons, FormDialog }
import ./stay_fields { Verdict }
import ./wording

pub view HandOverDialog(entry: Entry, today: Date, seen: Seen<Version>, on.close) {
  live on_lot = Server.fleet.on_lot()
  var last: Date? = max(entry.stay.last, today)

  <FormDialog title="Hand a car to {entry.customer.name}" on.close={on.close()}>
    <form
      on.submit={
        await Server.lending.hand_over(seen, form)
        toasts.show("The departure is recorded.", kind: :success)
        await on.close()
      }
    >
      if entry.stay.first != today {
        <p class="alert warning">
          "They reserved from {dates.label(entry.stay.first)}. The car will count as out from today."
        </p>
      }
      <fieldset name="car_id" class="keys">
        <legend>"Cars on the lot"</legend>
        if @on_lot?.size == 0 {
          <p class="danger">"There are none. Record a return first."</p>
        }
        for loaner in @on_lot else [] {
          <label>
            <input type="radio" name="car_id" value={loaner.id} required/>
            <span><span class="tag">{loaner.details.tag}</span>" {loaner.details.model}"</span>
          </label>
        }
      </fieldset>
      <Field label="Due back" name="last" type="date" value={edit @last} required/>
      <div class="verdict stack tight" role="status">
        if @last is some(last) and today <= last {
          <Verdict
            number={entry.number}
            stay={Stay { first: today, last }}
            ends_standby={true}
            has_offers={false}
          />
        } else {
          <p class="muted">"Choose a date from today on, to see whether a loaner is free."</p>
        }
      </div>
      <FormButtons submit="Record departure" on.close={on.close()}/>
    </form>
  </FormDialog>
}

pub view DelayDialog(entry: Entry, today: Date, seen: Seen<Version>, on.close) {
  var last: Date? = if entry.stay.last < today { today } else { entry.stay.last.plus_days(1) }

  <FormDialog title="New return date for {entry.customer.name}" on.close={on.close()}>
    <form
      on.submit={
        announce("The new date is recorded.", await Server.lending.delay(seen, form))
        on.close()
      }
    >
      <p class="muted">
        "The book has {entry.car_tag else "the car"} due back on {dates.label(entry.stay.last)}."
      </p>
      <div class="pair">
        <Field label="Now due back" name="last" type="date" value={edit @last} required/>
        <Field label="Reason" name="note" placeholder="Optional"/>
      </div>
      <div class="verdict" role="status">
        if @last is some(last) { <CostOfDelay number={entry.number} last={last}/> }
      </div>
      <FormButtons submit="Record delay" on.close={on.close()}/>
    </form>
  </FormDialog>
}

view CostOfDelay(number: Int, last: Date) {
  live found = Server.lending.cost_of_delay(number, last)

  if @found.failure is some(error) { <p class="warning">{error.message}</p> }

  losers = @found else return

  if losers.is_empty() {
    <p class="success">"Nobody loses a car."</p>
  } else {
    <div class="case" data-standing="no_car">
      <p class="trouble">
        "This leaves {losers.size.with_noun("customer", "customers")} without a car"
      </p>
      <ul class="list">
        for loser in losers {
          <li>
            <div>
              {loser.customer.name}
              <small>"{wording.days(loser.short_days)} · {loser.adviser}"</small>
            </div>
          </li>
        }
      </ul>
    </div>
  }
}
