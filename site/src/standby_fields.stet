// The controls by which a form puts a customer on standby.
import time { Date }
import ../../share/dates { Stay }
import ../../src/availability
import ../../src/entry { Entry }
import ./stay_fields { Typed }

// Sends its form with `is_standby`, and is only there while the dates don't work. It goes after the
// form's own button, since Enter presses the first.
pub view StandbyButton(number: Int?, typed: Typed) {
  if typed.stay() is some(stay) { <ButtonIfFull number={number} stay={stay}/> }
}

view ButtonIfFull(number: Int?, stay: Stay) {
  live found = Server.availability.check(number, stay)

  if @found?.full_days.is_empty() == false {
    <button class="standby-button" name="is_standby" value="true">"Put on standby"</button>
  }
}

// Whether a form that moves this customer offers a standby for the dates that they give up.
fn offers_standby(entry: Entry, today: Date) -> Bool {
  entry.standing is :no_car and today <= entry.stay.first
}

pub view GivenUpField(entry: Entry, today: Date, edit is_ticked: Bool) {
  if offers_standby(entry, today) {
    <label>
      <input type="checkbox" name="stands_by" checked={edit @is_ticked}/>
      "Once moved, put them on standby for {entry.stay.label()}"
    </label>
  }
}

// A move's `new_dates`, and then that box. `new_dates` is told whether the box is there and ticked,
// since a new standby would end any that the customer has.
pub view WithStandbyBox(entry: Entry, today: Date, new_dates: view(Bool)) {
  var is_ticked = false

  new_dates(@is_ticked and offers_standby(entry, today))
  <GivenUpField entry={entry} today={today} is_ticked={edit @is_ticked}/>
  if entry.standby is some(own) {
    <p class="muted">
      "They're on standby for {own.stay.label()}. A standby for other dates would replace that."
    </p>
  }
}
