// The form for a new reservation.
import router
import widgets/toasts
import ../../share/dates { Stay }
import ../../src/department
import ../../src/reserving { Contact }
import ../../src/standing_by
import ./layout { Field, Shell }
import ./standby_fields { StandbyButton }
import ./stay_fields { StayFields, Typed }

view ReserveScreen() at "/reserve" in Shell {
  live today = await Server.department.today()
  var typed = Typed(Stay { first: @today, last: @today })

  fn send(contact: Contact, stay: Stay, is_standby: Bool = false) {
    if is_standby {
      id = await Server.standing_by.add(contact, stay)
      toasts.show("They're on standby.", kind: :success)
      router.push("/standbys/{id}")
    } else {
      number = await Server.reserving.reserve(contact, stay)
      toasts.show("The loaner is reserved.", kind: :success)
      router.push("/reservations/{number}")
    }
  }

  <title>"Reserve a loaner"</title>
  <hgroup>
    <h1>"Reserve a loaner"</h1><p>"You'll choose the car when the customer picks it up."</p>
  </hgroup>

  // allow(unchecked-edit): this adds a customer, and only suggests today's date.
  <form class="card wide-form" on.submit={await send(form)}>
    <div class="columns">
      <div class="stack">
        <h2>"Expected repair days"</h2>
        <StayFields number={none} typed={edit @typed}/>
      </div>
      <div class="stack">
        <h2>"Customer"</h2>
        <div class="pair">
          <Field label="Name" name="customer.name" required autocomplete="off"/>
          <Field label="Phone" name="phone" type="tel" required autocomplete="off"/>
        </div>
        <div class="pair">
          <Field label="Their vehicle" name="customer.vehicle" placeholder="Optional"/>
          <Field label="Repair order" name="customer.repair_order" placeholder="Optional"/>
        </div>
      </div>
    </div>
    <footer>
      <button class="primary">"Reserve"</button>
      <StandbyButton number={none} typed={@typed}/>
    </footer>
  </form>
}
