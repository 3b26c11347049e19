// The form for a new reservation.
import router
import widgets/toasts
import ../../share/dates { Stay }
import ../../src/department
import ../../src/reserving
import ./layout { Field, Shell }
import ./stay_fields { StayFields }

view ReserveScreen() at "/reserve" in Shell {
  live today = await Server.department.today()

  <title>"Reserve a loaner"</title>
  <hgroup>
    <h1>"Reserve a loaner"</h1><p>"You'll choose the car when the customer picks it up."</p>
  </hgroup>
  <form
    class="card wide-form"
    on.submit={
      // allow(unchecked-edit): this adds a reservation, and only suggests today's date.
      number = await Server.reserving.reserve(form)
      toasts.show("The loaner is reserved.", kind: :success)
      router.push("/reservations/{number}")
    }
  >
    <div class="columns">
      <div class="stack">
        <h2>"Expected repair days"</h2>
        <StayFields number={none} initial={Stay { first: @today, last: @today }}/>
      </div>
      <div class="stack">
        <h2>"Customer"</h2>
        <div class="pair">
          <Field label="Name" name="customer.name" required autocomplete="off"/>
          <Field label="Phone" name="phone" type="tel" required autocomplete="off"/>
        </div>
        <div class="pair">
          <Field label="Their vehicle" name="customer.vehicle" placeholder="Optional"/>
          <Field label="Repair order" name="customer.repair_order" placeholder="Optional"/>
        </div>
      </div>
    </div>
    <footer><button class="primary">"Reserve"</button></footer>
  </form>
}
