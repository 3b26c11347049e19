// The forms that correct a customer's details, and change their adviser.
import calls
import editing { Draft }
import ../../src/customers
import ../../src/entry { Entry }
import ../../src/people
import ../../src/reserving { Contact }
import ./layout { Field, FormButtons, FormDialog }

pub view CorrectButton(number: Int, contact: Contact) {
  var is_open = false

  <button class="ghost small" on.click={@is_open = true}>"Edit details"</button>
  if @is_open {
    <CorrectDialog number={number} contact={contact} on.close={@is_open = false}/>
  }
}

view CorrectDialog(number: Int, contact: Contact, on.close) {
  var draft = Draft.of(contact)

  <FormDialog title="The customer's details" on.close={on.close()}>
    <form
      edits={edit @draft}
      key={number}
      on.submit={
        await Server.customers.correct(number, form)
        on.close()
      }
    >
      <div class="pair">
        <Field label="Name" value={edit @draft.customer.name} required/>
        <Field label="Phone" type="tel" value={edit @draft.phone} required/>
      </div>
      <div class="pair">
        <Field label="Their vehicle" value={edit @draft.customer.vehicle}/>
        <Field label="Repair order" value={edit @draft.customer.repair_order}/>
      </div>
      <FormButtons submit="Save" on.close={on.close()}/>
    </form>
  </FormDialog>
}

pub view ReassignButton(entry: Entry) {
  live decision = calls.deciding_on(entry.version)
  var is_open = false

  <button class="ghost small" on.click={@is_open = true}>"Change adviser"</button>
  if @is_open {
    <FormDialog title="Another adviser for {entry.customer.name}" on.close={@is_open = false}>
      <form
        on.submit={
          await Server.customers.reassign(@decision.seen, form)
          @is_open = false
        }
      >
        <AdviserField/>
        <FormButtons submit="Save" on.close={@is_open = false}/>
      </form>
    </FormDialog>
  }
}

view AdviserField() {
  live team = Server.people.list()

  <label>
    "New adviser"
    <select name="adviser_id" required>
      <option value="">"Choose someone"</option>
      for person in (@team else []) if not (person.is_invited or person.is_disabled) {
        <option value={person.id}>{person.name}</option>
      }
    </select>
  </label>
}
