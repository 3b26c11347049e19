// The forms that correct a customer's details, and change their adviser.
import calls
import editing { Draft }
import ../../src/customers
import ../../src/entry { Entry }
import ../../src/people
import ../../src/reserving { Contact }
import ../../src/standby_entry { StandbyEntry }
import ./layout { Field, FormButtons, FormDialog }

// Where a customer's details are kept.
pub type Home = reservation(number: Int) | standby(id: Int)

pub view CorrectButton(home: Home, contact: Contact) {
  var is_open = false

  <button class="ghost small" on.click={@is_open = true}>"Edit details"</button>
  if @is_open {
    <CorrectDialog home={home} contact={contact} on.close={@is_open = false}/>
  }
}

view CorrectDialog(home: Home, contact: Contact, on.close) {
  var draft = Draft.of(contact)

  <FormDialog title="The customer's details" on.close={on.close()}>
    <form
      edits={edit @draft}
      key={home}
      on.submit={
        match home {
          :reservation(number) => await Server.customers.correct(number, form)
          :standby(id) => await Server.customers.correct_standby(id, form)
        }
        on.close()
      }
    >
      <div class="pair">
        <Field label="Name" value={edit @draft.customer.name} required/>
        <Field label="Phone" type="tel" value={edit @draft.phone} required/>
      </div>
      <div class="pair">
        <Field label="Their vehicle" value={edit @draft.customer.vehicle}/>
        <Field label="Repair order" value={edit @draft.customer.repair_order}/>
      </div>
      <FormButtons submit="Save" on.close={on.close()}/>
    </form>
  </FormDialog>
}

pub view ReassignButton(entry: Entry) {
  live decision = calls.deciding_on(entry.version)

  <AdviserChooser
    name={entry.customer.name}
    on.choose={await Server.customers.reassign(@decision.seen, value)}
  />
}

pub view ReassignStandbyButton(entry: StandbyEntry) {
  live decision = calls.deciding_on(entry.version)

  <AdviserChooser
    name={entry.customer.name}
    on.choose={await Server.customers.reassign_standby(@decision.seen, value)}
  />
}

view AdviserChooser(name: Str, on.choose: Text) {
  var is_open = false

  fn choose(adviser_id: Text) {
    await on.choose(adviser_id)
    @is_open = false
  }

  <button class="ghost small" on.click={@is_open = true}>"Change adviser"</button>
  if @is_open {
    <FormDialog title="Another adviser for {name}" on.close={@is_open = false}>
      <form on.submit={await choose(form)}>
        <AdviserField/>
        <FormButtons submit="Save" on.close={@is_open = false}/>
      </form>
    </FormDialog>
  }
}

view AdviserField() {
  live team = Server.people.list()

  <label>
    "New adviser"
    <select name="adviser_id" required>
      <option value="">"Choose someone"</option>
      for person in (@team else []) if not (person.is_invited or person.is_disabled) {
        <option value={person.id}>{person.name}</option>
      }
    </select>
  </label>
}
