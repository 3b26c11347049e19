// What a manager can do to the fleet.
import calls
import editing { Draft }
import icons { Icon }
import time { Date }
import widgets/dialog
import widgets/menus
import ../../src/car { Details, Status }
import ../../src/fleet { Loaner }
import ./announcing { announce }
import ./layout { Field, FormButtons, FormDialog }

pub view AddCarDialog(on.close) {
  var draft = Draft<Details>.blank()

  <FormDialog title="Add a loaner" on.close={on.close()}>
    <form
      edits={edit @draft}
      key={1}
      on.submit={
        await Server.fleet.add(form)
        on.close()
      }
    >
      <CarFields details={edit @draft}/>
      <FormButtons submit="Add" on.close={on.close()}/>
    </form>
  </FormDialog>
}

view EditCarDialog(loaner: Loaner, on.close) {
  var draft = Draft.of(loaner.details)

  <FormDialog title="Edit {loaner.details.tag}" on.close={on.close()}>
    <form
      edits={edit @draft}
      key={loaner.id}
      on.submit={
        await Server.fleet.update(loaner.id, form)
        on.close()
      }
    >
      <CarFields details={edit @draft}/>
      <FormButtons submit="Save" on.close={on.close()}/>
    </form>
  </FormDialog>
}

view CarFields(edit details: Draft<Details>) {
  <div class="pair">
    <Field label="Key tag" value={edit @details.tag} placeholder="L7" required/>
    <Field label="License plate" value={edit @details.plate}/>
  </div>
  <Field
    label="Model and color"
    value={edit @details.model}
    placeholder="2026 Camry, silver"
    required
  />
}

pub view CarMenu(loaner: Loaner) {
  live tag = loaner.details.tag
  live decision = calls.deciding_on(loaner)
  live last_day = if loaner.status is :off_road(through) { through } else { none }
  var is_editing = false
  var is_taking_off = false

  fn set_status(status: Status, news: Text) {
    announce(news, await Server.fleet.set_status(@decision.seen, status))
  }

  fn take_off_road(through: Date?) {
    await set_status(:off_road(through), "{@tag} is off the road.")
    @is_taking_off = false
  }

  fn retire() {
    detail = "It will no longer be counted for any reservation."
    if await dialog.confirm(
      "Retire {@tag}?",
      detail: detail,
      accept: "Retire it",
      is_destructive: true,
    ) {
      await set_status(:retired, "{@tag} is retired.")
    }
  }

  <menus.Menu class="ghost icon small" aria-label="Change {@tag}">
    view label() { <Icon name={icons.ellipsis}/> }
    <menus.MenuItem on.click={@is_editing = true}>"Edit"</menus.MenuItem>
    if loaner.status is not :in_service {
      <menus.MenuItem on.click={await set_status(:in_service, "{@tag} is back in service.")}>
        "Put back in service"
      </menus.MenuItem>
    }
    if loaner.status is not :retired and loaner.loan is none {
      <menus.MenuItem on.click={@is_taking_off = true}>
        if loaner.status is :in_service { "Take off the road" } else { "Change its date" }
      </menus.MenuItem>
      <menus.MenuItem on.click={await retire()}>"Retire"</menus.MenuItem>
    }
  </menus.Menu>
  if @is_editing {
    <EditCarDialog loaner={loaner} on.close={@is_editing = false}/>
  }
  if @is_taking_off {
    <FormDialog title="Take {@tag} off the road" on.close={@is_taking_off = false}>
      // allow(unchecked-edit): the decision has the saved date, so a newer one stops this save.
      <form on.submit={await take_off_road(form)}>
        <Field label="Last day off the road" name="through" type="date" value={@last_day}/>
        <p class="muted">
          "Leave this blank if you don't know. The car can't go out until you put it back in service."
        </p>
        <FormButtons submit="Take it off" on.close={@is_taking_off = false}/>
      </form>
    </FormDialog>
  }
}
