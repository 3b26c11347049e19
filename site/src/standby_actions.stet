// The buttons for what can happen next to a standby.
import calls
import time { Date }
import widgets/dialog
import widgets/toasts
import ../../src/standby_entry { StandbyEntry }
import ../../src/standing_by
import ./layout { FormButtons, FormDialog }
import ./standby_fields { GivenUpField }

pub view StandbyActions(entry: StandbyEntry, today: Date) {
  live name = entry.customer.name
  live decision = calls.deciding_on(entry.version)
  var is_booking = false
  var is_ticked = false

  fn withdraw() {
    is_sure = await dialog.confirm(
      "Withdraw the standby for {@name}?",
      detail: "They'll lose their place among the standbys.",
      accept: "Withdraw it",
      decline: "Keep it",
      is_destructive: true,
    )
    if is_sure { await Server.standing_by.withdraw(@decision.seen) }
  }

  if entry.ending is none and entry.may_change {
    <div class="row actions">
      if entry.lacking.is_empty() {
        <button aria-label="Book {@name}" on.click={(@is_booking, @is_ticked) = (true, false)}>
          "Book"
        </button>
      }
      <button aria-label="Withdraw the standby for {@name}" on.click={await withdraw()}>
        "Withdraw"
      </button>
    </div>
  }
  if @is_booking {
    <FormDialog title="Book {@name} for {entry.stay.label()}?" on.close={@is_booking = false}>
      <form
        on.submit={
          number = await Server.standing_by.book(@decision.seen, form)
          toasts.show("The standby is booked, as reservation {number}.", kind: :success)
          @is_booking = false
        }
      >
        if entry.reservation is some(own) {
          <p>
            "This gives up {own.stay.label()}, so agree it with them first. They keep their place in line."
          </p>
          <GivenUpField entry={own} today={today} is_ticked={edit @is_ticked}/>
        } else {
          <p>"They'll get a reservation, at the back of the line."</p>
        }
        <FormButtons submit="Book it" on.close={@is_booking = false}/>
      </form>
    </FormDialog>
  }
}
