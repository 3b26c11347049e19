// The buttons for what can happen next to a reservation.
import calls { Seen }
import widgets/dialog
import widgets/toasts
import ../../src/entry { Entry, Version }
import ../../src/reserving
import ./layout { FormButtons, FormDialog }
import ./stay_fields { StayFields }

type OpenForm = closed | move

pub view EntryActions(entry: Entry) {
  live name = entry.customer.name
  live decision = calls.deciding_on(entry.version)
  var open = OpenForm.closed

  if entry.standing.is_waiting() and entry.may_change {
    <button aria-label="Change dates for {@name}" on.click={@open = :move}>"Change dates"</button>
  }
  match @open {
    :closed => {}
    :move => <MoveDialog entry={entry} seen={@decision.seen} on.close={@open = :closed}/>
  }
}

pub view CancelButton(entry: Entry) {
  live decision = calls.deciding_on(entry.version)

  fn cancel() {
    is_sure = await dialog.confirm(
      "Cancel the reservation for {entry.customer.name}?",
      detail: "They'll lose their place in line.",
      accept: "Cancel it",
      decline: "Keep it",
      is_destructive: true,
    )
    if is_sure { await Server.reserving.cancel(@decision.seen) }
  }

  <button class="ghost" on.click={await cancel()}>"Cancel reservation"</button>
}

view MoveDialog(entry: Entry, seen: Seen<Version>, on.close) {
  <FormDialog title="New dates for {entry.customer.name}" on.close={on.close()}>
    <form
      on.submit={
        await Server.reserving.move(seen, form)
        toasts.show("The reservation is moved.", kind: :success)
        on.close()
      }
    >
      <StayFields number={entry.number} initial={entry.stay}/>
      <FormButtons submit="Move it" on.close={on.close()}/>
    </form>
  </FormDialog>
}
