// The buttons for what can happen next to a reservation.
import calls { Seen }
import time { Date }
import widgets/dialog
import widgets/toasts
import ../../share/dates { Stay }
import ../../src/entry { Entry, Version }
import ../../src/lending
import ../../src/reserving
import ../../src/standing_by
import ./announcing { announce, announce_return }
import ./layout { FormButtons, FormDialog }
import ./lending_forms { DelayDialog, HandOverDialog }
import ./stay_fields {
  GivenUpField, offers_standby, ReplacementNote, StandbyButton, StayFields, Typed,
}

type OpenForm = closed | move | hand_over | delay

pub view EntryActions(entry: Entry, today: Date) {
  live name = entry.customer.name
  live decision = calls.deciding_on(entry.version)
  var open = OpenForm.closed

  fn record_return() {
    tag = copy (entry.car_tag else "the car")
    if not await dialog.confirm(
      "Has {@name} brought back {tag}?",
      accept: "Record return",
      decline: "Not yet",
    ) {
      return
    }

    announce_return(tag, await Server.lending.record_return(@decision.seen))
  }

  fn undo_return() {
    announce("The car is out again.", await Server.lending.undo_return(@decision.seen))
  }

  <div class="row actions">
    if entry.standing.is_waiting() and entry.may_change {
      <button aria-label="Change dates for {@name}" on.click={@open = :move}>"Change dates"</button>
      <button aria-label="Hand over to {@name}" on.click={@open = :hand_over}>"Hand over"</button>
    }
    if entry.standing.is_out() {
      if entry.may_change {
        <button aria-label="Delay for {@name}" on.click={@open = :delay}>"Delay"</button>
      }
      <button aria-label="Return from {@name}" on.click={await record_return()}>"Return"</button>
    }
    if entry.standing is :returned and entry.stay.last == today {
      <button aria-label="Undo return from {@name}" on.click={await undo_return()}>
        "Undo return"
      </button>
    }
  </div>
  match @open {
    :closed => {}
    :move => <MoveDialog
      today={today}
      key={entry.number}
      entry={entry}
      seen={@decision.seen}
      on.close={@open = :closed}
    />
    :hand_over => <HandOverDialog
      key={(entry.number, entry.stay.last)}
      entry={entry}
      today={today}
      seen={@decision.seen}
      on.close={@open = :closed}
    />
    :delay => <DelayDialog
      key={entry.number}
      entry={entry}
      today={today}
      seen={@decision.seen}
      on.close={@open = :closed}
    />
  }
}

pub view CancelButton(entry: Entry) {
  live decision = calls.deciding_on(entry.version)

  fn cancel() {
    is_sure = await dialog.confirm(
      "Cancel the reservation for {entry.customer.name}?",
      detail: "They'll lose their place in line.",
      accept: "Cancel it",
      decline: "Keep it",
      is_destructive: true,
    )
    if is_sure { await Server.reserving.cancel(@decision.seen) }
  }

  <button class="ghost" on.click={await cancel()}>"Cancel reservation"</button>
}

view MoveDialog(entry: Entry, today: Date, seen: Seen<Version>, on.close) {
  var typed = Typed(entry.stay)
  var is_ticked = false

  fn send(stay: Stay, stands_by: Bool = false, is_standby: Bool = false) {
    if is_standby {
      _ = await Server.standing_by.add_for(seen, stay)
      toasts.show("They're on standby, and keep their dates meanwhile.", kind: :success)
    } else {
      await Server.reserving.move(seen, stay, stands_by: stands_by)
      toasts.show("The reservation is moved.", kind: :success)
    }

    await on.close()
  }

  <FormDialog title="New dates for {entry.customer.name}" on.close={on.close()}>
    // allow(unchecked-edit): `seen` refuses this if the reservation has changed.
    <form on.submit={await send(form)}>
      <StayFields
        number={entry.number}
        typed={edit @typed}
        ends_standby={@is_ticked and offers_standby(entry, today)}
      />
      <GivenUpField entry={entry} today={today} is_ticked={edit @is_ticked}/>
      <ReplacementNote entry={entry}/>
      <FormButtons submit="Move it" on.close={on.close()}>
        if @typed != Typed(entry.stay) { <StandbyButton number={entry.number} typed={@typed}/> }
      </FormButtons>
    </form>
  </FormDialog>
}
