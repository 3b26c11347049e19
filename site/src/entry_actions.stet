// The buttons for what can happen next to a reservation.
import calls
import time { Date }
import widgets/dialog
import ../../src/entry { Entry }
import ../../src/lending
import ../../src/reserving
import ./announcing { announce, announce_return }
import ./lending_forms { DelayDialog, HandOverDialog }
import ./move_forms { MoveDialog }

type OpenForm = closed | move | hand_over | delay

pub view EntryActions(entry: Entry, today: Date) {
  live name = entry.customer.name
  live decision = calls.deciding_on(entry.version)
  var open = OpenForm.closed

  fn record_return() {
    tag = copy (entry.car_tag else "the car")
    if not await dialog.confirm(
      "Has {@name} brought back {tag}?",
      accept: "Record return",
      decline: "Not yet",
    ) {
      return
    }

    announce_return(tag, await Server.lending.record_return(@decision.seen))
  }

  fn undo_return() {
    announce("The car is out again.", await Server.lending.undo_return(@decision.seen))
  }

  <div class="row actions">
    if entry.standing.is_waiting() and entry.may_change {
      <button aria-label="Change dates for {@name}" on.click={@open = :move}>"Change dates"</button>
      <button aria-label="Hand over to {@name}" on.click={@open = :hand_over}>"Hand over"</button>
    }
    if entry.standing.is_out() {
      if entry.may_change {
        <button aria-label="Delay for {@name}" on.click={@open = :delay}>"Delay"</button>
      }
      <button aria-label="Return from {@name}" on.click={await record_return()}>"Return"</button>
    }
    if entry.standing is :returned and entry.stay.last == today {
      <button aria-label="Undo return from {@name}" on.click={await undo_return()}>
        "Undo return"
      </button>
    }
  </div>
  match @open {
    :closed => {}
    :move => <MoveDialog
      today={today}
      key={entry.number}
      entry={entry}
      seen={@decision.seen}
      on.close={@open = :closed}
    />
    :hand_over => <HandOverDialog
      key={(entry.number, entry.stay.last)}
      entry={entry}
      today={today}
      seen={@decision.seen}
      on.close={@open = :closed}
    />
    :delay => <DelayDialog
      key={entry.number}
      entry={entry}
      today={today}
      seen={@decision.seen}
      on.close={@open = :closed}
    />
  }
}

pub view CancelButton(entry: Entry) {
  live decision = calls.deciding_on(entry.version)

  fn cancel() {
    is_sure = await dialog.confirm(
      "Cancel the reservation for {entry.customer.name}?",
      detail: "They'll lose their place in line.",
      accept: "Cancel it",
      decline: "Keep it",
      is_destructive: true,
    )
    if is_sure { await Server.reserving.cancel(@decision.seen) }
  }

  <button class="ghost" on.click={await cancel()}>"Cancel reservation"</button>
}
