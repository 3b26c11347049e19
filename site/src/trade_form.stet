// The form in which two customers trade dates.
import calls { Seen }
import widgets/combobox
import widgets/toasts
import ../../share/dates { Stay }
import ../../src/entry { Entry, Version }
import ../../src/lookup
import ../../src/trading { Partner }
import ./layout { FormButtons, FormDialog }

pub view TradeButton(entry: Entry) {
  live decision = calls.deciding_on(entry.version)
  var is_open = false

  if entry.standing.is_waiting() and entry.may_change {
    <button on.click={@is_open = true}>"Trade dates"</button>
  }
  if @is_open {
    <TradeDialog entry={entry} seen={@decision.seen} on.close={@is_open = false}/>
  }
}

view TradeDialog(entry: Entry, seen: Seen<Version>, on.close) {
  var search = ""
  var picked: Int? = none
  live found = Server.trading.partners(entry.number, @search)

  fn pick(partner: Partner) {
    @picked = partner.number
    @search = "{partner.name} #{partner.number}"
  }

  <FormDialog title="Trade dates for {entry.customer.name}" on.close={on.close()}>
    <div class="stack">
      <div class="partners stack tight">
        <label for="trade-with">"Trade with"</label>
        <combobox.Combobox
          id="trade-with"
          placeholder="A name or a reservation number"
          mode={:always_open}
          text={@search}
          options={@found else []}
          no_options={
            if @found is none { "" } else { "No reservation that you may move matches that." }
          }
          on.input={(@search, @picked) = (value, none)}
          on.pick={pick(value)}
        >
          view row(partner) {
            <span>"{partner.name} #{partner.number}"</span>
            <small class="muted">{partner.stay.label()}</small>
          }
        </combobox.Combobox>
      </div>
      if @picked is some(number) {
        <PickedTrade key={number} entry={entry} seen={seen} number={number} on.close={on.close()}/>
      } else {
        <form>
          <p class="muted">"Pick the other reservation, to see both customers' new dates."</p>
          <footer><button type="button" on.click={on.close()}>"Close"</button></footer>
        </form>
      }
    </div>
  </FormDialog>
}

// This follows the other reservation even if it leaves the list, so that a refusal can say why.
view PickedTrade(entry: Entry, seen: Seen<Version>, number: Int, on.close) {
  live found = Server.lookup.one(number)

  if @found.failure is some(error) { <p class="warning">{error.message}</p> }
  if @found is some(record) {
    <TradeForm entry={entry} seen={seen} other={record.entry} on.close={on.close()}/>
  }
}

view TradeForm(entry: Entry, seen: Seen<Version>, other: Entry, on.close) {
  live decision = calls.deciding_on(other.version)

  <form
    on.submit={
      await Server.trading.trade(seen, @decision.seen)
      toasts.show("The dates are traded.", kind: :success)
      await on.close()
    }
  >
    <ul class="list new-dates" role="status">
      <NewDates entry={entry} stay={other.stay}/>
      <NewDates entry={other} stay={entry.stay}/>
    </ul>
    <FormButtons submit="Trade them" on.close={on.close()}/>
  </form>
}

view NewDates(entry: Entry, stay: Stay) {
  <li>
    <div>
      <p>"{entry.customer.name} gets " <strong>{stay.label()}</strong></p>
      <small>"#{entry.number} · instead of {entry.stay.label()}"</small>
    </div>
  </li>
}
