// One reservation, with its history.
import ../../share/dates
import ../../src/account
import ../../src/lookup
import ./customer_details { DetailsAndHistory, Fact }
import ./customer_forms { ReassignButton }
import ./entry_actions { CancelButton, EntryActions }
import ./entry_parts { StandingBadge }
import ./layout { Shell }
import ./move_forms { MoveOffers }
import ./trade_form { TradeButton }
import ./wording

view ReservationScreen(number: Int) at "/reservations/{number}" in Shell {
  live me = await Server.account.me()
  live record = await Server.lookup.one(number)
  live entry = @record.entry

  <title>{@entry.customer.name}</title>
  <header>
    <hgroup>
      <h1>{@entry.customer.name}</h1>
      <p><StandingBadge standing={@entry.standing}/>" Reservation #{number}"</p>
    </hgroup>
    <div class="row">
      if @entry.standing.is_waiting() and @entry.may_change { <CancelButton entry={@entry}/> }
      <TradeButton entry={@entry}/>
      <EntryActions entry={@entry} today={@record.today}/>
    </div>
  </header>
  if wording.trouble(@entry, @record.today) is some(trouble) {
    <div class="case stack tight" data-standing={@entry.standing.name}>
      <p class="trouble">{trouble}</p>
      if @entry.standing.is_waiting() {
        <MoveOffers entry={@entry} offers={@record.offers} today={@record.today}/>
      }
    </div>
  }
  <DetailsAndHistory
    home={:reservation(number)}
    customer={@entry.customer}
    adviser={@entry.adviser}
    phone={@record.phone}
    lines={@record.history}
  >
    view reassign_button() {
      if @me.is_manager { <ReassignButton entry={@entry}/> }
    }
    <Fact label="Pickup" text={dates.label_with_year(@entry.stay.first)}/>
    <Fact
      label={if @entry.standing is :returned { "Returned" } else { "Due back" }}
      text={dates.label_with_year(@entry.stay.last)}
    />
    if @entry.standby is some(own) {
      <div>
        <dt>"On standby for"</dt><dd><a href="/standbys/{own.id}">{own.stay.label()}</a></dd>
      </div>
    }
    <Fact label="Loaner" text={@entry.car_tag else ""}/>
  </DetailsAndHistory>
}
