// One standby, with its history.
import ../../share/dates
import ../../src/account
import ../../src/standby_lookup
import ./customer_details { DetailsAndHistory, Fact }
import ./customer_forms { ReassignButton, ReassignStandbyButton }
import ./layout { Shell }
import ./standby_actions { StandbyActions }
import ./standby_parts { StandbyStatus }

view StandbyScreen(id: Int) at "/standbys/{id}" in Shell {
  live me = await Server.account.me()
  live record = await Server.standby_lookup.one(id)
  live entry = @record.entry

  <title>{@entry.customer.name}</title>
  <header>
    <hgroup>
      <h1>{@entry.customer.name}</h1>
      <p>"Standby · "<StandbyStatus entry={@entry}/></p>
    </hgroup>
    <StandbyActions entry={@entry} today={@record.today}/>
  </header>
  <DetailsAndHistory
    home={if @entry.reservation is some(own) { :reservation(own.number) } else { :standby(id) }}
    customer={@entry.customer}
    adviser={@entry.adviser}
    phone={@record.phone}
    lines={@record.history}
  >
    view reassign_button() {
      if @me.is_manager {
        if @entry.reservation is some(own) {
          <ReassignButton entry={own}/>
        } else {
          <ReassignStandbyButton entry={@entry}/>
        }
      }
    }
    <Fact label="Pickup" text={dates.label_with_year(@entry.stay.first)}/>
    <Fact label="Return" text={dates.label_with_year(@entry.stay.last)}/>
    if @entry.reservation is some(own) {
      <div>
        <dt>"Reservation"</dt>
        <dd><a href="/reservations/{own.number}">"#{own.number}"</a>" · {own.stay.label()}"</dd>
      </div>
    }
  </DetailsAndHistory>
}
