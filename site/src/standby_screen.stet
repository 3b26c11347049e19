// One standby, with its history.
import ../../share/dates
import ../../src/account
import ../../src/reserving { Contact }
import ../../src/standby_lookup { StandbyRecord }
import ./customer_forms { CorrectButton, Home, ReassignButton, ReassignStandbyButton }
import ./entry_parts { PhoneLink }
import ./layout { Shell }
import ./reservation_screen { Fact, History }
import ./standby_actions { StandbyActions }
import ./standby_parts { StandbyStatus }

view StandbyScreen(id: Int) at "/standbys/{id}" in Shell {
  live me = await Server.account.me()
  live record = await Server.standby_lookup.one(id)
  live entry = @record.entry

  <title>{@entry.customer.name}</title>
  <header>
    <hgroup>
      <h1>{@entry.customer.name}</h1>
      <p>"Standby · "<StandbyStatus entry={@entry}/></p>
    </hgroup>
    <StandbyActions entry={@entry} today={@record.today}/>
  </header>
  <div class="columns">
    <section>
      <header>
        <h2>"Details"</h2>
        <div class="row">
          if @me.is_manager {
            if @entry.reservation is some(own) {
              <ReassignButton entry={own}/>
            } else {
              <ReassignStandbyButton entry={@entry}/>
            }
          }
          if @record.phone is some(phone) {
            home: Home = if @entry.reservation is some(own) {
              :reservation(own.number)
            } else {
              :standby(id)
            }
            <CorrectButton home={home} contact={Contact { customer: @entry.customer, phone }}/>
          }
        </div>
      </header>
      <Facts record={@record}/>
    </section>
    <section>
      <header><h2>"History"</h2></header>
      <History lines={@record.history}/>
    </section>
  </div>
}

view Facts(record: StandbyRecord) {
  live entry = record.entry

  <dl class="facts">
    <Fact label="Pickup" text={dates.label_with_year(@entry.stay.first)}/>
    <Fact label="Return" text={dates.label_with_year(@entry.stay.last)}/>
    if @entry.reservation is some(own) {
      <div>
        <dt>"Reservation"</dt>
        <dd><a href="/reservations/{own.number}">"#{own.number}"</a>" · {own.stay.label()}"</dd>
      </div>
    }
    <Fact label="Adviser" text={@entry.adviser}/>
    <Fact label="Their vehicle" text={@entry.customer.vehicle}/>
    <Fact label="Repair order" text={@entry.customer.repair_order}/>
    if record.phone is some(phone) {
      <div><dt>"Phone"</dt><dd><PhoneLink phone={phone}/></dd></div>
    }
  </dl>
}
