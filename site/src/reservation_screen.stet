// One reservation, with its history.
import locale
import ../../share/dates
import ../../src/account
import ../../src/history { HistoryLine }
import ../../src/lookup { Record }
import ../../src/reserving { Contact }
import ./customer_forms { CorrectButton, ReassignButton }
import ./entry_actions { CancelButton, EntryActions }
import ./entry_parts { MoveOffers, PhoneLink, StandingBadge }
import ./layout { Shell }
import ./trade_form { TradeButton }
import ./wording

view ReservationScreen(number: Int) at "/reservations/{number}" in Shell {
  live me = await Server.account.me()
  live record = await Server.lookup.one(number)
  live entry = @record.entry

  <title>{@entry.customer.name}</title>
  <header>
    <hgroup>
      <h1>{@entry.customer.name}</h1>
      <p><StandingBadge standing={@entry.standing}/>" Reservation #{number}"</p>
    </hgroup>
    <div class="row">
      if @entry.standing.is_waiting() and @entry.may_change { <CancelButton entry={@entry}/> }
      <TradeButton entry={@entry}/>
      <EntryActions entry={@entry} today={@record.today}/>
    </div>
  </header>
  if wording.trouble(@entry, @record.today) is some(trouble) {
    <div class="case stack tight" data-standing={@entry.standing.name}>
      <p class="trouble">{trouble}</p>
      if @entry.standing.is_waiting() {
        <MoveOffers entry={@entry} offers={@record.offers} today={@record.today}/>
      }
    </div>
  }
  <div class="columns">
    <section>
      <header>
        <h2>"Details"</h2>
        <div class="row">
          if @me.is_manager { <ReassignButton entry={@entry}/> }
          if @record.phone is some(phone) {
            <CorrectButton
              home={:reservation(number)}
              contact={Contact { customer: @entry.customer, phone }}
            />
          }
        </div>
      </header>
      <Facts record={@record}/>
    </section>
    <section>
      <header><h2>"History"</h2></header>
      <History lines={@record.history}/>
    </section>
  </div>
}

view Facts(record: Record) {
  live entry = record.entry

  <dl class="facts">
    <Fact label="Pickup" text={dates.label_with_year(@entry.stay.first)}/>
    <Fact
      label={if @entry.standing is :returned { "Returned" } else { "Due back" }}
      text={dates.label_with_year(@entry.stay.last)}
    />
    if @entry.standby is some(own) {
      <div>
        <dt>"On standby for"</dt><dd><a href="/standbys/{own.id}">{own.stay.label()}</a></dd>
      </div>
    }
    <Fact label="Loaner" text={@entry.car_tag else ""}/>
    <Fact label="Adviser" text={@entry.adviser}/>
    <Fact label="Their vehicle" text={@entry.customer.vehicle}/>
    <Fact label="Repair order" text={@entry.customer.repair_order}/>
    if record.phone is some(phone) {
      <div><dt>"Phone"</dt><dd><PhoneLink phone={phone}/></dd></div>
    }
  </dl>
}

pub view Fact(label: Str, text: Str) {
  if not text.is_blank() { <div><dt>{label}</dt><dd>{text}</dd></div> }
}

pub view History(lines: [HistoryLine]) {
  <ul class="list history">
    for i, line in lines key i {
      <li>
        <div>
          <p>{line.summary}</p>
          if not line.note.is_blank() { <q>{line.note}</q> }
          <small>"{line.author} · {locale.date_time(line.at)}"</small>
        </div>
      </li>
    }
  </ul>
}
