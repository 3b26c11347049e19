// A customer's details and history, as a reservation's screen and a standby's both show them.
import locale
import ../../src/history { HistoryLine }
import ../../src/reservation { Customer, Phone }
import ../../src/reserving { Contact }
import ./customer_forms { CorrectButton, Home }
import ./phone_link { PhoneLink }

// `children` are the screen's own facts, which come first. `phone` is none for someone who may
// neither see nor correct it.
pub view DetailsAndHistory(
  home: Home,
  customer: Customer,
  adviser: Str,
  phone: Phone?,
  lines: [HistoryLine],
  reassign_button: view(),
  children: view(),
) {
  <div class="columns">
    <section>
      <header>
        <h2>"Details"</h2>
        <div class="row">
          reassign_button()
          if phone is some(known) {
            <CorrectButton home={home} contact={Contact { customer, phone: known }}/>
          }
        </div>
      </header>
      <dl class="facts">
        children()
        <Fact label="Adviser" text={adviser}/>
        <Fact label="Their vehicle" text={customer.vehicle}/>
        <Fact label="Repair order" text={customer.repair_order}/>
        if phone is some(known) {
          <div><dt>"Phone"</dt><dd><PhoneLink phone={known}/></dd></div>
        }
      </dl>
    </section>
    <section>
      <header><h2>"History"</h2></header>
      <History lines={lines}/>
    </section>
  </div>
}

pub view Fact(label: Str, text: Str) {
  if not text.is_blank() { <div><dt>{label}</dt><dd>{text}</dd></div> }
}

view History(lines: [HistoryLine]) {
  <ul class="list history">
    for i, line in lines key i {
      <li>
        <div>
          <p>{line.summary}</p>
          if not line.note.is_blank() { <q>{line.note}</q> }
          <small>"{line.author} · {locale.date_time(line.at)}"</small>
        </div>
      </li>
    }
  </ul>
}
